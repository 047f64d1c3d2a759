// What people see of the shows.
import time { Date }
import server/backend { User }
import ../share/loads
import ../share/loads { Hang }
import ./access
import ./access { Action, Visit }
import ./account
import ./bookings { Booking }
import ./plan { Status }
import ./state { State }

pub data ListedShow {
  key id: Text,
  title: Text,
  company: Text,
  load_in: Date,
  load_out: Date,
  status: Status,
  weight: Int,
}

export query list(user: User, db: State, is_closed: Bool) -> List<ListedShow> {
  access.visits(db, user, is_closed).map(listed).sorted_by(it => it.load_in)
}

fn listed(visit: Visit) -> ListedShow {
  (show, plan) = (visit.show, visit.plan)
  ListedShow {
    id: visit.id,
    title: show.title,
    company: show.company,
    load_in: show.load_in,
    load_out: show.load_out,
    status: plan.status(),
    weight: loads.total_weight(plan.hangs),
  }
}

pub data Overview {
  id: Text,
  booking: Booking,
  team_names: List<Text>,
  is_closed: Bool,
  revision: Int,
  hangs: List<Hang>,
  status: Status,
  allowed: List<Action>,
}

export query overview(user: User, db: State, id: Text) -> Overview {
  visit = access.visit(db, user, id, :see)
  (show, plan) = (visit.show, visit.plan)
  Overview {
    id,
    booking: Booking(show),
    team_names: show.team
      .map(member_id => account.name_of(db, member_id))
      .filter(name => not name.is_empty()),
    is_closed: show.is_closed,
    revision: plan.revision,
    hangs: plan.hangs.sorted_by(hang => hang.pipe.depth),
    status: plan.status(),
    allowed: Action.all.filter(action => visit.refusal(action) is none),
  }
}
