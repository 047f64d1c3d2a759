// What people see of the shows.
import time { Date }
import server/backend { User }
import ../share/loads
import ./access
import ./access { Visit }
import ./plan { Status }
import ./state { State }

pub data ListedShow {
  key id: Text,
  title: Text,
  company: Text,
  load_in: Date,
  load_out: Date,
  status: Status,
  weight: Int,
}

export query list(user: User, db: State, is_closed: Bool) -> List<ListedShow> {
  access.visits(db, user, is_closed).map(listed).sorted_by(it => it.load_in)
}

fn listed(visit: Visit) -> ListedShow {
  (show, plan) = (visit.show, visit.plan)
  ListedShow {
    id: visit.id,
    title: show.title,
    company: show.company,
    load_in: show.load_in,
    load_out: show.load_out,
    status: plan.status(),
    weight: loads.total_weight(plan.hangs),
  }
}
