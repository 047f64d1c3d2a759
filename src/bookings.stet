// A head rigger books each show, and says who from its company may work on it.
import calls { Edit }
import time { Date }
import server/backend { Staff, Tx, User }
import ../share/words { Name }
import ./access
import ./plan { Plan }
import ./roles { Role }
import ./show { Show }
import ./state { State }

pub data Booking { title: Name, company: Name, load_in: Date, load_out: Date, team: List<Text> }

pub fn Booking.new(show: Show) -> Booking {
  Show { title, company, load_in, load_out, team, .. } = show
  Booking { title, company, load_in, load_out, team }
}

export mutation add(_: Staff, edit db: State, edit tx: Tx, booking: Booking) -> Text {
  id = tx.new_id()
  show = checked(db, id, booking)
  if show.is_past(tx.now) {
    fail calls.invalid("That day has already passed.", field: "load_out")
  }

  check_touring(tx, booking.team)
  db.shows.insert(id, show)
  db.save_plan(id, Plan {})
  id
}

export mutation update(
  staff: Staff,
  edit db: State,
  edit tx: Tx,
  id: Text,
  change: Edit<Booking>,
) -> Booking {
  saved = access.visit(db, User.of_staff(staff), id, :manage).show
  booking = change.over(Booking(saved))
  check_touring(tx, booking.team.filter(member_id => not saved.team.has(member_id)))
  show = checked(db, id, booking)
  db.shows.put(id, show)
  booking
}

fn check_touring(tx: Tx, member_ids: [Text]) {
  for member_id in member_ids {
    if tx.members.get(member_id)?.role != Role.touring.rank() {
      fail calls.invalid("Only people from a touring company can be put on a show.")
    }
  }
}

fn checked(db: State, id: Str, booking: Booking) -> Show {
  Booking { title, company, load_in, load_out, team } = booking
  if not (load_in <= load_out) {
    fail calls.invalid("The load-out can't be before the load-in.", field: "load_out")
  }

  show = Show { title, company, load_in, load_out, team }
  if db.clash_with(id, show) is some(other) {
    fail calls.invalid("{other.title} has the stage from {other.load_in} to {other.load_out}.")
  }

  show
}
