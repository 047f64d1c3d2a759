// A head rigger books each show, and says who from its company may work on it.
import calls { Edit, Seen }
import time { Date }
import server/backend { Staff, Tx, User }
import ../share/words { Name, isolated }
import ./access
import ./history
import ./history_words
import ./news
import ./plan { Plan }
import ./roles { Role }
import ./show { Show }
import ./state { State }

pub data Booking { title: Name, company: Name, load_in: Date, load_out: Date, team: List<Text> }

pub fn Booking.new(show: Show) -> Booking {
  Show { title, company, load_in, load_out, team, .. } = show
  Booking { title, company, load_in, load_out, team }
}

export mutation add(staff: Staff, edit db: State, edit tx: Tx, booking: Booking) -> Text {
  id = tx.new_id()
  show = checked(db, id, booking)
  check_not_past(show, db.day_at(tx.now))
  check_touring(tx, booking.team)
  db.shows.insert(id, show)
  db.plans.insert(id, state.plan_row(id, Plan {}))
  visit = access.visit(db, User.of_staff(staff), id, :manage)
  history.note(edit db, edit tx, visit, :booking, history_words.booked(show))
  id
}

export mutation update(
  staff: Staff,
  edit db: State,
  edit tx: Tx,
  id: Text,
  change: Edit<Booking>,
) -> Booking {
  visit = access.visit(db, User.of_staff(staff), id, :manage)
  saved = visit.show
  booking = change.over(Booking(saved))
  check_touring(tx, booking.team.filter(member_id => not saved.team.has(member_id)))
  show = checked(db, id, booking)
  gains_days = show.load_in < saved.load_in or show.load_out > saved.load_out
  today = db.day_at(tx.now)
  if gains_days { check_not_past(show, today) }
  if show != saved {
    db.shows.put(id, show)
    news.announce_rebooking(edit tx, id, visit.plan, today, was: saved, now: show)
    history.note(edit db, edit tx, visit, :booking, history_words.rebooked(show))
  }

  booking
}

// For a show that has left or been called off. That frees its days, and freezes its record.
export mutation close(staff: Staff, edit db: State, edit tx: Tx, id: Text, seen: Seen<Booking>) {
  visit = access.visit(db, User.of_staff(staff), id, :manage)
  seen.check_unchanged(Booking(visit.show))
  db.shows.put(id, Show { ..visit.show, is_closed: true })
  news.announce_closing(edit tx, id, visit.show, visit.plan)
  history.note(edit db, edit tx, visit, :booking, history_words.closed)
}

fn check_not_past(show: Show, today: Date) {
  if show.is_past(today) {
    fail calls.invalid("That day has already passed.", field: "load_out")
  }
}

fn check_touring(tx: Tx, member_ids: [Text]) {
  for member_id in member_ids {
    if tx.members.get(member_id)?.role != Role.touring.rank() {
      fail calls.invalid("Only people from a touring company can be put on a show.")
    }
  }
}

fn checked(db: State, id: Str, booking: Booking) -> Show {
  Booking { title, company, load_in, load_out, team } = booking
  if not (load_in <= load_out) {
    fail calls.invalid("The load-out can't be before the load-in.", field: "load_out")
  }

  show = Show { title, company, load_in, load_out, team }
  if db.clash_with(id, show) is some(other) {
    fail calls.invalid(
      "{isolated(other.title)} has the stage from {other.load_in} to {other.load_out}."
    )
  }

  show
}
