import ../share/words { Name }
import ./helpers/setup { day }
import ./show { EventKind }

fn headline_of(kind: EventKind, text: Str) -> Text {
  headline(Event { at: Moment.epoch(), author: "Rae", revision: 1, kind, text })
}

test "whatever a title has in it, it's isolated whole, and its dates aren't" (start: Name) {
  title = Name.of(start + each("", ", שבע", ",", ", from 1 to 2")) else return
  show = Show { title, company: "Players", load_in: day(1), load_out: day(3), team: [] }
  dates = ", from 2027-03-01 to 2027-03-03"
  expect headline_of(:booking, booked(show)) == isolated("booked {title}") + dates
  expect headline_of(:booking, rebooked(show)) == isolated("updated the booking of {title}") + dates
}

expect headline_of(:booking, closed) == "closed the show"
expect headline_of(:objection, "Weigh it, please.") == "sent the plan back"
