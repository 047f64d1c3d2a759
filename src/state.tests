// These tests break each rule in `State.rules` and `State.invariants` on purpose. The mutations
// never do, so nothing else would notice if a rule were weakened or removed.
import ../share/loads
import ../share/samples { hung, piece_at, uneven_pipe }
import ./helpers/plans { plan_with, signature_of }
import ./helpers/setup { day }
import ./plan { LastChange, Seat }

fn tempest() -> Show {
  Show { title: "Tempest", company: "Players", load_in: day(8), load_out: day(10), team: ["ann"] }
}

fn greeting() -> Event {
  Event { at: Moment.epoch(), author: "Ann", revision: 1, kind: :comment, text: "Hello" }
}

// Ann is on three shows. "next" has an empty draft, and "old" has been closed. That and "tempest"
// each have a plan that needs both signatures.
fn sample_state() -> State {
  var db = State {}
  db.set_time_zone(zone.parse_posix("HST10") else panic("it's a valid rule"))
  db.pipes.put("first", uneven_pipe())
  db.shows.put("tempest", tempest())
  db.shows.put("old", Show { ..tempest(), is_closed: true })
  for id in ["tempest", "old"] { db.save_plan(id, plan_with(90)) }
  db.shows.put("next", Show { ..tempest(), load_in: day(15), load_out: day(17) })
  db.save_plan("next", Plan {})
  db.events.put(("tempest", "1"), Private("tempest", greeting()))
  db
}

// Returns the name of the rule that stops this person from making this edit, or "" if none does.
fn broken_by(user_id: Str, role: Role, make_edit: fn(edit State)) -> Text {
  broken_after(sample_state(), user_id, role, make_edit)
}

fn broken_after(before: State, user_id: Str, role: Role, make_edit: fn(edit State)) -> Text {
  now = time.parse("2027-03-01T09:00:00Z") else panic("it's a valid time")
  var after = copy before, tx = saved_state.fake_tx(user_id, now, role.rank())
  make_edit(edit after)
  saved_state.run_rules(before, after, edit tx)
  if tx.broken_rule is some(rule) { "{rule.text()}" } else { "" }
}

fn broken_by_plan(user_id: Str, role: Role, plan: Plan) -> Text {
  broken_by(user_id, role, db => db.save_plan("tempest", plan))
}

test "only a head rigger sets someone else's name" {
  expect broken_by("ann", :touring, db => db.names.put("ann", "Ann")) == ""
  expect broken_by("bo", :rigger, db => db.names.put("ann", "Ann")) == ""
  expect broken_by("bo", :engineer, db => db.names.put("ann", "Ann")).contains("name")
}

test "an invitation's sender is still a head rigger" {
  expect broken_by("rae", :rigger, db => db.inviters.put("cy", "gone")).contains("sender")
}

fn named(name: Name) -> Pipe { Pipe { ..uneven_pipe(), name } }

test "no pipe is given a name that counts as another's, though it may keep one" {
  var before = sample_state()
  for (id, name) in [("one", "LX 1"), ("twin", "LX  1"), ("cyc", "Cyc")] {
    before.pipes.put(id, named(name))
  }

  for id in ["new", "cyc", "twin"] {
    expect broken_after(before, "rae", :rigger, db => db.pipes.put(id, named("lx\u{a0}1")))
      == "no pipe is given a name that counts as another's"
  }

  for (id, pipe) in [("twin", Pipe { ..named("LX  1"), limit: 5 }), ("cyc", named("CYC"))] {
    expect broken_after(before, "rae", :rigger, db => db.pipes.put(id, pipe)) == ""
  }
}

test "only a head rigger changes a pipe or a booking" (role: Role) {
  expected = if role is :rigger { "" } else { "only a head rigger changes a pipe or a booking" }
  expect broken_by("bo", role, db => db.pipes.put("second", named("Cyc"))) == expected
  expect broken_by("bo", role, db => db.shows.put("tempest", Show { ..tempest(), team: ["bo"] }))
    == expected
}

test "only a show's own company changes its pieces" (role: Role) {
  lighter = Plan { ..plan_with(10), revision: 2 }
  expect (broken_by_plan("ann", role, lighter) == "") == (role is :touring)
  expect broken_by_plan("bo", role, lighter).contains("own company")
}

test "a change needs a later revision, with no signatures" {
  signed = Plan { ..plan_with(10), revision: 2, rigger: signature_of("rae", revision: 2) }
  for wrong in [plan_with(10), Plan { ..plan_with(90), revision: 0 }, signed] {
    expect broken_by_plan("ann", :touring, wrong).contains("cancels")
  }
}

test "people sign only in their own name and role" (seat: Seat, role: Role) {
  signed = plan_with(90).signed(seat, signature_of("bo"))
  expect (broken_by_plan("bo", role, signed) == "") == (seat.name == role.name)
  expect broken_by_plan("cy", role, signed).contains("own name")
}

test "only its company asks, and only a signer sends back" (role: Role) {
  returned = Plan { ..plan_with(90), revision: 2, stage: :sent_back("No.") }
  expect (broken_by_plan("ann", role, returned) == "") == (role is :rigger | :engineer)

  user_id = each("ann", "bo")
  asking = broken_by(user_id, role, db => db.save_plan("next", Plan { stage: :submitted }))
  expect (asking == "") == (user_id == "ann" and role is :touring)
}

test "what's kept for an undo is the plan from just before the change" {
  changed = plan_with(90).redrafted(plan_with(10).hangs, "Ann lightened it")
  expect broken_by_plan("ann", :touring, changed) == ""

  kept = changed.last_change else panic("it has just been changed")
  for wrong in [
    Plan { ..changed, last_change: LastChange { ..kept, hangs: Frozen.of(changed.hangs) } },
    Plan { ..changed, last_change: LastChange { ..kept, had_asked: false } },
    Plan { ..changed, last_change: LastChange { ..kept, revision: 1 } },
    Plan { ..changed, stage: :submitted },
  ] {
    expect broken_by_plan("ann", :touring, wrong).contains("last change")
  }
}

test "an undo isn't kept past another change, or past asking for signatures" {
  changed = plan_with(90).redrafted(plan_with(10).hangs, "Ann lightened it")
  var before = sample_state()
  before.save_plan("tempest", changed)
  wrong = each(Plan { ..changed, revision: 3, hangs: [] }, Plan { ..changed, stage: :submitted })
  expect broken_after(before, "ann", :touring, db => db.save_plan("tempest", wrong))
    .contains("last change")
}

test "closed shows and past events never change" {
  expect broken_by("ann", :touring, db => db.events.put(("old", "2"), Private("old", greeting())))
    .contains("never change")
  expect broken_by("rae", :rigger, db => db.events.remove(("tempest", "1")))
    .contains("never change")
  expect broken_by("rae", :rigger, db => db.shows.remove("old")).contains("never change")
  expect broken_by("ann", :touring, db => db.save_plan("old", Plan { revision: 2 }))
    .contains("never change")
}

test "two open shows never share a day" {
  expect broken_by("rae", :rigger, db => db.shows.put("twin", tempest())).contains("share a day")
}

test "no show is booked wholly in the past" {
  past = Show { ..tempest(), load_in: day(-9), load_out: day(each(-7, -1)) }
  id = each("tempest", "new")
  expect broken_by("rae", :rigger, db => db.shows.put(id, past)).contains("in the past")

  // This theater is ten hours behind UTC, so day 0 has an hour left.
  expect broken_by("rae", :rigger, db => db.shows.put(id, Show { ..past, load_out: day(0) })) == ""
}

test "an open show's plan has the pipes as they are now" {
  moved = Pipe { ..uneven_pipe(), depth: 9 }
  expect broken_by("rae", :rigger, db => db.pipes.put("first", moved)).contains("as they are now")
  expect broken_by("rae", :rigger, db => db.pipes.remove("first")).contains("as they are now")

  forged = Plan { revision: 2, hangs: [loads.Hang { pipe_id: "first", pipe: moved, pieces: [] }] }
  expect broken_by_plan("ann", :touring, forged).contains("as they are now")
}

test "no two pieces in a plan share an id" {
  twins = Plan { revision: 2, hangs: [hung([piece_at(-4, 1), piece_at(0, 2)])] }
  expect broken_by_plan("ann", :touring, twins).contains("share an id")
}

test "a plan has each pipe only once" {
  (moon, sun) = (piece_at(-4, 60, id: "moon"), piece_at(-4, 60, id: "sun"))
  expect broken_by_plan("ann", :touring, Plan { revision: 2, hangs: [hung([moon, sun])] }) == ""
  expect broken_by_plan("ann", :touring, Plan { revision: 2, hangs: [hung([moon]), hung([sun])] })
    .contains("each pipe only once")
}

test "a start finds a plan that was saved with an old pipe, or with one twice" {
  var db = sample_state()
  stale = loads.Hang { ..hung([piece_at(0, 1)]), pipe: Pipe { ..uneven_pipe(), depth: 9 } }
  db.save_plan("old", Plan { hangs: [stale] })
  expect rules.are_all_plans_valid(db)

  db.save_plan("tempest", each(Plan { hangs: [stale] }, Plan { hangs: [hung([]), hung([])] }))
  expect not rules.are_all_plans_valid(db)
}
