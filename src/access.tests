import calls { Edit, Seen }
import server/access_test { Customer }
import server/scenarios { anonymous }
import server/two_worlds
import ../share/pipe { PipeDetails }
import ../share/samples { uneven_pipe }
import ./approvals
import ./bookings { Booking }
import ./helpers/accounts { id_of, invited, signed_in }
import ./helpers/setup { book, day, listed_pipe }
import ./helpers/theaters { Theater }
import ./history
import ./main { play }
import ./people
import ./pieces
import ./pipes
import ./shows

// This finds each export by itself, and fails if one lets a user see or change what's another's.
test "each route keeps users apart" with scenarios {
  set_time_limit(5m)
  access_test.run(play, set_up_users, [
    :shared("/_calls/reset/*"),
    // The pipes are the theater's, and every company hangs from them.
    :shared("/_calls/pipes/list"),
    :shared_input("POST /_calls/pieces/add", "pipe_id"),
    :shared_input("POST /_calls/pieces/update", "pipe_id"),
  ])
}

// This plays a scene twice, changing only a secret, and fails if any route then sends an outsider
// something different.
test "only a head rigger can tell what a member's email address is" with scenarios {
  set_time_limit(5m)
  two_worlds.run(play, worlds => {
    theater = Theater()
    rigger = theater.rigger
    _ = worlds.secretly_either(
      owner: rigger,
      outsiders: [copy theater.ann, anonymous()],
      () => rigger.post_call(Server.people.invite("Bo", "bob@example.com", :touring)),
      () => rigger.post_call(Server.people.invite("Bo", "bea@example.com", :touring)),
    )
    work_and_pry(theater, theater.overview().booking)
  })
}

test "one company can't tell what another hangs" with scenarios {
  set_time_limit(5m)
  two_worlds.run(play, worlds => {
    (theater, (bo, bo_id)) = (Theater(), invited("bo"))
    other = Theater { ..theater, ann: bo, show_id: book(theater.rigger, "Carmen", [bo_id]) }
    _ = worlds.secretly_either(
      owner: theater.ann,
      outsiders: [bo, anonymous()],
      () => theater.ann.post_call(Server.pieces.add(theater.show_id, [
        theater.entry("Moon", 10, 0),
      ])),
      () => theater.ann.post_call(Server.pieces.add(theater.show_id, [
        theater.entry("Ship", 900, -4),
      ])),
    )
    work_and_pry(other, theater.overview().booking)
  })
}

test "one company can't tell what another's show is called, or when it is" with scenarios {
  set_time_limit(5m)
  two_worlds.run(play, worlds => {
    (theater, (bo, bo_id)) = (Theater(), invited("bo"))
    other = Theater { ..theater, ann: bo, show_id: book(theater.rigger, "Carmen", [bo_id]) }
    (rigger, id, was) = (theater.rigger, theater.show_id, theater.overview().booking)

    // One of these comes before Carmen, by title and by date, and the other comes after.
    earlier = Booking { ..was, title: "Aida", load_in: day(3), load_out: day(4) }
    later = Booking { ..was, title: "Tosca", load_in: day(30), load_out: day(33) }
    _ = worlds.secretly_either(
      owner: theater.ann,
      outsiders: [bo, anonymous()],
      () => rigger.post_call(Server.bookings.update(id, Edit.of(was, earlier))),
      () => rigger.post_call(Server.bookings.update(id, Edit.of(was, later))),
    )
    work_and_pry(other, earlier)
  })
}

// A company works on its own plan. It also tries the head rigger's calls whose refusals name
// another show.
fn work_and_pry(theater: Theater, guess: Booking) {
  theater.hang("Lamp", 5, 0)
  theater.change(theater.entry("Lamp", 7, 0))
  theater.undo()
  theater.change(theater.entry("Lamp", 6, 0))
  theater.ask()
  theater.take_down("Lamp")

  pipe = listed_pipe(theater.ann, theater.pipe_id)
  for outsider in [copy theater.ann, anonymous()] {
    _ = outsider.post_call(Server.bookings.add(guess))
    _ = outsider.post_call(Server.pipes.remove(Seen.of(pipe)))
  }
}

const only_for_riggers: List<Text> = [
  "/_calls/people/*",
  "/_calls/bookings/*",
  "/_calls/pipes/add",
  "/_calls/pipes/update",
  "/_calls/pipes/remove",
]

// This lists what the crew may use after `except`, so that a route that's added later is refused
// too.
const not_for_crew = """
  /_calls/* except /_calls/account/* /_calls/reset/* /_calls/session /_calls/sign_out
  /_calls/shows/* /_calls/history/* /_calls/pipes/list
  """

// This is called for each of two touring companies, on one server.
fn set_up_users(name: Str) -> Customer {
  (rigger, (user, user_id)) = (signed_in("rigger"), invited(name))

  // The house's people hear of every show, so their addresses mustn't look like one company's.
  round = rigger.send(Server.pipes.list()).size
  ((crew, _), (engineer, _)) = (invited("crew-{round}", :crew), invited("eng-{round}", :engineer))
  ((signed_out, _), (leaver, leaver_id)) = (invited("old-{name}"), invited("left-{round}", :rigger))
  expect signed_out.post("/_calls/sign_out", "").status() == 204
  for unused in ["a", "b"] {
    rigger.send(Server.people.invite("Spare", "{unused}-{round}@example.com", :crew))
  }

  spare_id = id_of(rigger, "a-{round}")
  details = PipeDetails { name: "Pipe {round}", depth: 1.5, lines: uneven_pipe().lines, limit: 500 }
  pipe_id = rigger.send(Server.pipes.add(details))
  show_id = book(rigger, name, [user_id])
  take_every_step(Theater { rigger, ann: user, pipe_id, show_id }, name)

  // These only work once, so the others try them first. They come last, once everyone is set up.
  rigger.send(Server.people.withdraw(spare_id))
  _ = book(rigger, "Next {name}", [])
  Customer {
    people: [user],
    staff: [copy rigger, copy engineer, copy crew],
    staff_only: only_for_riggers + ["/_calls/approvals/sign", "/_calls/approvals/send_back"],
    refused: [
      (signed_out, "/_calls/account/me"),
      (crew, not_for_crew),
      (engineer, "{not_for_crew} /_calls/approvals/sign /_calls/approvals/send_back"),
    ],
    leavers: [(leaver, rigger.new_call(Server.people.set_disabled(leaver_id, true)))],
  }
}

// The access test copies these calls, which it couldn't make up by itself.
fn take_every_step(theater: Theater, name: Str) {
  (id, booking) = (theater.show_id, theater.overview().booking)
  _ = theater.rigger.send(Server.bookings.update(id, Edit.of(booking, booking)))
  _ = theater.ann.send(Server.shows.overview(id))
  theater.hang("Spare {name}", 1, 0)
  theater.take_down("Spare {name}")
  theater.hang("Slip {name}", 2, 0)
  theater.undo()
  theater.hang(name, 10, -4)
  theater.change(theater.entry(name, 90, -4))
  theater.ask()
  theater.sign_as(theater.rigger)
  theater.rigger.send(Server.approvals.send_back(id, "Weigh {name}."))
  theater.ann.send(Server.history.comment(id, "We've weighed {name}."))
  theater.ask()
}
