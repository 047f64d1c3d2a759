// A company undoes its last change.
import calls { Edit, Seen }
import server/scenarios { TestClient, anonymous, kill, start }
import ../share/arranging
import ../share/arranging { Entry }
import ../share/pipe { Line }
import ../share/units { Position, Weight }
import ./approvals { ask, on_screen, sign_as }
import ./bookings { Booking, book, rebook }
import ./history { story }
import ./main { play }
import ./news { mail_after, told }
import ./people { invited }
import ./pieces { Theater, Undoable }
import ./pipes { add_pipe, change_line, changing_limit, listed_pipe }
import ./roles { Role }
import ./wide_pieces { cloth, cyc_theater }
import ./shows

with scenarios

fn spot(theater: Theater, weight: Weight = 20, position: Position = 3.75) -> Entry {
  theater.entry("Spot", weight, position)
}

fn paste(theater: Theater) {
  theater.ann.send(Server.pieces.add(theater.show_id, [cloth(theater), spot(theater)]))
}

// Ann has pasted Cloth and Spot onto Cyc, which made revision 2.
fn pasted() -> Theater {
  theater = cyc_theater()
  paste(theater)
  theater
}

// Puts Bo on the show too.
fn colleague(theater: Theater) -> TestClient {
  ((bo, bo_id), was) = (invited("bo"), theater.overview().booking)
  now = Booking { ..was, team: was.team + [bo_id] }
  _ = theater.rigger.send(Server.bookings.update(theater.show_id, Edit.of(was, now)))
  bo
}

fn offer(theater: Theater) -> Undoable? {
  theater.ann.send(Server.shows.overview(theater.show_id)).undoable
}

fn undoing(theater: Theater) -> calls.ExportCall<()> {
  Server.pieces.undo(Seen.of(offer(theater) else panic("there's nothing to undo")))
}

pub fn undo(theater: Theater) { theater.ann.send(undoing(theater)) }

const first_loads: List<Int> = [22_500, 45_000, 45_000, 65_000, 22_500]

fn loads_in(theater: Theater) -> List<Int> { theater.overview().hangs.flat_map(it => it.loads()) }

fn take_down(theater: Theater, name: Str) {
  theater.ann.send(Server.pieces.remove(theater.show_id, Seen.of([theater.placed(name)])))
}

fn take_down_all(theater: Theater) {
  everything = arranging.all_placed(theater.overview().hangs)
  theater.ann.send(Server.pieces.remove(theater.show_id, Seen.of(everything)))
}

test "the company is offered its last change in the history's words, until it asks" {
  play(() => {
    theater = cyc_theater()
    expect offer(theater) is none
    paste(theater)
    expect offer(theater)?.description == "ann hung 2 pieces (200 kg in all)"
    expect theater.overview().undoable is none

    Theater { ..theater, ann: colleague(theater) }.change(spot(theater, weight: 25))
    expect offer(theater)?.description
      == "bo changed Spot (20 kg, Cyc, 3.75 m SL) to Spot (25 kg, Cyc, 3.75 m SL)"
    ask(theater)
    expect offer(theater) is none

    take_down_all(theater)
    expect offer(theater) == Undoable {
      show_id: theater.show_id,
      revision: 4,
      description: "ann took down 2 pieces (205 kg in all)",
      had_asked: true,
    }
  })
}

test "nothing but a change to the pieces takes the last one's place" {
  play(() => {
    theater = pasted()
    offered = offer(theater)
    theater.ann.send(Server.history.comment(theater.show_id, "That's all of it."))
    theater.change(spot(theater))
    expect theater.hang("Stray", 1, 8) fails _
    rebook(theater, 1, 5)
    change_line(theater.rigger, theater.pipe_id, 0, Line { position: -7.5, limit: 1 })
    expect ask(theater) fails e and e.message.starts_with("A line or pipe is over its limit")
    expect offered is not none and offer(theater) == offered
  })
}

test "after a restart, a colleague brings back all that was taken down" {
  play(() => {
    theater = pasted()
    (bo, hangs) = (colleague(theater), theater.overview().hangs)
    take_down_all(theater)
    kill()
    start([])
    undo(Theater { ..theater, ann: bo })
    expect theater.overview().hangs == hangs and loads_in(theater) == first_loads
    expect arranging.all_placed(hangs).map(it => it.entry) == [cloth(theater), spot(theater)]
    expect story(theater).last().map(it => "{it.revision} {it.author} {it.text}")
      == "4 bo undid revision 3, in which ann took down 2 pieces (200 kg in all)"
  })
}

test "an undo goes past a comment, and a piece that was saved as it was" {
  play(() => {
    theater = pasted()
    theater.change(Entry { ..cloth(theater), width: 0 })
    expect loads_in(theater) == [0, 0, 180_000, 20_000, 0]
    expect theater.overview().status == :over_limit
    theater.ann.send(Server.history.comment(theater.show_id, "That can't be right."))
    theater.change(spot(theater))
    undo(theater)
    expect theater.placed("Cloth").entry.width == 15
    expect theater.overview().status == :draft and loads_in(theater) == first_loads
  })
}

test "only the last change is undone, and only once" {
  play(() => {
    theater = pasted()
    theater.change(spot(theater, position: 0))
    undoing_move = undoing(theater)
    theater.change(spot(theater, weight: 30, position: 0))
    undoing_weight = undoing(theater)
    theater.ann.send(undoing_weight)
    for again in [undoing_weight, undoing_move] {
      expect theater.ann.send(again) fails e and e.message.starts_with("Nothing was undone.")
    }

    expect theater.placed("Spot").entry == spot(theater, position: 0) and offer(theater) is none
    expect loads_in(theater) == [22_500, 45_000, 65_000, 45_000, 22_500]
  })
}

test "an undo doesn't take back a later change that has the same words" {
  play(() => {
    theater = pasted()
    undoing_first = undoing(theater)
    paste(theater)
    expect theater.ann.send(undoing_first) fails e and e.code == "changed_elsewhere"
    expect loads_in(theater) == [45_000, 90_000, 90_000, 130_000, 45_000]
  })
}

test "a plan that was awaiting signatures awaits them again, and its signer is mailed" {
  play(() => {
    theater = pasted()
    undoing_paste = undoing(theater)
    ask(theater)
    expect theater.ann.send(undoing_paste) fails e and e.message.starts_with("Nothing was undone.")

    take_down(theater, "Spot")
    expect theater.overview().status == :draft
    expect mail_after(() => undo(theater)) == told(["rigger"], 4, "is waiting for your signature")
    expect theater.overview().status == :waiting and loads_in(theater) == first_loads
    sign_as(theater.rigger, theater)
    expect theater.overview().status == :cleared
  })
}

test "an undo brings back no signature, and no screen from before the change" {
  play(() => {
    (theater, (eli, _)) = (pasted(), invited("eli", :engineer))
    theater.change(spot(theater, weight: 75))
    ask(theater)
    sign_as(theater.rigger, theater)
    if each(false, true) { sign_as(eli, theater) }
    outdated = on_screen(theater)
    take_down(theater, "Spot")
    expect mail_after(() => undo(theater))
      == told(["rigger", "eli"], 5, "is waiting for your signature")
    expect theater.overview().status == :waiting
    expect theater.overview().signatures.all(line => line.signed is none)
    expect eli.send(Server.approvals.sign(outdated)) fails e and e.code == "changed_elsewhere"
  })
}

test "a plan that was sent back stays so, with its reason" {
  play(() => {
    theater = pasted()
    ask(theater)
    theater.rigger.send(Server.approvals.send_back(theater.show_id, "Check the spot"))
    theater.change(spot(theater, weight: 25))
    expect mail_after(() => undo(theater)).is_empty()
    expect theater.placed("Spot").entry.weight == 20
    expect theater.overview().status == :sent_back
    expect theater.overview().objection == "Check the spot"
  })
}

test "only a show's own company undoes" {
  play(() => {
    (theater, role) = (pasted(), each(Role.touring, Role.crew, Role.engineer, Role.rigger))
    (cy, cy_id) = invited("cy", role)
    if role is :touring { _ = book(theater.rigger, "Carmen", [cy_id]) }
    refusal: calls.CallErrorKind = if role is :touring { :not_found } else { :forbidden }
    expect cy.send(undoing(theater)) fails e and e.kind == refusal
    expect anonymous().send(undoing(theater)) fails e and e.kind is :signed_out

    undo(theater)
    expect theater.overview().hangs.is_empty() and theater.overview().status == :draft
  })
}

test "nothing is undone once the show is closed" {
  play(() => {
    theater = pasted()
    late = undoing(theater)
    theater.rigger.send(Server.bookings.close(theater.show_id, Seen.of(theater.overview().booking)))
    expect offer(theater) is none
    expect theater.ann.send(late) fails e and e.message.starts_with("This show has been closed")
  })
}

// ## When the pipes have changed since

test "pieces go back on their pipe as it is now, whether or not the plan still used it" {
  play(() => {
    theater = pasted()
    ask(theater)
    if each(false, true) { take_down(theater, "Spot") } else { take_down_all(theater) }
    _ = theater.rigger.send(changing_limit(theater.rigger, theater.pipe_id, 199))
    undo(theater)
    expect theater.overview().hangs[0].pipe == listed_pipe(theater.rigger, theater.pipe_id).pipe
    expect theater.overview().status == :over_limit and loads_in(theater) == first_loads

    _ = theater.rigger.send(changing_limit(theater.rigger, theater.pipe_id, none))
    expect theater.overview().status == :waiting
  })
}

test "if one piece is no longer within its pipe's lines, none comes back until it is" {
  play(() => {
    theater = pasted()
    take_down_all(theater)
    change_line(theater.rigger, theater.pipe_id, 4, Line { position: 7.499, limit: 150 })
    (overview, events) = (theater.overview(), story(theater))
    expect undo(theater) fails e
      and e.message
        == "Nothing was undone, since a pipe's lines have moved. Everything on Cyc "
          + "has to hang between its outer lines, at 7.5 m SR and 7.499 m SL."
    expect theater.overview() == overview and story(theater) == events

    change_line(theater.rigger, theater.pipe_id, 4, Line { position: 7.5, limit: 150 })
    undo(theater)
    expect loads_in(theater) == first_loads
  })
}

test "if one piece's pipe has been removed, none comes back" {
  play(() => {
    theater = pasted()
    (rigger, truss) = (theater.rigger, add_pipe(theater.rigger, "Truss"))
    Theater { ..theater, pipe_id: truss }.hang("Moon", 40, 0)
    take_down_all(theater)
    rigger.send(Server.pipes.remove(Seen.of(listed_pipe(rigger, truss))))
    _ = add_pipe(rigger, "Truss")
    (overview, events) = (theater.overview(), story(theater))
    expect undo(theater) fails e
      and e.message == "Nothing was undone, since the pipe Truss has been removed."
    expect theater.overview() == overview and story(theater) == events
  })
}
