import calls { Edit }
import test_tabs { BrowserTab, css }
import server/scenarios { TestClient, anonymous, kill, start, wait }
import ../share/arranging { Entry, Placed }
import ../share/pipe { Line }
import ../share/units { Limit, Position, Weight }
import ./approvals
import ./helpers/accounts { invited }
import ./helpers/mailboxes { mail_after, told }
import ./helpers/races { race }
import ./helpers/setup { add_pipe, book, change_line, listed_pipe }
import ./helpers/theaters { Theater, cyc_theater }
import ./main { play }
import ./pieces
import ./pipes
import ./roles { Role }
import ./shows { Overview }

with scenarios, test_tabs

fn spot(theater: Theater, weight: Weight = 20, position: Position = 3.75) -> Entry {
  theater.entry("Spot", weight, position)
}

fn paste(theater: Theater) { theater.hang_all([theater.cloth(), spot(theater)]) }

// Ann has pasted Cloth and Spot onto Cyc, which made revision 2.
fn pasted() -> Theater {
  theater = cyc_theater()
  paste(theater)
  theater
}

// Puts Bo on the show too.
fn colleague(theater: Theater) -> TestClient {
  (bo, bo_id) = invited("bo")
  theater.edit_booking(booked => booked.team.push(bo_id))
  bo
}

const first_loads: List<Int> = [22_500, 45_000, 45_000, 65_000, 22_500]

test "the company is offered its last change in the history's words, until it asks" {
  play(() => {
    theater = cyc_theater()
    expect theater.offer() is none
    paste(theater)
    expect theater.offer()?.description == "ann hung 2 pieces (200 kg in all)"
    expect theater.overview().undoable is none

    Theater { ..theater, ann: colleague(theater) }.change(spot(theater, weight: 25))
    expect theater.offer()?.description
      == "bo changed Spot (20 kg, Cyc, 3.75 m SL) to Spot (25 kg, Cyc, 3.75 m SL)"
    theater.ask()
    expect theater.offer() is none

    theater.take_down_all()
    offered = theater.offer() else panic("there's a change to undo")
    expect offered == Undoable {
      ..offered,
      show_id: theater.show_id,
      revision: 4,
      description: "ann took down 2 pieces (205 kg in all)",
      had_asked: true,
    }
  })
}

test "nothing but a change to the pieces takes the last one's place" {
  play(() => {
    theater = pasted()
    offered = theater.offer()
    theater.ann.send(Server.history.comment(theater.show_id, "That's all of it."))
    theater.change(spot(theater))
    expect theater.hang("Stray", 1, 8) fails _
    theater.rebook(1, 5)
    change_line(theater.rigger, theater.pipe_id, 0, Line { position: -7.5, limit: 1 })
    expect theater.ask() fails e and e.message.starts_with("A line or pipe is over its limit")
    expect offered is not none and theater.offer() == offered
  })
}

test "after a restart, a colleague brings back all that was taken down" {
  play(() => {
    theater = pasted()
    (bo, hangs) = (colleague(theater), theater.overview().hangs)
    theater.take_down_all()
    kill()
    start([])
    Theater { ..theater, ann: bo }.undo()
    expect theater.overview().hangs == hangs and theater.loads() == first_loads
    expect arranging.all_placed(hangs).map(it => it.entry) == [theater.cloth(), spot(theater)]
    expect theater.story().last().map(it => "{it.revision} {it.author} {it.text}")
      == "4 bo undid revision 3, in which ann took down 2 pieces (200 kg in all)"
  })
}

test "an undo goes past a comment, and a piece that was saved as it was" {
  play(() => {
    theater = pasted()
    theater.change(Entry { ..theater.cloth(), width: 0 })
    expect theater.loads() == [0, 0, 180_000, 20_000, 0]
    expect theater.overview().status == :over_limit
    theater.ann.send(Server.history.comment(theater.show_id, "That can't be right."))
    theater.change(spot(theater))
    theater.undo()
    expect theater.placed("Cloth").entry.width == 15
    expect theater.overview().status == :draft and theater.loads() == first_loads
  })
}

test "only the last change is undone, and only once" {
  play(() => {
    theater = pasted()
    theater.change(spot(theater, position: 0))
    undoing_move = theater.undoing()
    theater.change(spot(theater, weight: 30, position: 0))
    undoing_weight = theater.undoing()
    theater.ann.send(undoing_weight)
    for again in [undoing_weight, undoing_move] {
      expect theater.ann.send(again) fails e and e.message.starts_with("Nothing was undone.")
    }

    expect theater.placed("Spot").entry == spot(theater, position: 0) and theater.offer() is none
    expect theater.loads() == [22_500, 45_000, 65_000, 45_000, 22_500]
  })
}

test "an undo doesn't take back a later change that has the same words" {
  play(() => {
    theater = pasted()
    undoing_first = theater.undoing()
    paste(theater)
    expect theater.ann.send(undoing_first) fails e and e.code == "changed_elsewhere"
    expect theater.loads() == [45_000, 90_000, 90_000, 130_000, 45_000]
  })
}

test "a plan that was awaiting signatures awaits them again, and its signer is mailed" {
  play(() => {
    theater = pasted()
    undoing_paste = theater.undoing()
    theater.ask()
    expect theater.ann.send(undoing_paste) fails e and e.message.starts_with("Nothing was undone.")

    theater.take_down("Spot")
    expect theater.overview().status == :draft
    expect mail_after(() => theater.undo()) == told(["rigger"], 4, "is waiting for your signature")
    expect theater.overview().status == :waiting and theater.loads() == first_loads
    theater.sign_as(theater.rigger)
    expect theater.overview().status == :cleared
  })
}

test "an undo brings back no signature, and no screen from before the change" {
  play(() => {
    (theater, (eli, _)) = (pasted(), invited("eli", :engineer))
    theater.change(spot(theater, weight: 75))
    theater.ask()
    theater.sign_as(theater.rigger)
    if each(false, true) { theater.sign_as(eli) }
    outdated = theater.on_screen()
    theater.take_down("Spot")
    expect mail_after(() => theater.undo())
      == told(["rigger", "eli"], 5, "is waiting for your signature")
    expect theater.overview().status == :waiting
    expect theater.overview().signatures.all(line => line.signed is none)
    expect eli.send(Server.approvals.sign(outdated)) fails e and e.code == "changed_elsewhere"
  })
}

test "a plan that was sent back stays so, with its reason" {
  play(() => {
    theater = pasted()
    theater.ask()
    theater.rigger.send(Server.approvals.send_back(theater.show_id, "Check the spot"))
    theater.change(spot(theater, weight: 25))
    expect mail_after(() => theater.undo()).is_empty()
    expect theater.placed("Spot").entry.weight == 20
    expect theater.overview().status == :sent_back
    expect theater.overview().objection == "Check the spot"
  })
}

test "only a show's own company undoes" {
  play(() => {
    (theater, role) = (pasted(), each(Role.touring, Role.crew, Role.engineer, Role.rigger))
    (cy, cy_id) = invited("cy", role)
    if role is :touring { _ = book(theater.rigger, "Carmen", [cy_id]) }
    refusal: calls.CallErrorKind = if role is :touring { :not_found } else { :forbidden }
    expect cy.send(theater.undoing()) fails e and e.kind == refusal
    expect anonymous().send(theater.undoing()) fails e and e.kind is :signed_out

    theater.undo()
    expect theater.overview().hangs.is_empty() and theater.overview().status == :draft
  })
}

test "nothing is undone once the show is closed" {
  play(() => {
    theater = pasted()
    late = theater.undoing()
    theater.close()
    expect theater.offer() is none
    expect theater.ann.send(late) fails e and e.message.starts_with("This show has been closed")
  })
}

// ## When the pipes have changed since

test "pieces go back on their pipe as it is now, whether or not the plan still used it" {
  play(() => {
    theater = pasted()
    theater.ask()
    if each(false, true) { theater.take_down("Spot") } else { theater.take_down_all() }
    theater.set_limit(199)
    theater.undo()
    expect theater.overview().hangs[0].pipe == listed_pipe(theater.rigger, theater.pipe_id).pipe
    expect theater.overview().status == :over_limit and theater.loads() == first_loads

    theater.set_limit(none)
    expect theater.overview().status == :waiting
  })
}

test "if one piece is no longer within its pipe's lines, none comes back until it is" {
  play(() => {
    theater = pasted()
    theater.take_down_all()
    change_line(theater.rigger, theater.pipe_id, 4, Line { position: 7.499, limit: 150 })
    (overview, events) = (theater.overview(), theater.story())
    expect theater.undo() fails e
      and e.message
        == "Nothing was undone, since a pipe's lines have moved. Everything on Cyc "
          + "has to hang between its outer lines, at 7.5 m SR and 7.499 m SL."
    expect theater.overview() == overview and theater.story() == events

    change_line(theater.rigger, theater.pipe_id, 4, Line { position: 7.5, limit: 150 })
    theater.undo()
    expect theater.loads() == first_loads
  })
}

test "if one piece's pipe has been removed, none comes back" {
  play(() => {
    theater = pasted()
    (rigger, truss) = (theater.rigger, add_pipe(theater.rigger, "Truss"))
    Theater { ..theater, pipe_id: truss }.hang("Moon", 40, 0)
    theater.take_down_all()
    rigger.send(Server.pipes.remove(Seen.of(listed_pipe(rigger, truss))))
    _ = add_pipe(rigger, "Truss")
    (overview, events) = (theater.overview(), theater.story())
    expect theater.undo() fails e
      and e.message == "Nothing was undone, since the pipe Truss has been removed."
    expect theater.overview() == overview and theater.story() == events
  })
}

// ## Several people at once

test "an undo that races a colleague's change never takes that back" {
  set_time_limit(2m)
  play(() => {
    theater = pasted()
    hanging = Server.pieces.add(theater.show_id, [theater.entry("Moon", 10, 0)])
    (mine, theirs) = (theater.ann.new_call(theater.undoing()), colleague(theater).new_call(hanging))
    (undone, hung) = race(mine, theirs, each(-50ms, 0s, 50ms))
    names = arranging.all_placed(theater.overview().hangs).map(it => it.entry.name).join(", ")
    expect hung.status() == 200
    expect (undone.status(), names) is (200, "Moon") | (400, "Cloth, Spot, Moon")
  })
}

test "of two people who undo at once, only one does" {
  set_time_limit(2m)
  play(() => {
    theater = pasted()
    paste(theater)
    (ann, bo) = (theater.ann, colleague(theater))
    (first, second) = race(ann.new_call(theater.undoing()), bo.new_call(theater.undoing()), 0s)
    expect [first.status(), second.status()].sorted() == [200, 400]
    expect theater.loads() == first_loads and theater.overview().shown.number == 4
  })
}

// ## A plain model

type Step = hang(Bool) | move | take_down | ask | sign | send_back | set_limit(u8) | undo

// What an undo has to bring back.
data Snapshot { pieces: List<Placed>, is_submitted: Bool, objection: Text? }

fn snapshot(theater: Theater) -> Snapshot {
  Overview { hangs, is_submitted, objection, .. } = theater.overview()
  Snapshot { pieces: arranging.all_placed(hangs), is_submitted, objection }
}

test "in any run of steps, an undo goes back to just before the company's last change" (
  steps: List<Step>,
) {
  set_time_limit(3m)
  play(() => {
    theater = cyc_theater()
    Theater { rigger, ann, pipe_id, show_id } = theater
    truss = add_pipe(rigger, "Truss", depth: 9)
    var earlier: Snapshot? = none
    for step in steps + [Step.undo] {
      was = snapshot(theater)
      match step {
        :hang(on_truss) =>
          Theater { ..theater, pipe_id: if on_truss { truss } else { pipe_id } }.hang("Lamp", 30, 0)
        :move => if was.pieces.first() is some(piece) {
          moving = Edit.of(piece.entry, Entry { ..piece.entry, pipe_id, position: 1 })
          _ = ann.send(Server.pieces.update(show_id, piece.id, moving))
        }
        :take_down => if not was.pieces.is_empty() { theater.take_down("Lamp") }
        :ask => if not (theater.ask() fails _) { earlier = none }
        :sign => _ = rigger.post_call(Server.approvals.sign(theater.on_screen()))
        :send_back => _ = rigger.post_call(Server.approvals.send_back(show_id, "Weigh it."))
        :set_limit(limit) => theater.set_limit(Limit(limit))
        :undo => if earlier.take() is some(expected) {
          theater.undo()
          expect snapshot(theater) == expected
          expect theater.overview().signatures.all(line => line.signed is none)
        }
      }

      if step is not :undo and snapshot(theater).pieces != was.pieces { earlier = was }
      expect (theater.offer() is none) == (earlier is none)
    }
  })
}

// ## Through the page

fn gauges(tab: BrowserTab) -> Text { tab.texts(css(".gauge b")).join(", ") }

const first_gauges = "22.5 kg, 45 kg, 45 kg, 65 kg, 22.5 kg"

fn has_undo(tab: BrowserTab) -> Bool { tab.is_visible(test_tabs.role(:button, "Undo")) }

fn press_undo(tab: BrowserTab) {
  tab.click("Undo")
  tab.click("Undo it")
}

test "a list that was pasted twice is undone after a yes, though the reply is lost" {
  play(() => {
    theater = cyc_theater()
    tab = theater.open_as(theater.ann)
    expect not has_undo(tab)
    for _ in 0..2 {
      tab.click("Paste a list")
      tab.type(
        "Rows",
        "Name,Kind,Weight (kg),Pipe,Position (m),Width (m)\n"
          + "Cloth,drape,180,Cyc,0,15\nSpot,light,20,Cyc,3.75,",
      )
      tab.click("Hang them all")
    }

    tab.reload()
    tab.click("Undo")
    expect tab.is_visible("ann hung 2 pieces (200 kg in all). There's no redo.")
    tab.click("Cancel")
    expect gauges(tab) == "45 kg, 90 kg, 90 kg, 130 kg, 45 kg"
      and theater.overview().shown.number == 3

    tab.click("Undo")
    tab.set_network(:lost_reply(1))
    tab.click("Undo it")
    wait(45s)
    expect gauges(tab) == first_gauges and tab.count(css(".piece")) == 2
    expect not has_undo(tab) and not tab.screen().contains("Nothing was undone")
    tab.click("History")
    expect tab.texts(css(".history p"))[..3] == [
      "ann undid revision 3, in which ann hung 2 pieces (200 kg in all)",
      "ann hung 2 pieces (200 kg in all)",
      "ann hung 2 pieces (200 kg in all)",
    ]
  })
}

test "a yes is refused if there has been another change since the question, and the next isn't" {
  play(() => {
    theater = pasted()
    as_bo = Theater { ..theater, ann: colleague(theater) }
    tab = theater.open_as(theater.ann)
    tab.click("Undo")
    as_bo.change(spot(theater, weight: 25))
    wait(each(0s, 10s))
    expect tab.has_text(css("dialog"), "hung 2 pieces (200 kg in all)")
    tab.click("Undo it")
    expect tab.screen().contains("Nothing was undone, since there has been another change.")
    expect gauges(tab) == "22.5 kg, 45 kg, 45 kg, 70 kg, 22.5 kg"

    tab.click("Undo")
    expect tab.has_text(css("dialog"), "bo changed Spot (20 kg, Cyc, 3.75 m SL) to Spot (25 kg")
    tab.click("Undo it")
    expect gauges(tab) == first_gauges
  })
}

test "the question is withdrawn, with a notice, if a colleague undoes the change or asks" {
  play(() => {
    theater = pasted()
    as_bo = Theater { ..theater, ann: colleague(theater) }
    tab = theater.open_as(theater.ann)
    tab.click("Undo")
    if each(false, true) { as_bo.undo() } else { as_bo.ask() }
    wait(10s)
    expect tab.count(css("dialog")) == 0 and not has_undo(tab)
    expect tab.screen().contains("This page changed before you could answer")
  })
}

test "asking takes the button away, and after an undo the rigger can sign at once" {
  play(() => {
    theater = pasted()
    tab = theater.open_as(theater.ann)
    tab.click("Ask for signatures")
    expect not has_undo(tab)

    theater.take_down("Spot")
    wait(10s)
    expect tab.texts(css(".verdict h2")) == ["Draft"]
    tab.click("Undo")
    expect tab.has_text(css("dialog"), "You needn't ask for signatures again")
    tab.click("Undo it")
    expect tab.texts(css(".verdict h2")) == ["Awaiting signatures"] and gauges(tab) == first_gauges

    office = theater.open_as(theater.rigger)
    office.click("Sign as head rigger")
    office.click("Sign it")
    expect office.texts(css(".verdict h2")) == ["Cleared to lift"]
  })
}

test "the house sees no Undo button" {
  play(() => {
    (theater, (cy, _)) = (pasted(), invited("cy", each(Role.crew, Role.engineer, Role.rigger)))
    tab = theater.open_as(cy)
    expect gauges(tab) == first_gauges and not has_undo(tab)
  })
}

test "a move is undone on a phone, and the company can then ask" {
  play(() => {
    theater = pasted()
    tab = theater.open_as(theater.ann)
    tab.resize(320, 640)
    tab.press_in("Spot, 20 kg at 3.75 m SL", "left")
    tab.click("Move it here")
    expect not tab.overflows_horizontally(css("html, .tools"))
    press_undo(tab)
    expect gauges(tab) == first_gauges and tab.count(css(".unsaved")) == 0
    tab.click("Ask for signatures")
    expect theater.overview().status == :waiting
  })
}

test "a piece that comes back doesn't open the form that it was taken down from" {
  play(() => {
    theater = pasted()
    tab = theater.open_as(theater.ann)
    tab.click("Spot, 20 kg at 3.75 m SL")
    tab.click("Edit Spot")
    if each(false, true) {
      theater.take_down("Spot")
      wait(10s)
    } else {
      tab.click("Take down")
      tab.click("Take it down")
    }

    press_undo(tab)
    expect gauges(tab) == first_gauges and tab.count(css("dialog")) == 0
  })
}
