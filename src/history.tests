import calls { Edit }
import test_tabs { css }
import server/scenarios
import ../share/arranging { Entry }
import ../share/loads { Kind }
import ../share/pipe { Line, PipeDetails }
import ../share/units { Position, Weight }
import ./approvals
import ./helpers/accounts { invited }
import ./helpers/mailboxes { mail_after, told }
import ./helpers/seasons { signed_season }
import ./helpers/setup { add_pipe, change_line, listed_pipe }
import ./helpers/theaters { Theater, asking_for, with_cloth }
import ./main { play }
import ./pieces
import ./pipes

with scenarios

test "the history says who did what, and whose signature that canceled" {
  play(() => {
    theater = asking_for(10)
    theater.sign_as(theater.rigger)
    theater.change(theater.entry("Moon", 12.5, 1))
    theater.take_down("Moon")
    expect theater.story().map(it => "{it.revision} {it.author} {it.text}") == [
      "1 Head rigger booked Tempest, from 2027-03-01 to 2027-03-03",
      "2 ann hung Moon (10 kg, First electric, 4 m SR)",
      "2 ann asked for signatures",
      "2 Head rigger signed as rigger, which cleared the show to lift",
      "3 ann changed Moon (10 kg, First electric, 4 m SR) to Moon (12.5 kg, First electric, 1 m SL)",
      "4 ann took down Moon (12.5 kg, First electric, 1 m SL)",
    ]
    expect theater.story().map(it => it.canceled.join("")) == ["", "", "", "", "Head rigger", ""]
  })
}

test "the history doesn't say that a signature ahead of load-in cleared the show" {
  play(() => {
    expect signed_season().aida.story().last()?.text
      == "signed as rigger, which gave the show all its signatures"
  })
}

test "older events are on the next page, and another company gets none of them" {
  play(() => {
    (theater, (bo, _)) = (Theater(), invited("bo"))
    id = theater.show_id
    for number in 1..=41 { theater.ann.send(Server.history.comment(id, "{number}")) }
    first = theater.rigger.send(Server.history.page(id))
    second = theater.rigger.send(Server.history.page(id, first.next else ""))
    expect first.events.last()?.event.text == "2" and second.events[0].event.text == "1"
    expect bo.send(Server.history.page(id)) fails e and e.kind is :not_found
    expect bo.send(Server.history.comment(id, "Hello")) fails e and e.kind is :not_found
  })
}

test "the house crew reads the history, and adds a comment" with test_tabs {
  play(() => {
    theater = asking_for(10)
    theater.sign_as(theater.rigger)
    theater.hang("Sun", 5, 0)
    tab = theater.open_as(invited("sam", :crew).0)
    tab.click("History")
    tab.type("Your comment", "Is the sun new?")
    tab.click("Comment")
    expect tab.texts(css(".history p"))[..4] == [
      "sam commented",
      "Is the sun new?",
      "ann hung Sun (5 kg, First electric, center)",
      "This canceled Head rigger's signature.",
    ]
  })
}

test "a limit that's raised to spare a plan its engineer is in the history of each show" {
  play(() => {
    season = signed_season()
    aida = season.aida
    aida.change(aida.entry("Lamp", 90, -4))
    aida.ask()
    expect aida.overview().signatures[1].is_needed
    change_line(season.rigger, aida.pipe_id, 0, Line { position: -4, limit: 120 })
    expect not aida.overview().signatures[1].is_needed
    for theater in [copy aida, copy season.boheme] {
      expect theater.story().last()?.text
        == "changed the pipe Truss: the limit of the line at 4 m SR from 100 kg to 120 kg"
    }
  })
}

test "a new limit or width cancels the signature, and each is in the history" {
  play(() => {
    (theater, _) = (with_cloth(), invited("sam", :crew))
    theater.ask()
    theater.sign_as(theater.rigger)
    theater.on_bar().set_limit(0)
    expect theater.overview().status == :cleared

    expect mail_after(() => theater.set_limit(170))
      == told(["sam", "ann"], 3, "is no longer cleared to lift")
    expect theater.overview().status == :over_limit
    theater.set_limit(0)
    theater.set_limit(none)
    expect theater.overview().status == :waiting

    signing = Server.approvals.sign(theater.on_screen())
    theater.change(Entry { ..theater.cloth(), width: 14 })
    theater.change(theater.cloth())
    theater.ask()
    expect theater.rigger.send(signing) fails e and e.message.starts_with("This plan has changed")
    expect theater.story()[4].canceled == ["Head rigger"]
    expect theater.story()[4..9].map(it => it.text) == [
      "changed the pipe Cyc: its own limit from none to 170 kg",
      "changed the pipe Cyc: its own limit from 170 kg to 0 kg",
      "changed the pipe Cyc: its own limit from 0 kg to none",
      "changed Cloth (180 kg, 15 m wide, Cyc, center) to Cloth (180 kg, 14 m wide, Cyc, center)",
      "changed Cloth (180 kg, 14 m wide, Cyc, center) to Cloth (180 kg, 15 m wide, Cyc, center)",
    ]
  })
}

// Whether an entry has all of these words in this order if that part was changed, and else none.
fn tells_of(entry: Str, is_changed: Bool, words: [Str]) -> Bool {
  if not is_changed { return not words.any(word => entry.contains(word)) }
  var rest = entry
  for word in words { rest = rest.cut_text(word).1 else return false }
  true
}

test "whatever is changed about a pipe at once, the entry has each old and new value" {
  set_time_limit(3m)
  play(() => {
    theater = asking_for(10)
    was = PipeDetails(listed_pipe(theater.rigger, theater.pipe_id).pipe)
    (renames, shifts, raises) = (each(false, true), each(false, true), each(false, true))
    (moves, adds, removes) = (each(false, true), each(false, true), each(false, true))
    var now = copy was
    if renames { now.name = "Bridge" }
    if shifts { now.depth = -2.25 }
    if raises { now.lines[0].limit = 100.001 }
    if moves { now.lines[2] = Line { position: 3.5, limit: 51 } }
    if adds { now.lines.push(Line { position: -7, limit: 33 }) }
    if removes { _ = now.lines.remove(1) }
    if now == was { return }

    _ = theater.rigger.send(Server.pipes.update(theater.pipe_id, Edit.of(was, now)))
    entry = theater.story()[3].text
    expect entry.contains(now.name)
    expect not renames or tells_of(entry, true, ["First electric", "Bridge"])
    expect tells_of(entry, shifts, ["1.5 m upstage", "2.25 m into the house"])
    expect tells_of(entry, raises, ["4 m SR", "100 kg", "100.001 kg"])
    expect tells_of(entry, moves, ["2 m SL", "50 kg", "3.5 m SL", "51 kg"])
    expect tells_of(entry, adds, ["added a line at 7 m SR", "33 kg"])
    expect tells_of(entry, removes, ["removed the line at center", "200 kg"])
  })
}

test "changing only a piece's kind is recorded with both kinds" {
  play(() => {
    aida = signed_season().aida
    aida.change(Entry { ..aida.placed("Lamp").entry, kind: :scenery })
    expect aida.story().last()?.text
      == "changed Lamp (70 kg, Truss, 4 m SR) from a light to scenery"
  })
}

test "whatever is changed about a piece at once, the entry has each old and new value" {
  set_time_limit(3m)
  play(() => {
    theater = asking_for(10)
    (was, cyc) = (theater.placed("Moon"), add_pipe(theater.rigger, "Cyc"))
    (name, kind, weight) =
      (each("Moon", "Sun"), Kind.all[each(0..Kind.all.size)], each(Weight(10), Weight(12)))
    (pipe_id, pipe_name) = each((copy theater.pipe_id, "First electric"), (cyc, "Cyc"))
    (position, place) = each((Position(-4), "4 m SR"), (Position(1), "1 m SL"))
    now = Entry { name, kind, weight, pipe_id, position }
    if now == was.entry { return }

    _ = theater.ann.send(Server.pieces.update(theater.show_id, was.id, Edit.of(was.entry, now)))
    entry = theater.story()[3].text
    expect entry.contains("Moon") and tells_of(entry, kind != :light, ["light", kind.name])
    if (Entry { ..now, kind: :light }) != was.entry {
      kilograms = if weight == 10 { "10 kg" } else { "12 kg" }
      expect tells_of(entry, true, [
        "Moon",
        "10 kg",
        "First electric",
        "4 m SR",
        name,
        kilograms,
        pipe_name,
        place,
      ])
    }
  })
}
