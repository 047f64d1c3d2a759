import tasks
import test_tabs { css, in_row, role }
import server/scenarios { anonymous, wait }
import ../share/pipe { Line }
import ./helpers/accounts { invited }
import ./helpers/setup { add_pipe, change_line, listed_pipe }
import ./helpers/theaters { Theater, asking_for, busy_theater, cyc_theater, with_cloth }
import ./main { play }
import ./pipes
import ./roles { Role }
import ./shows

test "a company hangs pieces, moves one to another pipe, and takes one down" with scenarios {
  play(() => {
    theater = Theater()
    theater.hang("Moon", 40, -3)
    theater.hang("Lamp", 8, 1.5)
    expect theater.overview().hangs.map(it => it.loads()) == [[30_000, 12_000, 6_000]]

    cyc = add_pipe(theater.rigger, "Cyc", depth: 9)
    theater.change(Entry { ..theater.placed("Moon").entry, pipe_id: cyc })
    expect theater.overview().hangs.map(it => it.loads())
      == [[0, 2_000, 6_000], [30_000, 10_000, 0]]

    theater.take_down("Lamp")
    expect theater.overview().hangs.map(it => it.pipe_id) == [cyc]
  })
}

test "if one piece is beyond the outer lines, none is hung" with scenarios {
  play(() => {
    theater = Theater()
    entries: List<Entry> = [theater.entry("Moon", 1, 0), theater.entry("Lamp", 1, 2.001)]
    expect theater.hang_all(entries) fails e
      and e.message.ends_with("has to hang between its outer lines, at 4 m SR and 2 m SL.")
    expect theater.overview().hangs.is_empty()
  })
}

test "neither end of a cloth can be left beyond the outer lines" with scenarios {
  play(() => {
    theater = with_cloth()
    refusal = "Everything on Cyc has to hang between its outer lines, at 7.5 m SR and 7.5 m SL."
    for wrong in [
      Entry { ..theater.cloth(), position: 0.001 },
      Entry { ..theater.cloth(), width: 15.001 },
    ] {
      expect theater.hang_all([wrong]) fails e and e.message == refusal
      expect theater.change(wrong) fails e and e.message == refusal
    }

    moved_in = Line { position: 7.499, limit: 150 }
    expect change_line(theater.rigger, theater.pipe_id, 4, moved_in) fails e
      and e.message.starts_with("Tempest would have a piece beyond the outer lines.")
    expect theater.overview().shown.number == 2
  })
}

test "a plan takes 1,000 pieces and no more" with scenarios {
  set_time_limit(2m)
  play(() => {
    theater = Theater()
    theater.hang_all(List.filled(1_000, theater.entry("Bulb", 0.007, -1)))
    expect theater.overview().hangs[0].loads() == [2_000, 5_000, 0]
    expect theater.hang("Straw", 1, 0) fails e
      and e.message == "A plan can have up to 1,000 pieces."
  })
}

test "only a show's own company changes its pieces, and another can't tell that it exists"
    with scenarios {
  play(() => {
    (theater, role) = (Theater(), each(Role.touring, Role.crew, Role.engineer, Role.rigger))
    theater.hang("Moon", 40, -3)
    (id, moon, (bo, _)) = (theater.show_id, theater.placed("Moon"), invited("bo", role))
    lighter = Edit.of(moon.entry, theater.entry("Moon", 1, -3))
    refusal: calls.CallErrorKind = if role is :touring { :not_found } else { :forbidden }
    expect bo.send(Server.pieces.add(id, [moon.entry])) fails e and e.kind == refusal
    expect bo.send(Server.pieces.update(id, moon.id, lighter)) fails e and e.kind == refusal
    expect bo.send(Server.pieces.remove(id, Seen.of([moon]))) fails e and e.kind == refusal
    expect (bo.send(Server.shows.get(id)) fails _) == (role is :touring)
    expect anonymous().send(Server.shows.get(id)) fails e and e.kind is :signed_out
  })
}

test "pieces that are hung at the same moment are all kept" with scenarios {
  play(() => {
    theater = Theater()
    _ = tasks.map_index(4, i => theater.hang("Lamp {i}", 10, 0))
    expect theater.overview().hangs[0].loads() == [0, 40_000, 0]
  })
}

test "an outdated screen can't overwrite a piece, or take it down" with scenarios {
  play(() => {
    theater = Theater()
    theater.hang("Moon", 40, -3)
    (id, was) = (theater.show_id, theater.placed("Moon"))
    theater.change(theater.entry("Moon", 90, -3))
    moving = Edit.of(was.entry, theater.entry("Moon", 40, 0))
    expect theater.ann.send(Server.pieces.update(id, was.id, moving)) fails e
      and e.code == "changed_elsewhere"
    expect theater.ann.send(Server.pieces.remove(id, Seen.of([was]))) fails e
      and e.code == "changed_elsewhere"
  })
}

test "a piece that has been taken down can't be edited, and a removed pipe takes none"
    with scenarios {
  play(() => {
    theater = cyc_theater()
    theater.hang("Lamp", 10, 0)
    late_edit = theater.changing(theater.entry("Lamp", 12, 0))
    theater.take_down("Lamp")
    expect theater.ann.send(late_edit) fails e and e.message == "Someone has taken that piece down."

    theater.rigger.send(Server.pipes.remove(Seen.of(listed_pipe(theater.rigger, theater.pipe_id))))
    expect theater.hang("Lamp", 10, 0) fails e
      and e.message == "That pipe has been removed. Choose another."
    expect theater.overview().hangs.is_empty() and theater.overview().shown.number == 3
  })
}

// ## Through the page

test "a row of lights is previewed, and hung once though the reply is lost"
    with scenarios, test_tabs {
  play(() => {
    theater = Theater()
    tab = theater.open_as(theater.ann)
    tab.click("Hang a piece")
    tab.type("Name", "Spot")
    tab.type("Weight (kg)", "0")
    tab.type("Pipe", "First electric")
    tab.type("Position (m)", "-3")
    tab.click("Hang it")
    expect tab.is_visible("Enter a weight above 0, up to 100,000 kg.")

    tab.type("Weight (kg)", "8")
    tab.type("How many", "3")
    tab.type("Spacing (m)", "3")
    expect tab.has_text(css("dialog"), "has to hang between its outer lines")
    tab.type("Spacing (m)", "2")
    expect tab.texts(css(".preview .gauge b")) == ["8 kg", "12 kg", "4 kg"]

    tab.set_network(:lost_reply(1))
    tab.click("Hang it")
    wait(45s)
    expect tab.texts(css(".gauge b")) == ["8 kg", "12 kg", "4 kg"] and tab.count(css(".piece")) == 3
  })
}

test "a row that's longer than any pipe is refused, and a shorter one is one change"
    with scenarios, test_tabs {
  play(() => {
    theater = cyc_theater()
    tab = theater.open_as(theater.ann)
    tab.click("Hang a piece")
    for (label, text) in [
      ("Name", "Spot"), ("Weight (kg)", "8"), ("Pipe", "Cyc"), ("Position (m)", "0"),
      ("How many", "3"), ("Spacing (m)", "60"),
    ] {
      tab.type(label, text)
    }

    tab.click("Hang it")
    expect tab.has_text(css("dialog"), "That row is longer than the pipe.")
    tab.type("Spacing (m)", "2.5")
    tab.click("Hang it")
    expect tab.texts(css(".gauge b")) == ["0 kg", "0 kg", "10.667 kg", "10.666 kg", "2.667 kg"]
    expect theater.story()[1..].map(it => it.text) == ["hung 3 pieces (24 kg in all)"]
  })
}

test "a cloth is typed in and previewed, and the table gives its width" with scenarios, test_tabs {
  play(() => {
    theater = cyc_theater()
    tab = theater.open_as(theater.ann)
    tab.click("Hang a piece")
    for (label, text) in [
      ("Name", "Cloth"), ("Kind", "Drape"), ("Weight (kg)", "180"), ("Pipe", "Cyc"),
      ("Position (m)", "0"), ("Width (m)", "-1"),
    ] {
      tab.type(label, text)
    }

    tab.click("Hang it")
    expect tab.is_visible("Enter a width from 0 to 200 m.")
    tab.type("Width (m)", "15.001")
    expect tab.has_text(css("dialog"), "has to hang between its outer lines")
    tab.type("Width (m)", "")
    expect tab.texts(css(".preview .gauge b")) == ["0 kg", "0 kg", "180 kg", "0 kg", "0 kg"]
    tab.type("Width (m)", "15")
    expect tab.texts(css(".preview .gauge b")) == ["22.5 kg", "45 kg", "45 kg", "45 kg", "22.5 kg"]
    tab.click("Hang it")
    expect tab.texts(css(".stats > div"))[2] == "Tightest line 30% Cyc, line 2"

    tab.click("Pieces")
    expect tab.texts(css("tbody tr")) == ["Cloth Drape 180 kg Cyc center 15 m"]
  })
}

test "a width that's left blank or 0 makes one point, which is no change to a point"
    with scenarios, test_tabs {
  play(() => {
    (theater, was_wide) = (cyc_theater(), each(false, true))
    theater.hang("Wall", 50, 1, width: if was_wide { 2 } else { 0 })
    theater.ask()
    theater.sign_as(theater.rigger)
    tab = theater.open_as(theater.ann)
    tab.click(css(".piece"))
    tab.click("Edit Wall")
    typed = each("", "0")
    tab.type("Width (m)", typed)
    expect tab.value("Width (m)") == typed
    tab.click("Save")
    expect not tab.is_visible("Width (m)") and theater.placed("Wall").entry.width == 0
    expect theater.overview().status == if was_wide { :draft } else { :cleared }
  })
}

test "a company is warned before it edits a signed plan, and then takes the piece down"
    with scenarios, test_tabs {
  play(() => {
    theater = asking_for(10)
    theater.sign_as(theater.rigger)
    tab = theater.open_as(theater.ann)
    tab.click("Moon, 10 kg at 4 m SR")
    tab.click("Edit Moon")
    expect tab.is_visible("This cancels the signature of Head rigger.")
    tab.type("Weight (kg)", "12.5")
    expect tab.texts(css(".preview .gauge b")) == ["12.5 kg", "0 kg", "0 kg"]
    tab.click("Save")
    expect tab.texts(css(".verdict h2")) == ["Draft"]

    tab.click("Edit Moon")
    tab.click("Take down")
    tab.click("Take it down")
    expect tab.has_text(css(".empty"), "Nothing has been hung yet.")
  })
}

test "the pieces are listed along each pipe, and several can be taken down at once"
    with scenarios, test_tabs {
  play(() => {
    theater = busy_theater()
    tab = theater.open_as(theater.ann)
    tab.click("Pieces")
    expect tab.texts(css("tbody tr")) == [
      "Moon Light 40 kg First electric 3 m SR",
      "Sun Light 56 kg First electric 1.5 m SL",
      "Cloth Drape 5.001 kg Cyc 1 m SL",
    ]
    for name in ["Moon", "Cloth"] { tab.click(in_row(name, role(:checkbox))) }
    tab.click("Take down selected")
    tab.click("Take down")
    expect tab.texts(css("tbody tr")) == ["Sun Light 56 kg First electric 1.5 m SL"]
  })
}
