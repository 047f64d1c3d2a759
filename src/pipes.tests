import test_tabs { css }
import server/scenarios { anonymous }
import ../share/pipe { Line }
import ../share/samples { uneven_pipe }
import ../share/units { Limit }
import ./helpers/accounts { invited, signed_in }
import ./helpers/setup { add_pipe, book, change_line, changing_pipe, listed_pipe }
import ./helpers/theaters { Theater, cyc_theater, with_cloth }
import ./main { play }
import ./roles { Role }

test "only a head rigger changes the pipes, and a visitor can't see them" with scenarios {
  play(() => {
    id = add_pipe(signed_in("rigger"), "First electric")
    (ann, _) = invited("ann", each(Role.touring, Role.crew, Role.engineer))
    expect add_pipe(ann, "Mine") fails e and e.kind is :forbidden
    expect change_line(ann, id, 0, Line { position: -4, limit: 999 }) fails e
      and e.kind is :forbidden
    expect ann.send(Server.pipes.remove(Seen.of(listed_pipe(ann, id)))) fails e
      and e.kind is :forbidden
    expect anonymous().send(Server.pipes.list()) fails e and e.kind is :signed_out
  })
}

test "a pipe needs a name of its own, and two lines that are apart" with scenarios {
  play(() => {
    rigger = signed_in("rigger")
    id = add_pipe(rigger, "First electric")
    expect add_pipe(rigger, "FIRST electric ") fails e
      and e.message == "Another pipe has that name."
    expect change_line(rigger, id, 0, Line { position: 2, limit: 9 }) fails e
      and e.message == "Two lines can't be at the same position."
    dangling = PipeDetails { name: "Spot", depth: 1, lines: [Line { position: 0, limit: 9 }] }
    expect rigger.send(Server.pipes.add(dangling)) fails e
      and e.message == "A pipe hangs from 2 to 24 lines."
  })
}

fn rename(theater: Theater, name: Str) {
  _ = theater.rigger.send(changing_pipe(theater.rigger, theater.pipe_id, pipe => pipe.name = name))
}

test "a pipe can't be added or renamed to read as another does" with scenarios {
  play(() => {
    theater = cyc_theater()
    _ = add_pipe(theater.rigger, "LX 1")
    taken = "Another pipe has that name."
    for name in ["LX  1", "LX\t1", "LX\u{a0}1", "LX\u{200b} 1"] {
      expect add_pipe(theater.rigger, name) fails e and e.message == taken
      expect rename(theater, name) fails e and e.message == taken
    }

    _ = add_pipe(theater.rigger, "LX1")
    rename(theater, "LX 10")
  })
}

test "a pipe that was saved with another's name can be changed, but not given that name anew" {
  var db = State {}
  twin = PipeDetails { name: "LX  1", depth: 2, lines: uneven_pipe().lines, limit: 5 }
  db.pipes.put("first", Pipe { ..uneven_pipe(), name: "LX 1" })
  db.pipes.put("twin", Pipe { ..uneven_pipe(), name: twin.name })
  expect PipeDetails(checked(db, "twin", twin)) == twin
  expect checked(db, "twin", PipeDetails { ..twin, name: "lx  1" }) fails e
    and e.message == "Another pipe has that name."
  expect checked(db, "twin", PipeDetails { ..twin, name: "LX 2" }).name == "LX 2"
}

test "a plan follows its pipe, which can't be taken out from over a piece" with scenarios {
  play(() => {
    theater = Theater()
    (rigger, id) = (theater.rigger, theater.pipe_id)
    theater.hang("Moon", 40, -3)
    change_line(rigger, id, 0, Line { position: -6, limit: 19 })
    expect theater.overview().hangs[0].loads() == [20_000, 20_000, 0]
    expect theater.overview().status == :over_limit

    expect change_line(rigger, id, 0, Line { position: -2, limit: 100 }) fails e
      and e.message.starts_with("Tempest would have a piece beyond the outer lines.")
    expect rigger.send(Server.pipes.remove(Seen.of(listed_pipe(rigger, id)))) fails e
      and e.message.starts_with("Tempest uses this pipe.")
  })
}

test "a changed pipe reaches every open show that uses it, and no other pipe" with scenarios {
  play(() => {
    tempest = Theater()
    (rigger, team) = (tempest.rigger, tempest.overview().booking.team)
    carmen = Theater { ..tempest, show_id: book(rigger, "Carmen", team) }
    Theater { ..carmen, pipe_id: add_pipe(rigger, "Cyc", depth: 9) }.hang("Cloth", 1, 0)
    for theater in [copy tempest, copy carmen] { theater.hang("Moon", 40, -3) }

    change_line(rigger, tempest.pipe_id, 0, Line { position: -4, limit: 29 })
    expect tempest.overview().hangs.map(it => it.pipe.lines[0].limit.units) == [29_000]
    expect carmen.overview().hangs.map(it => it.pipe.lines[0].limit.units) == [29_000, 100_000]
  })
}

// ## Through the page

test "a head rigger describes a pipe, corrects it and removes it" with scenarios, test_tabs {
  play(() => {
    tab = signed_in("rigger").open_tab("/pipes")
    tab.click("Add a pipe")
    tab.type("Name", "Cyc")
    tab.type("Upstage (m)", "9")
    tab.click("Add a line")
    for i, (position, limit) in [("5", "150"), ("-5", "120.5"), ("0", "200")] {
      tab.type("Position of line {i + 1}", position)
      tab.type("Limit of line {i + 1}", limit)
    }

    tab.click("Add pipe")
    expect tab.texts(css(".limit"))
      == ["Line 1 · 5 m SR 120.5 kg", "Line 2 · center 200 kg", "Line 3 · 5 m SL 150 kg"]

    tab.click("Change Cyc")
    tab.click("Edit")
    tab.click("Remove line 2")
    tab.type("Limit of line 2", "0")
    tab.click("Save")
    expect tab.texts(css(".limit"))
      == ["Line 1 · 5 m SR 120.5 kg", "Line 2 · 5 m SL Out of service"]

    tab.click("Change Cyc")
    tab.click("Remove")
    tab.click("Remove it")
    expect tab.is_visible("No pipes have been described yet.")
  })
}

test "a new pipe starts with the last one's lines, and is listed by its depth"
    with scenarios, test_tabs {
  play(() => {
    rigger = signed_in("rigger")
    _ = add_pipe(rigger, "First electric")
    tab = rigger.open_tab("/pipes")
    tab.click("Add a pipe")
    tab.type("Name", "Front of house")
    tab.type("Upstage (m)", "-3")
    expect tab.value("Limit of line 3") == "50.000"
    tab.click("Add pipe")
    expect tab.texts(css("article > .row"))
      == ["Front of house 3 m into the house", "First electric 1.5 m upstage"]
  })
}

test "a head rigger gives a pipe a limit, takes it out of service, and removes the limit"
    with scenarios, test_tabs {
  play(() => {
    theater = cyc_theater()
    tab = theater.rigger.open_tab("/pipes")
    for (typed, shown) in [("500", " Up to 500 kg in all"), ("0", " Out of service"), ("", "")] {
      tab.click("Change Cyc")
      tab.click("Edit")
      tab.type("Pipe's own limit (kg)", "100000.001")
      tab.click("Save")
      expect tab.is_visible("Enter a limit from 0 to 100,000 kg.")
      tab.type("Pipe's own limit (kg)", typed)
      tab.click("Save")
      expect tab.texts(css("article > .row"))[1] == "Cyc 9 m upstage{shown}"
    }
  })
}

test "saving a pipe's form untouched keeps its limit, or its lack of one, and the signature"
    with scenarios, test_tabs {
  play(() => {
    (theater, limit) = (with_cloth(), each(none, some(Limit(500))))
    theater.set_limit(limit)
    theater.ask()
    theater.sign_as(theater.rigger)
    tab = theater.rigger.open_tab("/pipes")
    for button in ["Change Cyc", "Edit", "Save"] { tab.click(button) }
    expect listed_pipe(theater.rigger, theater.pipe_id).pipe.limit == limit
    expect not tab.is_visible("Save") and theater.overview().status == :cleared
  })
}
