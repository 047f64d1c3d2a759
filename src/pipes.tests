import test_tabs { css }
import server/scenarios { anonymous }
import ../share/samples { uneven_pipe }
import ./helpers/accounts { invited, signed_in }
import ./helpers/setup { add_pipe, change_line, listed_pipe }
import ./main { play }
import ./roles { Role }

test "only a head rigger changes the pipes, and a visitor can't see them" with scenarios {
  play(() => {
    id = add_pipe(signed_in("rigger"), "First electric")
    (ann, _) = invited("ann", each(Role.touring, Role.crew, Role.engineer))
    expect add_pipe(ann, "Mine") fails e and e.kind is :forbidden
    expect change_line(ann, id, 0, Line { position: -4, limit: 999 }) fails e
      and e.kind is :forbidden
    expect ann.send(Server.pipes.remove(Seen.of(listed_pipe(ann, id)))) fails e
      and e.kind is :forbidden
    expect anonymous().send(Server.pipes.list()) fails e and e.kind is :signed_out
  })
}

test "a pipe needs a name of its own, and two lines that are apart" with scenarios {
  play(() => {
    rigger = signed_in("rigger")
    id = add_pipe(rigger, "First electric")
    expect add_pipe(rigger, "FIRST electric ") fails e
      and e.message == "Another pipe has that name."
    expect change_line(rigger, id, 0, Line { position: 2, limit: 9 }) fails e
      and e.message == "Two lines can't be at the same position."
    dangling = PipeDetails { name: "Spot", depth: 1, lines: [Line { position: 0, limit: 9 }] }
    expect rigger.send(Server.pipes.add(dangling)) fails e
      and e.message == "A pipe hangs from 2 to 24 lines."
  })
}

test "a pipe that was saved with another's name can be changed, but not given that name anew" {
  var db = State {}
  twin = PipeDetails { name: "LX  1", depth: 2, lines: uneven_pipe().lines, limit: 5 }
  db.pipes.put("first", Pipe { ..uneven_pipe(), name: "LX 1" })
  db.pipes.put("twin", Pipe { ..uneven_pipe(), name: twin.name })
  expect PipeDetails(checked(db, "twin", twin)) == twin
  expect checked(db, "twin", PipeDetails { ..twin, name: "lx  1" }) fails e
    and e.message == "Another pipe has that name."
  expect checked(db, "twin", PipeDetails { ..twin, name: "LX 2" }).name == "LX 2"
}

test "a head rigger describes a pipe, corrects it and removes it" with scenarios, test_tabs {
  play(() => {
    tab = signed_in("rigger").open_tab("/pipes")
    tab.click("Add a pipe")
    tab.type("Name", "Cyc")
    tab.type("Upstage (m)", "9")
    tab.click("Add a line")
    for i, (position, limit) in [("5", "150"), ("-5", "120.5"), ("0", "200")] {
      tab.type("Position of line {i + 1}", position)
      tab.type("Limit of line {i + 1}", limit)
    }

    tab.click("Add pipe")
    expect tab.texts(css(".limit"))
      == ["Line 1 · 5 m SR 120.5 kg", "Line 2 · center 200 kg", "Line 3 · 5 m SL 150 kg"]

    tab.click("Change Cyc")
    tab.click("Edit")
    tab.click("Remove line 2")
    tab.type("Limit of line 2", "0")
    tab.click("Save")
    expect tab.texts(css(".limit"))
      == ["Line 1 · 5 m SR 120.5 kg", "Line 2 · 5 m SL Out of service"]

    tab.click("Change Cyc")
    tab.click("Remove")
    tab.click("Remove it")
    expect tab.is_visible("No pipes have been described yet.")
  })
}

test "a new pipe starts with the last one's lines, and is listed by its depth"
    with scenarios, test_tabs {
  play(() => {
    rigger = signed_in("rigger")
    _ = add_pipe(rigger, "First electric")
    tab = rigger.open_tab("/pipes")
    tab.click("Add a pipe")
    tab.type("Name", "Front of house")
    tab.type("Upstage (m)", "-3")
    expect tab.value("Limit of line 3") == "50.000"
    tab.click("Add pipe")
    expect tab.texts(css("article > .row"))
      == ["Front of house 3 m into the house", "First electric 1.5 m upstage"]
  })
}
