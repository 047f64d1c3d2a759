// Trying a piece at another place on its pipe, by dragging it or with the arrow keys.
import test_tabs { css }
import server/scenarios
import ../share/arranging { Entry }
import ../share/pipe { Line }
import ./helpers/setup { change_line }
import ./helpers/theaters { Theater, cyc_theater }
import ./main { play }

with scenarios, test_tabs

test "sliding a piece shows the new loads, and saves nothing until that's asked for" {
  play(() => {
    theater = Theater()
    theater.hang("Moon", 80, -3.93)
    tab = theater.open_as(theater.ann)
    for _ in 0..3 { tab.press_in(css(".piece"), "left") }
    expect tab.has_text(css(".unsaved"), "You're trying Moon at 4 m SR.")
    tab.click("Put it back")
    expect tab.texts(css(".gauge b")) == ["78.6 kg", "1.4 kg", "0 kg"]

    tab.press_in(css(".piece"), "right")
    expect tab.texts(css(".gauge b")) == ["77.6 kg", "2.4 kg", "0 kg"]
    expect theater.placed("Moon").entry.position == -3.93
    tab.click("Move it here")
    expect theater.placed("Moon").entry.position == -3.88 and tab.count(css(".unsaved")) == 0
  })
}

test "a piece follows its company's pointer, but a signer's drawing is always the saved one" {
  play(() => {
    theater = Theater()
    theater.hang("Moon", 40, -3)
    is_company = each(true, false)
    tab = theater.open_as(if is_company { theater.ann } else { theater.rigger })
    tab.hover(css(".piece"))
    tab.pointer_down()
    tab.point_at(css(".pieces"), tab.bounding_box(css(".pieces")).width / 2.0, 20.0)
    tab.pointer_up()
    expect tab.texts(css(".gauge b"))[1] == if is_company { "40 kg" } else { "10 kg" }
  })
}

test "a wide piece that's nudged stops when its end reaches an outer line" {
  play(() => {
    theater = cyc_theater()
    theater.hang_all([Entry { ..theater.cloth(), width: 14.859 }])
    tab = theater.open_as(theater.ann)
    (key, place) = each(("left", "0.07 m SR"), ("right", "0.07 m SL"))
    for _ in 0..3 { tab.press_in(css(".piece"), key) }
    expect tab.has_text(css(".unsaved"), "You're trying Cloth at {place}.")
    tab.click("Move it here")
    expect theater.placed("Cloth").entry.position.abs() == 0.07
  })
}

test "a move lapses if the rigger takes the outer line from over the piece's end" {
  play(() => {
    theater = cyc_theater()
    theater.hang_all([Entry { ..theater.cloth(), width: 14 }])
    tab = theater.open_as(theater.ann)
    tab.press_in(css(".piece"), "right")
    expect tab.count(css(".unsaved")) == 1
    change_line(theater.rigger, theater.pipe_id, 4, Line { position: 7, limit: 150 })
    expect scenarios.becomes_true(15s, () => tab.count(css(".unsaved")) == 0)
    expect tab.count(css(".gauge")) == 5
  })
}
