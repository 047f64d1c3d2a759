// Trying a piece at another place on its pipe, by dragging it or with the arrow keys.
import test_tabs { css }
import server/scenarios
import ./helpers/theaters { Theater }
import ./main { play }

with scenarios, test_tabs

test "sliding a piece shows the new loads, and saves nothing until that's asked for" {
  play(() => {
    theater = Theater()
    theater.hang("Moon", 80, -3.93)
    tab = theater.open_as(theater.ann)
    for _ in 0..3 { tab.press_in(css(".piece"), "left") }
    expect tab.has_text(css(".unsaved"), "You're trying Moon at 4 m SR.")
    tab.click("Put it back")
    expect tab.texts(css(".gauge b")) == ["78.6 kg", "1.4 kg", "0 kg"]

    tab.press_in(css(".piece"), "right")
    expect tab.texts(css(".gauge b")) == ["77.6 kg", "2.4 kg", "0 kg"]
    expect theater.placed("Moon").entry.position == -3.93
    tab.click("Move it here")
    expect theater.placed("Moon").entry.position == -3.88 and tab.count(css(".unsaved")) == 0
  })
}

test "a piece follows its company's pointer, but a signer's drawing is always the saved one" {
  play(() => {
    theater = Theater()
    theater.hang("Moon", 40, -3)
    is_company = each(true, false)
    tab = theater.open_as(if is_company { theater.ann } else { theater.rigger })
    tab.hover(css(".piece"))
    tab.pointer_down()
    tab.point_at(css(".pieces"), tab.bounding_box(css(".pieces")).width / 2.0, 20.0)
    tab.pointer_up()
    expect tab.texts(css(".gauge b"))[1] == if is_company { "40 kg" } else { "10 kg" }
  })
}
