// What a printout has, and what it leaves out. test/printouts.py reads each sheet of real PDFs.
import test_tabs { css }
import server/scenarios
import ../share/units { Weight }
import ./helpers/theaters { asking_for, busy_theater, limited_cyc, with_cloth }
import ./main { play }

with scenarios, test_tabs

test "a printout lists where each piece goes, and has no buttons" {
  play(() => {
    theater = busy_theater()
    tab = theater.open_as(theater.ann)
    tab.set_printing(true)
    expect tab.texts(css(".checklist li"))
      == ["Moon, 40 kg at 3 m SR", "Sun, 56 kg at 1.5 m SL", "Cloth, 5.001 kg at 1 m SL"]
    expect not tab.is_visible("Hang a piece") and not tab.is_visible("Ask for signatures")
  })
}

test "a printout gives a wide piece's width" {
  play(() => {
    theater = with_cloth()
    tab = theater.open_as(theater.ann)
    tab.set_printing(true)
    expect tab.texts(css(".checklist li")) == ["Cloth, 180 kg, 15 m wide, at center"]
  })
}

test "the screen and the printout give a pipe's load, limit, percentage and margin" {
  set_time_limit(2m)
  play(() => {
    (weight, percent, margin, strained) = each(
      (Weight(399.999), "79%", "100.001 kg to spare", 0),
      (Weight(400), "80%", "100 kg to spare", 1),
      (Weight(500), "100%", "0 kg to spare", 4),  // Lines 2 to 4 are close too, at 125 kg.
      (Weight(500.001), "101%", "0.001 kg over", 4),
    )
    (theater, load) = (limited_cyc(500, weight), "{weight.text().without_trailing_zeros()} kg")
    tab = theater.open_as(theater.ann)
    expect tab.is_visible("Ask for signatures") == (weight <= 500)
    for is_paper in [false, true] {
      tab.set_printing(is_paper)
      expect tab.texts(css(".gauge.whole")) == ["Whole pipe {load} {percent} of 500 kg {margin}"]
      expect tab.texts(css(".stats > div"))[1..]
        == ["Load on the lines {load} across 5 lines", "Tightest pipe {percent} Cyc as a whole"]
      named = tab.texts(css(".strained li"))
      expect named.size == strained and named.has("Cyc as a whole {margin}") == (strained > 0)
    }
  })
}

test "a signed printout doesn't draw a move that's only being tried" {
  play(() => {
    theater = asking_for(40)
    theater.sign_as(theater.rigger)
    tab = theater.open_as(theater.ann)
    tab.press_in("Moon, 40 kg at 4 m SR", "right")
    tab.set_printing(true)
    expect tab.is_visible("Cleared to lift")
    expect tab.texts(css(".gauge b")) == ["40 kg", "0 kg", "0 kg"]

    tab.set_printing(false)
    expect tab.texts(css(".gauge b")) == ["39.5 kg", "0.5 kg", "0 kg"]
  })
}

type Handling = choose | nudge | drag

test "nothing that's done to a drawing without saving changes its printout" {
  set_time_limit(2m)
  play(() => {
    theater = busy_theater()
    tab = theater.open_as(theater.ann)
    tab.set_printing(true)
    (words, places) = (tab.texts(css("main")), tab.bounding_boxes(css(".piece")).map(box => box.x))
    tab.set_printing(false)

    piece = css(".piece", showing: each("Sun", "Cloth"))
    match each(Handling.choose, Handling.nudge, Handling.drag) {
      :choose => tab.click(piece)
      :nudge => tab.press_in(piece, "left")
      :drag => {
        tab.hover(piece)
        tab.pointer_down()
        tab.point_at(piece, 1.0, 20.0)
        tab.pointer_up()
      }
    }

    expect tab.count(css(".chosen")) == 1
    tab.set_printing(true)
    expect tab.texts(css("main")) == words
    expect tab.bounding_boxes(css(".piece")).map(box => box.x) == places
  })
}
