// What a printout has, and what it leaves out. test/printouts.py reads each sheet of real PDFs.
import test_tabs { css }
import server/scenarios
import ./helpers/theaters { asking_for, busy_theater, with_cloth }
import ./main { play }

with scenarios, test_tabs

test "a printout lists where each piece goes, and has no buttons" {
  play(() => {
    theater = busy_theater()
    tab = theater.open_as(theater.ann)
    tab.set_printing(true)
    expect tab.texts(css(".checklist li"))
      == ["Moon, 40 kg at 3 m SR", "Sun, 56 kg at 1.5 m SL", "Cloth, 5.001 kg at 1 m SL"]
    expect not tab.is_visible("Hang a piece") and not tab.is_visible("Ask for signatures")
  })
}

test "a printout gives a wide piece's width" {
  play(() => {
    theater = with_cloth()
    tab = theater.open_as(theater.ann)
    tab.set_printing(true)
    expect tab.texts(css(".checklist li")) == ["Cloth, 180 kg, 15 m wide, at center"]
  })
}

test "a signed printout doesn't draw a move that's only being tried" {
  play(() => {
    theater = asking_for(40)
    theater.sign_as(theater.rigger)
    tab = theater.open_as(theater.ann)
    tab.press_in("Moon, 40 kg at 4 m SR", "right")
    tab.set_printing(true)
    expect tab.is_visible("Cleared to lift")
    expect tab.texts(css(".gauge b")) == ["40 kg", "0 kg", "0 kg"]

    tab.set_printing(false)
    expect tab.texts(css(".gauge b")) == ["39.5 kg", "0.5 kg", "0 kg"]
  })
}

type Handling = choose | nudge | drag

test "nothing that's done to a drawing without saving changes its printout" {
  set_time_limit(2m)
  play(() => {
    theater = busy_theater()
    tab = theater.open_as(theater.ann)
    tab.set_printing(true)
    (words, places) = (tab.texts(css("main")), tab.bounding_boxes(css(".piece")).map(box => box.x))
    tab.set_printing(false)

    piece = css(".piece", showing: each("Sun", "Cloth"))
    match each(Handling.choose, Handling.nudge, Handling.drag) {
      :choose => tab.click(piece)
      :nudge => tab.press_in(piece, "left")
      :drag => {
        tab.hover(piece)
        tab.pointer_down()
        tab.point_at(piece, 1.0, 20.0)
        tab.pointer_up()
      }
    }

    expect tab.count(css(".chosen")) == 1
    tab.set_printing(true)
    expect tab.texts(css("main")) == words
    expect tab.bounding_boxes(css(".piece")).map(box => box.x) == places
  })
}
