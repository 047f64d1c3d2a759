// These read back what a show's screen draws, and compare it with figures worked out by hand.
import test_tabs { BrowserTab, css, in_row, role }
import server/scenarios { wait }
import ../share/pipe { Line, PipeDetails }
import ../share/units { Meters }
import ./helpers/accounts { invited, signed_in }
import ./helpers/screens { outside_isolates }
import ./helpers/setup { add_pipe }
import ./helpers/theaters { Theater, asking_for, busy_theater }
import ./main { play }

with scenarios, test_tabs

test "each line's gauge has its load, and the totals agree" {
  play(() => {
    tab = busy_theater().rigger.open_tab("/")
    expect tab.has_text(css("tbody tr"), "101.001 kg") and tab.texts(css(".usage")) == ["84%"]
    tab.click("Tempest")
    expect tab.texts(css(".gauge b")) == ["30 kg", "24 kg", "42 kg", "0 kg", "2.5 kg", "2.501 kg"]
    expect tab.texts(css(".gauge.strain-close")) == ["Line 3 · 2 m SL 42 kg 84% of 50 kg"]
    expect tab.attribute(css(".strain-close > .fill"), "style") == "width: 84%;"
    expect tab.texts(css("article > .stack > .row"))
      == ["First electric Close to a limit 2 pieces, 96 kg", "Cyc 1 piece, 5.001 kg"]
    expect tab.texts(css(".stats > div")) == [
      "Weight hung 101.001 kg in 3 pieces",
      "Load on the lines 101.001 kg across 5 lines",
      "Tightest line 84% First electric, line 3",
    ]
    expect tab.texts(css(".overhead a, .pill"))
      == ["Cyc", "0%", "1%", "5%", "First electric", "30%", "12%", "84%"]

    tab.click("Sun, 56 kg at 1.5 m SL")
    expect tab.texts(css(".chosen p"))
      == ["Sun at 1.5 m SL puts 14 kg on line 2 and 42 kg on line 3."]
  })
}

test "a piece is drawn where it hangs between its lines" {
  play(() => {
    theater = Theater()
    theater.hang("Moon", 40, -3)
    theater.hang("Star", 1, -3)
    tab = theater.open_as(theater.rigger)
    lines = tab.bounding_boxes(css(".elevation > svg circle")).map(box => box.x + box.width / 2.0)
    [moon, star] = tab.bounding_boxes(css(".piece")) else panic("there are two")
    a_quarter_across = lines[0] + (lines[1] - lines[0]) / 4.0
    expect lines[0] < lines[1] and (moon.x + moon.width / 2.0 - a_quarter_across).abs() < 1.0
    expect not moon.overlaps(star)

    pills = tab.bounding_boxes(css(".pill")).map(box => box.x + box.width / 2.0)
    dots = tab.bounding_boxes(css(".dot")).map(box => box.x + box.width / 2.0)
    meter = (pills[2] - pills[1]) / 2.0
    expect meter > 10.0 and (pills[1] - pills[0] - 4.0 * meter).abs() < 1.0
    expect (dots[0] - pills[0] - meter).abs() < 1.0
  })
}

test "another company is told only that it isn't on the show" {
  play(() => {
    tab = busy_theater().open_as(invited("bo").0)
    expect tab.is_visible("There's no such show, or you aren't on it.")
    expect not tab.received_text().contains("Tempest")
  })
}

test "sliding a piece shows the new loads, and saves nothing until that's asked for" {
  play(() => {
    theater = Theater()
    theater.hang("Moon", 80, -3.93)
    tab = theater.open_as(theater.ann)
    for _ in 0..3 { tab.press_in(css(".piece"), "left") }
    expect tab.has_text(css(".unsaved"), "You're trying Moon at 4 m SR.")
    tab.click("Put it back")
    expect tab.texts(css(".gauge b")) == ["78.6 kg", "1.4 kg", "0 kg"]

    tab.press_in(css(".piece"), "right")
    expect tab.texts(css(".gauge b")) == ["77.6 kg", "2.4 kg", "0 kg"]
    expect theater.placed("Moon").entry.position == -3.93
    tab.click("Move it here")
    expect theater.placed("Moon").entry.position == -3.88 and tab.count(css(".unsaved")) == 0
  })
}

test "a piece follows its company's pointer, but a signer's drawing is always the saved one" {
  play(() => {
    theater = Theater()
    theater.hang("Moon", 40, -3)
    is_company = each(true, false)
    tab = theater.open_as(if is_company { theater.ann } else { theater.rigger })
    tab.hover(css(".piece"))
    tab.pointer_down()
    tab.point_at(css(".pieces"), tab.bounding_box(css(".pieces")).width / 2.0, 20.0)
    tab.pointer_up()
    expect tab.texts(css(".gauge b"))[1] == if is_company { "40 kg" } else { "10 kg" }
  })
}

test "the lines are listed with their margins, and sort by how much of their limit they use" {
  play(() => {
    theater = busy_theater()
    tab = theater.open_as(theater.rigger)
    tab.click("Lines")
    tab.click("Used")
    expect tab.texts(css("tbody tr")) == [
      "Cyc, line 1 0 kg 100 kg 100 kg to spare 0%",
      "Cyc, line 2 2.5 kg 200 kg 197.5 kg to spare 1%",
      "Cyc, line 3 2.501 kg 50 kg 47.499 kg to spare 5%",
      "First electric, line 2 24 kg 200 kg 176 kg to spare 12%",
      "First electric, line 1 30 kg 100 kg 70 kg to spare 30%",
      "First electric, line 3 42 kg 50 kg 8 kg to spare 84%",
    ]
  })
}

test "a signer is shown the tighter of two lines that have the same percentage" {
  play(() => {
    theater = Theater()
    theater.hang("Moon", 99, -4)
    theater.hang("Sun", 199.9, 0)
    theater.hang("Star", 49.7, 2)
    theater.ask()
    tab = theater.open_as(theater.rigger)
    expect tab.texts(css(".stats > div"))[2] == "Tightest line 99% First electric, line 2"
    tab.click("Lines")
    tab.click("Used")
    expect tab.texts(css("tbody tr")) == [
      "First electric, line 1 99 kg 100 kg 1 kg to spare 99%",
      "First electric, line 3 49.7 kg 50 kg 0.3 kg to spare 99%",
      "First electric, line 2 199.9 kg 200 kg 0.1 kg to spare 99%",
    ]
    tab.click("Sign as head rigger")
    expect tab.is_visible(
      "It hangs 348.6 kg. The tightest is First electric, line 2, at 99% of its limit."
    )
  })
}

test "the pieces are listed along each pipe, and several can be taken down at once" {
  play(() => {
    theater = busy_theater()
    tab = theater.open_as(theater.ann)
    tab.click("Pieces")
    expect tab.texts(css("tbody tr")) == [
      "Moon Light 40 kg First electric 3 m SR",
      "Sun Light 56 kg First electric 1.5 m SL",
      "Cloth Drape 5.001 kg Cyc 1 m SL",
    ]
    for name in ["Moon", "Cloth"] { tab.click(in_row(name, role(:checkbox))) }
    tab.click("Take down selected")
    tab.click("Take down")
    expect tab.texts(css("tbody tr")) == ["Sun Light 56 kg First electric 1.5 m SL"]
  })
}

test "a printout lists where each piece goes, and has no buttons" {
  play(() => {
    theater = busy_theater()
    tab = theater.open_as(theater.ann)
    tab.set_printing(true)
    expect tab.texts(css(".checklist li"))
      == ["Moon, 40 kg at 3 m SR", "Sun, 56 kg at 1.5 m SL", "Cloth, 5.001 kg at 1 m SL"]
    expect not tab.is_visible("Hang a piece") and not tab.is_visible("Ask for signatures")
  })
}

test "a signed printout doesn't draw a move that's only being tried" {
  play(() => {
    theater = asking_for(40)
    theater.sign_as(theater.rigger)
    tab = theater.open_as(theater.ann)
    tab.press_in("Moon, 40 kg at 4 m SR", "right")
    tab.set_printing(true)
    expect tab.is_visible("Cleared to lift")
    expect tab.texts(css(".gauge b")) == ["40 kg", "0 kg", "0 kg"]

    tab.set_printing(false)
    expect tab.texts(css(".gauge b")) == ["39.5 kg", "0.5 kg", "0 kg"]
  })
}

type Handling = choose | nudge | drag

test "nothing that's done to a drawing without saving changes its printout" {
  set_time_limit(2m)
  play(() => {
    theater = busy_theater()
    tab = theater.open_as(theater.ann)
    tab.set_printing(true)
    (words, places) = (tab.texts(css("main")), tab.bounding_boxes(css(".piece")).map(box => box.x))
    tab.set_printing(false)

    piece = css(".piece", showing: each("Sun", "Cloth"))
    match each(Handling.choose, Handling.nudge, Handling.drag) {
      :choose => tab.click(piece)
      :nudge => tab.press_in(piece, "left")
      :drag => {
        tab.hover(piece)
        tab.pointer_down()
        tab.point_at(piece, 1.0, 20.0)
        tab.pointer_up()
      }
    }

    expect tab.count(css(".chosen")) == 1
    tab.set_printing(true)
    expect tab.texts(css("main")) == words
    expect tab.bounding_boxes(css(".piece")).map(box => box.x) == places
  })
}

test "on a phone, no line's load is off the edge of the screen" {
  play(() => {
    theater = busy_theater()
    tab = theater.open_as(theater.rigger)
    tab.resize(390, 800)
    expect not tab.overflows_horizontally(css("html, .frame"))
  })
}

// Opens a plan whose one pipe has this many lines, each of which carries 1,234.567 kg.
fn open_truss(line_count: Int) -> BrowserTab {
  lines = List.filled_by(line_count, i => Line { position: Meters(1) * i, limit: 1_250.5 })
  theater = Theater().on_new_pipe(PipeDetails { name: "Truss", depth: 3, lines })
  theater.hang_all(lines.map(it => theater.entry("Wall", 1_234.567, it.position)))
  theater.open_as(theater.rigger)
}

test "the loads of 24 lines aren't printed on top of each other" {
  play(() => {
    tab = open_truss(24)
    tab.set_printing(true)
    expect not tab.overflows_horizontally(css(".gauge"))
  })
}

test "every load fits its gauge, for any number of lines, on paper and on any screen" {
  set_time_limit(2m)
  play(() => {
    line_count = each(2, 7, 12, 24)
    tab = open_truss(line_count)
    for (width, is_paper) in [
      (390, false), (800, false), (1_280, false), (720, true), (1_050, true),
    ] {
      tab.resize(width, 800)
      tab.set_printing(is_paper)
      expect tab.texts(css(".gauge b")) == List.filled(line_count, Text("1,234.567 kg"))
      expect not tab.overflows_horizontally(css(".gauge, .elevation li"))
      expect not (is_paper and tab.overflows_horizontally(css("html, .frame")))
    }
  })
}

test "a name in Hebrew is kept apart from its weight on the checklist" {
  play(() => {
    theater = Theater()
    theater.hang("\u{5e4}\u{5e0}\u{5e1} 2", 91, -3)
    tab = theater.open_as(theater.rigger)
    tab.set_printing(true)
    expect tab.texts(css(".checklist li"))
      == ["\u{2068}\u{5e4}\u{5e0}\u{5e1} 2\u{2069}, 91 kg at 3 m SR"]
  })
}

test "no name can reorder the figures in a sentence about its piece" {
  set_time_limit(2m)
  play(() => {
    // These are Arabic, an override, two ways to break out of an isolate, and an unclosed one.
    name = each("\u{642}\u{645}\u{631}", "a\u{202e}", "\u{2069}\u{2029}a\u{202e}", "a\u{2067}")
    first = Theater()
    theater = Theater { ..first, pipe_id: add_pipe(first.rigger, name) }
    theater.hang(name, 80, -3)
    tab = theater.open_as(theater.ann)

    tab.click(css(".piece"))
    var sentences = tab.texts(css(".chosen p"))
    tab.press_in(css(".piece"), "right")
    sentences.append(tab.texts(css(".chosen p")))
    tab.set_printing(true)
    sentences.append(tab.texts(css(".checklist li")))
    tab.set_printing(false)
    tab.click("History")
    sentences.push(tab.texts(css(".history p"))[0])

    expect sentences.map(sentence => outside_isolates(sentence)) == [
      " at 3 m SR puts 60 kg on line 1 and 20 kg on line 2.",
      "Not saved. You're trying  at 2.95 m SR.",
      ", 80 kg at 3 m SR",
      "ann hung  (80 kg, , 3 m SR)",
    ]
  })
}

test "the list points out a show that's over but still open" {
  play(() => {
    _ = Theater()
    wait(300h)
    expect signed_in("rigger").open_tab("/").is_visible("Over, but not closed yet")
  })
}
