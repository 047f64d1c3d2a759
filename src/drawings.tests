// These measure the drawings in a real browser, to see that things are to scale and in sight.
import random
import test_tabs { BoundingBox, BrowserTab, css }
import server/scenarios
import ../share/arranging { Entry }
import ../share/pipe { Line, PipeDetails }
import ../share/units { Kilograms, Meters, weight_text }
import ./helpers/theaters { Theater, busy_theater, cyc_theater, with_cloth }
import ./main { play }

with scenarios, test_tabs

fn middle(box: BoundingBox) -> F64 { box.x + box.width / 2.0 }

fn runs_between(box: BoundingBox, left: F64, right: F64) -> Bool {
  (box.x - left).abs() < 1.0 and (box.x + box.width - right).abs() < 1.0
}

fn expect_apart(tab: BrowserTab, selector: Str, count: Int) {
  boxes = tab.bounding_boxes(css(selector))
  expect boxes.size == count
  for i, box in boxes {
    expect box.width > 0.0 and box.height > 0.0
    for other in boxes[..i] { expect not box.overlaps(other) }
  }
}

// Two phones, a tablet and four desktops.
const screen_widths: List<Int> = [320, 390, 800, 1_024, 1_040, 1_100, 1_280]

// A4 both ways round, and a larger sheet.
const paper_widths: List<Int> = [720, 1_050, 1_280]

fn at_each_size(tab: BrowserTab, check: fn()) {
  for is_paper in [false, true] {
    for width in if is_paper { paper_widths } else { screen_widths } {
      tab.resize(width, 800)
      tab.set_printing(is_paper)
      check()
      expect not tab.overflows_horizontally(css("html"))
    }
  }
}

test "a piece is drawn where it hangs between its lines" {
  play(() => {
    theater = Theater()
    theater.hang("Moon", 40, -3)
    theater.hang("Star", 1, -3)
    tab = theater.open_as(theater.rigger)
    lines = tab.bounding_boxes(css(".elevation > svg circle")).map(box => box.x + box.width / 2.0)
    [moon, star] = tab.bounding_boxes(css(".piece")) else panic("there are two")
    a_quarter_across = lines[0] + (lines[1] - lines[0]) / 4.0
    expect lines[0] < lines[1] and (moon.x + moon.width / 2.0 - a_quarter_across).abs() < 1.0
    expect not moon.overlaps(star)

    pills = tab.bounding_boxes(css(".pill")).map(box => box.x + box.width / 2.0)
    dots = tab.bounding_boxes(css(".dot")).map(box => box.x + box.width / 2.0)
    meter = (pills[2] - pills[1]) / 2.0
    expect meter > 10.0 and (pills[1] - pills[0] - 4.0 * meter).abs() < 1.0
    expect (dots[0] - pills[0] - meter).abs() < 1.0
  })
}

// The cloth reaches from line 1 to line 5, and a border from line 2 to line 3.
fn crowded_cyc() -> Theater {
  theater = with_cloth()
  theater.hang("Border", 9, -1.875, width: 3.75)
  theater.hang("Spot", 8, 0)
  theater.hang("Par", 2, 7.5)
  theater
}

test "a pipe's drawing has each wide piece from end to end, covering no other" {
  set_time_limit(2m)
  play(() => {
    theater = crowded_cyc()
    tab = theater.open_as(theater.rigger)
    at_each_size(tab, () => {
      lines = tab.bounding_boxes(css(".elevation > svg circle")).map(middle)
      [cloth, border] = tab.bounding_boxes(css(".breadth")) else panic("two are wide")
      expect runs_between(cloth, lines[0], lines[4]) and runs_between(border, lines[1], lines[2])
      expect_apart(tab, ".breadth, .piece .body, .caption", 10)
    })
  })
}

test "a wide piece is dragged until its end meets an outer line, and then covers no other" {
  play(() => {
    theater = cyc_theater()
    theater.hang("Leg", 9, -4, width: 3)
    theater.hang("Border", 9, 6, width: 2)
    tab = theater.open_as(theater.ann)
    tab.hover(css(".piece", showing: "Leg"))
    tab.pointer_down()
    tab.point_at(css(".pieces"), tab.bounding_box(css(".pieces")).width - 2.0, 20.0)
    tab.pointer_up()
    expect tab.has_text(css(".unsaved"), "You're trying Leg at 6 m SL.")
    expect_apart(tab, ".breadth, .piece .body", 4)
  })
}

test "on a phone, a pipe's drawing gives each piece's whole name and its weight" {
  play(() => {
    (theater, long_name) = (cyc_theater(), "W".repeat(80))
    theater.hang(long_name, 12_345.678, -7.5)
    theater.hang("Profile spot", 8.2, -6)
    theater.hang("Follow spot with iris", 30, 7.5)
    tab = theater.open_as(theater.rigger)
    for width in [320, 390] {
      tab.resize(width, 800)
      expect tab.texts(css(".caption"))
        == ["12,345.678 kg {long_name}", "8.2 kg Profile spot", "30 kg Follow spot with iris"]
      expect_apart(tab, ".piece .body, .caption", 6)
      expect not tab.overflows_horizontally(css("html, .frame, .caption, .caption > *"))
      left_edge = tab.bounding_box(css(".pieces")).x - 1.0
      expect tab.bounding_boxes(css(".caption")).all(box => box.x > left_edge)
    }
  })
}

test "the view from above has each wide piece from end to end, and covers nothing" {
  set_time_limit(2m)
  play(() => {
    theater = crowded_cyc()
    tab = theater.open_as(theater.rigger)
    at_each_size(tab, () => {
      lines = tab.bounding_boxes(css(".leader")).map(middle)
      [cloth, border] = tab.bounding_boxes(css(".strip")) else panic("two are wide")
      expect runs_between(cloth, lines[0], lines[4]) and runs_between(border, lines[1], lines[2])
      expect_apart(tab, ".pill, .dot, .strip", 9)
    })
  })
}

test "no percentages overlap, however close the lines or long the figures" {
  set_time_limit(2m)
  play(() => {
    gap = each(Meters(0.001), Meters(0.3))
    lines = List.filled_by(24, i => Line { position: gap * i - 5, limit: 0.001 })
    theater = Theater().on_new_pipe(PipeDetails { name: "Truss", depth: 3, lines, limit: 0.001 })
    theater.hang("Ship", 100_000, -5)
    theater.hang("Lamp", 1, lines[23].position)
    tab = theater.open_as(theater.rigger)
    expect tab.texts(css(".pill"))[..3] == ["10,000,100,000%", "10,000,000,000%", "0%"]
    at_each_size(tab, () => {
      expect_apart(tab, ".pill, .track", 26)
      expect not tab.overflows_horizontally(css(".pill, .percentages"))
    })
  })
}

test "two walls that are near lines can be seen from above, and are named under their pipe" {
  set_time_limit(2m)
  play(() => {
    theater = cyc_theater()
    theater.hang("Wall SR", 130, -3.5)
    theater.hang("Wall SL", 130, 3.5)
    tab = theater.open_as(theater.rigger)
    expect tab.texts(css(".gauge b")) == ["0 kg", "121.333 kg", "17.334 kg", "121.333 kg", "0 kg"]
    at_each_size(tab, () => {
      expect_apart(tab, ".pill, .dot", 7)
      expect tab.texts(css(".caption")) == ["130 kg Wall SR", "130 kg Wall SL"]
    })
  })
}

test "neither of two walls covers the other's weight" {
  set_time_limit(2m)
  play(() => {
    theater = cyc_theater()
    (first, second) = each((Meters(2.55), Meters(1.2)), (Meters(1.2), Meters(2.55)))
    theater.hang("Wall A", 113.398, first)
    theater.hang("Wall B", 113.398, second)
    tab = theater.open_as(theater.rigger)
    expect tab.texts(css(".gauge b")) == ["0 kg", "0 kg", "113.398 kg", "113.398 kg", "0 kg"]
    at_each_size(tab, () => {
      expect tab.texts(css(".piece b")) == ["113.398 kg", "113.398 kg"]
      expect_apart(tab, ".piece b", 2)
    })
  })
}

fn is_within(box: BoundingBox, frame: BoundingBox) -> Bool {
  box.x > frame.x - 0.5 and box.x + box.width < frame.x + frame.width + 0.5
}

// Each weight is on one line, inside the drawing and in sight, and nothing is drawn over it.
fn expect_weights_whole(theater: Theater) {
  (tab, pieces) = (theater.open_as(theater.rigger), theater.overview().hangs[0].pieces)
  at_each_size(tab, () => {
    expect tab.texts(css(".piece b")) == pieces.map(piece => weight_text(piece.weight.units))
    expect not tab.overflows_horizontally(
      css("article, article :has(.elevation), .elevation li, .piece b, .stats dd, .checklist li")
    )
    drawing = tab.bounding_box(css(".pieces"))
    drawn = tab.bounding_boxes(css(".piece b, .piece small, .piece .body, .breadth"))
    for weight in tab.bounding_boxes(css(".piece b")) {
      expect weight.height < 20.0 and is_within(weight, drawing)

      // A weight touches its own piece and name, so this leaves out its very top and bottom.
      figures = BoundingBox { ..weight, y: weight.y + 0.5, height: weight.height - 1.0 }
      expect drawn.count(box => box.overlaps(figures)) == 1
    }
  })
}

test "the longest weights are whole, side by side and at the pipe's ends" {
  set_time_limit(2m)
  play(() => {
    theater = cyc_theater()
    theater.hang("Truss", 1_250.5, -2)
    theater.hang("Flat", 181.44, -3.4)
    for position in [Meters(-7.5), Meters(-6.15), Meters(6.15), Meters(7.5)] {
      theater.hang("Ship", 99_999.999, position)
    }

    expect_weights_whole(theater)
  })
}

test "every weight is whole, whatever the pieces and however many lines their pipe has" {
  set_time_limit(3m)
  play(() => {
    line_count = each(2, 6, 24)
    lines = List.filled_by(line_count, i => Line {
      position: Meters.units(16_000 * i / (line_count - 1) - 8_000),
      limit: 150,
    })

    theater = Theater().on_new_pipe(PipeDetails { name: "W".repeat(80), depth: 3, lines })

    var rng = random.new(u64(line_count)), entries = List<Entry>()
    for _ in 0..40 {
      grams = (1 + rng.below(10.pow(1 + rng.below(5)))) * 10.pow(rng.below(4))
      position = rng.below(16_001) - 8_000
      width = if rng.below(4) == 0 { rng.below(2 * (8_000 - position.abs()) + 1) } else { 0 }
      entry =
        theater.entry("W".repeat(1 + rng.below(80)), Kilograms.units(grams), Meters.units(position))
      entries.push(Entry { ..entry, width: Meters.units(width) })
    }

    theater.hang_all(entries)
    expect_weights_whole(theater)
  })
}

// ## The lines' gauges

test "on a phone, no line's load is off the edge of the screen" {
  play(() => {
    theater = busy_theater()
    tab = theater.open_as(theater.rigger)
    tab.resize(390, 800)
    expect not tab.overflows_horizontally(css("html, .frame"))
  })
}

test "every load fits its gauge, for any number of lines, on paper and on any screen" {
  set_time_limit(2m)
  play(() => {
    line_count = each(2, 7, 12, 24)
    lines = List.filled_by(line_count, i => Line { position: Meters(1) * i, limit: 1_250.5 })
    theater = Theater().on_new_pipe(PipeDetails { name: "Truss", depth: 3, lines })
    theater.hang_all(lines.map(it => theater.entry("Wall", 1_234.567, it.position)))
    tab = theater.open_as(theater.rigger)
    at_each_size(tab, () => {
      expect tab.texts(css(".gauge b")) == List.filled(line_count, Text("1,234.567 kg"))
      expect not tab.overflows_horizontally(css(".gauge, .elevation li, .frame"))
    })
  })
}
