import ./pipe { Line, Pipe }
import ./samples { hung, piece_at }
import ./units { Weight }

fn reading(load: Int, limit: Limit) -> Reading {
  Reading { pipe_name: "Cyc", line: WhichLine { number: 1, position: 0 }, limit, load }
}

test "a percentage never contradicts the strain" {
  shown = [79_999, 80_000, 100_000, 100_001].map(load => reading(load, 100).percent_text())
  expect shown == ["79%", "80%", "100%", "101%"]
  expect reading(0, 0).percent_text() == "0%" and reading(1, 0).percent_text() == "Over"
}

test "the tightest line needn't be the one with the most weight" {
  expect tightest([hung([piece_at(0, 100), piece_at(2, 30)])])?.line?.number == 3
  expect tightest([]) is none
}

// A pipe of two lines with these limits, and these weights right under them.
fn two_lines(limits: [Limit], weights: [Limit]) -> Hang {
  lines = [Line { position: 0, limit: limits[0] }, Line { position: 1, limit: limits[1] }]
  pieces = [0, 1].filter_map(i => Weight.of(weights[i]).map(it => piece_at(lines[i].position, it)))
  Hang { pipe_id: "cyc", pipe: Pipe { name: "Cyc", depth: 0, lines }, pieces }
}

test "the tightest line is found even if another shows the same percentage" {
  expect tightest([two_lines([1_000, 1_000], [990, 999.9])])?.line?.number == 2
  expect tightest([two_lines([1_000, 1_000], [0, 8])])?.line?.number == 2
  expect tightest([two_lines([1_000, 1_000], [1_000.001, 1_000.002])])?.line?.number == 2
  expect tightest([two_lines([99_999.999, 100_000], [99_999.998, 99_999.999])])?.line?.number == 2
}

test "of two lines that are exactly as tight, the first is named" {
  expect tightest([two_lines([100, 200], [50, 100])])?.line?.number == 1
}

test "a line that's out of service is the tightest just if it has a load" {
  expect tightest([two_lines([0, 1_000], [0, 0.001])])?.line?.number == 2
  expect tightest([two_lines([0.001, 0], [100_000, 0.001])])?.line?.number == 2
}

test "the heaviest plan's lines can be compared without overflow" {
  (heaviest, widest) = (1_000 * 100_000_000, Limit(100_000))
  expect reading(heaviest, widest).is_tighter_than(reading(heaviest - 1, widest))
}

// A pipe with this limit of its own, and 30 kg under each of two 100 kg lines.
fn limited(name: Str, limit: Limit) -> Hang {
  hang = two_lines([100, 100], [30, 30])
  Hang { ..hang, pipe: Pipe { ..hang.pipe, name, limit } }
}

test "a pipe is the tightest once its exact share is the largest" {
  expect tightest([limited("Bar", 200)])?.title() == "Bar, line 1"
  expect tightest([limited("Bar", 199.999)])?.title() == "Bar as a whole"
  expect tightest([two_lines([1, 1], [900, 0]), limited("Bar", 0)])?.title() == "Bar as a whole"
}

test "even a later pipe's line wins a tie with a pipe, and of two pipes the first does" {
  expect tightest([limited("Bar", 120), two_lines([100, 100], [0, 50])])?.title() == "Cyc, line 2"
  expect tightest([limited("Bar", 0), two_lines([100, 0], [0, 1])])?.title() == "Cyc, line 2"
  expect tightest([limited("Truss", 120), limited("Bar", 120)])?.title() == "Truss as a whole"
}
