import ./loads { hung, piece_at }
import ./units { Limit }

fn reading(load: Int, limit: Limit) -> Reading {
  Reading { pipe_name: "Cyc", number: 1, line: Line { position: 0, limit }, load }
}

test "a percentage never contradicts the strain" {
  shown = [79_999, 80_000, 100_000, 100_001].map(load => reading(load, 100).percent_text())
  expect shown == ["79%", "80%", "100%", "101%"]
  expect reading(0, 0).percent_text() == "0%" and reading(1, 0).percent_text() == "Over"
}

test "the tightest line needn't be the one with the most weight" {
  expect tightest([hung([piece_at(0, 100), piece_at(2, 30)])])?.number == 3
  expect tightest([]) is none
}
