import ./pipe { Line }
import ./samples { hung, piece_at, uneven_pipe }

test "the nearer line takes proportionally more" {
  expect hung([piece_at(-3, 40)]).loads() == [30_000, 10_000, 0]
  expect hung([piece_at(1.5, 40)]).loads() == [0, 10_000, 30_000]
  expect hung([piece_at(1.5, 40), piece_at(-3, 40)]).loads() == [30_000, 20_000, 30_000]
  expect hung([]).loads() == [0, 0, 0]
}

test "a piece that's right under a line loads only that line" {
  expect hung([piece_at(-4, 1), piece_at(0, 2), piece_at(2, 3)]).loads() == [1_000, 2_000, 3_000]
}

test "a gram that can't be divided isn't lost" {
  expect hung([piece_at(-2, 0.003)]).loads() == [1, 2, 0]
  expect hung([piece_at(-2.001, 0.001)]).loads() == [1, 0, 0]
}

test "nothing hangs beyond the outer lines" {
  expect not reaches_all(uneven_pipe(), [piece_at(-4.001, 1)])
  expect not reaches_all(uneven_pipe(), [piece_at(0, 1), piece_at(2.001, 1)])
}

test "the heaviest piece can be divided over the widest span" {
  lines = [Line { position: -100, limit: 0 }, Line { position: 100, limit: 0 }]
  shares = split(Pipe { name: "Wide", depth: 0, lines }, piece_at(99.999, 100_000))
  expect shares == Split { index: 0, first: 500, second: 99_999_500 }
}

type OnPipe = Int where -4_000 <= it <= 2_000

// This goes by moments about the center line, which the code never works out.
test "the loads balance the pieces" (drawn: List<(OnPipe, Weight)>) {
  hang = hung(drawn.map(((at, weight)) => piece_at(units.Meters.units(at), weight)))
  loads = hang.loads()
  expect loads.sum() == drawn.sum(((_, weight)) => weight.units)

  pieces_moment = drawn.sum(((at, weight)) => at * weight.units)
  lines_moment = -4_000 * loads[0] + 2_000 * loads[2]
  half_a_gram_over_4_m = 2_000
  expect (pieces_moment - lines_moment).abs() <= drawn.size * half_a_gram_over_4_m
}
