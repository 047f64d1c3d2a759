import ./samples { cyc, hung, piece_at, pipe_from, uneven_pipe }
import ./units { Meters, Position, Weight }

test "each part of a wide piece is divided as if it hung at its own middle" {
  expect spread(cyc(), piece_at(0, 180, width: 15)) == [22_500, 45_000, 45_000, 45_000, 22_500]
  expect spread(uneven_pipe(), piece_at(-0.5, 120, width: 3)) == [20_000, 90_000, 10_000]
  expect spread(uneven_pipe(), piece_at(-2, 120, width: 2)) == [60_000, 60_000, 0]
}

test "the running total is rounded from stage left, with halves up" {
  expect spread(cyc(), piece_at(0, 10.001, width: 15)) == [1_250, 2_500, 2_501, 2_500, 1_250]
  expect spread(cyc(), piece_at(0, 10.002, width: 15)) == [1_250, 2_501, 2_500, 2_501, 1_250]
  expect spread(cyc(), piece_at(0, 10.004, width: 15)) == [1_250, 2_501, 2_501, 2_501, 1_251]
}

test "wide pieces are rounded one by one, and add to those that hang from a point" {
  thread = piece_at(-2, 0.001, width: 4)
  expect hung([thread, thread, piece_at(1.5, 40)]).loads() == [0, 10_002, 30_000]
}

test "an end can't be even half a millimeter beyond an outer line" {
  expect cyc().reaches(0, 15) and not cyc().reaches(0, 15.001)
  for position in [Position(-7.499), Position(7.499)] {
    expect cyc().reaches(position, 0.002) and not cyc().reaches(position, 0.003)
  }
}

test "the heaviest piece can be spread over the widest span" {
  expect spread(pipe_from([-100, 100]), piece_at(0, 100_000, width: 200))
    == [50_000_000, 50_000_000]
}

// A slow model, which hangs each half millimeter of a piece by itself. It counts in quarters of a
// millimeter, and in so small a part of a gram that nothing is rounded until the end.
fn by_slices(pipe: Pipe, piece: Piece) -> List<Int> {
  at = pipe.lines.map(line => 4 * line.position.units)
  slices = 2 * piece.width.units
  var all_spans: i128 = 1
  for i in 1..at.size { all_spans *= at[i] - at[i - 1] }

  var exact = List.filled(at.size, i128(0))
  for slice in 0..slices {
    middle = 4 * piece.position.units - slices + 2 * slice + 1
    i = at.find_where(it => it > middle) else panic("it's within the outer lines")
    each_quarter = all_spans / (at[i] - at[i - 1]) * piece.weight.units
    exact[i - 1] += each_quarter * (at[i] - middle)
    exact[i] += each_quarter * (middle - at[i - 1])
  }

  gram = all_spans * slices
  var shares = List<Int>(), total: i128 = 0
  for share in reverse exact {
    total += share
    rounded = Int(total / gram) + if 2 * (total % gram) >= gram { 1 } else { 0 }
    shares.insert(0, rounded - shares.sum())
  }

  shares
}

type Gap = Int where 1 <= it <= 300

test "any wide piece is spread as its slices would be" (
  first: Gap,
  more: List<Gap>,
  weight: Weight,
  picks: (u16, u16),
) {
  var at: List<Int> = [-400, first - 400]
  for gap in more[..min(more.size, 5)] { at.push(at[at.size - 1] + gap) }
  pipe = pipe_from(at.map(it => Position(Meters.units(it))))
  length = at[at.size - 1] - at[0]
  if length < 2 { return }  // No wide piece fits.

  offset = 1 + picks.0 % (length - 1)
  width = Meters.units(1 + picks.1 % (2 * min(offset, length - offset)))
  piece = piece_at(Meters.units(at[0] + offset), weight, width: width)
  expect spread(pipe, piece) == by_slices(pipe, piece)
}
