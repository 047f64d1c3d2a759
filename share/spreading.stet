// How a wide piece's weight is divided among its pipe's lines. Its ends can fall on half a
// millimeter, so the distances here are in those.
import ./loads { Piece }
import ./pipe { Pipe }

// Returns how many grams of the piece each of the pipe's lines takes.
pub fn spread(pipe: Pipe, piece: Piece) -> List<Int> {
  require piece.width > 0 and pipe.reaches(piece.position, piece.width)
  claim result.size == pipe.lines.size and result.sum() == piece.weight.units
  claim every line, share in result {
    exact_share(pipe, piece, line).is_under_a_gram_from(share)
  } by {
    share_is_close(pipe, piece, line)
  }

  claim every line in 0..result.size {
    exact_total(pipe, piece, line).rounds_to(result[line..].sum())
  } by {
    prove every at in 0..=result.size {
      result[..at].sum() == piece.weight.units - running_total(pipe, piece, at)
    }

    prove result[line..].sum() == running_total(pipe, piece, line)
  }

  // No piece lightens a line.
  claim every line, share in result { share >= 0 } by { share_is_close(pipe, piece, line) }

  totals = List.filled_by(pipe.lines.size + 1, line => running_total(pipe, piece, line))
  List.filled_by(pipe.lines.size, line => totals[line] - totals[line + 1])
}

// What this line and all those to its stage left take together, to the nearest gram, halves up.
fn running_total(pipe: Pipe, piece: Piece, line: Size) -> Int {
  proved require piece.width > 0 and line <= pipe.lines.size
  claim exact_total(pipe, piece, line).rounds_to(result)

  if line == 0 { return piece.weight.units }
  if line == pipe.lines.size { return 0 }

  (start, end) = (2 * pipe.lines[line - 1].position.units, 2 * pipe.lines[line].position.units)
  from = 2 * piece.position.units - piece.width.units
  to = 2 * piece.position.units + piece.width.units

  // They take all that's beyond the span before them, and their share of the part that's in it.
  beyond = max(to, end) - max(from, end)
  (near, far) = (from.clamp(start, end) - start, to.clamp(start, end) - start)
  part = 2 * (end - start) * beyond + (far - near) * (far + near)
  whole = 2 * (end - start) * (to - from)
  prove beyond == length_beyond(piece, end)
  prove share_of_span(pipe, piece, line, line - 1).over
    == piece.weight.units * (far - near) * (far + near)
  prove exact_total(pipe, piece, line).over == piece.weight.units * part
  prove exact_total(pipe, piece, line).under == whole and whole > 0 and part >= 0
  Int((2 * i128(piece.weight.units) * part + whole) / (2 * whole))
}

// ## The exact shares

// A number of grams that hasn't been rounded.
spec data Exact { over: Int, under: Int }

spec fn Exact.plus(self, other: Exact) -> Exact {
  Exact { over: @over * other.under + other.over * @under, under: @under * other.under }
}

spec fn Exact.equals(self, other: Exact) -> Bool {
  @under > 0 and other.under > 0 and @over * other.under == other.over * @under
}

spec fn Exact.rounds_to(self, grams: Int) -> Bool {
  -@under < 2 * (grams * @under - @over) <= @under
}

spec fn Exact.is_under_a_gram_from(self, grams: Int) -> Bool {
  -@under < grams * @under - @over < @under
}

spec fn exact_share(pipe: Pipe, piece: Piece, line: Int) -> Exact {
  share_of_span(pipe, piece, line, line - 1).plus(share_of_span(pipe, piece, line, line + 1))
}

// What a line takes of the part of a piece that's between it and a neighbor, by the law of the
// lever for that part's middle.
spec fn share_of_span(pipe: Pipe, piece: Piece, line: Int, neighbor: Int) -> Exact {
  if min(line, neighbor) < 0 or max(line, neighbor) >= pipe.lines.size {
    return Exact { over: 0, under: 1 }
  }

  (here, there) = (2 * pipe.lines[line].position.units, 2 * pipe.lines[neighbor].position.units)
  from = max(2 * piece.position.units - piece.width.units, min(here, there))
  to = min(2 * piece.position.units + piece.width.units, max(here, there))
  Exact {
    over: piece.weight.units * max(to - from, 0) * (from + to - 2 * there).abs(),
    under: 2 * piece.width.units * 2 * (here - there).abs(),
  }
}

// The exact shares of this line and all those to its stage left, as `totals_add_up` shows.
spec fn exact_total(pipe: Pipe, piece: Piece, line: Int) -> Exact {
  if line <= 0 { return Exact { over: piece.weight.units, under: 1 } }
  if line >= pipe.lines.size { return Exact { over: 0, under: 1 } }
  (start, end) = (2 * pipe.lines[line - 1].position.units, 2 * pipe.lines[line].position.units)
  in_span = share_of_span(pipe, piece, line, line - 1)
  Exact {
    ..in_span,
    over: in_span.over + piece.weight.units * length_beyond(piece, end) * 2 * (end - start),
  }
}

spec fn length_beyond(piece: Piece, place: Int) -> Int {
  max(0, min(2 * piece.position.units + piece.width.units - place, 2 * piece.width.units))
}

pub proof fn totals_add_up(pipe: Pipe, piece: Piece, line: Size) {
  require piece.width > 0 and pipe.reaches(piece.position, piece.width) and line < pipe.lines.size
  claim exact_total(pipe, piece, line)
    .equals(exact_total(pipe, piece, line + 1).plus(exact_share(pipe, piece, line)))

  // Both sides come to all that's beyond the line, and its share of the span before it.
  beyond = weight_beyond(pipe, piece, line)
  (before, after) =
    (share_of_span(pipe, piece, line, line - 1), share_of_span(pipe, piece, line, line + 1))
  total_has_span_before(pipe, piece, line)
  span_after_is_shared(pipe, piece, line)
  sums_regroup(
    exact_total(pipe, piece, line),
    beyond,
    exact_total(pipe, piece, line + 1),
    before,
    after,
  )
}

spec fn weight_beyond(pipe: Pipe, piece: Piece, line: Size) -> Exact {
  require line < pipe.lines.size

  Exact {
    over: piece.weight.units * length_beyond(piece, 2 * pipe.lines[line].position.units),
    under: 2 * piece.width.units,
  }
}

proof fn total_has_span_before(pipe: Pipe, piece: Piece, line: Size) {
  require piece.width > 0 and pipe.reaches(piece.position, piece.width) and line < pipe.lines.size
  claim exact_total(pipe, piece, line)
    .equals(weight_beyond(pipe, piece, line).plus(share_of_span(pipe, piece, line, line - 1)))
}

proof fn span_after_is_shared(pipe: Pipe, piece: Piece, line: Size) {
  require piece.width > 0 and pipe.reaches(piece.position, piece.width) and line < pipe.lines.size
  claim weight_beyond(pipe, piece, line)
    .equals(exact_total(pipe, piece, line + 1).plus(share_of_span(pipe, piece, line, line + 1)))

  if line + 1 == pipe.lines.size { return }
  (start, end) = (2 * pipe.lines[line].position.units, 2 * pipe.lines[line + 1].position.units)
  (mine, next) =
    (share_of_span(pipe, piece, line, line + 1), share_of_span(pipe, piece, line + 1, line))
  length = length_beyond(piece, start) - length_beyond(piece, end)
  from = max(2 * piece.position.units - piece.width.units, start)
  to = min(2 * piece.position.units + piece.width.units, end)
  prove length == max(to - from, 0)
  if length == 0 {
    prove mine.over == 0 and next.over == 0
  } else {
    prove (from + to - 2 * end).abs() + (from + to - 2 * start).abs() == 2 * (end - start)
    prove mine.over == piece.weight.units * length * (from + to - 2 * end).abs()
    prove next.over == piece.weight.units * length * (from + to - 2 * start).abs()
  }

  prove mine.over + next.over == piece.weight.units * length * 2 * (end - start)
  parts_add_up(
    weight_beyond(pipe, piece, line),
    exact_total(pipe, piece, line + 1),
    mine,
    2 * (end - start),
  )
}

proof fn parts_add_up(whole: Exact, a: Exact, b: Exact, factor: Int) {
  require whole.under > 0 and factor > 0 and a.under == whole.under * factor and b.under == a.under
  require a.over + b.over == whole.over * factor
  claim whole.equals(a.plus(b))
}

proof fn sums_regroup(total: Exact, beyond: Exact, rest: Exact, before: Exact, after: Exact) {
  require total.equals(beyond.plus(before)) and beyond.equals(rest.plus(after))
  claim total.equals(rest.plus(before.plus(after)))
}

proof fn share_is_close(pipe: Pipe, piece: Piece, line: Size) {
  require piece.width > 0 and pipe.reaches(piece.position, piece.width) and line < pipe.lines.size

  spec share = running_total(pipe, piece, line) - running_total(pipe, piece, line + 1)
  claim exact_share(pipe, piece, line).is_under_a_gram_from(share) and share >= 0

  totals_add_up(pipe, piece, line)
  difference_is_close(
    exact_total(pipe, piece, line),
    exact_total(pipe, piece, line + 1),
    exact_share(pipe, piece, line),
    running_total(pipe, piece, line),
    running_total(pipe, piece, line + 1),
  )
}

// Both totals are rounded the same way at a half, so their errors can't add up to a whole gram.
proof fn difference_is_close(
  total: Exact,
  rest: Exact,
  share: Exact,
  total_grams: Int,
  rest_grams: Int,
) {
  require total.equals(rest.plus(share))
    and total.rounds_to(total_grams)
    and rest.rounds_to(rest_grams)
  claim share.is_under_a_gram_from(total_grams - rest_grams)
  claim if share.over >= 0 { total_grams >= rest_grams }

  (a, b, c) = (total.under, rest.under, share.under)
  (total_error, rest_error) = (total_grams * a - total.over, rest_grams * b - rest.over)
  error = (total_grams - rest_grams) * c - share.over
  prove a > 0 and b > 0 and c > 0
  prove -(a * b) < total_error * b - rest_error * a < a * b
  prove error * (a * b) == (total_error * b - rest_error * a) * c
  prove -c * (a * b) < error * (a * b) < c * (a * b)
  prove -c < error < c
}
