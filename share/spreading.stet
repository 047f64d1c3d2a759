// How a wide piece's weight is divided among its pipe's lines. Its ends can fall on half a
// millimeter, so the distances here are in those.
import ./loads { Piece }
import ./pipe { Pipe }

// Returns how many grams of the piece each of the pipe's lines takes.
pub fn spread(pipe: Pipe, piece: Piece) -> List<Int> {
  require piece.width > 0 and pipe.reaches(piece.position, piece.width)

  totals = List.filled_by(pipe.lines.size + 1, line => running_total(pipe, piece, line))
  List.filled_by(pipe.lines.size, line => totals[line] - totals[line + 1])
}

// What this line and all those to its stage left take together, to the nearest gram, halves up.
fn running_total(pipe: Pipe, piece: Piece, line: Size) -> Int {
  if line == 0 { return piece.weight.units }
  if line == pipe.lines.size { return 0 }

  (start, end) = (2 * pipe.lines[line - 1].position.units, 2 * pipe.lines[line].position.units)
  from = 2 * piece.position.units - piece.width.units
  to = 2 * piece.position.units + piece.width.units

  // They take all that's beyond the span before them, and their share of the part that's in it.
  beyond = max(to, end) - max(from, end)
  (near, far) = (from.clamp(start, end) - start, to.clamp(start, end) - start)
  part = 2 * (end - start) * beyond + (far - near) * (far + near)
  whole = 2 * (end - start) * (to - from)
  Int((2 * i128(piece.weight.units) * part + whole) / (2 * whole))
}
