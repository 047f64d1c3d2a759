// How the weight on a pipe is divided among its lines. The server decides by these functions and
// the page draws by them, so the two can't disagree. Every load is in whole grams.
import json { Json }
import ./pipe { Pipe }
import ./spreading { spread }
import ./units { Position, Weight, Width }
import ./words { Name }

pub type Kind = light | scenery | drape | sound | video

// `position` is its middle, and its weight lies evenly along its width. A width of 0 is one point.
pub data Piece {
  key id: Text,
  name: Name,
  kind: Kind,
  weight: Weight,
  position: Position,
  width: Width = 0,
}

// A pipe, and all that one show hangs on it.
pub data Hang { key pipe_id: Text, pipe: Pipe, pieces: List<Piece> } where reaches_all(pipe, pieces)

pub Kind is Json
pub Piece is Json
pub Hang is Json

pub fn reaches_all(pipe: Pipe, pieces: [Piece]) -> Bool {
  pieces.all(piece => pipe.reaches(piece.position, piece.width))
}

// The line at `index` takes `first` grams of a piece, and the one after it takes `second`.
pub data Split { index: Size, first: Int, second: Int }

// Divides a piece that hangs from one point.
pub fn split(pipe: Pipe, piece: Piece) -> Split {
  require piece.width == 0 and pipe.reaches(piece.position, 0)
  claim result.index + 1 < pipe.lines.size
  spec to_first = piece.position.units - pipe.lines[result.index].position.units
  spec to_second = pipe.lines[result.index + 1].position.units - piece.position.units

  // The two lines are the piece's neighbors, and they take all of its weight between them.
  claim to_first >= 0 and to_second >= 0
  claim result.first + result.second == piece.weight.units

  // Each share is within half a gram of what the law of the lever says.
  spec error = result.second * (to_first + to_second) - piece.weight.units * to_first
  claim -(to_first + to_second) <= 2 * error <= to_first + to_second

  // No piece lightens a line, and rounding never leaves the nearer line with less.
  claim result.first >= 0 and result.second >= 0
  claim if to_first < to_second { result.first >= result.second }
  claim if to_second < to_first { result.second >= result.first }

  index = span_at(pipe, piece.position)
  (start, end) = (pipe.lines[index].position.units, pipe.lines[index + 1].position.units)
  second = fraction_of(piece.weight.units, piece.position.units - start, end - start)
  Split { index, first: piece.weight.units - second, second }
}

// Returns the index of the first of the two lines that a position lies between.
fn span_at(pipe: Pipe, position: Position) -> Size {
  require pipe.reaches(position, 0)
  claim result + 1 < pipe.lines.size
  claim pipe.lines[result].position <= position <= pipe.lines[result + 1].position

  var index = 0
  while index + 2 < pipe.lines.size and pipe.lines[index + 1].position < position { index += 1 }
  index
}

// Rounds to the nearest gram.
fn fraction_of(grams: Int, part: Int, whole: Int) -> Int {
  (2 * grams * part + whole) / (2 * whole)
}

// What one line takes of one piece.
spec fn share_of(pipe: Pipe, line: Int, piece: Piece) -> Int {
  if not pipe.reaches(piece.position, piece.width) { return 0 }
  if piece.width > 0 { return spread(pipe, piece).get(line) else 0 }
  shares = split(pipe, piece)
  if line == shares.index {
    shares.first
  } else if line == shares.index + 1 {
    shares.second
  } else {
    0
  }
}

// Returns the load on each of the pipe's lines.
pub fn Hang.loads(self) -> List<Int> {
  claim result.size == @pipe.lines.size
  claim result.sum() == @pieces.sum(piece => piece.weight.units)
  claim every load in result { load >= 0 }
  claim every line in 0..result.size {
    result[line] == @pieces.sum(piece => share_of(@pipe, line, piece))
  }

  var loads = List.filled(@pipe.lines.size, 0)
  for piece in @pieces {
    if piece.width > 0 {
      for line, share in spread(@pipe, piece) { loads[line] += share }
    } else {
      shares = split(@pipe, piece)
      loads[shares.index] += shares.first
      loads[shares.index + 1] += shares.second
    }
  }

  loads
}

pub fn Hang.weight(self) -> Int { @pieces.sum(piece => piece.weight.units) }

pub fn total_weight(hangs: [Hang]) -> Int {
  claim result == weight_of_pieces(hangs)

  hangs.sum(hang => hang.weight())
}

// The same total for claims, in which it can't overflow.
pub spec fn weight_of_pieces(hangs: [Hang]) -> Int {
  hangs.sum(hang => hang.pieces.sum(piece => piece.weight.units))
}
