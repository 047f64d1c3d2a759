// Where a position on the stage goes in a drawing. All of a screen's drawings share one scale, so
// that they line up.
import ../../share/loads { Piece }
import ../../share/pipe { Pipe }
import ../../share/units { Meters }
import ./tiers { Extent }

// `reach` is how many meters there are from the center line to each edge of the drawing.
pub type Scale { reach: F64 }

// The margin leaves room for a piece that hangs under an outer line.
const margin = 1.12

pub fn Scale.new(pipes: [Pipe]) -> Scale {
  ends = pipes.map(pipe => max(pipe.first_position().abs(), pipe.last_position().abs()))
  Scale { reach: F64(ends.max() else 1) * margin }
}

// As a percentage of the drawing's width, from its left edge.
pub fn Scale.across(self, position: Meters) -> F64 {
  (5_000.0 + 5_000.0 * F64(position) / @reach).round() / 100.0
}

// From one end of a piece to the other.
pub fn Scale.extent(self, piece: Piece) -> Extent {
  (middle, half) = (@across(piece.position), 25.0 * F64(piece.width) / @reach)
  Extent { left: middle - half, right: middle + half }
}

// How many meters of the stage this percentage of the drawing's width stands for.
pub fn Scale.meters_in(self, percent: F64) -> F64 { percent * @reach / 50.0 }
