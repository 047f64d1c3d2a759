// An overhead pipe, and the lines that hold it up.
import json { Json }
import ./units { Depth, Limit, Position, Width }
import ./words { Name }

pub const max_lines = 24

pub data Line { position: Position, limit: Limit }

// The lines run from stage right to stage left, and people number them from 1. `limit` is the most
// that a show may hang on the pipe in all, whatever its lines could take.
pub data Pipe { name: Name, depth: Depth, lines: List<Line>, limit: Limit? = none }
  where 2 <= lines.size <= max_lines and are_in_order(lines)

pub Line is Json
pub Pipe is Json

pub fn are_in_order(lines: [Line]) -> Bool {
  claim result == every i in 1..lines.size { lines[i - 1].position < lines[i].position }

  for i in 1..lines.size {
    if lines[i - 1].position >= lines[i].position { return false }
  }

  true
}

// Whether something this wide, with its middle here, has both ends at or within the outer lines.
pub fn Pipe.reaches(self, position: Position, width: Width) -> Bool {
  2 * @first_position().units <= 2 * position.units - width.units
    and 2 * position.units + width.units <= 2 * @last_position().units
}

pub fn Pipe.first_position(self) -> Position { @lines[0].position }
pub fn Pipe.last_position(self) -> Position { @lines[@lines.size - 1].position }

// A pipe as it's typed, with its lines in any order.
pub data PipeDetails { name: Name, depth: Depth, lines: List<Line>, limit: Limit? = none }

pub fn PipeDetails.new(pipe: Pipe) -> PipeDetails {
  Pipe { name, depth, lines, limit } = pipe
  PipeDetails { name, depth, lines, limit }
}
