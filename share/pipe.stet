// An overhead pipe, and the lines that hold it up.
import json { Json }
import ./units { Depth, Limit, Position }
import ./words { Name }

pub const max_lines = 24

pub data Line { position: Position, limit: Limit }

// The lines run from stage right to stage left, and people number them from 1.
pub data Pipe { name: Name, depth: Depth, lines: List<Line> }
  where 2 <= lines.size <= max_lines and are_in_order(lines)

pub Line is Json
pub Pipe is Json

pub fn are_in_order(lines: [Line]) -> Bool {
  claim result == every i in 1..lines.size { lines[i - 1].position < lines[i].position }

  for i in 1..lines.size {
    if lines[i - 1].position >= lines[i].position { return false }
  }

  true
}

// Whether something that hung here would have a line on each side of it, or one right above it.
pub fn Pipe.reaches(self, position: Position) -> Bool {
  @first_position() <= position <= @last_position()
}

pub fn Pipe.first_position(self) -> Position { @lines[0].position }
pub fn Pipe.last_position(self) -> Position { @lines[@lines.size - 1].position }
