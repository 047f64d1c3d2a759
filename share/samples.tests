// The pipes and pieces that tests start from.
import ./loads { Hang, Piece }
import ./pipe { Line, Pipe }
import ./units { Position, Weight, Width }

// Its spans are 4 m and 2 m, so that taking the wrong one gives a different answer.
pub fn uneven_pipe() -> Pipe {
  lines = [
    Line { position: -4, limit: 100 },
    Line { position: 0, limit: 200 },
    Line { position: 2, limit: 50 },
  ]
  Pipe { name: "First electric", depth: 1.5, lines }
}

pub fn pipe_from(positions: [Position]) -> Pipe {
  Pipe { name: "Cyc", depth: 9, lines: positions.map(position => Line { position, limit: 150 }) }
}

pub fn cyc() -> Pipe { pipe_from([-7.5, -3.75, 0, 3.75, 7.5]) }

pub fn piece_at(position: Position, weight: Weight, id: Str = "lamp", width: Width = 0) -> Piece {
  Piece { id, name: "Lamp", kind: :light, weight, position, width }
}

pub fn hung(pieces: [Piece]) -> Hang { Hang { pipe_id: "first", pipe: uneven_pipe(), pieces } }
