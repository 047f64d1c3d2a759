// Putting pieces on pipes, and taking them off. The server does this to save a change, and the page
// does it to show what one would do.
import ./loads { Hang, Kind, Piece, weight_of_pieces }
import ./pipe { Pipe }
import ./units { Position, Weight, Width, position_text }
import ./words { Name, isolated }

// A plan is saved and sent whole, so its size needs a limit. The largest tours hang a few hundred.
pub const max_pieces = 1_000

// A piece as its company enters it.
pub data Entry {
  name: Name,
  kind: Kind = :light,
  weight: Weight,
  pipe_id: Text,
  position: Position,
  width: Width = 0,
}

pub data Placed { key id: Text, entry: Entry }

pub fn Entry.as_piece(self, id: Str) -> Piece {
  Piece { id, name: @name, kind: @kind, weight: @weight, position: @position, width: @width }
}

pub fn Placed.new(piece: Piece, pipe_id: Str) -> Placed {
  Piece { id, name, kind, weight, position, width } = piece
  Placed { id, entry: Entry { name, kind, weight, pipe_id, position, width } }
}

pub fn all_placed(hangs: [Hang]) -> List<Placed> {
  hangs.flat_map(hang => hang.pieces.map(piece => Placed(piece, hang.pipe_id)))
}

pub fn out_of_reach(pipe: Pipe) -> Text {
  (first, last) = (position_text(pipe.first_position()), position_text(pipe.last_position()))
  "Everything on {isolated(pipe.name)} has to hang between its outer lines, at {first} and {last}."
}

// A pipe that was in a plan twice would have each part judged alone against the whole limit.
pub spec fn has_each_pipe_once(hangs: [Hang]) -> Bool {
  opaque
  hangs.all_distinct(hang => hang.pipe_id)
}

// Whether a plan has the same copy of this Hang's pipe.
pub spec fn has_pipe_of(hangs: [Hang], hang: Hang) -> Bool {
  any other in hangs { other.pipe_id == hang.pipe_id and other.pipe == hang.pipe }
}

// How many times a plan has just this piece on this pipe.
pub spec fn times_hung(hangs: [Hang], pipe_id: Str, piece: Piece) -> Int {
  opaque
  hangs.sum(hang => if hang.pipe_id == pipe_id { hang.pieces.count_of(piece) } else { 0 })
}

// With each pipe there once, a line is judged by all that the plan hangs on its pipe.
pub proof fn no_pipe_is_judged_in_parts(hangs: [Hang], piece: Piece) {
  require has_each_pipe_once(hangs)
  claim every hang in hangs {
    hang.pieces.count_of(piece) == times_hung(hangs, hang.pipe_id, piece)
  }
}

// Returns false, and changes nothing, if the piece would be beyond the outer lines. `pipe` is only
// used if the plan doesn't have its own copy yet.
pub fn put_up(edit hangs: List<Hang>, pipe_id: Str, pipe: Pipe, piece: Piece) -> Bool {
  claim if not result { identical(hangs, old hangs) }
  claim if every hang in old hangs { hang.pipe_id != pipe_id or hang.pipe == pipe } {
    result == pipe.reaches(piece.position, piece.width)
  }

  // The plan gains this piece, once, and keeps every other where it was.
  claim if result {
    every on: Text {
      every other: Piece {
        times_hung(hangs, on, other)
          == times_hung(old hangs, on, other)
            + if on == pipe_id and identical(other, piece) { 1 } else { 0 }
      }
    }
  }

  claim if result {
    weight_of_pieces(hangs) == weight_of_pieces(old hangs) + piece.weight.units
  }

  claim if has_each_pipe_once(old hangs) { has_each_pipe_once(hangs) }
  claim every hang in hangs {
    (hang.pipe_id == pipe_id and hang.pipe == pipe) or has_pipe_of(old hangs, hang)
  }

  match hangs.find_where(hang => hang.pipe_id == pipe_id) {
    some(at) if hangs[at].pipe.reaches(piece.position, piece.width) => hangs[at].pieces.push(piece)
    none if pipe.reaches(piece.position, piece.width) =>
      hangs.push(Hang { pipe_id, pipe, pieces: [piece] })
    else => return false
  }

  true
}

// A pipe that's left bare drops out of the plan, so that changes to it no longer affect the show.
pub fn without(hangs: [Hang], piece_ids: [Text]) -> List<Hang> {
  // Just the pieces that have these ids go, and every other stays where it was.
  claim every on: Text {
    every piece: Piece {
      times_hung(result, on, piece)
        == if piece_ids.has(piece.id) { 0 } else { times_hung(hangs, on, piece) }
    }
  }

  claim every hang in result { not hang.pieces.is_empty() and has_pipe_of(hangs, hang) }
  claim if has_each_pipe_once(hangs) { has_each_pipe_once(result) }

  hangs
    .map(hang => Hang { ..hang, pieces: hang.pieces.filter(piece => not piece_ids.has(piece.id)) })
    .filter(hang => not hang.pieces.is_empty())
}
