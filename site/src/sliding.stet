// Trying a piece at another place on its pipe. Nothing here is saved, so a slip of the hand can't
// cancel a signature.
import ../../share/arranging { Entry, Placed }
import ../../share/loads { Hang, Piece }
import ../../share/units { Meters, Position }

const step: Meters = 0.05

// A press that moves by fewer pixels than this is a click.
const least_drag = 4.0

pub data Move { from: Placed, to: Position }

pub fn Move.entry(self) -> Entry { Entry { ..@from.entry, position: @to } }

data Grip { piece: Piece, pointer_x: F64, has_moved: Bool = false }

pub helper slider(saved: Hang, is_enabled: Bool) {
  var tried: Move? = none
  var grip: Grip? = none

  // A move lapses if someone changes its piece, or takes the lines from over it.
  pub live move: Move? = if @tried is some(tried) and is_enabled and applies(tried, saved) {
    tried
  } else {
    none
  }

  // The pipe as it would be after the move.
  pub live hang: Hang = if @move is some(move) { after(move, saved) } else { saved }

  // The pieces as they were before any drag that's under way, so that none changes tier during one.
  pub live at_rest: List<Piece> = @hang.pieces.map(piece => {
    if @grip is some(held) and held.piece.id == piece.id { held.piece } else { piece }
  })

  fn try_at(piece_id: Str, wanted: Meters) {
    piece = saved.pieces.first_where(it => it.id == piece_id) else return
    half = Meters.units(piece.width.units.ceil_div(2))
    to = wanted.clamp(saved.pipe.first_position() + half, saved.pipe.last_position() - half)
    @tried = Move { from: Placed(piece, saved.pipe_id), to }
  }

  pub fn nudge(piece: Piece, steps: Int) { try_at(piece.id, piece.position + step * steps) }

  pub fn grab(piece: Piece, pointer_x: F64) { @grip = Grip { piece, pointer_x } }

  pub fn drag(pointer_x: F64, meters_per_pixel: F64) {
    held = copy (@grip else return)
    pixels = pointer_x - held.pointer_x
    if not held.has_moved and pixels.abs() < least_drag { return }
    @grip = Grip { ..held, has_moved: true }
    meters = F64(held.piece.position) + pixels * meters_per_pixel
    try_at(held.piece.id, step * (meters / F64(step)).round().to_int_clamped(-10_000, 10_000))
  }

  pub fn let_go() { @grip = none }
  pub fn put_back() { @tried = none }
}

fn applies(move: Move, saved: Hang) -> Bool {
  move.to != move.from.entry.position
    and saved.pipe.reaches(move.to, move.from.entry.width)
    and saved.pieces.any(piece => Placed(piece, saved.pipe_id) == move.from)
}

fn after(move: Move, saved: Hang) -> Hang {
  moved = move.entry().as_piece(move.from.id)
  Hang {
    ..saved,
    pieces: saved.pieces.map(piece => if piece.id == moved.id { moved } else { piece }),
  }
}
