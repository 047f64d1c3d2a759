// Where each piece and its label go in a pipe's drawing, so that none covers another.
import ../../share/loads { Piece }
import ../../share/units { weight_text }
import ./scale { Scale }
import ./tiers { Extent, assign_tiers }

// As a percentage of the drawing's width.
pub const piece_width = 8.0

// The pieces are stacked for the narrowest drawing of each kind, whose width is in rem. What fits
// that fits any that's wider. A label takes at least a percentage of it, to leave room for a name.
pub table Layout | drawing_width: F64 | least_label: F64 {
  usual      | 32.0               | 8.0
  phone      | 14.5               | 22.0
}

// In rem. It's more than a weight's characters average in a wide font, such as Verdana's bold.
const character_width = 0.46

// The part of the drawing that's kept for a piece's weight and name. Only a name may be cut short.
pub fn label_of(piece: Piece, scale: Scale, layout: Layout) -> Extent {
  for_weight = character_width * F64(weight_text(piece.weight.units).size)
  width = max(layout.least_label, 100.0 * for_weight / layout.drawing_width)
  Extent.around(scale.across(piece.position), width)
}

// How many rows down a piece is drawn.
pub data Tier { usual: Int = 0, on_phone: Int = 0 }

// Each piece is drawn on the highest tier where it doesn't cover another. Returns those by its id.
pub fn tiers_of(pieces: [Piece], scale: Scale) -> Map<Text, Tier> {
  usual = assign_tiers(pieces.map(piece => room_for(piece, scale, :usual)))
  on_phone = assign_tiers(pieces.map(piece => room_for(piece, scale, :phone)))
  var tiers = Map<Text, Tier>()
  for i, piece in pieces {
    tiers[piece.id] = Tier { usual: usual[i], on_phone: on_phone[i] }
  }

  tiers
}

fn room_for(piece: Piece, scale: Scale, layout: Layout) -> Extent {
  label_of(piece, scale, layout).including(scale.extent(piece))
}
