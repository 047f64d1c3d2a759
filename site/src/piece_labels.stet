// Where each piece and its label go in a pipe's drawing, so that none covers another.
import ../../share/loads { Piece }
import ../../share/units { weight_text }
import ./scale { Scale }
import ./tiers { Extent, Fit, Tier, assign_for_each_fit }

// As a percentage of the drawing's width.
pub const piece_width = 8.0

// In rem. The narrow one is for a phone.
pub table drawing_width(fit: Fit) -> F64 {
  :narrow => 14.5
  :roomy  => 32.0
}

// A label takes at least this percentage of the drawing, to leave room for a name.
table least_label(fit: Fit) -> F64 {
  :narrow => 22.0
  :roomy  => 8.0
}

// In rem. It's more than a weight's characters average in a wide font, such as Verdana's bold.
const character_width = 0.46

// The part of the drawing that's kept for a piece's weight and name. Only a name may be cut short.
pub fn label_of(piece: Piece, scale: Scale, fit: Fit) -> Extent {
  for_weight = character_width * F64(weight_text(piece.weight.units).size)
  width = max(least_label(fit), 100.0 * for_weight / drawing_width(fit))
  Extent.around(scale.across(piece.position), width)
}

// Each piece is drawn on the highest tier where it doesn't cover another. Returns those by its id.
pub fn tiers_of(pieces: [Piece], scale: Scale) -> Map<Text, Tier> {
  tiers = assign_for_each_fit(pieces.size, (i, fit) => {
    label_of(pieces[i], scale, fit).including(scale.extent(pieces[i]))
  })

  var by_id = Map<Text, Tier>()
  for i, piece in pieces { by_id[piece.id] = tiers[i] }
  by_id
}
