// Paper has no tooltips, so a printout lists where each piece goes.
import ../../share/loads { Hang, Piece }
import ../../share/units { meters_text, position_text, weight_text }
import ../../share/words { isolated }

pub view Checklist(hang: Hang) {
  <ul class="checklist on-paper">
    for piece in hang.pieces.sorted_by(it => it.position) { <li>{summary(piece)}</li> }
  </ul>
}

pub fn summary(piece: Piece) -> Text {
  width = if piece.width > 0 { ", {meters_text(piece.width)} wide," } else { "" }
  "{isolated(piece.name)}, {weight_text(piece.weight.units)}{width} at {position_text(piece.position)}"
}
