// What's said under a pipe's drawing about the piece that has been chosen, or is being moved.
import calls { Edit }
import locale
import ../../share/loads { Hang, Piece }
import ../../share/spreading
import ../../share/units { position_text, weight_text }
import ../../share/words { isolated }
import ../../src/pieces
import ../../src/shows { Overview }
import ./preview { canceling }
import ./sliding { Move }

pub view Shares(hang: Hang, piece: Piece, may_change: Bool, on.edit) {
  live shares =
    shares_by_line(hang, piece).map(((line, grams)) => "{weight_text(grams)} on line {line + 1}")

  <div class="chosen row on-screen">
    <p>
      <b>{isolated(piece.name)}</b>
      " at {position_text(piece.position)} puts {locale.list(@shares)}."
    </p>
    if may_change {
      <button class="small" aria-label="Edit {piece.name}" on.click={on.edit()}>"Edit"</button>
    }
  </div>
}

// A point has a share for each of its two neighbors, and a wide piece for each line that it loads.
fn shares_by_line(hang: Hang, piece: Piece) -> List<(Int, Int)> {
  if piece.width == 0 {
    loads.Split { index, first, second } = loads.split(hang.pipe, piece)
    return [(index, first), (index + 1, second)]
  }

  var shares = List<(Int, Int)>()
  for line, grams in spreading.spread(hang.pipe, piece) {
    if grams > 0 { shares.push((line, grams)) }
  }

  shares
}

pub view UnsavedMove(show: Overview, move: Move, on.end) {
  fn save() {
    _ = await Server.pieces.update(show.id, move.from.id, Edit.of(move.from.entry, move.entry()))
    await on.end()
  }

  <div class="chosen unsaved row on-screen">
    <p role="status">
      <b>"Not saved. "</b>
      "You're trying {isolated(move.from.entry.name)} at {position_text(move.to)}. "
      {canceling(show) else ""}
    </p>
    <button class="small primary" on.click={await save()}>"Move it here"</button>
    <button class="small" on.click={on.end()}>"Put it back"</button>
  </div>
}
