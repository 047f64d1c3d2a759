// A company's button for undoing its last change.
import calls { Seen }
import icons { Icon }
import widgets/dialog
import ../../src/undo { Undoable }

pub view UndoButton(change: Undoable) {
  action undo(seen: Seen<Undoable>) {
    skip if running

    // The undo is of the change that the question names, whatever happens while it's open.
    if await agrees_to_undo(seen.value) { await Server.undo.take_back(seen) }
  }

  // allow(unchecked-edit): the question itself shows them this value.
  <button on.click={undo(Seen.of(change))}><Icon name={icons.undo}/>"Undo"</button>
}

fn agrees_to_undo(change: Undoable) -> Bool {
  asking = if change.had_asked {
    " You needn't ask for signatures again, but any that it canceled have to be given again."
  } else {
    ""
  }

  detail = "{change.description}. There's no redo.{asking}"
  await dialog.confirm(
    "Undo the last change?",
    detail: detail,
    accept: "Undo it",
    is_destructive: true,
  )
}
