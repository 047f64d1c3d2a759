// A company has its pieces in a spreadsheet already, so it can paste them all in at once.
import calls
import widgets/dialog
import ../../share/arranging { Entry }
import ../../share/loads { Kind }
import ../../share/units { weight_text }
import ../../share/words { isolated }
import ../../src/pieces
import ../../src/pipes { ListedPipe }
import ../../src/shows { Overview }
import ./layout { FormButtons }
import ./pasted_list { headings, read_entries, width_heading }
import ./preview { Preview, SignatureWarning }

pub view PasteDialog(show: Overview, rig: List<ListedPipe>, on.close) {
  var text = ""
  live pipe_ids = Map.of(rig, listed => (Text(listed.pipe.name), listed.id))
  live entries: List<Entry> = read_entries(@text, @pipe_ids) catch _ { [] }
  live weight = weight_text(@entries.sum(entry => entry.weight.units))

  fn hang_all() {
    wanted = read_entries(@text, @pipe_ids) catch mistake { fail calls.invalid(mistake.message) }
    await Server.pieces.add(show.id, wanted)
    @text = ""
    await on.close()
  }

  <dialog.Dialog class="roomy" aria-label="Pasting a list" on.close={on.close()}>
    <form on.submit={await hang_all()}>
      <h2>"Paste a list"</h2>
      <p class="muted">
        "Copy these columns from a spreadsheet: " <b>{headings.join(", ")}</b>
        ". The kinds are {Kind.all.map(kind => Text(kind.name)).join(", ")}."
        " For wide pieces, add the column " <b>{width_heading}</b> " and copy all six headings too."
      </p>
      <textarea
        aria-label="Rows"
        rows="5"
        placeholder="Profile spot, light, 8.2, {isolated(rig.first()?.pipe.name else "Pipe 1")}, -3.5"
        value={edit @text}
        required
      ></textarea>
      if not @entries.is_empty() {
        <b role="status">"{@entries.size.with_noun("piece", "pieces")}, {@weight} in all"</b>
      }
      <Preview hangs={show.hangs} rig={rig} entries={@entries}/>
      <SignatureWarning show={show}/>
      <FormButtons accept="Hang them all" on.close={on.close()}/>
    </form>
  </dialog.Dialog>
}
