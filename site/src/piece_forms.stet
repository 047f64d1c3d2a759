// A company's forms for hanging pieces and changing them.
import calls
import editing { Draft }
import widgets/dialog
import ../../share/arranging
import ../../share/arranging { Entry, Placed }
import ../../share/loads { Kind }
import ../../share/units { Meters, Position }
import ../../src/pieces
import ../../src/pipes { ListedPipe }
import ../../src/shows { Overview }
import ./layout { Field, FormButtons }
import ./preview { Preview, SignatureWarning }

type Count = Int where 1 <= it <= 100, "Enter a number from 1 to 100."
type Spacing = Meters where 0 <= it <= 100, "Enter a distance from 0 to 100 m."

// Several of one thing, evenly spaced from `first` toward stage left.
data Row { first: Entry, count: Count = 1, spacing: Spacing = 1 }

// Returns none if the row runs off the end of any possible pipe.
fn Row.entries(self) -> List<Entry>? {
  var entries = List<Entry>()
  for i in 0..@count {
    entries.push(Entry { ..@first, position: try Position.of(@first.position + @spacing * i) })
  }

  entries
}

pub view NewPieceDialog(show: Overview, rig: List<ListedPipe>, on.close) {
  var draft = Draft<Row>.blank()

  fn hang(row: Row) {
    entries = row.entries() else fail calls.invalid("That row is longer than the pipe.")
    await Server.pieces.add(show.id, entries)
  }

  <dialog.Dialog class="roomy" aria-label="New piece" on.close={on.close()}>
    <form
      edits={edit @draft}
      key={show.id}
      on.submit={
        await hang(form)
        form.reset()
        await on.close()
      }
    >
      <h2>"Hang a piece"</h2>
      <EntryFields entry={edit @draft.first} rig={rig}/>
      <div class="fields">
        <Field
          label="How many"
          hint="For a row of the same thing."
          inputmode="numeric"
          value={edit @draft.count}
          required
        />
        <Field
          label="Spacing (m)"
          hint="Toward stage left."
          inputmode="decimal"
          value={edit @draft.spacing}
          required
        />
      </div>
      <Preview hangs={show.hangs} rig={rig} entries={@draft.value()?.entries() else []}/>
      <SignatureWarning show={show}/>
      <FormButtons accept="Hang it" on.close={on.close()}/>
    </form>
  </dialog.Dialog>
}

pub view PieceEditor(show: Overview, rig: List<ListedPipe>, placed: Placed, on.close) {
  var draft = Draft.of(placed.entry)
  live typed: List<Entry> = if @draft.value() is some(entry) { [entry] } else { [] }
  live just_this: List<Placed> = [placed]
  live decision = calls.deciding_on(@just_this)

  fn take_down() {
    question = "Take {placed.entry.name} off the plan?"
    if await dialog.confirm(question, accept: "Take it down", is_destructive: true) {
      await Server.pieces.remove(show.id, @decision.seen)
    }
  }

  <dialog.Dialog class="roomy" aria-label="Piece details" on.close={on.close()}>
    <form
      edits={edit @draft}
      key={placed.id}
      on.submit={
        await Server.pieces.update(show.id, placed.id, form)
        await on.close()
      }
    >
      <h2>"Edit {placed.entry.name}"</h2>
      <EntryFields entry={edit @draft} rig={rig}/>
      <Preview hangs={arranging.without(show.hangs, [placed.id])} rig={rig} entries={@typed}/>
      <SignatureWarning show={show}/>
      <FormButtons accept="Save" on.close={on.close()}>
        <button type="button" class="ghost danger end" on.click={await take_down()}>
          "Take down"
        </button>
      </FormButtons>
    </form>
  </dialog.Dialog>
}

view EntryFields(edit entry: Draft<Entry>, rig: List<ListedPipe>) {
  <div class="fields">
    <Field label="Name" value={edit @entry.name} required autocomplete="off"/>
    <label>
      "Kind"
      <select value={edit @entry.kind}>
        for kind in Kind.all key kind { <option value={kind.name}>{kind_title(kind)}</option> }
      </select>
    </label>
    <Field
      label="Weight (kg)"
      hint="Each, with clamps and cable."
      inputmode="decimal"
      value={edit @entry.weight}
      required
    />
  </div>
  <div class="fields">
    <div>
      <label>
        "Pipe"
        <select value={edit @entry.pipe_id} required>
          <option value="">"Choose one"</option>
          for listed in rig { <option value={listed.id}>{listed.pipe.name}</option> }
        </select>
      </label>
    </div>
    <Field
      label="Position (m)"
      hint="Of its middle, from center. Minus is stage right."
      value={edit @entry.position}
      required
    />

    // Blank is entered as 0, so that swapping one for the other can't cancel a signature.
    <Field
      label="Width (m)"
      hint="Blank or 0 is one point."
      inputmode="decimal"
      value={edit @entry.width}
      on.input={
        if @entry.width.text().is_blank() { editing.enter(edit @entry.width, "0", shown: "") }
      }
    />
  </div>
}

pub table kind_title(kind: Kind) -> Str {
  :light   => "Light"
  :scenery => "Scenery"
  :drape   => "Drape"
  :sound   => "Sound"
  :video   => "Video"
}
