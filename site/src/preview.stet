// What a change would do, shown before it's saved.
import locale
import ../../share/arranging
import ../../share/arranging { Entry }
import ../../share/loads { Hang }
import ../../share/readings
import ../../share/words { isolated }
import ../../src/pipes { ListedPipe }
import ../../src/shows { Overview }
import ./gauge { Gauge }

// The lines of each pipe that `entries` would go on, as they would then be loaded.
pub view Preview(hangs: List<Hang>, rig: List<ListedPipe>, entries: List<Entry>) {
  for listed in rig if entries.any(entry => entry.pipe_id == listed.id) {
    if with_entries(hangs, listed, entries) is some(hang) {
      <div class="preview">
        <small class="muted">"{listed.pipe.name} would then carry"</small>
        for i, reading in readings.of_hang(hang) key i { <Gauge reading={reading}/> }
        if readings.of_whole(hang) is some(whole) { <Gauge reading={whole}/> }
      </div>
    } else {
      <p class="alert warning">{arranging.out_of_reach(listed.pipe)}</p>
    }
  }
}

fn with_entries(take hangs: List<Hang>, listed: ListedPipe, entries: [Entry]) -> Hang? {
  for entry in entries.filter(it => it.pipe_id == listed.id) {
    if not arranging.put_up(edit hangs, listed.id, listed.pipe, entry.as_piece("")) { return none }
  }

  hangs.first_where(hang => hang.pipe_id == listed.id)
}

pub view SignatureWarning(show: Overview) {
  if canceling(show) is some(warning) { <p class="alert warning">{warning}</p> }
}

// Returns none if nobody has signed.
pub fn canceling(show: Overview) -> Text? {
  names = show.signatures.filter_map(line => line.signed?.name).map(name => isolated(name))
  if names.is_empty() { return none }
  noun = if names.size == 1 { "signature" } else { "signatures" }
  "This cancels the {noun} of {locale.list(names)}."
}
