// The head rigger's forms for describing a pipe.
import editing { Draft }
import icons { Icon }
import widgets/dialog
import ../../share/pipe { Line, Pipe, PipeDetails, max_lines }
import ../../src/pipes { ListedPipe }
import ./layout { Field, FormButtons }

// A theater's pipes mostly hang alike, so a new one starts with the lines of `like`.
pub view NewPipeDialog(like: Pipe?, on.close) {
  var draft = Draft<PipeDetails>.blank().preset((edit new) => {
    if like is some(pipe) { new.lines.set(pipe.lines) }
    while new.lines.size < 2 { new.lines.push(Draft<Line>.blank()) }
  })

  <dialog.Dialog aria-label="New pipe" on.close={on.close()}>
    <form
      edits={edit @draft}
      key={1}
      on.submit={
        _ = await Server.pipes.add(form)
        await on.close()
      }
    >
      <h2>"Add a pipe"</h2>
      if like is some(pipe) {
        <p class="muted">"These lines are copied from {pipe.name}, so check each one."</p>
      }
      <PipeFields pipe={edit @draft}/>
      <FormButtons accept="Add pipe" on.close={on.close()}/>
    </form>
  </dialog.Dialog>
}

pub view PipeEditor(listed: ListedPipe, on.close) {
  var draft = Draft.of(PipeDetails(listed.pipe))

  <dialog.Dialog aria-label="Pipe details" on.close={on.close()}>
    <form
      edits={edit @draft}
      key={listed.id}
      on.submit={
        await Server.pipes.update(listed.id, form)
        await on.close()
      }
    >
      <h2>"Edit {listed.pipe.name}"</h2>
      <PipeFields pipe={edit @draft}/>
      <p class="alert warning">
        "A change cancels the signatures of every open show that uses this pipe."
      </p>
      <FormButtons accept="Save" on.close={on.close()}/>
    </form>
  </dialog.Dialog>
}

view PipeFields(edit pipe: Draft<PipeDetails>) {
  <div class="fields">
    <Field label="Name" value={edit @pipe.name} required autocomplete="off"/>
    <Field label="Upstage (m)" hint="From the proscenium." value={edit @pipe.depth} required/>
  </div>
  <Field
    label="Pipe's own limit (kg)"
    hint="The most that a show may hang on it in all. Blank is none, and 0 puts it out of service."
    inputmode="decimal"
    value={edit @pipe.limit}
  />
  <div class="lines">
    <span>"Line"</span><span>"Position (m)"</span><span>"Limit (kg)"</span><span></span>
    for i, _ in @pipe.lines key i {
      <span>"{i + 1}"</span>
      <div>
        <input aria-label="Position of line {i + 1}" value={edit @pipe.lines[i].position} required/>
      </div>
      <div>
        <input
          aria-label="Limit of line {i + 1}"
          inputmode="decimal"
          value={edit @pipe.lines[i].limit}
          required
        />
      </div>
      <button
        type="button"
        class="ghost icon"
        aria-label="Remove line {i + 1}"
        disabled={@pipe.lines.size <= 2}
        on.click={_ = @pipe.lines.remove(i)}
      >
        <Icon name={icons.x}/>
      </button>
    }
  </div>
  <div>
    <button
      type="button"
      class="small"
      disabled={@pipe.lines.size >= max_lines}
      on.click={@pipe.lines.push(Draft<Line>.blank())}
    >
      <Icon name={icons.plus}/>"Add a line"
    </button>
  </div>
  <small class="muted">
    "Positions are from center, and minus is stage right. Take the pipe's own weight off each limit. A limit of 0 puts a line out of service."
  </small>
}
