// The theater's pipes. Everyone can look at them, and a head rigger can change them.
import calls
import icons { Icon }
import widgets/dialog
import widgets/menus
import ../../share/units { depth_text, position_text, weight_text }
import ../../src/account
import ../../src/pipes { ListedPipe }
import ./elevation { Elevation }
import ./layout { Shell }
import ./pipe_forms { NewPipeDialog, PipeEditor }
import ./scale { Scale }

view PipesScreen() at "/pipes" in Shell {
  live me = await Server.account.me()
  live rig = await Server.pipes.list()
  live scale = Scale(@rig.map(it => it.pipe))
  live may_change = @me.role is :rigger
  var is_adding = false

  <title>"Pipes"</title>
  <header>
    <hgroup>
      <h1>"Pipes"</h1>
      <p>"As seen from the audience. Each limit is what a show may add to that line or pipe."</p>
    </hgroup>
    if @may_change {
      <button class="primary" on.click={@is_adding = true}>
        <Icon name={icons.plus}/>"Add a pipe"
      </button>
    }
  </header>
  if @rig.is_empty() { <p class="empty">"No pipes have been described yet."</p> }
  for listed in @rig {
    <PipeCard listed={listed} scale={@scale} may_change={@may_change}/>
  }
  if @is_adding {
    <NewPipeDialog like={@rig.last()?.pipe} on.close={@is_adding = false}/>
  }
}

view PipeCard(listed: ListedPipe, scale: Scale, may_change: Bool) {
  live pipe = listed.pipe
  live decision = calls.deciding_on(listed)
  var is_editing = false

  fn remove() {
    if await dialog.confirm("Remove {@pipe.name}?", accept: "Remove it", is_destructive: true) {
      await Server.pipes.remove(@decision.seen)
    }
  }

  <article class="card stack">
    <div class="row">
      <h2>{@pipe.name}</h2>
      <span class="muted">{depth_text(@pipe.depth)}</span>
      if @pipe.limit is some(limit) {
        <b>
          if limit == 0 { "Out of service" } else { "Up to {weight_text(limit.units)} in all" }
        </b>
      }
      if may_change {
        <menus.Menu class="ghost icon end" aria-label="Change {@pipe.name}">
          view label() { <Icon name={icons.ellipsis}/> }
          <menus.MenuItem on.click={@is_editing = true}>"Edit"</menus.MenuItem>
          <menus.MenuItem on.click={await remove()}>"Remove"</menus.MenuItem>
        </menus.Menu>
      }
    </div>
    <Elevation pipe={@pipe} scale={scale}>
      view label(i, line) {
        <div class="limit">
          <small class="muted">"Line {i + 1} · {position_text(line.position)}"</small>
          <b>
            if line.limit == 0 { "Out of service" } else { {weight_text(line.limit.units)} }
          </b>
        </div>
      }
    </Elevation>
    if @is_editing {
      <PipeEditor listed={listed} on.close={@is_editing = false}/>
    }
  </article>
}
