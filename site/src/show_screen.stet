// One show's plan: what hangs where, what that does to each line, and who has signed.
import icons { Icon }
import locale
import widgets/tabs
import ../../share/arranging
import ../../share/arranging { Placed }
import ../../share/loads
import ../../share/readings
import ../../share/units { weight_text }
import ../../share/words { isolated }
import ../../src/pipes
import ../../src/shows { Overview }
import ./booking_forms { BookingMenu }
import ./connection
import ./hang_card { HangCard }
import ./history_list { HistoryList }
import ./layout { Shell }
import ./overhead { Overhead }
import ./paste_form { PasteDialog }
import ./piece_forms { NewPieceDialog, PieceEditor }
import ./plan_tables { LineTable, PieceTable }
import ./scale { Scale }
import ./sign_off { SignOff }
import ./status { dates_text }
import ./undo_button { UndoButton }

table Tab | title: Str {
  loads   | "Loads"
  pieces  | "Pieces"
  lines   | "Lines"
  history | "History"
}

// The dialog that's open. A piece goes by its id.
type Form = new_piece | pasted_list | piece(Text)

view ShowScreen(id: Text, edit tab: Tab = :loads) at "/shows/{id}" in Shell {
  live heard = await Server.shows.get(id)
  live show = Overview { ..@heard, status: connection.vouched(@heard.status) }
  live rig = await Server.pipes.list()
  live booking = @show.booking
  var open: Form? = none
  live edited: Placed? = if @open is some(:piece(piece_id)) {
    arranging.all_placed(@show.hangs).first_where(it => it.id == piece_id)
  } else {
    none
  }

  // An undo can bring back a piece that was taken down, and its form mustn't then open by itself.
  task forget_piece {
    run while @open is some(:piece(_)) and @edited is none

    @open = none
  }

  task catch_up {
    run while connection.is_lost

    await connection.catch_up(() => (await Server.shows.get(id)) == @heard)
  }

  fn print() {
    @tab = :loads
    await next_draw()
    Window.print()
  }

  <title>{@booking.title}</title>
  <div class="sheet-heading on-paper">
    <p>"{isolated(@booking.title)} · Revision {@show.shown.number}"</p>
  </div>
  <header>
    <hgroup>
      <h1>{@booking.title}</h1>
      <p>
        "{isolated(@booking.company)} · {dates_text(@booking.load_in, @booking.load_out)} · Revision {@show.shown.number}"
      </p>
    </hgroup>
    <div class="row tools">
      <button class="ghost wide-only" on.click={await print()}>
        <Icon name={icons.printer}/>"Print"
      </button>
      if @show.allowed.has(:manage) { <BookingMenu show_id={id} booking={@booking}/> }
      if @show.undoable is some(change) { <UndoButton change={change}/> }
      if @show.allowed.has(:draft) {
        <button on.click={@open = :pasted_list}>
          <Icon name={icons.clipboard_paste}/>"Paste a list"
        </button>
        <button class.primary={@show.hangs.is_empty()} on.click={@open = :new_piece}>
          <Icon name={icons.plus}/>"Hang a piece"
        </button>
      }
    </div>
  </header>
  <div class="show">
    <aside class="stack">
      <SignOff show={@show}/>
      <small class="on-paper">
        "This is revision {@show.shown.number}. "
        if @show.status is :cleared {
          "Before lifting, check that it's still the latest, and still cleared."
        } else {
          "Don't lift on this printout."
        }
      </small>
      <Team names={@show.team_names}/>
    </aside>
    <div class="plan stack">
      if not @show.hangs.is_empty() { <Totals show={@show}/> }
      <tabs.Tabs
        id="plan"
        aria-label="Views of the plan"
        items={Tab.all}
        selected={@tab}
        on.select={@tab = value}
      >
        view label(item) { {item.title} }
      </tabs.Tabs>
      <tabs.Panel id="plan" class="stack">
        <TabContent show={@show} tab={@tab} on.edit={@open = :piece(value)}/>
      </tabs.Panel>
    </div>
  </div>
  match @open {
    none => {}
    some(:new_piece) => <NewPieceDialog show={@show} rig={@rig} on.close={@open = none}/>
    some(:pasted_list) => <PasteDialog show={@show} rig={@rig} on.close={@open = none}/>
    some(:piece(_)) => {
      if @edited is some(placed) {
        <PieceEditor show={@show} rig={@rig} placed={placed} on.close={@open = none}/>
      }
    }
  }
}

view Team(names: List<Text>) {
  <small class="muted">
    if names.is_empty() {
      "Nobody from the company is on this show yet. A head rigger adds them to the booking."
    } else {
      "For the company: {locale.list(names)}"
    }
  </small>
}

view TabContent(show: Overview, tab: Tab, on.edit: Text) {
  match tab {
    :history => <HistoryList show_id={show.id} may_comment={show.allowed.has(:comment)}/>
    _ if show.hangs.is_empty() => <p class="empty">
      "Nothing has been hung yet. Each line's load will be drawn here."
    </p>
    :loads => <Drawings show={show} on.edit={on.edit(value)}/>
    :pieces => <PieceTable show={show} on.edit={on.edit(value)}/>
    :lines => <LineTable show={show}/>
  }
}

view Totals(show: Overview) {
  live lines = readings.of_lines(show.hangs)

  <dl class="stats">
    <div>
      <dt>"Weight hung"</dt>
      <dd>{weight_text(loads.total_weight(show.hangs))}</dd>
      <dd>"in {show.hangs.sum(hang => hang.pieces.size).with_noun("piece", "pieces")}"</dd>
    </div>
    <div>
      <dt>"Load on the lines"</dt>
      <dd>{weight_text(@lines.sum(it => it.load))}</dd>
      <dd>"across {@lines.count(it => it.load > 0).with_noun("line", "lines")}"</dd>
    </div>
    if readings.tightest(show.hangs) is some(tightest) {
      <div class="strain-{tightest.strain().name}">
        <dt>
          if tightest.line is none { "Tightest pipe" } else { "Tightest line" }
        </dt>
        <dd class="tightest">{tightest.percent_text()}</dd>
        <dd>{tightest.title()}</dd>
      </div>
    }
  </dl>
}

view Drawings(show: Overview, on.edit: Text) {
  live scale = Scale(show.hangs.map(hang => hang.pipe))

  <Overhead hangs={show.hangs} scale={@scale}/>
  <p class="muted hint">
    "Choose a piece to see how its weight divides."
    if show.allowed.has(:draft) { " Drag it, or use the arrow keys, to try it somewhere else." }
  </p>
  for hang in show.hangs {
    <HangCard show={show} saved={hang} scale={@scale} on.edit={on.edit(value)}/>
  }
}
