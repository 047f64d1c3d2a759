// The first screen: the shows that this person can see, and how each one stands.
import fields
import icons { Icon }
import extra/data_table
import widgets/tabs
import ../../share/units { weight_text }
import ../../src/account
import ../../src/shows { ListedShow }
import ./booking_forms { NewBookingDialog }
import ./connection
import ./gauge { Usage }
import ./layout { Shell }
import ./status { StatusBadge, dates_text }

view ShowsScreen(edit closed: Bool = false) at "/" in Shell {
  live me = await Server.account.me()
  live listed = await Server.shows.list(@closed)
  var is_booking = false

  task catch_up {
    run while connection.is_lost

    await connection.catch_up(() => (await Server.shows.list(@closed)) == @listed)
  }

  <title>"Shows"</title>
  <header>
    <hgroup>
      <h1>"Shows"</h1>
      <p>"Nothing goes up until its plan is cleared to lift."</p>
    </hgroup>
    if @me.role is :rigger {
      <button class="primary" on.click={@is_booking = true}>
        <Icon name={icons.plus}/>"Book a show"
      </button>
    }
  </header>
  for show in @listed if show.is_mine_to_sign {
    <p class="alert primary">
      <Icon name={icons.signature}/>
      <a href="/shows/{show.id}">"{show.title} is waiting for your signature."</a>
    </p>
  }
  <tabs.Tabs
    id="shows"
    aria-label="Which shows"
    items={[false, true]}
    selected={@closed}
    on.select={@closed = value}
  >
    view label(is_closed) {
      if is_closed { "Closed" } else { "Open" }
    }
  </tabs.Tabs>
  <tabs.Panel id="shows">
    if not @listed.is_empty() {
      <ShowTable listed={@listed} is_closed={@closed}/>
    } else if @closed {
      <p class="empty">"A show's record is kept here once it has been closed."</p>
    } else if @me.role is :rigger {
      <FirstSteps/>
    } else {
      <p class="empty">"Your shows will be listed here once the head rigger has booked them."</p>
    }
  </tabs.Panel>
  if @is_booking { <NewBookingDialog on.close={@is_booking = false}/> }
}

view FirstSteps() {
  <div class="columns">
    <div class="card stack">
      <h2><a href="/pipes">"1. Describe the pipes"</a></h2>
      <p class="muted">"Give the position and the limit of every line."</p>
    </div>
    <div class="card stack">
      <h2><a href="/people">"2. Invite people"</a></h2>
      <p class="muted">
        "You'll need an engineer, and someone from the company. Set your own name there too."
      </p>
    </div>
    <div class="card stack">
      <h2>"3. Book the show"</h2>
      <p class="muted">"Its company enters what they'll hang, and asks you to sign."</p>
    </div>
  </div>
}

data Row { show: ListedShow }

Row is fields.Fields

view ShowTable(listed: List<ListedShow>, is_closed: Bool) {
  live columns = [
    data_table.column("show.title", "Show", cell_class: "wrap", also_shows: ["show.company"]),
    data_table.column("show.load_in", "Dates"),
    data_table.column("show.weight", "Weight hung"),
    data_table.column("tightest", "Tightest", cell_class: "wrap", has_data: false),
    data_table.column("show.status", "Status"),
  ]
  live table = data_table.table(
    listed.map(show => Row { show }),
    row => row.show.id,
    @columns,
    default_sort: if is_closed { "-show.load_in" } else { "show.load_in" },
  )

  <div class="stack">
    <data_table.Table table={@table} label="Shows">
      view cell(row, field) {
        <ShowCell show={row.show} field={field} is_closed={is_closed}/>
      }
    </data_table.Table>
    if @table.page_count > 1 { <data_table.Footer table={@table}/> }
  </div>
}

view ShowCell(show: ListedShow, field: Str, is_closed: Bool) {
  match field {
    "show.title" => <div class="two-lines">
      <a class="row-link" href="/shows/{show.id}"><b>{show.title}</b></a>
      <small class="muted">{show.company}</small>
    </div>
    "show.load_in" => <div class="two-lines">
      {dates_text(show.load_in, show.load_out)}
      if show.is_past and not is_closed {
        <small class="warning">"Over, but not closed yet"</small>
      }
    </div>
    "show.weight" => "{weight_text(show.weight)}"
    "tightest" => if show.tightest is some(reading) {
      <div class="two-lines">
        <Usage reading={reading}/>
        if reading.line is none { <small class="muted">{reading.title()}</small> }
      </div>
    }
    else => <StatusBadge status={connection.vouched(show.status)}/>
  }
}
