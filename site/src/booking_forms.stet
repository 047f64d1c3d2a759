// The head rigger's forms for booking a show.
import calls
import editing { Draft }
import icons { Icon }
import router
import text_search
import widgets/combobox { MultiSelect, Option }
import widgets/dialog
import widgets/menus
import ../../src/bookings { Booking }
import ../../src/people
import ./layout { Field, FormButtons }

pub view NewBookingDialog(on.close) {
  var draft = Draft<Booking>.blank()

  <dialog.Dialog aria-label="New booking" on.close={on.close()}>
    <form
      edits={edit @draft}
      key={1}
      on.submit={
        id = await Server.bookings.add(form)
        router.push("/shows/{id}")
      }
    >
      <h2>"Book a show"</h2>
      <BookingFields booking={edit @draft}/>
      <FormButtons accept="Book it" on.close={on.close()}/>
    </form>
  </dialog.Dialog>
}

pub view BookingMenu(show_id: Text, booking: Booking) {
  live decision = calls.deciding_on(booking)
  var is_editing = false

  fn close() {
    detail = "Do this once it's all down, or has been called off. Its record is kept, but can't be reopened."
    if await dialog.confirm(
      "Close {booking.title}?",
      detail: detail,
      accept: "Close it",
      is_destructive: true,
    ) {
      await Server.bookings.close(show_id, @decision.seen)
    }
  }

  <menus.Menu>
    view label() { <Icon name={icons.calendar}/>"Booking" }
    <menus.MenuItem on.click={@is_editing = true}>"Edit dates and people"</menus.MenuItem>
    <menus.MenuItem on.click={await close()}>"Close the show"</menus.MenuItem>
  </menus.Menu>
  if @is_editing {
    <BookingEditor show_id={show_id} booking={booking} on.close={@is_editing = false}/>
  }
}

view BookingEditor(show_id: Text, booking: Booking, on.close) {
  var draft = Draft.of(booking)

  <dialog.Dialog aria-label="Booking details" on.close={on.close()}>
    <form
      edits={edit @draft}
      key={show_id}
      on.submit={
        await Server.bookings.update(show_id, form)
        await on.close()
      }
    >
      <h2>"Edit the booking"</h2>
      <BookingFields booking={edit @draft}/>
      <FormButtons accept="Save" on.close={on.close()}/>
    </form>
  </dialog.Dialog>
}

view BookingFields(edit booking: Draft<Booking>) {
  <Field label="Title" value={edit @booking.title} required autocomplete="off"/>
  <Field label="Touring company" value={edit @booking.company} required autocomplete="off"/>
  <div class="fields">
    <Field label="Load-in" type="date" value={edit @booking.load_in} required/>
    <Field label="Load-out" type="date" value={edit @booking.load_out} required/>
  </div>
  <TeamField team={@booking.team.value() else []} on.change={@booking.team.set(value)}/>
}

view TeamField(team: List<Text>, on.change: List<Text>) {
  var search = ""
  live everyone = Server.people.list()
  live offered = (@everyone else [])
    .filter(it => it.role is :touring and not it.is_disabled)
    .map(it => Option { value: it.id, label: "{it.name} ({it.email})" })

  <div class="stack" style.gap=".35rem">
    <label for="team">"Their people"</label>
    if @everyone is some(everyone) {
      <MultiSelect
        id="team"
        chosen={team.map(id => Option {
          value: id,
          label: everyone.first_where(it => it.id == id)?.name else "Withdrawn",
        })}
        options={@offered.filter(it => text_search.contains(it.label, @search))}
        on.search={@search = value}
        on.change={on.change(value.map(it => it.value))}
      />
    }
    <small class="muted">
      "They can enter this show's pieces. Invite them under People first."
    </small>
  </div>
}
