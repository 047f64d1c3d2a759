// The head rigger's forms for booking a show.
import editing { Draft }
import router
import text_search
import widgets/combobox { MultiSelect, Option }
import widgets/dialog
import ../../src/bookings { Booking }
import ../../src/people
import ./layout { Field, FormButtons }

pub view NewBookingDialog(on.close) {
  var draft = Draft<Booking>.blank()

  <dialog.Dialog aria-label="New booking" on.close={on.close()}>
    <form
      edits={edit @draft}
      key={1}
      on.submit={
        id = await Server.bookings.add(form)
        router.push("/shows/{id}")
      }
    >
      <h2>"Book a show"</h2>
      <BookingFields booking={edit @draft}/>
      <FormButtons accept="Book it" on.close={on.close()}/>
    </form>
  </dialog.Dialog>
}

view BookingFields(edit booking: Draft<Booking>) {
  <Field label="Title" value={edit @booking.title} required autocomplete="off"/>
  <Field label="Touring company" value={edit @booking.company} required autocomplete="off"/>
  <div class="fields">
    <Field label="Load-in" type="date" value={edit @booking.load_in} required/>
    <Field label="Load-out" type="date" value={edit @booking.load_out} required/>
  </div>
  <TeamField team={@booking.team.value() else []} on.change={@booking.team.set(value)}/>
}

view TeamField(team: List<Text>, on.change: List<Text>) {
  var search = ""
  live everyone = Server.people.list()
  live offered = (@everyone else [])
    .filter(it => it.role is :touring and not it.is_disabled)
    .map(it => Option { value: it.id, label: "{it.name} ({it.email})" })

  <div class="stack" style.gap=".35rem">
    <label for="team">"Their people"</label>
    if @everyone is some(everyone) {
      <MultiSelect
        id="team"
        chosen={team.map(id => Option {
          value: id,
          label: everyone.first_where(it => it.id == id)?.name else "Withdrawn",
        })}
        options={@offered.filter(it => text_search.contains(it.label, @search))}
        on.search={@search = value}
        on.change={on.change(value.map(it => it.value))}
      />
    }
    <small class="muted">
      "They can enter this show's pieces. Invite them under People first."
    </small>
  </div>
}
