// What has happened to a show, newest first, with a box for comments.
import icons { Icon }
import locale
import ../../share/words { isolated }
import ../../src/history
import ../../src/show { Event, EventKind }

pub view HistoryList(show_id: Text, may_comment: Bool) {
  var before = ""
  live found = Server.history.page(show_id, @before)

  if may_comment {
    <form
      class="row"
      on.submit={
        await Server.history.comment(show_id, form)
        form.reset()
        @before = ""
      }
    >
      <div class="grow">
        <textarea
          name="text"
          rows="1"
          aria-label="Your comment"
          placeholder="Ask a question, or leave a note"
          required
        ></textarea>
      </div>
      <button>"Comment"</button>
    </form>
  }
  if @found is some(found) {
    <ol class="history">
      for listed in found.events {
        <EventRow happened={listed.event} headline={listed.headline}/>
      }
    </ol>
    <div class="row">
      if not @before.is_empty() { <button on.click={@before = ""}>"Newest"</button> }
      if found.next is some(next) {
        <button class="end" on.click={@before = next}>"Older"</button>
      }
    </div>
  }
}

view EventRow(happened: Event, headline: Text) {
  <li>
    <span class="mark event-{happened.kind.name}"><Icon name={event_icon(happened.kind)}/></span>
    <div>
      <p><b>{isolated(happened.author)}</b>" {headline}"</p>
      if happened.kind is :comment | :objection { <p class="remark">{happened.text}</p> }
      for i, name in happened.canceled key i {
        <p class="danger">"This canceled {name}'s signature."</p>
      }
      <small class="muted">"Revision {happened.revision} · {locale.date_time(happened.at)}"</small>
    </div>
  </li>
}

table event_icon(kind: EventKind) -> icons.Drawing {
  :booking   => icons.calendar
  :change    => icons.pencil
  :request   => icons.send
  :signature => icons.signature
  :objection => icons.undo_2
  :comment   => icons.message_circle
}
