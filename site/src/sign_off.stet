// Whether a show may lift, who has signed for that, and what this person can do next.
import calls
import icons { Icon }
import locale
import widgets/dialog
import ../../share/loads
import ../../share/readings
import ../../share/strain { close_percent }
import ../../share/units { weight_text }
import ../../share/words { isolated }
import ../../src/approvals { Revision }
import ../../src/shows { Overview, SignatureLine }
import ./layout { FormButtons }
import ./status { dates_text, seat_title, status_icon, status_title, status_tone }

pub view SignOff(show: Overview) {
  <div class="card stack sign-off" tabindex="-1">
    <Verdict show={show}/>
    <StrainedLines show={show}/>
    <ul class="signatures" aria-label="Signatures">
      for line in show.signatures { <SignatureRow line={line}/> }
    </ul>
    <Decisions show={show}/>
  </div>
}

view Verdict(show: Overview) {
  <div class="verdict tone-{status_tone(show.status)}" role="status">
    <h2>
      <Icon name={status_icon(show.status)}/>
      if show.status is :closed_unsigned { "Closed" } else { "{status_title(show.status)}" }
    </h2>
    <p class="two-lines">
      <b>{dates_text(show.booking.load_in, show.booking.load_out)}</b>
      <small>"Time zone: {show.time_zone}"</small>
    </p>
    <p>{explanation(show)}</p>
    if show.is_past and not show.is_closed {
      <p><b>"This show's dates have passed. A head rigger should close it or change them."</b></p>
    }
    if show.objection is some(reason) { <blockquote>{reason}</blockquote> }
  </div>
}

fn explanation(show: Overview) -> Text {
  match show.status {
    :draft => "Don't lift yet. The company asks for signatures once everything is on the plan."
    :over_limit => "Don't lift. Nobody can sign until every line and pipe is within its limit."
    :sent_back => "Don't lift. The company has to deal with this, and then ask again."
    :waiting => "Don't lift yet. It still has to be signed by {awaited(show)}."
    :before_load_in => "Don't lift yet. It has all its signatures, but its days haven't begun."
    :cleared =>
      "Revision {show.shown.number} may go up exactly as it's drawn. Any change cancels this."
    :unconfirmed => "Don't lift. The plan may have changed since this screen last heard."
    :run_is_over => "Don't lift. Another show may have the stage now."
    :closed_unsigned | :closed_signed =>
      "This is the record of the plan as it stood. It doesn't clear anything to lift."
  }
}

fn awaited(show: Overview) -> Text {
  missing = show.signatures.filter(line => line.is_needed and line.signed is none)
  locale.list(missing.map(line => "the {seat_title(line.seat).lower_ascii()}"))
}

view StrainedLines(show: Overview) {
  live strained = readings.of_plan(show.hangs).filter(it => it.strain() is not :safe)

  if not @strained.is_empty() {
    <ul class="strained" aria-label="Lines and pipes to look at">
      for reading in @strained.sorted_by(it => it.strain() is :close) key reading.row_key() {
        <li class="strain-{reading.strain().name}">
          <span>{reading.title()}</span><b>{reading.margin_text()}</b>
        </li>
      }
    </ul>
  }
}

view SignatureRow(line: SignatureLine) {
  <li>
    if line.signed is some(signed) {
      <p class="ink">{signed.name}</p>
      <small>"{seat_title(line.seat)} · {locale.date_time(signed.at)}"</small>
    } else {
      <p class="muted">
        if line.is_needed {
          "Not signed"
        } else {
          "Not needed while every line and pipe is under {close_percent}%"
        }
      </p>
      <small>{seat_title(line.seat)}</small>
    }
  </li>
}

view Decisions(show: Overview) {
  live decision = calls.deciding_on(show.shown)
  live may_ask =
    show.allowed.has(:draft) and not show.hangs.is_empty() and show.status is :draft | :sent_back
  var is_sending_back = false

  action sign() {
    skip if running

    // The signature is for the revision that the question names, whatever happens while it's open.
    seen = @decision.seen
    if await agrees_to_sign(seen.value, show) { await Server.approvals.sign(seen) }
  }

  if @may_ask {
    <button class="primary" on.click={await Server.approvals.request(@decision.seen)}>
      <Icon name={icons.send}/>"Ask for signatures"
    </button>
  }
  if show.signatures.first_where(it => it.may_sign) is some(line) {
    <button class="primary" on.click={sign()}>
      <Icon name={icons.signature}/>"Sign as {seat_title(line.seat).lower_ascii()}"
    </button>
  }
  if show.allowed.has(:review) and show.is_submitted {
    <button on.click={@is_sending_back = true}><Icon name={icons.undo_2}/>"Send back"</button>
  }
  if @is_sending_back {
    <SendBackDialog show_id={show.id} on.close={@is_sending_back = false}/>
  }
}

fn agrees_to_sign(revision: Revision, show: Overview) -> Bool {
  question = "Sign revision {revision.number} of {isolated(show.booking.title)}?"
  await dialog.confirm(question, detail: summary(show), accept: "Sign it")
}

fn summary(show: Overview) -> Text {
  weight = weight_text(loads.total_weight(show.hangs))
  line = readings.tightest(show.hangs) else return ""
  "It hangs {weight}. The tightest is {line.title()}, at {line.percent_text()} of its limit."
}

view SendBackDialog(show_id: Text, on.close) {
  <dialog.Dialog aria-label="Sending back" on.close={on.close()}>
    <form
      on.submit={
        await Server.approvals.send_back(show_id, form)
        await on.close()
      }
    >
      <h2>"Send this plan back"</h2>
      <label>"What has to change?" <textarea name="reason" rows="3" required></textarea></label>
      <p class="muted">"This withdraws any signatures, and the company has to ask again."</p>
      <FormButtons accept="Send it back" on.close={on.close()}/>
    </form>
  </dialog.Dialog>
}
