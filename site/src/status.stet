// How a show's standing is worded and colored.
import locale
import time { Date }
import ../../src/plan { Status }

pub table status_title(status: Status) -> Str {
  :draft      => "Draft"
  :over_limit => "Over a limit"
  :sent_back  => "Sent back"
  :waiting    => "Awaiting signatures"
  :cleared    => "Cleared to lift"
}

pub table status_tone(status: Status) -> Literal {
  :draft      => "neutral"
  :over_limit => "danger"
  :sent_back  => "warning"
  :waiting    => "primary"
  :cleared    => "success"
}

pub view StatusBadge(status: Status, is_closed: Bool) {
  if not is_closed {
    <span class="badge {status_tone(status)}">{status_title(status)}</span>
  } else {
    <span class="badge">
      if status is :cleared { "Closed, was cleared" } else { "Closed, not cleared" }
    </span>
  }
}

pub fn dates_text(load_in: Date, load_out: Date) -> Text {
  if load_in == load_out { return locale.date(load_in) }
  start = locale.date(load_in, if load_in.year == load_out.year { :month_and_day } else { :medium })
  "{start} – {locale.date(load_out)}"
}
