// How a show's standing is worded and colored.
import icons
import locale
import time { Date }
import ../../src/plan { Seat, Status }

pub table status_title(status: Status) -> Str {
  :draft      => "Draft"
  :over_limit => "Over a limit"
  :sent_back  => "Sent back"
  :waiting    => "Awaiting signatures"
  :cleared    => "Cleared to lift"
}

pub table status_tone(status: Status) -> Literal {
  :draft      => "neutral"
  :over_limit => "danger"
  :sent_back  => "warning"
  :waiting    => "primary"
  :cleared    => "success"
}

pub table status_icon(status: Status) -> icons.Drawing {
  :draft      => icons.pencil_ruler
  :over_limit => icons.octagon_x
  :sent_back  => icons.undo_2
  :waiting    => icons.hourglass
  :cleared    => icons.circle_check
}

pub table seat_title(seat: Seat) -> Str {
  :rigger   => "Head rigger"
  :engineer => "Engineer"
}

pub view StatusBadge(status: Status, is_closed: Bool) {
  if not is_closed {
    <span class="badge {status_tone(status)}">{status_title(status)}</span>
  } else {
    <span class="badge">
      if status is :cleared { "Closed, was cleared" } else { "Closed, not cleared" }
    </span>
  }
}

pub fn dates_text(load_in: Date, load_out: Date) -> Text {
  if load_in == load_out { return locale.date(load_in) }
  start = locale.date(load_in, if load_in.year == load_out.year { :month_and_day } else { :medium })
  "{start} – {locale.date(load_out)}"
}
