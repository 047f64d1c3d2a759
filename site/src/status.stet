// How a show's standing is worded and colored.
import icons
import locale
import time { Date }
import ../../src/plan { Seat }
import ../../src/show { Standing }

pub table status_title(status: Standing) -> Str {
  :draft           => "Draft"
  :over_limit      => "Over a limit"
  :sent_back       => "Sent back"
  :waiting         => "Awaiting signatures"
  :before_load_in  => "Signed, not before load-in"
  :cleared         => "Cleared to lift"
  :run_is_over     => "Signed, run is over"
  :closed_unsigned => "Closed, not cleared"
  :closed_signed   => "Closed, was signed"
  :unconfirmed     => "Can't confirm: no connection"
}

pub table status_tone(status: Standing) -> Literal {
  :over_limit                => "danger"
  :sent_back or :unconfirmed => "warning"
  :waiting                   => "primary"
  :cleared                   => "success"
  else                       => "neutral"
}

pub table status_icon(status: Standing) -> icons.Drawing {
  :draft                             => icons.pencil_ruler
  :over_limit                        => icons.octagon_x
  :sent_back                         => icons.undo_2
  :waiting                           => icons.hourglass
  :before_load_in                    => icons.calendar_clock
  :cleared                           => icons.circle_check
  :run_is_over                       => icons.calendar_x
  :closed_unsigned or :closed_signed => icons.archive
  :unconfirmed                       => icons.wifi_off
}

pub table seat_title(seat: Seat) -> Str {
  :rigger   => "Head rigger"
  :engineer => "Engineer"
}

pub view StatusBadge(status: Standing) {
  <span class="badge {status_tone(status)}">{status_title(status)}</span>
}

pub fn dates_text(load_in: Date, load_out: Date) -> Text {
  if load_in == load_out { return locale.date(load_in) }
  start = locale.date(load_in, if load_in.year == load_out.year { :month_and_day } else { :medium })
  "{start} – {locale.date(load_out)}"
}
