// A show's visit to the theater, and the events in its history.
import json { Json }
import time { Date }
import ../share/strain
import ../share/words { Name }
import ./plan { Plan }

// `team` has the account ids of the company's people. A show that's closed has left or been called
// off, and is only a record.
pub data Show {
  title: Name,
  company: Name,
  load_in: Date,
  load_out: Date,
  team: List<Text>,
  is_closed: Bool = false,
} where load_in <= load_out

spec fn Show.has_the_stage(self, day: Date) -> Bool {
  not @is_closed and @load_in <= day <= @load_out
}

// Each plan is judged alone, which is only safe if no other show is in the air at the same time.
pub fn Show.clashes_with(self, other: Show) -> Bool {
  claim result == any day: Date { @has_the_stage(day) and other.has_the_stage(day) }

  // If they share any day, they share the later of their load-ins.
  spec later = if @load_in <= other.load_in { other.load_in } else { @load_in }
  prove (@has_the_stage(later) and other.has_the_stage(later))
    == (not (@is_closed or other.is_closed) and later <= @load_out and later <= other.load_out)
  not @is_closed
    and not other.is_closed
    and @load_in <= other.load_out
    and other.load_in <= @load_out
}

pub fn Show.is_past(self, today: Date) -> Bool { @load_out < today }

// What people are told of a show. Only `cleared` lets the crew lift.
pub type Standing =
  | draft
  | over_limit
  | sent_back
  | waiting
  | before_load_in
  | cleared
  | run_is_over
  | closed_unsigned
  | closed_signed
  | unconfirmed  // A page says this in place of `cleared` while it has lost the server.

pub fn Show.standing(self, plan: Plan, today: Date) -> Standing {
  spec is_fully_signed = plan.rigger is not none
    and (plan.engineer is not none or strain.is_well_within_limits(plan.hangs))

  claim (result is :cleared) == (is_fully_signed and @has_the_stage(today))
  claim (result is :before_load_in) == (is_fully_signed and not @is_closed and today < @load_in)
  claim (result is :run_is_over) == (is_fully_signed and not @is_closed and @load_out < today)
  claim (result is :closed_signed) == (is_fully_signed and @is_closed)
  claim if not is_fully_signed {
    if @is_closed { result is :closed_unsigned } else { result.name == plan.status().name }
  }

  status = plan.status()
  if @is_closed {
    return if status is :fully_signed { :closed_signed } else { :closed_unsigned }
  }

  match status {
    :draft => :draft
    :over_limit => :over_limit
    :sent_back => :sent_back
    :waiting => :waiting
    :fully_signed if today < @load_in => :before_load_in
    :fully_signed if @is_past(today) => :run_is_over
    :fully_signed => :cleared
  }
}

// `State.rules` lets no two bookings clash, so the crew is never told to lift two shows at once.
pub proof fn one_show_is_cleared_at_a_time(shows: (Show, Show), plans: (Plan, Plan), today: Date) {
  require not shows.0.clashes_with(shows.1)

  claim shows.0.standing(plans.0, today) is not :cleared
    or shows.1.standing(plans.1, today) is not :cleared
}

pub type EventKind = booking | change | request | signature | objection | comment

// `revision` is the plan's after the event, and `canceled` names those whose signatures it ended.
pub data Event {
  at: Moment,
  author: Text,
  revision: Int,
  kind: EventKind,
  text: Text,
  canceled: List<Text> = [],
}

// Whoever may see a show may see the whole of each event.
pub EventKind is Json
pub Event is Json
