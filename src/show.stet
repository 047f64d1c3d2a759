// A show's visit to the theater, and the events in its history.
import json { Json }
import time { Date }
import ../share/words { Name }

// `team` has the account ids of the company's people. A show that's closed has left or been called
// off, and is only a record.
pub data Show {
  title: Name,
  company: Name,
  load_in: Date,
  load_out: Date,
  team: List<Text>,
  is_closed: Bool = false,
} where load_in <= load_out

spec fn Show.has_the_stage(self, day: Date) -> Bool {
  not @is_closed and @load_in <= day <= @load_out
}

// Each plan is judged alone, which is only safe if no other show is in the air at the same time.
pub fn Show.clashes_with(self, other: Show) -> Bool {
  claim result == any day: Date { @has_the_stage(day) and other.has_the_stage(day) }

  // If they share any day, they share the later of their load-ins.
  spec later = if @load_in <= other.load_in { other.load_in } else { @load_in }
  prove (@has_the_stage(later) and other.has_the_stage(later))
    == (not (@is_closed or other.is_closed) and later <= @load_out and later <= other.load_out)
  not @is_closed
    and not other.is_closed
    and @load_in <= other.load_out
    and other.load_in <= @load_out
}

pub fn Show.is_past(self, today: Date) -> Bool { @load_out < today }

pub type EventKind = booking | change | request | signature | objection | comment

// `revision` is the plan's after the event, and `canceled` names those whose signatures it ended.
pub data Event {
  at: Moment,
  author: Text,
  revision: Int,
  kind: EventKind,
  text: Text,
  canceled: List<Text> = [],
}

// Whoever may see a show may see the whole of each event.
pub EventKind is Json
pub Event is Json
