// The smallest change of each kind to the plan that `asking_for` makes.
import calls { Seen }
import server/scenarios { Call }
import ../../share/arranging { Entry }
import ../../share/pipe { Line }
import ./setup { changing_limit, changing_line }
import ./theaters { Theater }
import ../pieces

pub type Change = weight | position | addition | removal | limit | line_position | own_limit

// This does its reading first, so that only the change itself is left to send.
pub fn call_for(change: Change, theater: Theater) -> Call {
  Theater { rigger, ann, pipe_id, show_id } = theater
  match change {
    :weight => ann.new_call(theater.changing(theater.entry("Moon", 89.999, -4)))
    :position =>
      ann.new_call(theater.changing(Entry { ..theater.placed("Moon").entry, position: -3.999 }))
    :addition => ann.new_call(Server.pieces.add(show_id, [theater.entry("Feather", 0.001, 0)]))
    :removal => ann.new_call(Server.pieces.remove(show_id, Seen.of([theater.placed("Moon")])))
    :limit => rigger.new_call(changing_line(rigger, pipe_id, 0, Line { position: -4, limit: 99 }))
    :line_position =>
      rigger.new_call(changing_line(rigger, pipe_id, 1, Line { position: 0.001, limit: 200 }))
    :own_limit => rigger.new_call(changing_limit(rigger, pipe_id, 100_000))
  }
}
