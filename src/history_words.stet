// The words for each event in a show's history. They follow the name of whoever did it. They're
// saved with the event, so a change here doesn't reach those that have already happened.
import server/store
import ../share/arranging { Entry }
import ../share/loads { Kind }
import ../share/pipe { Line, Pipe }
import ../share/units { Limit, depth_text, meters_text, position_text, weight_text }
import ../share/words { isolated }
import ./plan { LastChange, Seat }
import ./show { Event, Show, Standing }

// What people read after an event's author. A comment or an objection is saved as just its remark.
pub fn headline(event: Event) -> Text {
  match event.kind {
    :comment => "commented"
    :objection => "sent the plan back"
    :booking => with_title_isolated(event.text)
    :change | :request | :signature => event.text
  }
}

// ## Bookings

pub fn booked(show: Show) -> Text { with_dates("booked {show.title}", show) }
pub fn rebooked(show: Show) -> Text { with_dates("updated the booking of {show.title}", show) }
pub const closed = "closed the show"

fn with_dates(start: Str, show: Show) -> Text { "{start}, from {show.load_in} to {show.load_out}" }

// This takes apart what `with_dates` wrote, whose last comma ends the title. Older events were
// saved with the bare title and can't be rewritten, so it's isolated here, as it's read.
fn with_title_isolated(text: Str) -> Text {
  (start, some(dates)) = text.cut_last(',') else return text
  "{isolated(start)},{dates}"
}

// ## Signatures

pub const asked = "asked for signatures"

// `standing` is the show's, once it has this signature.
pub fn signed(seat: Seat, standing: Standing) -> Text {
  outcome = match standing {
    :cleared => ", which cleared the show to lift"
    :before_load_in => ", which gave the show all its signatures"
    else => ""
  }

  "signed as {seat.name}{outcome}"
}

// ## Pieces

pub fn hung(pipes: store.Table<Text, Pipe>, entries: [Entry]) -> Text {
  "hung {pieces_text(pipes, entries)}"
}

pub fn took_down(pipes: store.Table<Text, Pipe>, entries: [Entry]) -> Text {
  "took down {pieces_text(pipes, entries)}"
}

pub fn changed_piece(pipes: store.Table<Text, Pipe>, was: Entry, now: Entry) -> Text {
  with_width = was.width != now.width
  (before, after) = (pieces_text(pipes, [was], with_width), pieces_text(pipes, [now], with_width))
  if was.kind == now.kind { return "changed {before} to {after}" }
  kinds = "from {kind_text(was.kind)} to {kind_text(now.kind)}"
  if before == after {
    "changed {before} {kinds}"
  } else {
    "changed {before} to {after}, and {kinds}"
  }
}

// How an undo names a change, both in its question and in the history.
pub fn with_author(name: Str, what: Str) -> Text { "{isolated(name)} {what}" }

pub fn undid(change: LastChange) -> Text {
  "undid revision {change.revision}, in which {change.description}"
}

// A width of 0 is left out, unless `with_width` asks for it.
fn pieces_text(pipes: store.Table<Text, Pipe>, entries: [Entry], with_width: Bool = false) -> Text {
  weight = weight_text(entries.sum(entry => entry.weight.units))
  [only] = entries else return "{entries.size} pieces ({weight} in all)"
  pipe_name = pipes.get(only.pipe_id)?.name else panic("an open show's pipes can't be removed")
  width = if with_width or only.width > 0 { ", {meters_text(only.width)} wide" } else { "" }
  "{isolated(only.name)} ({weight}{width}, {isolated(pipe_name)}, {position_text(only.position)})"
}

table kind_text(kind: Kind) -> Str {
  :light   => "a light"
  :scenery => "scenery"
  :drape   => "a drape"
  :sound   => "sound equipment"
  :video   => "video equipment"
}

// ## Pipes

// A line is known only by its position, so one that has moved is told as removed and added.
pub fn changed_pipe(was: Pipe, now: Pipe) -> Text {
  // A new field won't compile until it's listed here.
  Pipe { name, depth, lines, limit: own_limit } = was
  var parts = List<Text>()
  if name != now.name {
    parts.push("its name from {isolated(name)} to {isolated(now.name)}")
  }

  if depth != now.depth {
    parts.push("its place from {depth_text(depth)} to {depth_text(now.depth)}")
  }

  if own_limit != now.limit {
    parts.push("its own limit from {limit_text(own_limit)} to {limit_text(now.limit)}")
  }

  for line in lines {
    (place, limit) = (position_text(line.position), weight_text(line.limit.units))
    match now.lines.first_where(it => it.position == line.position) {
      none => parts.push("removed the line at {place} (limit {limit})")
      some(kept) => if kept != line {
        parts.push(
          "the limit of the line at {place} from {limit} to {weight_text(kept.limit.units)}"
        )
      }
    }
  }

  for line in now.lines {
    Line { position, limit } = line
    if not lines.any(it => it.position == position) {
      parts.push("added a line at {position_text(position)} (limit {weight_text(limit.units)})")
    }
  }

  "changed the pipe {isolated(now.name)}: {parts.join("; ")}"
}

fn limit_text(limit: Limit?) -> Text {
  if limit is some(most) { weight_text(most.units) } else { "none" }
}
