// What a head rigger sets up: the pipes and the bookings.
import calls { Edit }
import time { Date }
import server/scenarios { TestClient }
import ../../share/pipe { Line, PipeDetails }
import ../../share/samples { uneven_pipe }
import ../../share/units { Depth, Limit }
import ../bookings { Booking }
import ../pipes { ListedPipe }
import ../shows

// ## Pipes

// Adds a pipe whose lines are at -4, 0 and 2 m, with limits of 100, 200 and 50 kg.
pub fn add_pipe(rigger: TestClient, name: Str, depth: Depth = 1.5) -> Text {
  rigger.send(Server.pipes.add(PipeDetails { name, depth, lines: uneven_pipe().lines }))
}

pub fn listed_pipe(client: TestClient, id: Str) -> ListedPipe {
  client.send(Server.pipes.list()).first_where(it => it.id == id) else panic("not listed")
}

pub fn changing_pipe(
  client: TestClient,
  id: Str,
  make_edit: fn(edit PipeDetails),
) -> calls.ExportCall<PipeDetails> {
  was = PipeDetails(listed_pipe(client, id).pipe)
  var now = copy was
  make_edit(edit now)
  Server.pipes.update(id, Edit.of(was, now))
}

pub fn changing_line(
  client: TestClient,
  id: Str,
  index: Size,
  line: Line,
) -> calls.ExportCall<PipeDetails> {
  changing_pipe(client, id, pipe => pipe.lines[index] = line)
}

pub fn changing_limit(client: TestClient, id: Str, limit: Limit?) -> calls.ExportCall<PipeDetails> {
  changing_pipe(client, id, pipe => pipe.limit = limit)
}

pub fn change_line(client: TestClient, id: Str, index: Size, line: Line) {
  _ = client.send(changing_line(client, id, index, line))
}

// ## Bookings

// A scene starts on March 1, which is day 1.
pub fn day(number: Int) -> Date {
  Date.of(2027, 2, 28)?.plus_days(number) else panic("out of range")
}

pub fn booking(title: Str, from: Int, to: Int, team: [Text] = []) -> Booking {
  Booking { title, company: "{title} Players", load_in: day(from), load_out: day(to), team }
}

// Books a show for three days, a week after the last open one. The first is from March 1 to 3.
pub fn book(rigger: TestClient, title: Str, team: [Text]) -> Text {
  open = rigger.send(Server.shows.list(false))
  var from = 1
  while open.any(show => day(from) <= show.load_out) { from += 7 }
  rigger.send(Server.bookings.add(booking(title, from, from + 2, team)))
}
