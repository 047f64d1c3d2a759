// The theater's pipes. An export that takes `Staff` is only for a head rigger.
import calls { Edit, Seen }
import unicode
import server/backend { Staff, Tx, User }
import ../share/pipe { Line, Pipe, are_in_order, max_lines }
import ../share/units { Depth }
import ../share/words { Name }
import ./access
import ./state { State }

pub data ListedPipe { key id: Text, pipe: Pipe }

// Gives the pipes in order from the audience to the back wall.
export query list(user: User, db: State) -> List<ListedPipe> {
  access.pipes(db, user).map((id, pipe) => ListedPipe { id, pipe }).sorted_by(it => it.pipe.depth)
}

// A pipe as it's typed, with its lines in any order.
pub data PipeDetails { name: Name, depth: Depth, lines: List<Line> }

export mutation add(_: Staff, edit db: State, edit tx: Tx, details: PipeDetails) -> Text {
  id = tx.new_id()
  db.pipes.insert(id, checked(db, id, details))
  id
}

export mutation update(
  staff: Staff,
  edit db: State,
  id: Text,
  change: Edit<PipeDetails>,
) -> PipeDetails {
  pipe = checked(db, id, change.over(details_of(access.pipe_to_change(db, staff, id))))
  db.pipes.put(id, pipe)
  details_of(pipe)
}

// allow(mass-assignment): `seen` is only compared.
export mutation remove(staff: Staff, edit db: State, seen: Seen<ListedPipe>) {
  id = seen.value.id
  seen.check_unchanged(ListedPipe { id, pipe: access.pipe_to_change(db, staff, id) })
  db.pipes.remove(id)
}

fn details_of(pipe: Pipe) -> PipeDetails {
  PipeDetails { name: pipe.name, depth: pipe.depth, lines: pipe.lines }
}

fn checked(db: State, id: Str, details: PipeDetails) -> Pipe {
  for row in db.pipes.all() {
    if row.key() != id and unicode.name_key(row.value().name) == unicode.name_key(details.name) {
      fail calls.invalid("Another pipe has that name.", field: "name")
    }
  }

  lines = details.lines.sorted_by(line => line.position)
  if not (2 <= lines.size <= max_lines) {
    fail calls.invalid("A pipe hangs from 2 to {max_lines} lines.")
  }

  if not are_in_order(lines) {
    fail calls.invalid("Two lines can't be at the same position.")
  }

  Pipe { name: details.name, depth: details.depth, lines }
}
