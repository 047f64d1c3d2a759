// Who may see and do what. Queries and mutations get their rows from these functions, and don't
// test the user themselves.
import calls
import server/backend { Staff, User }
import ../share/pipe { Pipe }
import ./state { State }

// Everyone who has been invited may see the pipes, since they all plan with them.
pub fn pipes(db: State, _user: User) -> Map<Text, Pipe> { db.pipes.all().to_map() }

pub fn pipe_to_change(db: State, _rigger: Staff, id: Str) -> Pipe {
  db.pipes.get(id) else fail calls.not_found("That pipe has been removed.")
}
