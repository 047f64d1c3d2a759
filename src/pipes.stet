// The theater's pipes.
import server/backend { User }
import ../share/pipe { Pipe }
import ./access
import ./state { State }

pub data ListedPipe { key id: Text, pipe: Pipe }

// Gives the pipes in order from the audience to the back wall.
export query list(user: User, db: State) -> List<ListedPipe> {
  access.pipes(db, user).map((id, pipe) => ListedPipe { id, pipe }).sorted_by(it => it.pipe.depth)
}
