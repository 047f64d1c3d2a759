// No two pipes can be given names that read the same.
import test_tabs
import server/scenarios
import ./helpers/setup { add_pipe, changing_pipe }
import ./helpers/theaters { Theater, cyc_theater }
import ./main { play }

with scenarios, test_tabs

const taken = "Another pipe has that name."

fn rename(theater: Theater, pipe_id: Str, name: Str) {
  _ = theater.rigger.send(changing_pipe(theater.rigger, pipe_id, pipe => pipe.name = name))
}

test "a pipe can't be added or renamed to read as another does" {
  play(() => {
    theater = cyc_theater()
    _ = add_pipe(theater.rigger, "LX 1")
    for name in ["LX  1", "LX\t1", "LX\u{a0}1", "LX\u{200b} 1"] {
      expect add_pipe(theater.rigger, name) fails e and e.message == taken
      expect rename(theater, theater.pipe_id, name) fails e and e.message == taken
    }

    _ = add_pipe(theater.rigger, "LX1")
    rename(theater, theater.pipe_id, "LX 10")
  })
}
