// Two shows that follow each other, in a theater that's nine hours ahead of UTC.
import time
import server/scenarios { TestClient, checkpoint, start, wait }
import ../../share/pipe { Line, PipeDetails }
import ../bookings
import ./accounts { invited, signed_in }
import ./setup { booking }
import ./theaters { Theater }
import ../pipes

// Ann's Aida is booked for March 3 to 7, and Bo's Boheme for March 8 to 10. Each has asked to hang
// a 70 kg Lamp under the same 100 kg line. Sam is on the house crew.
pub data Season { aida: Theater, boheme: Theater, rigger: TestClient, sam: TestClient }

pub fn unsigned_season() -> Season {
  start(["TZ=JST-9"])
  rigger = signed_in("rigger")
  lines: List<Line> = [Line { position: -4, limit: 100 }, Line { position: 4, limit: 100 }]
  pipe_id = rigger.send(Server.pipes.add(PipeDetails { name: "Truss", depth: 2, lines }))
  [aida, boheme] = [("Aida", "ann", 3, 7), ("Boheme", "bo", 8, 10)].map(
    ((title, name, from, to)) => {
      (ann, id) = invited(name)
      show_id = rigger.send(Server.bookings.add(booking(title, from, to, [id])))
      theater = Theater { rigger, ann, pipe_id, show_id }
      theater.hang("Lamp", 70, -4)
      theater.ask()
      theater
    }
  ) else panic("there are two")

  Season { aida, boheme, rigger, sam: invited("sam", :crew).0 }
}

// The head rigger signs both on March 1.
pub fn signed_season() -> Season {
  season = unsigned_season()
  season.aida.sign_as(season.rigger)
  season.boheme.sign_as(season.rigger)
  season
}

// Waits until the theater's clocks show this time, on this day of March.
pub fn wait_until(day: Int, clock: Str) {
  then = time.parse("2027-03-{day.zero_pad(2)}T{clock}:00+09:00") else panic("not a time")
  wait(Duration.from_ms(then.ms() - checkpoint().at))
}
