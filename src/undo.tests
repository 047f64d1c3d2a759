// A company undoes its last change.
import calls { Edit, Seen }
import server/scenarios { TestClient }
import ../share/arranging
import ../share/arranging { Entry }
import ../share/pipe { Line }
import ../share/units { Position, Weight }
import ./approvals { ask }
import ./bookings { Booking, rebook }
import ./history { story }
import ./main { play }
import ./people { invited }
import ./pieces { Theater, Undoable }
import ./pipes { change_line }
import ./wide_pieces { cloth, cyc_theater }
import ./shows

with scenarios

fn spot(theater: Theater, weight: Weight = 20, position: Position = 3.75) -> Entry {
  theater.entry("Spot", weight, position)
}

fn paste(theater: Theater) {
  theater.ann.send(Server.pieces.add(theater.show_id, [cloth(theater), spot(theater)]))
}

// Ann has pasted Cloth and Spot onto Cyc, which made revision 2.
fn pasted() -> Theater {
  theater = cyc_theater()
  paste(theater)
  theater
}

// Puts Bo on the show too.
fn colleague(theater: Theater) -> TestClient {
  ((bo, bo_id), was) = (invited("bo"), theater.overview().booking)
  now = Booking { ..was, team: was.team + [bo_id] }
  _ = theater.rigger.send(Server.bookings.update(theater.show_id, Edit.of(was, now)))
  bo
}

fn offer(theater: Theater) -> Undoable? {
  theater.ann.send(Server.shows.overview(theater.show_id)).undoable
}

fn take_down_all(theater: Theater) {
  everything = arranging.all_placed(theater.overview().hangs)
  theater.ann.send(Server.pieces.remove(theater.show_id, Seen.of(everything)))
}

test "the company is offered its last change in the history's words, until it asks" {
  play(() => {
    theater = cyc_theater()
    expect offer(theater) is none
    paste(theater)
    expect offer(theater)?.description == "ann hung 2 pieces (200 kg in all)"
    expect theater.overview().undoable is none

    Theater { ..theater, ann: colleague(theater) }.change(spot(theater, weight: 25))
    expect offer(theater)?.description
      == "bo changed Spot (20 kg, Cyc, 3.75 m SL) to Spot (25 kg, Cyc, 3.75 m SL)"
    ask(theater)
    expect offer(theater) is none

    take_down_all(theater)
    expect offer(theater) == Undoable {
      show_id: theater.show_id,
      revision: 4,
      description: "ann took down 2 pieces (205 kg in all)",
      had_asked: true,
    }
  })
}

test "nothing but a change to the pieces takes the last one's place" {
  play(() => {
    theater = pasted()
    offered = offer(theater)
    theater.ann.send(Server.history.comment(theater.show_id, "That's all of it."))
    theater.change(spot(theater))
    expect theater.hang("Stray", 1, 8) fails _
    rebook(theater, 1, 5)
    change_line(theater.rigger, theater.pipe_id, 0, Line { position: -7.5, limit: 1 })
    expect ask(theater) fails e and e.message.starts_with("A line or pipe is over its limit")
    expect offered is not none and offer(theater) == offered
  })
}
