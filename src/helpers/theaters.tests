// The theaters that scenes start from, and the steps that people take in one.
// The rigger or Ann takes each step. One whose name ends in -ing returns its call without sending
// it.
import calls { Edit, Seen }
import test_tabs { BrowserTab, open_blank_tab }
import server/scenarios { TestClient }
import ../../share/arranging { Entry, Placed }
import ../../share/pipe { Line, PipeDetails }
import ../../share/samples { cyc, uneven_pipe }
import ../../share/units { Limit, Position, Weight, Width }
import ../approvals { Revision }
import ../bookings { Booking }
import ./accounts { invited, sign_in_by_form, signed_in }
import ./setup { add_pipe, book, changing_limit, day }
import ../history
import ../pieces
import ../pipes
import ../show { Event }
import ../shows { Overview }
import ../undo { Undoable }

// A theater with one pipe, First electric, and one show, Tempest, which loads in today. Ann is from
// its company. The pipe's lines are at -4, 0 and 2 m, and their limits are 100, 200 and 50 kg.
pub data Theater { rigger: TestClient, ann: TestClient, pipe_id: Text, show_id: Text }

pub fn Theater.new() -> Theater {
  (rigger, (ann, ann_id)) = (signed_in("rigger"), invited("ann"))
  (pipe_id, show_id) = (add_pipe(rigger, "First electric"), book(rigger, "Tempest", [ann_id]))
  Theater { rigger, ann, pipe_id, show_id }
}

// Tempest has asked to hang a Moon of this weight right under a line whose limit is 100 kg.
pub fn asking_for(weight: Weight) -> Theater {
  theater = Theater()
  theater.hang("Moon", weight, -4)
  theater.ask()
  theater
}

// Its pipe is Cyc, which has five 150 kg lines, at -7.5, -3.75, 0, 3.75 and 7.5 m.
pub fn cyc_theater() -> Theater { Theater().on_new_pipe(PipeDetails(cyc())) }

// The same, with a 180 kg cloth from end to end.
pub fn with_cloth() -> Theater {
  theater = cyc_theater()
  theater.hang_all([theater.cloth()])
  theater
}

// Cyc has this limit of its own, and a cloth of this weight from end to end.
pub fn limited_cyc(limit: Limit, weight: Weight) -> Theater {
  theater = cyc_theater()
  theater.set_limit(limit)
  theater.hang_all([Entry { ..theater.cloth(), weight }])
  theater
}

// First electric's lines carry 30, 10 + 14 and 42 kg. Cyc's carry 0, 2.5 and 2.501 kg.
pub fn busy_theater() -> Theater {
  theater = Theater()
  cyc = add_pipe(theater.rigger, "Cyc", depth: 9)
  cloth = Entry { name: "Cloth", kind: :drape, weight: 5.001, pipe_id: cyc, position: 1 }
  theater.hang_all([cloth])
  theater.hang("Sun", 56, 1.5)
  theater.hang("Moon", 40, -3)
  theater
}

// ## Looking

pub fn Theater.overview(self) -> Overview { @rigger.send(Server.shows.get(@show_id)) }

// In grams, for each line of each pipe that the plan uses.
pub fn Theater.loads(self) -> List<Int> { @overview().hangs.flat_map(it => it.loads()) }

pub fn Theater.placed(self, name: Str) -> Placed {
  arranging.all_placed(@overview().hangs).first_where(it => it.entry.name == name)
    else panic("not hung")
}

// The history, oldest first.
pub fn Theater.story(self) -> List<Event> {
  @ann.send(Server.history.page(@show_id)).events.map(it => it.event).reversed()
}

pub fn Theater.open_as(self, person: TestClient) -> BrowserTab {
  person.open_tab("/shows/{@show_id}")
}

// This is the rigger's screen. Other tabs are in American English.
pub fn Theater.open_in_british_english(self) -> BrowserTab {
  tab = open_blank_tab()
  tab.set_language("en-GB")
  tab.visit("/shows/{@show_id}")
  sign_in_by_form(tab, "rigger", "a-password")
  tab
}

// ## The pipe and the booking

// The same theater, with a new pipe as the one that its steps use.
pub fn Theater.on_new_pipe(self, details: PipeDetails) -> Theater {
  Theater { ..self, pipe_id: @rigger.send(Server.pipes.add(details)) }
}

// Bar has three 200 kg lines, at -4, 0 and 2 m.
pub fn Theater.on_bar(self) -> Theater {
  lines = uneven_pipe().lines.map(line => Line { ..line, limit: 200 })
  @on_new_pipe(PipeDetails { name: "Bar", depth: 4, lines })
}

pub fn Theater.set_limit(self, limit: Limit?) {
  _ = @rigger.send(changing_limit(@rigger, @pipe_id, limit))
}

pub fn Theater.edit_booking(self, make_edit: fn(edit Booking)) {
  was = @overview().booking
  var now = copy was
  make_edit(edit now)
  _ = @rigger.send(Server.bookings.update(@show_id, Edit.of(was, now)))
}

pub fn Theater.rebook(self, from: Int, to: Int) {
  @edit_booking(booked => {
    booked = Booking { ..booked, load_in: day(from), load_out: day(to) }
  })
}

pub fn Theater.close(self) {
  @rigger.send(Server.bookings.close(@show_id, Seen.of(@overview().booking)))
}

// ## Pieces

pub fn Theater.entry(
  self,
  name: Str,
  weight: Weight,
  position: Position,
  width: Width = 0,
) -> Entry {
  Entry { name, weight, pipe_id: @pipe_id, position, width }
}

// It reaches from one end of Cyc to the other.
pub fn Theater.cloth(self) -> Entry { Entry { ..@entry("Cloth", 180, 0), kind: :drape, width: 15 } }

pub fn Theater.hang_all(self, entries: [Entry]) { @ann.send(Server.pieces.add(@show_id, entries)) }

pub fn Theater.hang(self, name: Str, weight: Weight, position: Position, width: Width = 0) {
  @hang_all([@entry(name, weight, position, width)])
}

pub fn Theater.changing(self, entry: Entry) -> calls.ExportCall<Entry> {
  was = @placed(entry.name)
  Server.pieces.update(@show_id, was.id, Edit.of(was.entry, entry))
}

pub fn Theater.change(self, entry: Entry) { _ = @ann.send(@changing(entry)) }

pub fn Theater.take_down(self, name: Str) {
  @ann.send(Server.pieces.remove(@show_id, Seen.of([@placed(name)])))
}

pub fn Theater.take_down_all(self) {
  everything = arranging.all_placed(@overview().hangs)
  @ann.send(Server.pieces.remove(@show_id, Seen.of(everything)))
}

// The change that Ann is offered for undoing.
pub fn Theater.offer(self) -> Undoable? { @ann.send(Server.shows.get(@show_id)).undoable }

pub fn Theater.undoing(self) -> calls.ExportCall<()> {
  Server.undo.take_back(Seen.of(@offer() else panic("there's nothing to undo")))
}

pub fn Theater.undo(self) { @ann.send(@undoing()) }

// ## Signatures

// The revision that a screen would show now.
pub fn Theater.on_screen(self) -> Seen<Revision> { Seen.of(@overview().shown) }

pub fn Theater.ask(self) { @ann.send(Server.approvals.request(@on_screen())) }

pub fn Theater.sign_as(self, signer: TestClient) {
  signer.send(Server.approvals.sign(@on_screen()))
}

pub fn Theater.signers(self) -> List<Text> {
  @overview().signatures.filter_map(line => line.signed?.name)
}
