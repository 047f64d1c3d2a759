// Proves that no reply to a touring company depends on the booking of a show that it isn't on.
// Nothing runs this code. It has a proof for each export that's given the State and doesn't take
// `Staff`, so add one for each new one.
import calls { Edit, Seen }
import server/backend { Now, Tx, User }
import ../share/arranging { Entry, Placed }
import ../share/words { Remark }
import ./access
import ./account
import ./approvals
import ./approvals { Revision }
import ./history
import ./pieces
import ./pipes
import ./roles { Role }
import ./show { Show }
import ./shows
import ./state { State }
import ./undo { Undoable }

// `rebooked` is another title, company, dates and team for the show whose id is `hidden_id`. If
// it's none, there's no such booking at all.
pub data Trial { db: State, tx: Tx, user: User, hidden_id: Text, rebooked: Show? }

// This doesn't ask access.stet, or a mistake there would change the rule along with the code.
fn Trial.is_by_outsider(self) -> Bool {
  @user.role == Role.touring.rank()
    and @db.shows.get(@hidden_id)?.team.has(@user.id) != true
    and @rebooked?.team.has(@user.id) != true
}

// A refusal can give a secret away too, so it's compared as a reply is.
type Outcome<T, E> = replied(T) | refused(E)

inline fn outcome<T, E>(
  take db: State,
  take tx: Tx,
  call: fn(edit State, edit Tx) -> T fails E,
) -> Outcome<T, E> {
  // allow(lost-edit): the call is only made to see what comes of it.
  :replied(call(edit db, edit tx) catch refusal { return :refused(refusal) })
}

// Whether a call has the same outcome with the saved booking as it does with the other.
inline fn Trial.hides_booking<T, E>(
  self,
  call: fn(edit State, edit Tx) -> T fails E,
) -> ProofOnly<Bool> {
  if not @is_by_outsider() { return proof_only(true) }
  var other_db = copy @db
  if @rebooked is some(show) {
    other_db.shows.put(@hidden_id, show)
  } else {
    other_db.shows.remove(@hidden_id)
  }

  prove every id: Text {
    identical(access.find_visit(@db, @user, id), access.find_visit(other_db, @user, id))
  }

  prove every is_closed: Bool {
    identical(access.visits(@db, @user, is_closed), access.visits(other_db, @user, is_closed))
  }

  prove identical(@db.pipes, other_db.pipes)
  one = outcome(copy @db, copy @tx, call)
  other = outcome(other_db, copy @tx, call)
  proof_only(identical(one, other))
}

// ## Queries

pub fn list_hides_bookings(trial: Trial, now: Now, is_closed: Bool) -> ProofOnly<Bool>
    fails nothing {
  claim result

  trial.hides_booking((db, _) => shows.list(trial.user, db, now, is_closed))
}

pub fn overview_hides_bookings(trial: Trial, now: Now, id: Text) -> ProofOnly<Bool> fails nothing {
  claim result

  trial.hides_booking((db, _) => shows.get(trial.user, db, now, id))
}

pub fn earlier_overview_hides_bookings(trial: Trial, now: Now, id: Text) -> ProofOnly<Bool>
    fails nothing {
  claim result

  trial.hides_booking((db, _) => shows.overview(trial.user, db, now, id))
}

pub fn history_hides_bookings(trial: Trial, show_id: Text, cursor: Text) -> ProofOnly<Bool>
    fails nothing {
  claim result

  trial.hides_booking((db, _) => history.page(trial.user, db, show_id, before: cursor))
}

pub fn pipe_list_hides_bookings(trial: Trial) -> ProofOnly<Bool> fails nothing {
  claim result

  trial.hides_booking((db, _) => pipes.list(trial.user, db))
}

pub fn account_hides_bookings(trial: Trial) -> ProofOnly<Bool> fails nothing {
  claim result

  trial.hides_booking((db, _) => account.me(trial.user, db))
}

// ## Mutations

pub fn hanging_hides_bookings(trial: Trial, show_id: Text, entries: List<Entry>) -> ProofOnly<Bool>
    fails nothing {
  claim result

  trial.hides_booking((db, tx) => pieces.add(trial.user, edit db, edit tx, show_id, entries))
}

pub fn changing_hides_bookings(
  trial: Trial,
  show_id: Text,
  id: Text,
  change: Edit<Entry>,
) -> ProofOnly<Bool> fails nothing {
  claim result

  trial.hides_booking((db, tx) => pieces.update(trial.user, edit db, edit tx, show_id, id, change))
}

pub fn taking_down_hides_bookings(
  trial: Trial,
  show_id: Text,
  seen: Seen<List<Placed>>,
) -> ProofOnly<Bool> fails nothing {
  claim result

  trial.hides_booking((db, tx) => pieces.remove(trial.user, edit db, edit tx, show_id, seen))
}

pub fn undoing_hides_bookings(trial: Trial, seen: Seen<Undoable>) -> ProofOnly<Bool> fails nothing {
  claim result

  trial.hides_booking((db, tx) => undo.take_back(trial.user, edit db, edit tx, seen))
}

pub fn asking_hides_bookings(trial: Trial, seen: Seen<Revision>) -> ProofOnly<Bool> fails nothing {
  claim result

  trial.hides_booking((db, tx) => approvals.request(trial.user, edit db, edit tx, seen))
}

pub fn signing_hides_bookings(trial: Trial, seen: Seen<Revision>) -> ProofOnly<Bool> fails nothing {
  claim result

  trial.hides_booking((db, tx) => approvals.sign(trial.user, edit db, edit tx, seen))
}

pub fn sending_back_hides_bookings(trial: Trial, show_id: Text, reason: Remark) -> ProofOnly<Bool>
    fails nothing {
  claim result

  trial.hides_booking(
    (db, tx) => approvals.send_back(trial.user, edit db, edit tx, show_id, reason)
  )
}

pub fn commenting_hides_bookings(trial: Trial, show_id: Text, text: Remark) -> ProofOnly<Bool>
    fails nothing {
  claim result

  trial.hides_booking((db, tx) => history.comment(trial.user, edit db, edit tx, show_id, text))
}
