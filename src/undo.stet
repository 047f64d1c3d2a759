// A company takes back its last change to the pieces.
import calls { Seen }
import server/backend { Tx, User }
import server/store
import ../share/arranging { has_each_pipe_once }
import ../share/loads { Hang }
import ../share/pipe { Pipe }
import ./access { Visit }
import ./fingerprint { fingerprint_of }
import ./history
import ./history_words
import ./plan { LastChange, Plan, Stage }
import ./roles
import ./rules
import ./state { State }

// A change that's offered for undoing. `had_asked` is whether the company had asked for signatures
// before it.
pub data Undoable {
  show_id: Text,
  revision: Int,
  fingerprint: Text,
  description: Text,
  had_asked: Bool,
}

pub fn offered(visit: Visit) -> Undoable? {
  if visit.refusal(:draft) is not none { return none }
  offer_of(visit, try visit.plan.last_change)
}

fn offer_of(visit: Visit, change: LastChange) -> Undoable {
  LastChange { revision, description, had_asked, .. } = change
  fingerprint = fingerprint_of_change(change, visit.plan)
  Undoable { show_id: visit.id, revision, fingerprint, description, had_asked }
}

// This leaves out the pipes as they are now, since a change to one leaves the undo in place.
fn fingerprint_of_change(change: LastChange, after: Plan) -> Text {
  fingerprint_of(change.hangs.value) + fingerprint_of(after.pieces_by_pipe())
}

// Whether an offer names the plan's last change, by its number, its fingerprint and its words.
spec fn is_for_last_change(offer: Undoable, plan: Plan) -> Bool {
  plan.last_change is some(change)
    and offer.revision == change.revision
    and offer.fingerprint == fingerprint_of_change(change, plan)
    and offer.description == change.description
    and offer.had_asked == change.had_asked
}

// Whether a plan has gone back to before its last change, in a later revision with nothing to undo.
spec fn is_undone(was: Plan, now: Plan) -> Bool {
  was.last_change is some(change)
    and has_same_pieces(now.hangs, change.hangs.value)
    and (if change.had_asked { now.stage is :submitted } else { now.stage == was.stage })
    and now.revision > was.revision
    and not now.has_any_signature()
    and now.last_change is none
}

spec fn has_same_pieces(hangs: [Hang], others: [Hang]) -> Bool {
  hangs.size == others.size and every i in 0..hangs.size {
    hangs[i].pipe_id == others[i].pipe_id and identical(hangs[i].pieces, others[i].pieces)
  }
}

spec fn can_hang(hangs: [Hang], pipes: store.Table<Text, Pipe>) -> Bool {
  every hang in hangs {
    pipes.row(hang.pipe_id) is some(pipe) and loads.reaches_all(pipe, hang.pieces)
  }
}

spec fn may_draft(db: State, user: User, show_id: Str) -> Bool {
  roles.with_rank(user.role) is :touring
    and db.plans.row(show_id)?.owner == show_id
    and db.shows.row(show_id) is some(show)
    and show.team.has(user.id)
    and not show.is_closed
}

// This starts a new revision, so it brings back no signature, and no screen from before the change.
export mutation take_back(user: User, edit db: State, edit tx: Tx, seen: Seen<Undoable>) {
  spec show_id = seen.value.show_id
  spec was = rules.saved_plan(old db, show_id)

  // It only takes back the change that it names, and a refusal changes nothing.
  claim if not is_for_last_change(seen.value, was) { fails }
  claim if fails { identical(db, old db) }
  claim if succeeds { is_undone(was, rules.saved_plan(db, show_id)) }

  // No other plan changes, and no pipe goes back to how it was.
  claim db.plans.differs_only_at((old db).plans, show_id) and identical(db.pipes, (old db).pipes)

  // Anyone from the company can undo, so long as the pieces still have somewhere to hang.
  claim if may_draft(old db, user, show_id) and is_for_last_change(seen.value, was) {
    was.last_change is some(change) and succeeds == can_hang(change.hangs.value, (old db).pipes)
  }

  claim if succeeds { may_draft(old db, user, show_id) }

  visit = access.visit(db, user, seen.value.show_id, :draft)
  change = visit.plan.last_change else fail calls.invalid(nothing_to_undo)
  seen.check_unchanged(offer_of(visit, change), message: changed_again)
  stage: Stage = if change.had_asked { :submitted } else { visit.plan.stage }
  restored = visit.plan.revised(on_current_pipes(change.hangs.value, db.pipes), stage)
  history.save(edit db, edit tx, visit, restored, :change, history_words.undid(change))
}

const nothing_to_undo =
  "Nothing was undone. Only the last change can be, once, and only until you ask for signatures."

const changed_again = "Nothing was undone, since there has been another change. Look it over first."

// A head rigger may have changed the pipes since these pieces hung on them.
fn on_current_pipes(earlier: [Hang], pipes: store.Table<Text, Pipe>) -> List<Hang> {
  claim succeeds == can_hang(earlier, pipes)
  claim if succeeds {
    has_same_pieces(result, earlier) and rules.are_current(result, pipes)
  }

  claim if succeeds and has_each_pipe_once(earlier) { has_each_pipe_once(result) }

  var hangs = List<Hang>()
  for hang in earlier {
    pipe = pipes.get(hang.pipe_id) else fail calls.invalid(
      "Nothing was undone, since the pipe {hang.pipe.name} has been removed."
    )
    if not loads.reaches_all(pipe, hang.pieces) {
      fail calls.invalid(
        "Nothing was undone, since a pipe's lines have moved. {arranging.out_of_reach(pipe)}"
      )
    }

    hangs.push(Hang { ..hang, pipe })
  }

  hangs
}
