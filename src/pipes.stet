// The theater's pipes. An export that takes `Staff` is only for a head rigger.
import calls { Edit, Seen }
import server/backend { Staff, Tx, User }
import ../share/arranging { has_each_pipe_once }
import ../share/loads
import ../share/pipe { Pipe, PipeDetails, are_in_order, max_lines }
import ../share/words { isolated }
import ./access
import ./access { Visit }
import ./history
import ./history_words
import ./plan { Plan }
import ./rules
import ./state { State }

pub data ListedPipe { key id: Text, pipe: Pipe }

// Gives the pipes in order from the audience to the back wall.
export query list(user: User, db: State) -> List<ListedPipe> {
  access.pipes(db, user).map((id, pipe) => ListedPipe { id, pipe }).sorted_by(it => it.pipe.depth)
}

// Every proof about limits goes by the saved pipe, so that has to be the one that was typed.
spec fn is_saved_as_typed(db: State, id: Str, typed: PipeDetails) -> Bool {
  db.pipes.row(id) is some(pipe)
    and (pipe.name, pipe.depth, pipe.limit) == (typed.name, typed.depth, typed.limit)
    and is_permutation(pipe.lines, typed.lines)
}

export mutation add(_: Staff, edit db: State, edit tx: Tx, details: PipeDetails) -> Text {
  claim if succeeds { is_saved_as_typed(db, result, details) }

  id = tx.new_id()
  db.pipes.insert(id, checked(db, id, details))
  id
}

export mutation update(
  staff: Staff,
  edit db: State,
  edit tx: Tx,
  id: Text,
  change: Edit<PipeDetails>,
) -> PipeDetails {
  claim if succeeds {
    any seen: PipeDetails {
      change.over(seen) returns typed and is_saved_as_typed(db, id, typed)
    }
  }

  pipe = checked(db, id, change.over(PipeDetails(access.pipe_to_change(db, staff, id))))
  db.pipes.put(id, pipe)
  rehang_open_shows(edit db, edit tx, User.of_staff(staff), id, pipe)
  PipeDetails(pipe)
}

// allow(mass-assignment): `seen` is only compared.
export mutation remove(staff: Staff, edit db: State, seen: Seen<ListedPipe>) {
  id = seen.value.id
  seen.check_unchanged(ListedPipe { id, pipe: access.pipe_to_change(db, staff, id) })

  // This doesn't use `access.visits`, which would skip a show that this person couldn't see.
  for show_id in db.plans.all().keys() {
    if db.shows.get(show_id)?.is_closed == true { continue }
    visit = access.visit(db, User.of_staff(staff), show_id, :see)
    if visit.plan.hangs.any(hang => hang.pipe_id == id) {
      fail calls.invalid("{isolated(visit.show.title)} uses this pipe. {until_they_move}")
    }
  }

  db.pipes.remove(id)
}

const until_they_move =
  "Ask its company to move their pieces. Until then, a limit of 0 stops them lifting."

// Whether a plan is valid, except that it may have an old copy of this pipe.
spec fn is_valid_but_for(db: State, show_id: Str, pipe_id: Str) -> Bool {
  hangs = rules.saved_plan(db, show_id).hangs
  has_each_pipe_once(hangs)
    and (db.shows.row(show_id)?.is_closed == true or every hang in hangs {
      hang.pipe_id == pipe_id or db.pipes.row(hang.pipe_id) == hang.pipe
    })
}

// Whether a plan is as it was, or else has only had its pipes changed, in an unsigned revision.
spec fn is_only_rehung(was: Plan, now: Plan) -> Bool {
  identical(now, was)
    or (now.revision > was.revision
      and not now.has_any_signature()
      and now.pieces_by_pipe() == was.pieces_by_pipe()
      and identical(now.stage, was.stage)
      and identical(now.last_change, was.last_change))
}

// Call this once the theater has the new pipe.
fn rehang_open_shows(edit db: State, edit tx: Tx, rigger: User, pipe_id: Str, pipe: Pipe) {
  spec was_valid = (old db).pipes.row(pipe_id) == pipe
    and every id: Text { is_valid_but_for(old db, id, pipe_id) }
  claim if succeeds and was_valid { rules.is_valid(db) }

  show_ids = db.plans.all().keys()
  for done, show_id in show_ids {
    invariant identical(db.pipes, old db.pipes) and identical(db.shows, old db.shows)
    invariant every id: Text { db.plans.row(id) is none or show_ids.has(id) }
    invariant every id: Text {
      is_only_rehung(rules.saved_plan(old db, id), rules.saved_plan(db, id))
    }

    invariant if was_valid {
      every id: Text { is_valid_but_for(db, id, pipe_id) }
    }

    invariant if was_valid {
      every i in 0..done { rules.follows_the_theater(db, show_ids[i]) }
    }

    visit = access.visit(db, rigger, show_id, :see)
    if not visit.show.is_closed { rehang(edit db, edit tx, visit, pipe_id, pipe) }
  }
}

// Gives a plan the pipe as it now is, if it uses that pipe. That cancels its signatures, but the
// company has changed nothing, so it needn't ask for them again.
fn rehang(edit db: State, edit tx: Tx, visit: Visit, pipe_id: Str, pipe: Pipe) {
  claim identical(db, State { ..old db, plans: db.plans, events: db.events })
  claim every id: Text {
    id == visit.id or identical(db.plans.row(id), (old db).plans.row(id))
  }

  claim if succeeds
      and db.pipes.row(pipe_id) == pipe
      and rules.holds((old db).plans.row(visit.id), visit.plan)
      and is_valid_but_for(old db, visit.id, pipe_id) {
    is_valid_but_for(db, visit.id, pipe_id) and rules.follows_the_theater(db, visit.id)
  }

  hangs = visit.plan.hangs
  at = hangs.find_where(hang => hang.pipe_id == pipe_id and hang.pipe != pipe) else return
  if not loads.reaches_all(pipe, hangs[at].pieces) {
    fail calls.invalid(
      "{isolated(visit.show.title)} would have a piece beyond the outer lines. {until_they_move}"
    )
  }

  revised = visit.plan.with_pipe(at, pipe)
  what = history_words.changed_pipe(hangs[at].pipe, pipe)
  history.save(edit db, edit tx, visit, revised, :change, what)
}

fn checked(db: State, id: Str, details: PipeDetails) -> Pipe {
  // A pipe that keeps its name can always be changed, so that its limits can be lowered.
  if db.pipes.get(id)?.name != details.name and db.is_anothers_name(id, details.name) {
    fail calls.invalid("Another pipe has that name.", field: "name")
  }

  lines = details.lines.sorted_by(line => line.position)
  if not (2 <= lines.size <= max_lines) {
    fail calls.invalid("A pipe hangs from 2 to {max_lines} lines.")
  }

  if not are_in_order(lines) {
    fail calls.invalid("Two lines can't be at the same position.")
  }

  Pipe { name: details.name, depth: details.depth, lines, limit: details.limit }
}
