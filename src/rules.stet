// What each rule in `State.rules` and `State.invariants` means. Most compare the State before a
// change with the one after.
import server/private_rows { Private }
import server/store
import ../share/arranging { has_each_pipe_once }
import ../share/loads { Hang }
import ../share/pipe { Pipe }
import ./plan { Plan, Seat, repeats_a_pipe }
import ./roles { Role }
import ./state { State }

// A show that has no row yet is like one with an empty plan.
fn plan_in(row: Private<Plan>?) -> Plan {
  stored = row else return Plan {}
  stored.read(private_rows.read_as(stored.owner)) else never
}

// For claims, which can't give a plan away.
pub spec fn holds(row: Private<Plan>?, plan: Plan) -> Bool { identical(plan_in(row), plan) }
pub spec fn saved_plan(db: State, show_id: Str) -> Plan { plan_in(db.plans.row(show_id)) }

pub fn theater_is_unchanged(before: State, after: State) -> Bool {
  after.pipes.all_changes(before.pipes, (_, _, _) => false)
    and after.shows.all_changes(before.shows, (_, _, _) => false)
}

fn is_company(db: State, show_id: Str, user_id: Str, role: Role) -> Bool {
  role is :touring and db.shows.get(show_id) is some(show) and show.team.has(user_id)
}

// A head rigger's change to a pipe reaches the plans that use it, but leaves their pieces alone.
pub fn only_company_changes_pieces(before: State, after: State, user_id: Str, role: Role) -> Bool {
  after.plans.all_changes(before.plans, (id, old_row, new_row) => {
    is_company(before, id, user_id, role)
      or plan_in(new_row).pieces_by_pipe() == plan_in(old_row).pieces_by_pipe()
  })
}

// The revision only goes up, so a screen from before a change stays outdated for good.
pub fn changes_cancel_signatures(before: State, after: State) -> Bool {
  after.plans.all_changes(before.plans, (_, old_row, new_row) => {
    (was, now) = (plan_in(old_row), plan_in(new_row))
    if now.revision > was.revision {
      not now.has_any_signature()
    } else {
      now.revision == was.revision and now.hangs == was.hangs
    }
  })
}

// Whether any signature that's new in this seat is the user's, and they have the role for it.
pub fn is_signed_in_person(
  before: State,
  after: State,
  seat: Seat,
  user_id: Str,
  has_role: Bool,
) -> Bool {
  after.plans.all_changes(before.plans, (_, old_row, new_row) => {
    (was, now) = (plan_in(old_row).signature(seat), plan_in(new_row).signature(seat))
    now is none or now == was or (has_role and now?.signer_id == user_id)
  })
}

// Whether a plan that has reached a new stage was taken there by someone whose step that is.
pub fn stages_are_changed_by_right(before: State, after: State, user_id: Str, role: Role) -> Bool {
  after.plans.all_changes(before.plans, (id, old_row, new_row) => {
    stage = plan_in(new_row).stage
    stage == plan_in(old_row).stage or match stage {
      :drafting | :submitted => is_company(before, id, user_id, role)
      :sent_back(_) => role is :rigger | :engineer
    }
  })
}

// What a plan keeps for an undo is the plan from just before its latest change. It can't be kept
// past another change to the pieces, or past asking for signatures.
pub fn only_the_last_change_can_be_undone(before: State, after: State) -> Bool {
  after.plans.all_changes(before.plans, (_, old_row, new_row) => {
    (was, now) = (plan_in(old_row), plan_in(new_row))
    change = now.last_change else return true
    is_new = was.revision < change.revision <= now.revision
      and change.hangs.value == was.hangs
      and change.had_asked == (was.stage is :submitted)
      and (if change.had_asked { now.stage is :drafting } else { now.stage == was.stage })
    is_new
      or (was.last_change == change
        and now.pieces_by_pipe() == was.pieces_by_pipe()
        and now.stage == was.stage)
  })
}

// Earlier releases let some such names in, and a pipe may keep the one that it has.
pub fn no_pipe_takes_a_name(before: State, after: State) -> Bool {
  after.pipes.all_changes(before.pipes, (id, old_pipe, new_pipe) => {
    pipe = new_pipe else return true
    old_pipe?.name == pipe.name or not after.is_anothers_name(id, pipe.name)
  })
}

pub fn no_shows_clash(before: State, after: State) -> Bool {
  after.shows.all_changes(before.shows, (id, _, new_show) => {
    after.clash_with(id, new_show else return true) is none
  })
}

// A show that's over can be corrected or cut short, but it can't be given a day that it hadn't.
pub fn nothing_is_booked_in_the_past(before: State, after: State, now: Moment) -> Bool {
  after.shows.all_changes(before.shows, (_, old_show, new_show) => {
    show = new_show else return true
    not show.is_past(before.day_at(now))
      or (old_show is some(was) and was.load_in <= show.load_in and show.load_out <= was.load_out)
  })
}

pub fn record_is_kept(before: State, after: State) -> Bool {
  after.events.all_old_rows(before.events, _ => false)
    and after.events.all_changes(before.events, (key, _, _) => is_open(before, key.0))
    and after.shows.all_old_rows(before.shows, show => not show.is_closed)
    and after.plans.all_changes(before.plans, (id, _, _) => is_open(before, id))
}

// A show that's about to be booked counts as open.
fn is_open(db: State, show_id: Str) -> Bool { db.shows.get(show_id)?.is_closed != true }

// Pieces are changed and taken down by id, so two that shared one would go together.
pub fn pieces_have_their_own_ids(before: State, after: State) -> Bool {
  after.plans.all_changes(before.plans, (_, _, row) => {
    ids = plan_in(row).hangs.flat_map(hang => hang.pieces.map(piece => piece.id))
    Set.of(ids).size == ids.size
  })
}

// ## Invariants

// What's true of every saved plan, including those that a change doesn't read.
pub spec fn is_valid(db: State) -> Bool {
  every show_id: Text {
    has_each_pipe_once(saved_plan(db, show_id).hangs) and follows_the_theater(db, show_id)
  }
}

pub proof fn a_new_theater_is_valid() { claim is_valid(State {}) }

// What that means for the people underneath. Once anyone has signed for an open show, what it hangs
// on one of the theater's pipes is within the limits that the pipe has today.
pub proof fn no_signed_show_overloads_the_theater(db: State, show_id: Str) {
  spec plan = saved_plan(db, show_id)

  require is_valid(db) and db.shows.row(show_id)?.is_closed == false

  claim if plan.has_any_signature() {
    every hang in plan.hangs {
      db.pipes.row(hang.pipe_id) is some(pipe)
        and pipe == hang.pipe
        and (if pipe.limit is some(limit) { hang.pieces.sum(it => it.weight.units) <= limit.units })
        and every i in 0..pipe.lines.size { hang.loads()[i] <= pipe.lines[i].limit.units }
    }
  }
}

// A closed show keeps its pipes as they were.
pub spec fn follows_the_theater(db: State, show_id: Str) -> Bool {
  db.shows.row(show_id)?.is_closed == true or are_current(saved_plan(db, show_id).hangs, db.pipes)
}

// Whether each of a plan's pipes is still in the theater, just as the plan has it.
pub spec fn are_current(hangs: [Hang], pipes: store.Table<Text, Pipe>) -> Bool {
  every hang in hangs { pipes.row(hang.pipe_id) == hang.pipe }
}

pub fn plans_have_each_pipe_once(before: State, after: State) -> Bool {
  after.plans.all_changes(before.plans, (_, _, row) => not repeats_a_pipe(plan_in(row).hangs))
}

// A change to a pipe could leave any plan behind, so after one of those this looks at them all.
pub fn plans_have_current_pipes(before: State, after: State) -> Bool {
  if after.pipes.all_old_rows(before.pipes, _ => false) {
    after.plans.all_changes(before.plans, (id, _, _) => has_current_pipes(after, id))
      and after.shows.all_changes(before.shows, (id, _, _) => has_current_pipes(after, id))
  } else {
    after.plans.all().keys().all(id => has_current_pipes(after, id))
  }
}

// This reads every plan, so it's only for a start.
pub fn are_all_plans_valid(db: State) -> Bool {
  claim if result { is_valid(db) }

  for row in db.plans.all() {
    if repeats_a_pipe(plan_in(row.value()).hangs) { return false }
    if not has_current_pipes(db, row.key()) { return false }
  }

  true
}

fn has_current_pipes(db: State, show_id: Str) -> Bool {
  claim result == follows_the_theater(db, show_id)

  db.shows.get(show_id)?.is_closed == true
    or plan_in(db.plans.get(show_id)).hangs.all(hang => db.pipes.get(hang.pipe_id) == hang.pipe)
}
