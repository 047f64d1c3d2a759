// What the server saves, and the rules that it follows. Rows are held in memory, and each change is
// synced to a log on disk before the reply is sent.
import time { Date }
import zone { Zone }
import server/members
import server/private_rows { Private }
import server/saved_state
import server/store
import ../share/pipe { Pipe }
import ../share/words { Name, as_read }
import ./plan { Plan }
import ./roles { Role }
import ./rules
import ./show { Event, Show }

// The owner of a private row is its show's id. A query can only look inside one through
// access.stet.
pub type State {
  // By user id. Show these to others, and not email addresses.
  pub names: store.Table<Text, Name> = store.Table(),
  pub pipes: store.Table<Text, Pipe> = store.Table(),                     // by id
  pub shows: store.Table<Text, Show> = store.Table(),                     // by id
  pub plans: store.Table<Text, Private<Plan>> = store.Table(),            // by show id
  pub events: store.Table<(Text, Text), Private<Event>> = store.Table(),  // by show id and own id

  // By an invitee's id, the id of the head rigger who was the last to invite them.
  pub inviters: store.Table<Text, Text> = store.Table(),

  // Its one row is the server's time zone, which `main` sets at each start. It's here because the
  // rules need it, and they can't read a setting.
  pub zones: store.Table<Int, Frozen<Zone>, store.Unsaved> = store.Table(),
}

pub State is store.Tables

pub fn State.set_time_zone(edit self, time_zone: Zone) { @zones.put(0, Frozen.of(time_zone)) }

pub fn State.time_zone(self) -> Frozen<Zone> {
  @zones.get(0) else panic("main sets the time zone before it serves")
}

// The day that it is in the theater.
pub fn State.day_at(self, now: Moment) -> Date { @time_zone().to_local(now).date }

pub fn State.save_plan(edit self, show_id: Str, take plan: Plan) {
  @plans.put(show_id, plan_row(show_id, plan))
}

pub fn plan_row(show_id: Str, take plan: Plan) -> Private<Plan> {
  claim result.owner == show_id and rules.holds(result, plan)

  Private(show_id, plan)
}

// Returns another open show that's booked for one of this show's days.
pub fn State.clash_with(self, id: Str, show: Show) -> Show? {
  claim (result is none) == every other_id: Text {
    if other_id != id and @shows.row(other_id) is some(other) { not other.clashes_with(show) }
  }

  for row in @shows.all() {
    prove identical(@shows.row(row.key()), some(row.value()))
    if row.key() != id and row.value().clashes_with(show) { return row.value() }
  }

  none
}

// Whether a name counts as that of any pipe but this one.
pub fn State.is_anothers_name(self, id: Str, name: Str) -> Bool {
  claim result == any other_id: Text {
    other_id != id and @pipes.row(other_id) is some(other) and as_read(other.name) == as_read(name)
  }

  wanted = as_read(name)
  for row in @pipes.all() {
    prove identical(@pipes.row(row.key()), some(row.value()))
    if row.key() != id and as_read(row.value().name) == wanted { return true }
  }

  false
}

pub const database = saved_state.Database<State>.new()

// Users sign in with an email address that they've shown is theirs. Their session is in a cookie.
pub const store_options: saved_state.Options = saved_state.Options {
  members: members.Options {
    token_transport: :cookie,
    names: :confirmed_emails,
    top_role: Role.rigger.rank(),  // so that a head rigger who leaves can be removed by another
  },
}

pub State is saved_state.Stored {
  keeps_members = true
  keeps_jobs = true
  staff_role = Role.rigger.rank()  // The lowest rank for an export that takes `Staff`.

  // This runs after every change, whichever mutation made it. If a rule is broken, nothing is
  // saved.
  fn rules(before: State, after: State, edit tx: saved_state.Tx) {
    // A new table won't compile until it's listed here, so that it isn't left without a rule.
    State { names, pipes: _, shows: _, plans: _, events: _, inviters, zones: _ } = after
    role = roles.with_rank(tx.role)
    is_rigger = tx.role >= Role.rigger.rank()

    only_own_name = names.all_changes(before.names, (member_id, _, _) => member_id == tx.user_id)
    tx.guard_rule("only a head rigger sets someone else's name", only_own_name or is_rigger)

    // A change to an account edits no row of the State, so this has to look at them all.
    are_in_post = inviters.all().values().all(id => {
      tx.members.get(id) is some(sender)
        and sender.role == Role.rigger.rank()
        and not sender.disabled
    })

    tx.guard_rule("an invitation's sender is still a head rigger", are_in_post)

    by_rigger = is_rigger or rules.theater_is_unchanged(before, after)
    kept_theater = tx.keeps_rule("only a head rigger changes a pipe or a booking", by_rigger)
    proved require kept_theater

    by_company = rules.only_company_changes_pieces(before, after, tx.user_id, role)
    kept_pieces = tx.keeps_rule("only a show's own company changes its pieces", by_company)
    proved require kept_pieces

    cancels = rules.changes_cancel_signatures(before, after)
    kept_canceling = tx.keeps_rule("a change to a plan cancels its signatures", cancels)
    proved require kept_canceling

    are_genuine = rules.is_signed_in_person(before, after, :rigger, tx.user_id, role is :rigger)
      and rules.is_signed_in_person(before, after, :engineer, tx.user_id, role is :engineer)
    kept_signers = tx.keeps_rule("people sign only in their own name and role", are_genuine)
    proved require kept_signers

    by_right = rules.stages_are_changed_by_right(before, after, tx.user_id, role)
    kept_stages = tx.keeps_rule("only its company asks, and only a signer sends back", by_right)
    proved require kept_stages

    is_latest = rules.only_the_last_change_can_be_undone(before, after)
    kept_undo = tx.keeps_rule("only the last change can be undone", is_latest)
    proved require kept_undo

    is_kept = rules.record_is_kept(before, after)
    kept_record = tx.keeps_rule("closed shows and past events never change", is_kept)
    proved require kept_record

    are_distinct = rules.no_pipe_takes_a_name(before, after)
    kept_names = tx.keeps_rule("no pipe is given a name that counts as another's", are_distinct)
    proved require kept_names

    no_clash = rules.no_shows_clash(before, after)
    kept_days = tx.keeps_rule("two open shows never share a day", no_clash)
    proved require kept_days

    is_timely = rules.nothing_is_booked_in_the_past(before, after, tx.now)
    kept_time = tx.keeps_rule("no show is booked wholly in the past", is_timely)
    proved require kept_time

    // A proof doesn't know that `tx.new_id` never repeats, so this one is only checked.
    have_own_ids = rules.pieces_have_their_own_ids(before, after)
    tx.guard_rule("no two pieces in a plan share an id", have_own_ids)

    // No mutation can make a change that `invariants` would have to refuse.
    if not tx.skips_proof {
      proved require if rules.is_valid(before) { rules.is_valid(after) }
    }
  }

  // This also runs on all the rows when a new release starts, so it covers those saved earlier.
  fn invariants(before: State, after: State, edit checks: saved_state.Checks) {
    are_whole = rules.plans_have_each_pipe_once(before, after)
    checks.guard_rule("a plan has each pipe only once", are_whole)

    are_current = rules.plans_have_current_pipes(before, after)
    checks.guard_rule("an open show's plan has the pipes as they are now", are_current)

    // At a start, `before` is empty. The proof needs this walk to know that no plan was missed.
    are_valid = before.plans.size() > 0 or rules.are_all_plans_valid(after)
    checks.guard_rule("the plans that were saved earlier are valid", are_valid)
    proved require if rules.is_valid(before) and checks.have_passed() { rules.is_valid(after) }
  }
}
