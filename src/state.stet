// What the server saves, and the rules that it follows. Rows are held in memory, and each change is
// synced to a log on disk before the reply is sent.
import server/members
import server/private_rows { Private }
import server/saved_state
import server/store
import ../share/pipe { Pipe }
import ../share/words { Name }
import ./plan { Plan }
import ./roles { Role }
import ./show { Event, Show }

// The owner of a private row is its show's id. A query can only look inside one through
// access.stet.
pub type State {
  // By user id. Show these to others, and not email addresses.
  pub names: store.Table<Text, Name> = store.Table(),
  pub pipes: store.Table<Text, Pipe> = store.Table(),                     // by id
  pub shows: store.Table<Text, Show> = store.Table(),                     // by id
  pub plans: store.Table<Text, Private<Plan>> = store.Table(),            // by show id
  pub events: store.Table<(Text, Text), Private<Event>> = store.Table(),  // by show id and own id
}

pub State is store.Tables

pub fn State.save_plan(edit self, show_id: Str, take plan: Plan) {
  @plans.put(show_id, Private(show_id, plan))
}

// Returns another open show that's booked for one of this show's days.
pub fn State.clash_with(self, id: Str, show: Show) -> Show? {
  for row in @shows.all() {
    if row.key() != id and row.value().clashes_with(show) { return row.value() }
  }

  none
}

pub const database = saved_state.Database<State>.new()

// Users sign in with an email address that they've shown is theirs. Their session is in a cookie.
pub const store_options: saved_state.Options = saved_state.Options {
  members: members.Options {
    token_transport: :cookie,
    names: :confirmed_emails,
    top_role: Role.rigger.rank(),  // so that a head rigger who leaves can be removed by another
  },
}

pub State is saved_state.Stored {
  keeps_members = true
  keeps_jobs = true
  staff_role = Role.rigger.rank()  // The lowest rank for an export that takes `Staff`.

  // This runs after every change, whichever mutation made it. If a rule is broken, nothing is
  // saved.
  fn rules(before: State, after: State, edit tx: saved_state.Tx) {
    State { names, pipes, shows, plans: _, events: _ } = after
    is_rigger = tx.role >= Role.rigger.rank()

    only_own_name = names.all_changes(before.names, (member_id, _, _) => member_id == tx.user_id)
    tx.guard_rule("only a head rigger sets someone else's name", only_own_name or is_rigger)

    same_pipes = pipes.all_changes(before.pipes, (_, _, _) => false)
    same_shows = shows.all_changes(before.shows, (_, _, _) => false)
    tx.guard_rule(
      "only a head rigger changes a pipe or a booking",
      (same_pipes and same_shows) or is_rigger,
    )

    no_clash = shows.all_changes(before.shows, (id, _, new_show) => {
      after.clash_with(id, new_show else return true) is none
    })

    tx.guard_rule("two open shows never share a day", no_clash)
  }
}
