// Who may see and do what. Queries and mutations get their rows from these functions, and don't
// test the user themselves.
import calls
import server/backend { Staff, User }
import server/private_rows { Private, Reader }
import ../share/pipe { Pipe }
import ./plan { Plan, Seat }
import ./roles
import ./roles { Role }
import ./rules
import ./show { Event, Show }
import ./state { State }

// Everyone who has been invited may see the pipes, since they all plan with them.
pub fn pipes(db: State, _user: User) -> Map<Text, Pipe> { db.pipes.all().to_map() }

pub fn pipe_to_change(db: State, _rigger: Staff, id: Str) -> Pipe {
  db.pipes.get(id) else fail calls.not_found("That pipe has been removed.")
}

pub type Action = see | comment | draft | review | manage

// What each role may do to a show that they can see. To draft is to change the pieces or ask for
// signatures, and to review is to sign a plan or send it back.
table role_refusal(action: Action, role: Role) -> Str? {
  :see or :comment | _                    => none
  :draft           | :touring             => none
  :draft           | _                    => "Only the show's own company can do that."
  :review          | :rigger or :engineer => none
  :review          | _                    => "Only a head rigger or an engineer can do that."
  :manage          | :rigger              => none
  :manage          | _                    => "Only a head rigger can do that."
}

// A show that someone may see, with its plan. Only `find_visit` can make one.
pub check Visit {
  pub readonly id: Text,
  pub readonly show: Show,
  pub readonly plan: Plan,
  role: Role,
  reader: Reader,
}

pub fn find_visit(db: State, user: User, id: Str) -> Visit? {
  claim if result is some(found) {
    found.reader.owner == id
      and db.shows.row(id) is some(booked)
      and (user.role != Role.touring.rank() or booked.team.has(user.id))
  }

  // What it gives is what's saved.
  claim if result is some(found) {
    found.id == id
      and found.role == roles.with_rank(user.role)
      and identical(db.shows.row(id), some(found.show))
      and rules.holds(db.plans.row(id), found.plan)
  }

  // It turns away nobody from the house, and nobody who is on the show.
  claim if db.shows.row(id) is some(booked) and db.plans.row(id)?.owner == id {
    (result is none) == (roles.with_rank(user.role) is :touring and not booked.team.has(user.id))
  }

  (show, role) = (try db.shows.get(id), roles.with_rank(user.role))
  if role is :touring and not show.team.has(user.id) { return none }
  (stored, reader) = (try db.plans.get(id), private_rows.read_as(id))
  Visit { id, show, plan: try stored.read(reader), role, reader }
}

// Queries ask this too, so that the page offers only what the server would allow.
pub fn Visit.refusal(self, action: Action) -> Str? {
  if @show.is_closed and action is not :see {
    return "This show has been closed, so its record can't change."
  }

  role_refusal(action, @role)
}

// The capacity in which this person signs, if they do.
pub fn Visit.seat(self) -> Seat? {
  match @role {
    :rigger => Seat.rigger
    :engineer => Seat.engineer
    :touring | :crew => none
  }
}

// Returns none for another show's event.
pub fn Visit.event(self, stored: Private<Event>) -> Event? { stored.read(@reader) }

// Returns the show if `user` may do `action` to it. Otherwise the page shows why they may not.
pub fn visit(db: State, user: User, id: Str, action: Action) -> Visit {
  found =
    find_visit(db, user, id) else fail calls.not_found("There's no such show, or you aren't on it.")
  if found.refusal(action) is some(reason) { fail calls.forbidden(reason) }
  found
}

// The open shows that `user` may see, or else the closed ones.
pub fn visits(db: State, user: User, is_closed: Bool) -> List<Visit> {
  // privacy.stet's proof needs this to be a `map`, over ids that don't come from `db.shows`.
  found = db.plans.all().keys().map(id => find_listed(db, user, id, is_closed))
  found.filter_map(one => one)
}

fn find_listed(db: State, user: User, id: Str, is_closed: Bool) -> Visit? {
  if db.shows.get(id)?.is_closed == is_closed { find_visit(db, user, id) } else { none }
}
