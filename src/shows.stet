// What people see of the shows.
import time { Date }
import zone { Zone }
import server/backend { Now, User }
import server/store
import ../share/loads
import ../share/loads { Hang }
import ../share/readings
import ../share/readings { Reading }
import ../share/words { Name }
import ./access
import ./access { Action, Visit }
import ./approvals
import ./approvals { Revision }
import ./bookings { Booking }
import ./plan { Seat }
import ./rules
import ./show { Standing }
import ./state { State }
import ./undo { Undoable }

pub data ListedShow {
  key id: Text,
  title: Text,
  company: Text,
  load_in: Date,
  load_out: Date,
  is_past: Bool,
  status: Standing,
  weight: Int,
  tightest: Reading?,
  is_mine_to_sign: Bool,
}

spec fn saved_standing(db: State, id: Str, now: Moment) -> Standing? {
  (try db.shows.row(id)).standing(rules.saved_plan(db, id), db.day_at(now))
}

export query list(user: User, db: State, now: Now, is_closed: Bool) -> List<ListedShow> {
  // The crew reads "Cleared to lift" here too, so each row has to be its own saved plan's.
  claim succeeds and every row in result {
    row.status == saved_standing(db, row.id, now)
      and row.weight == loads.weight_of_pieces(rules.saved_plan(db, row.id).hangs)
      and row.tightest == readings.tightest(front_to_back(rules.saved_plan(db, row.id).hangs))
      and db.shows.row(row.id)?.is_closed == is_closed
  }

  today = db.day_at(now)
  access.visits(db, user, is_closed)
    .map(visit => listed(user, visit, today))
    .sorted_by(it => it.load_in)
}

fn listed(user: User, visit: Visit, today: Date) -> ListedShow {
  (show, plan) = (visit.show, visit.plan)
  ListedShow {
    id: visit.id,
    title: show.title,
    company: show.company,
    load_in: show.load_in,
    load_out: show.load_out,
    is_past: show.is_past(today),
    status: show.standing(plan, today),
    weight: loads.total_weight(plan.hangs),
    tightest: readings.tightest(front_to_back(plan.hangs)),
    is_mine_to_sign: may_sign(user, visit, today),
  }
}

// The list and a show's screen both go by this order, so they name the same of two pipes that tie.
fn front_to_back(hangs: [Hang]) -> List<Hang> { hangs.sorted_by(hang => hang.pipe.depth) }

pub data Signed { name: Text, at: Moment }

// A place on the plan for one signature.
pub data SignatureLine { key seat: Seat, is_needed: Bool, signed: Signed?, may_sign: Bool }

fn signature_line(user: User, visit: Visit, seat: Seat, today: Date) -> SignatureLine {
  plan = visit.plan
  SignatureLine {
    seat,
    is_needed: plan.needs(seat),
    signed: plan.signature(seat).map(it => Signed { name: it.signer_name, at: it.at }),
    may_sign: visit.seat() == seat and may_sign(user, visit, today),
  }
}

fn may_sign(user: User, visit: Visit, today: Date) -> Bool {
  visit.refusal(:review) is none
    and not visit.show.is_past(today)
    and visit.seat() is some(seat)
    and visit.plan.signer_refusal(seat, user.id) is none
}

// `shown` is the revision that people read, and that a request or a signature names. `objection` is
// why the plan was sent back.
pub data Overview {
  id: Text,
  booking: Booking,
  team_names: List<Text>,
  time_zone: Text,
  is_closed: Bool,
  is_past: Bool,
  shown: Revision,
  hangs: List<Hang>,
  status: Standing,
  is_submitted: Bool,
  objection: Text?,
  signatures: List<SignatureLine>,
  allowed: List<Action>,
  undoable: Undoable?,
}

export query get(user: User, db: State, now: Now, id: Text) -> Overview {
  spec saved = rules.saved_plan(db, id)

  // The revision that a screen will sign comes with that revision's own pieces and pipes.
  claim if succeeds {
    result.id == id
      and result.shown.number == saved.revision
      and result.shown.show_id == id
      and not approvals.is_outdated(result.shown, db)
      and is_permutation(result.hangs, saved.hangs)
  }

  claim if succeeds {
    result.status == saved_standing(db, id, now) and db.shows.row(id)?.is_closed == result.is_closed
  }

  // Nobody is shown as having signed in a seat unless they have.
  claim if succeeds {
    result.signatures.map(line => line.seat) == Seat.all and every line in result.signatures {
      line.signed?.name == saved.signature(line.seat)?.signer_name
    }
  }

  overview_of(
    user,
    access.visit(db, user, id, :see),
    db.names,
    db.day_at(now),
    zone_name(db.time_zone(), now),
  )
}

// A zone that's given as a rule has no name, so it's written as in "JST, UTC+09:00".
fn zone_name(time_zone: Zone, now: Moment) -> Text {
  time_zone.name() else time_zone.format("%Z, UTC%:z", now)
}

// This isn't given the other tables, so privacy.stet's proof knows that it can't show them.
fn overview_of(
  user: User,
  visit: Visit,
  names: store.Table<Text, Name>,
  today: Date,
  time_zone: Str,
) -> Overview {
  (show, plan) = (visit.show, visit.plan)
  Overview {
    id: visit.id,
    booking: Booking(show),
    team_names: show.team.filter_map(member_id => names.get(member_id).map(name => Text(name))),
    time_zone,
    is_closed: show.is_closed,
    is_past: show.is_past(today),
    shown: approvals.revision_of(visit),
    hangs: front_to_back(plan.hangs),
    status: show.standing(plan, today),
    is_submitted: plan.stage is :submitted,
    objection: if plan.stage is :sent_back(reason) { reason } else { none },
    signatures: Seat.all.map(seat => signature_line(user, visit, seat, today)),
    allowed: Action.all.filter(action => visit.refusal(action) is none),
    undoable: undo.offered(visit),
  }
}

// ## For tabs that an earlier release opened
// Today's page calls `get`. An older tab is refused as out of date unless its reply has all of
// these names, and it would then go on saying "Cleared to lift" whatever happened to the plan.
// Remove this section, with its proof and its test, once every such tab has been reloaded.

pub data EarlierOverview {
  revision: Int,
  id: Text,
  booking: Booking,
  team_names: List<Text>,
  time_zone: Text,
  is_closed: Bool,
  is_past: Bool,
  shown: Revision,
  hangs: List<Hang>,
  status: Standing,
  is_submitted: Bool,
  objection: Text?,
  signatures: List<SignatureLine>,
  allowed: List<Action>,
  undoable: Undoable?,
}

export query overview(user: User, db: State, now: Now, id: Text) -> EarlierOverview {
  current = get(user, db, now, id)
  EarlierOverview {
    revision: current.shown.number,
    id,
    booking: current.booking,
    team_names: current.team_names,
    time_zone: current.time_zone,
    is_closed: current.is_closed,
    is_past: current.is_past,
    shown: current.shown,
    hangs: current.hangs,
    status: current.status,
    is_submitted: current.is_submitted,
    objection: current.objection,
    signatures: current.signatures,
    allowed: current.allowed,
    undoable: current.undoable,
  }
}
