// Asking for signatures, giving them, and sending a plan back.
import calls { Seen }
import server/backend { Tx, User }
import ../share/words { Remark }
import ./access
import ./access { Visit }
import ./account
import ./fingerprint { fingerprint_of }
import ./history
import ./history_words
import ./plan { Plan, Refusal, Seat, Signature }
import ./roles { Role }
import ./rules
import ./state { State }

// Which plan a person had in front of them when they decided.
pub data Revision { show_id: Text, number: Int, fingerprint: Text }

pub fn revision_of(visit: Visit) -> Revision {
  plan = visit.plan
  Revision { show_id: visit.id, number: plan.revision, fingerprint: fingerprint_of(plan.hangs) }
}

pub spec fn is_outdated(seen: Revision, db: State) -> Bool {
  saved = rules.saved_plan(db, seen.show_id)
  seen.number != saved.revision or seen.fingerprint != fingerprint_of(saved.hangs)
}

export mutation request(user: User, edit db: State, edit tx: Tx, seen: Seen<Revision>) {
  claim if is_outdated(seen.value, old db) { fails }
  claim if succeeds {
    roles.with_rank(user.role) is :touring
      and db.shows.row(seen.value.show_id)?.team.has(user.id) == true
  }

  visit = access.visit(db, user, seen.value.show_id, :draft)
  seen.check_unchanged(revision_of(visit))
  plan = visit.plan
  if plan.hangs.is_empty() {
    fail calls.invalid("Hang something before you ask for signatures.")
  }

  if plan.status() is :over_limit {
    fail calls.invalid("A line or pipe is over its limit. Move or lighten something first.")
  }

  if plan.stage is :submitted { return }
  submitted = Plan { ..plan, stage: :submitted, last_change: none }
  history.save(edit db, edit tx, visit, submitted, :request, history_words.asked)
}

// Whether the only difference between two plans is this person's signature of this revision.
spec fn gains_signature(was: Plan, now: Plan, signer_id: Str, revision: Int) -> Bool {
  (added, keeps_the_other) = if was.rigger is none and now.rigger is not none {
    (now.rigger, now.engineer == was.engineer)
  } else {
    (now.engineer, was.engineer is none and now.rigger == was.rigger)
  }

  added?.signer_id == signer_id
    and added?.revision == revision
    and keeps_the_other
    and identical((now.revision, now.hangs, now.stage), (was.revision, was.hangs, was.stage))
}

// Whether this seat is the user's, and the show has a plan and is neither closed nor over.
spec fn may_review(db: State, user: User, seat: Seat, show_id: Str, now: Moment) -> Bool {
  role: Role = if seat is :rigger { :rigger } else { :engineer }
  user.role == role.rank()
    and db.plans.row(show_id)?.owner == show_id
    and db.shows.row(show_id) is some(show)
    and not (show.is_closed or show.load_out < db.day_at(now))
}

export mutation sign(user: User, edit db: State, edit tx: Tx, seen: Seen<Revision>) {
  spec show_id = seen.value.show_id
  spec was = rules.saved_plan(old db, show_id)

  // A signature from an outdated screen is refused, and a refusal changes nothing.
  claim if is_outdated(seen.value, old db) { fails }
  claim if fails { identical(db, old db) }

  // So is one that comes after the load-out day.
  claim if (old db).shows.row(show_id) is some(show)
      and show.load_out < (old db).day_at((old tx).now) {
    fails
  }

  // A signer who may sign the plan as it is now isn't refused.
  claim every seat: Seat {
    if may_review(old db, user, seat, show_id, (old tx).now)
        and not is_outdated(seen.value, old db)
        and was.signer_refusal(seat, user.id) is none {
      succeeds
    }
  }

  // The caller's signature is saved on the very plan that they named, and on no other.
  claim if succeeds {
    db.plans.differs_only_at((old db).plans, show_id)
      and gains_signature(was, rules.saved_plan(db, show_id), user.id, seen.value.number)
  }

  visit = access.visit(db, user, seen.value.show_id, :review)
  today = db.day_at(tx.now)
  if visit.show.is_past(today) {
    fail calls.invalid("This show's dates have passed. A head rigger has to change them first.")
  }

  // This is the check for an outdated screen, by both the number and the fingerprint.
  seen.check_unchanged(revision_of(visit), message: Refusal.outdated.message)
  signature = Signature {
    signer_id: user.id,
    signer_name: account.name_of(db, user.id),
    at: tx.now,
    revision: seen.value.number,
  }

  seat = visit.seat() else panic("whoever may review has a seat")
  signed = visit.plan.signed(seat, signature) catch refusal { fail calls.invalid(refusal.message) }
  what = history_words.signed(seat, visit.show.standing(signed, today))
  history.save(edit db, edit tx, visit, signed, :signature, what)
}

// This is also how a signature is withdrawn. It starts a new revision, so that a signature that's
// still on its way can't land once the company has asked again. It only makes a show safer, so it's
// taken even from a screen that's out of date.
export mutation send_back(user: User, edit db: State, edit tx: Tx, show_id: Text, reason: Remark) {
  claim if succeeds { roles.with_rank(user.role) is :rigger | :engineer }
  claim if succeeds {
    not rules.saved_plan(db, show_id).has_any_signature()
      and rules.saved_plan(db, show_id).revision > rules.saved_plan(old db, show_id).revision
  }

  visit = access.visit(db, user, show_id, :review)
  if visit.plan.stage is not :submitted {
    fail calls.invalid("This plan is already back with its company.")
  }

  returned = visit.plan.revised(visit.plan.hangs, :sent_back(reason))
  history.save(edit db, edit tx, visit, returned, :objection, reason)
}
