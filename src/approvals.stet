// Asking for signatures, giving them, and sending a plan back.
import calls { Seen }
import server/backend { Tx, User }
import ../share/words { Remark }
import ./access
import ./access { Visit }
import ./account
import ./history
import ./plan { Plan, Refusal, Signature }
import ./state { State }

// Which plan a person had in front of them when they decided.
pub data Revision { show_id: Text, number: Int }

fn revision_of(visit: Visit) -> Revision {
  Revision { show_id: visit.id, number: visit.plan.revision }
}

export mutation request(user: User, edit db: State, edit tx: Tx, seen: Seen<Revision>) {
  visit = access.visit(db, user, seen.value.show_id, :draft)
  seen.check_unchanged(revision_of(visit))
  plan = visit.plan
  if plan.hangs.is_empty() {
    fail calls.invalid("Hang something before you ask for signatures.")
  }

  if plan.status() is :over_limit {
    fail calls.invalid("A line is over its limit. Move or lighten something first.")
  }

  if plan.stage is :submitted { return }
  submitted = Plan { ..plan, stage: :submitted }
  history.save(edit db, edit tx, visit, submitted, :request, "asked for signatures")
}

export mutation sign(user: User, edit db: State, edit tx: Tx, seen: Seen<Revision>) {
  visit = access.visit(db, user, seen.value.show_id, :review)
  if visit.show.is_past(tx.now) {
    fail calls.invalid("This show's dates have passed. A head rigger has to change them first.")
  }

  seen.check_unchanged(revision_of(visit), message: Refusal.outdated.message)
  signature = Signature {
    signer_id: user.id,
    signer_name: account.name_of(db, user.id),
    at: tx.now,
    revision: seen.value.number,
  }

  seat = visit.seat() else panic("whoever may review has a seat")
  signed = visit.plan.signed(seat, signature) catch refusal { fail calls.invalid(refusal.message) }
  outcome = if signed.status() is :cleared { ", which cleared the show to lift" } else { "" }
  history.save(edit db, edit tx, visit, signed, :signature, "signed as {seat.name}{outcome}")
}

// This is also how a signature is withdrawn. It starts a new revision, so that a signature that's
// still on its way can't land once the company has asked again. It only makes a show safer, so it's
// taken even from a screen that's out of date.
export mutation send_back(user: User, edit db: State, edit tx: Tx, show_id: Text, reason: Remark) {
  visit = access.visit(db, user, show_id, :review)
  if visit.plan.stage is not :submitted {
    fail calls.invalid("This plan is already back with its company.")
  }

  returned = visit.plan.revised(visit.plan.hangs, :sent_back(reason))
  history.save(edit db, edit tx, visit, returned, :objection, reason)
}
