// A show's hanging plan, and how it gathers and loses its signatures.
import ../share/arranging { has_each_pipe_once }
import ../share/loads
import ../share/loads { Hang, Piece }
import ../share/pipe { Pipe }
import ../share/strain
import ../share/words { Remark }

// The capacity in which someone signs.
pub type Seat = rigger | engineer

// `revision` is the one that was on the signer's screen.
pub data Signature { signer_id: Text, signer_name: Text, at: Moment, revision: Int }

pub type Stage = drafting | sent_back(Remark) | submitted

// What it takes to undo the company's last change. `revision` is the one that the change started,
// and `description` has the history's words for it. `hangs` is from just before it, and
// `had_asked` is whether the company had asked for signatures then. Every query copies a Plan, and
// `Frozen` keeps that from copying these pieces too.
pub data LastChange { revision: Int, description: Text, hangs: Frozen<List<Hang>>, had_asked: Bool }
  where not repeats_a_pipe(hangs.value)

pub fn repeats_a_pipe(hangs: [Hang]) -> Bool {
  claim result == not has_each_pipe_once(hangs)

  var seen = Set<Text>()
  for at, hang in hangs {
    invariant every id: Text {
      seen.has(id) == any i in 0..at { hangs[i].pipe_id == id }
    }

    if seen.has(hang.pipe_id) { return true }
    seen.add(hang.pipe_id)
  }

  false
}

// Each Hang has its own copy of its pipe. So `hangs` is all that a signature vouches for, and a
// closed show's record stays true when the theater changes. `revision` only goes up, unless an
// earlier copy of the data is put back.
pub data Plan {
  revision: Int = 1,
  hangs: List<Hang> = [],
  stage: Stage = :drafting,
  rigger: Signature? = none,
  engineer: Signature? = none,
  last_change: LastChange? = none,  // This is none if there's nothing to undo.
}
  where ((rigger is none and engineer is none)
      or (stage is :submitted and strain.of_plan(hangs) is not :over))
    and (rigger is none or rigger?.revision == revision)
    and (engineer is none or engineer?.revision == revision)
    and (rigger is none or rigger?.signer_id != engineer?.signer_id)

// What that `where` means for the people underneath, whichever code made the plan.
pub proof fn no_plan_is_wrongly_signed(plan: Plan) {
  claim if plan.rigger is not none or plan.engineer is not none {
    strain.is_within_limits(plan.hangs)
  }

  claim if plan.rigger is some(rigger) and plan.engineer is some(engineer) {
    rigger.signer_id != engineer.signer_id
  }
}

// The same for a pipe's hoist, which lifts all that its lines do. This doesn't ask strain.stet.
pub proof fn no_hoist_is_overloaded(plan: Plan) {
  claim every hang in plan.hangs {
    if hang.pipe.limit is some(limit) and plan.has_any_signature() {
      hang.loads().sum() <= limit.units
    }
  }

  claim every hang in plan.hangs {
    if hang.pipe.limit is some(limit) and plan.status() is :fully_signed and plan.engineer is none {
      hang.loads().sum() == 0 or 100 * hang.loads().sum() < 80 * limit.units
    }
  }
}

pub fn Plan.signature(self, seat: Seat) -> Signature? {
  match seat {
    :rigger => @rigger
    :engineer => @engineer
  }
}

pub fn Plan.has_any_signature(self) -> Bool { @rigger is not none or @engineer is not none }

pub fn Plan.needs(self, seat: Seat) -> Bool {
  seat is :rigger or strain.of_plan(@hangs) is not :safe
}

// A plan is `fully_signed` once it has every signature that it needs. `Show.standing` says if it
// may lift.
pub type Status = draft | over_limit | sent_back | waiting | fully_signed

pub fn Plan.status(self) -> Status {
  claim (result is :fully_signed)
    == (@rigger is not none and (@engineer is not none or strain.is_well_within_limits(@hangs)))

  // Nobody is told to lift a plan that would overload a line or a pipe.
  claim if result is :fully_signed { strain.is_within_limits(@hangs) }

  if strain.of_plan(@hangs) is :over { return :over_limit }
  if @rigger is not none and (@engineer is not none or not @needs(:engineer)) {
    return :fully_signed
  }

  match @stage {
    :drafting => :draft
    :sent_back(_) => :sent_back
    :submitted => :waiting
  }
}

pub table Refusal | message: Str {
  outdated        | "This plan has changed since you saw it. Look it over again before you sign."
  over_limit      | "A line or pipe is over its limit, so nobody can sign this plan."
  not_submitted   | "The company hasn't asked for signatures on this plan."
  not_needed      | "No line or pipe is close to its limit, so this plan doesn't need an engineer."
  already_signed  | "That signature has already been given."
  same_person     | "The rigger and the engineer have to be two different people."
}

// Returns why this person can't sign the plan as it is now, or none if they can. Whether that's the
// plan on their screen is for `approvals.sign` to say.
pub fn Plan.signer_refusal(self, seat: Seat, signer_id: Str) -> Refusal? {
  // Plan's rules would all hold if every signature were refused, so this says exactly when one
  // isn't.
  claim (result is none)
    == (@stage is :submitted
      and strain.is_within_limits(@hangs)
      and (seat is :rigger or not strain.is_well_within_limits(@hangs))
      and @signature(seat) is none
      and @rigger?.signer_id != signer_id
      and @engineer?.signer_id != signer_id)

  if strain.of_plan(@hangs) is :over { return :over_limit }
  if @stage is not :submitted { return :not_submitted }
  if not @needs(seat) { return :not_needed }
  if @signature(seat) is not none { return :already_signed }
  if @rigger?.signer_id == signer_id or @engineer?.signer_id == signer_id { return :same_person }
  none
}

pub fn Plan.signed(self, seat: Seat, signature: Signature) -> Plan {
  claim succeeds
    == (signature.revision == @revision and @signer_refusal(seat, signature.signer_id) is none)
  claim if succeeds {
    signature.revision == @revision and strain.is_within_limits(@hangs)
  }

  claim if succeeds and seat is :rigger { identical(result, Plan { ..self, rigger: signature }) }
  claim if succeeds and seat is :engineer {
    identical(result, Plan { ..self, engineer: signature })
  }

  if signature.revision != @revision { fail Refusal.outdated }
  if @signer_refusal(seat, signature.signer_id) is some(refusal) { fail refusal }
  match seat {
    :rigger => Plan { ..self, rigger: signature }
    :engineer => Plan { ..self, engineer: signature }
  }
}

// The next revision, which nobody has signed, and which has nothing to undo.
pub fn Plan.revised(self, hangs: [Hang], stage: Stage) -> Plan {
  Plan { revision: @revision + 1, hangs, stage, last_change: none }
}

// The next revision, after a change by the company. They have to ask for signatures again. If the
// plan was sent back, the reason stays in front of them until they do.
pub fn Plan.redrafted(self, hangs: [Hang], description: Str) -> Plan {
  had_asked = @stage is :submitted
  next = @revised(hangs, if had_asked { :drafting } else { @stage })
  last_change = LastChange {
    revision: next.revision,
    description,
    hangs: Frozen.of(@hangs),
    had_asked,
  }

  Plan { ..next, last_change }
}

// What the company has entered, without the pipes.
pub fn Plan.pieces_by_pipe(self) -> List<(Text, List<Piece>)> {
  @hangs.map(hang => (hang.pipe_id, hang.pieces))
}

// The next revision, in which the Hang at `index` has this pipe.
pub fn Plan.with_pipe(self, index: Size, pipe: Pipe) -> Plan {
  require index < @hangs.size and loads.reaches_all(pipe, @hangs[index].pieces)
  claim result.revision > @revision and not result.has_any_signature()
  claim result.pieces_by_pipe() == @pieces_by_pipe() and identical(result.stage, @stage)
  claim identical(result.last_change, @last_change)
  claim if has_each_pipe_once(@hangs) { has_each_pipe_once(result.hangs) }
  claim result.hangs.size == @hangs.size and every i in 0..@hangs.size {
    result.hangs[i].pipe_id == @hangs[i].pipe_id
      and identical(result.hangs[i].pipe, if i == index { pipe } else { @hangs[i].pipe })
  }

  var hangs = copy @hangs
  hangs[index] = Hang { ..@hangs[index], pipe }
  Plan { ..@revised(hangs, @stage), last_change: @last_change }
}
