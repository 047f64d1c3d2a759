// How a load compares with the limit of its line, or of its whole pipe.
import ./loads { Hang }
import ./units { Limit }

// From this share of a limit on, an engineer has to sign too.
pub const close_percent = 80

pub type Strain = safe | close | over

pub fn of_load(load: Int, limit: Limit) -> Strain {
  claim (result is :over) == (load > limit.units)
  claim (result is :safe) == (load <= 0 or 5 * load < 4 * limit.units)

  if load > limit.units { return :over }
  if load > 0 and load * 100 >= limit.units * close_percent { :close } else { :safe }
}

// A plan is as strained as its worst line or pipe.
pub fn of_plan(hangs: [Hang]) -> Strain {
  claim (result is :over) == not is_within_limits(hangs)
  claim (result is :safe) == is_well_within_limits(hangs)

  if hangs.any(hang => has_part(hang, :over)) { return :over }
  if hangs.any(hang => has_part(hang, :close)) { :close } else { :safe }
}

fn has_part(hang: Hang, wanted: Strain) -> Bool {
  (hang.pipe.limit is some(limit) and of_load(hang.weight(), limit) == wanted)
    or has_line(hang, wanted)
}

fn has_line(hang: Hang, wanted: Strain) -> Bool {
  claim result == any i in 0..hang.pipe.lines.size {
    of_load(hang.loads()[i], hang.pipe.lines[i].limit) == wanted
  }

  for i, load in hang.loads() {
    if of_load(load, hang.pipe.lines[i].limit) == wanted { return true }
  }

  false
}

pub spec fn is_within_limits(hangs: [Hang]) -> Bool {
  every hang in hangs {
    (if hang.pipe.limit is some(limit) { weight_on(hang) <= limit.units })
      and every i in 0..hang.pipe.lines.size { hang.loads()[i] <= hang.pipe.lines[i].limit.units }
  }
}

pub spec fn is_well_within_limits(hangs: [Hang]) -> Bool {
  every hang in hangs {
    (if hang.pipe.limit is some(limit) {
      weight_on(hang) <= 0 or 5 * weight_on(hang) < 4 * limit.units
    })
      and every i in 0..hang.pipe.lines.size {
        hang.loads()[i] <= 0 or 5 * hang.loads()[i] < 4 * hang.pipe.lines[i].limit.units
      }
  }
}

spec fn weight_on(hang: Hang) -> Int { hang.pieces.sum(piece => piece.weight.units) }
