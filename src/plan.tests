import ./helpers/plans { plan_with, signature_of }

test "the rigger's signature is enough for a plan that's well within its limits" {
  plan = plan_with(79.999)
  expect plan.status() == :waiting
  expect plan.signed(:rigger, signature_of("rae")).status() == :fully_signed
  expect plan.signed(:engineer, signature_of("eli")) fails Refusal.not_needed
}

test "a plan that's close to a limit takes two people's signatures, in either order" {
  (first, second) = each((Seat.rigger, Seat.engineer), (Seat.engineer, Seat.rigger))
  half_signed = plan_with(80).signed(first, signature_of("ann"))
  expect half_signed.status() == :waiting
  expect half_signed.signed(first, signature_of("bo")) fails Refusal.already_signed
  expect half_signed.signed(second, signature_of("ann")) fails Refusal.same_person
  expect half_signed.signed(second, signature_of("bo")).status() == :fully_signed
}

test "nobody signs a plan that's a gram over" (seat: Seat) {
  expect plan_with(100.001).status() == :over_limit
  expect plan_with(100.001).signed(seat, signature_of("ann")) fails Refusal.over_limit
}

test "nobody signs a draft" (seat: Seat) {
  draft = Plan { ..plan_with(90), stage: :drafting }
  expect draft.signed(seat, signature_of("ann")) fails Refusal.not_submitted
}

test "changing a plan back revives neither its signature nor an old screen" {
  signed = plan_with(10).signed(:rigger, signature_of("rae"))
  back = signed.revised([], :drafting).revised(signed.hangs, :submitted)
  expect back.status() == :waiting
  expect back.signed(:rigger, signature_of("rae")) fails Refusal.outdated
  expect back.signed(:rigger, signature_of("rae", revision: 3)).status() == :fully_signed
}
