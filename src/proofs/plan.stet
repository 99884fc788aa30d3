// Terms that the proofs in plan.stet use.
part of plan

spec fn are_funded_first(picks: [Pick]) -> Bool {
  every at, pick in picks {
    not pick.is_funded or every earlier in picks[..at] { earlier.is_funded }
  }
}

pub spec fn are_in_order(charges: [Charge]) -> Bool {
  every at, charge in charges {
    every earlier in 0..at { Int(charges[earlier].stage) <= Int(charge.stage) }
  }
}
