// Terms that the costing's proofs use.
part of plan

spec fn are_funded_first(picks: [Pick]) -> Bool {
  every at, pick in picks {
    not pick.is_funded or every earlier in picks[..at] { earlier.is_funded }
  }
}

spec fn are_in_order(charges: [Charge]) -> Bool {
  every at, charge in charges {
    every earlier in 0..at { Int(charges[earlier].stage) <= Int(charge.stage) }
  }
}

// A shortfall could use the gift.
spec fn is_claimed(gift: Size, charges: [Charge], bills: [Bill]) -> Bool {
  any at, charge in charges {
    charge.stage == :shortfall and bills.get(at) is some(bill) and bill.gifts.has(gift)
  }
}

// The pick lets that gift pay for that scaffold.
spec fn brings(backlog: Backlog, picks: [Pick], pick: Pick, scaffold: Size, gift: Size) -> Bool {
  pick.scaffold == scaffold
    and (pick.is_funded or not rules.is_up(picks, scaffold))
    and backlog.jobs.get(pick.job) is some(job)
    and job.gifts.has(gift)
    and job.ways_up.first() == scaffold
}

// Every gift that the pick brings is listed under its scaffold.
spec fn is_counted(backlog: Backlog, picks: [Pick], pick: Pick, gifts: [List<Size>]) -> Bool {
  every scaffold: Size, gift: Size {
    if brings(backlog, picks, pick, scaffold, gift) {
      scaffold < gifts.size and gifts[scaffold].has(gift)
    }
  }
}
