// Terms that the proofs in payers.stet use.
part of payers

// A shortfall could use the pot.
pub spec fn is_claimed(backlog: Backlog, picks: [Pick], charges: [Charge], pot: Int) -> Bool {
  any charge in charges {
    charge.stage == :shortfall and rules.may_pay(backlog, picks, pot, charge)
  }
}

// They're just the gifts that the rules let pay the charge.
spec fn are_all_gifts(gifts: [Size], backlog: Backlog, picks: [Pick], charge: Charge) -> Bool {
  (every gift in gifts { gift < backlog.pots.size }) and every at, pot in backlog.pots {
    gifts.has(at) == (pot.purpose is not none and rules.may_pay(backlog, picks, at, charge))
  }
}

// Each charge has all its gifts, unless it's paid first. Then it has none that's claimed.
pub spec fn Payers.are_for(self, backlog: Backlog, picks: [Pick], charges: [Charge]) -> Bool {
  every at, charge in charges {
    are_all_gifts(all_gifts(backlog, @brought, charge.item), backlog, picks, charge)
      and if charge.stage == :paid_first {
        @unclaimed.get(at) is some(gifts) and every gift in gifts {
          all_gifts(backlog, @brought, charge.item).has(gift)
            and not is_claimed(backlog, picks, charges, gift)
        }
      }
  }
}

// The pick lets that gift pay for that scaffold.
spec fn brings(backlog: Backlog, picks: [Pick], pick: Pick, scaffold: Size, gift: Size) -> Bool {
  pick.scaffold == scaffold
    and (pick.is_funded or not rules.is_up(picks, scaffold))
    and backlog.jobs.get(pick.job) is some(job)
    and job.gifts.has(gift)
    and job.ways_up.first() == scaffold
}

// Every gift that the pick brings is listed under its scaffold.
spec fn is_counted(backlog: Backlog, picks: [Pick], pick: Pick, gifts: [List<Size>]) -> Bool {
  every scaffold: Size, gift: Size {
    if brings(backlog, picks, pick, scaffold, gift) {
      scaffold < gifts.size and gifts[scaffold].has(gift)
    }
  }
}
