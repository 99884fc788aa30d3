// Which gifts may pay each of a plan's charges. This turns charges into the bills that
// allocation.stet pays.
part proofs/payers

import ./allocation { Bill }
import ./backlog { Backlog }
import ./item { Item }
import ./plan { Charge, Pick, are_in_order, scaffolds_used }
import ./rules

// A bill only borrows its list of gifts, so this keeps the lists that the backlog doesn't have.
pub type Payers {
  brought: List<List<Size>>,  // For each scaffold, the gifts that its jobs bring to it.
  // For each charge that's paid first, those of its gifts that no shortfall could use.
  unclaimed: List<List<Size>>,
}

pub fn Payers.of(backlog: Backlog, picks: [Pick], charges: [Charge]) -> Payers {
  proved require are_in_order(charges)
  claim if backlog.is_consistent()
      and rules.costs_each_job_once(backlog, picks, charges)
      and rules.costs_each_scaffold_once(backlog, picks, charges) {
    result.are_for(backlog, picks, charges)
  }

  brought = brought_gifts(backlog, picks)
  Payers { unclaimed: unclaimed_gifts(backlog, charges, brought), brought }
}

// Returns a bill for each charge. They have to be the charges that these payers were found for.
pub fn Payers.bills(self, backlog: Backlog, charges: [Charge]) -> List<Bill> {
  List.filled_by(charges.size, at => {
    charge = charges[at]
    if charge.stage == :paid_first {
      Bill { amount: charge.cost, gifts: @unclaimed[at], is_for_gifts_only: true }
    } else {
      Bill { amount: charge.cost, gifts: all_gifts(backlog, @brought, charge.item) }
    }
  })
}

fn all_gifts(backlog: Backlog, brought: [List<Size>], item: Item<Size>) -> [Size] {
  match item {
    :scaffold(at) => brought[at][..]
    :repair(at) => backlog.jobs[at].gifts[..]
  }
}

fn unclaimed_gifts(backlog: Backlog, charges: [Charge], brought: [List<Size>]) -> List<List<Size>> {
  proved require are_in_order(charges)
  claim result.size <= charges.size
  claim every at, charge in charges { (charge.stage == :paid_first) == (at < result.size) }
  claim every at, gifts in result {
    every gift in gifts {
      all_gifts(backlog, brought, charges[at].item).has(gift) and every it in charges {
        it.stage != :shortfall or not all_gifts(backlog, brought, it.item).has(gift)
      }
    }
  }

  count = charges.find_where(charge => charge.stage != :paid_first) else charges.size
  if count == 0 { return [] }
  var claimed = Set<Size>()
  for at, charge in charges {
    invariant every earlier in charges[..at] {
      earlier.stage != :shortfall
        or every it in all_gifts(backlog, brought, earlier.item) { claimed.has(it) }
    }

    if charge.stage == :shortfall { claimed.extend(all_gifts(backlog, brought, charge.item)) }
  }

  charges[..count].map(charge => {
    all_gifts(backlog, brought, charge.item).filter(gift => not claimed.has(gift))
  })
}

// A job that isn't going ahead brings no gift to a scaffold that is.
fn brought_gifts(backlog: Backlog, picks: [Pick]) -> List<List<Size>> {
  claim every scaffold in 0..result.size {
    every gift in result[scaffold] {
      any pick in picks { brings(backlog, picks, pick, scaffold, gift) }
    }
  }

  claim every pick in picks { is_counted(backlog, picks, pick, result) }

  up = scaffolds_used(picks)
  var gifts = List.filled(backlog.scaffolds.size, List<Size>())
  for at, pick in picks {
    job = backlog.jobs[pick.job]
    scaffold = pick.scaffold else continue
    if job.gift_scaffold() == scaffold and (pick.is_funded or not up.has(scaffold)) {
      for turn, gift in job.gifts {
        invariant every earlier in picks[..at] { is_counted(backlog, picks, earlier, gifts) }
        invariant every earlier in job.gifts[..turn] {
          scaffold < gifts.size and gifts[scaffold].has(earlier)
        }

        _ = gifts[scaffold].push_unique(gift)
      }
    }
  }

  gifts
}
