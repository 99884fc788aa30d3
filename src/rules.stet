// The rules that the costing is proved to keep, for any choice of work. They never run, and share
// no helper with the costing or the audit.
import ./backlog { Backlog }
import ./plan { Charge, Pick }

// A scaffold that's used has one charge, for what's left to pay, and one that isn't has none. That
// charge is a shortfall only if no funded job uses the scaffold.
pub spec fn costs_each_scaffold_once(backlog: Backlog, picks: [Pick], charges: [Charge]) -> Bool {
  (every at: Size {
    charges.count(it => it.item == :scaffold(at)) == if is_used(picks, at) { 1 } else { 0 }
  })
    and every charge in charges {
      if charge.item is :scaffold(at) {
        backlog.scaffolds.get(at) is some(scaffold)
          and charge.cost == max(scaffold.cost - scaffold.paid, 0)
          and (charge.stage != :shortfall) == is_up(picks, at)
      }
    }
}

pub spec fn is_used(picks: [Pick], scaffold: Size) -> Bool {
  any pick in picks { pick.scaffold == scaffold }
}

pub spec fn is_up(picks: [Pick], scaffold: Size) -> Bool {
  any pick in picks { pick.scaffold == scaffold and pick.is_funded }
}
