// The rules that Plan.of is proved to keep, for any choice of work. They never run, and share
// no helper with Plan.of or the audit.
import ./backlog { Backlog }
import ./item { Item }
import ./plan { Charge, Grant, Pick, Plan }

// Every urgent safety job is picked, and only such a job is picked without being funded.
pub spec fn picks_every_danger(backlog: Backlog, picks: [Pick]) -> Bool {
  (every at, job in backlog.jobs {
    not job.finding.is_danger() or any pick in picks { pick.job == at }
  }) and every pick in picks { pick.is_funded or is_danger(backlog, pick.job) }
}

pub spec fn is_danger(backlog: Backlog, at: Size) -> Bool {
  backlog.jobs.get(at) is some(job) and job.finding.is_danger()
}

pub spec fn funds_settled_repairs(backlog: Backlog, picks: [Pick]) -> Bool {
  every at: Size {
    if is_settled(backlog, at) {
      any pick in picks { pick.job == at and pick.is_funded }
    }
  }
}

// It's a repair under contract that's from the ground, or has a scaffold under contract.
pub spec fn is_settled(backlog: Backlog, at: Size) -> Bool {
  job = backlog.jobs.get(at) else return false
  job.contract is not none
    and (job.finding.scaffolds.is_empty() or any way in job.ways_up {
      backlog.scaffolds.get(way) is some(it) and it.contract is not none
    })
}

// No job is picked twice, and each is done from a scaffold that reaches it, if it needs one.
pub spec fn reaches_each_job(backlog: Backlog, picks: [Pick]) -> Bool {
  every pick in picks {
    picks.count(it => it.job == pick.job) == 1 and is_reached(backlog, pick)
  }
}

pub spec fn is_reached(backlog: Backlog, pick: Pick) -> Bool {
  job = backlog.jobs.get(pick.job) else return false
  if pick.scaffold is some(way) { job.ways_up.has(way) } else { job.ways_up.is_empty() }
}

// Each pick has one charge, at its job's price unless that's under contract, which is a shortfall
// only if the job isn't funded.
pub spec fn costs_each_job_once(backlog: Backlog, picks: [Pick], charges: [Charge]) -> Bool {
  (every at: Size {
    charges.count(it => it.item == :repair(at)) == picks.count(it => it.job == at)
  })
    and every charge in charges {
      if charge.item is :repair(at) {
        backlog.jobs.get(at) is some(job)
          and charge.cost == (if job.contract is none { job.cost } else { 0 })
          and any pick in picks {
            pick.job == at and pick.is_funded == (charge.stage != :shortfall)
          }
      }
    }
}

// A scaffold that's used has one charge, for what's left to pay outside a contract, and one that
// isn't has none. That charge is a shortfall only if no funded job uses the scaffold.
pub spec fn costs_each_scaffold_once(backlog: Backlog, picks: [Pick], charges: [Charge]) -> Bool {
  (every at: Size {
    charges.count(it => it.item == :scaffold(at)) == if is_used(picks, at) { 1 } else { 0 }
  })
    and every charge in charges {
      if charge.item is :scaffold(at) {
        backlog.scaffolds.get(at) is some(scaffold)
          and charge.cost
            == (if scaffold.contract is none { max(scaffold.cost - scaffold.paid, 0) } else { 0 })
          and (charge.stage != :shortfall) == is_up(picks, at)
      }
    }
}

pub spec fn is_used(picks: [Pick], scaffold: Size) -> Bool {
  any pick in picks { pick.scaffold == scaffold }
}

pub spec fn is_up(picks: [Pick], scaffold: Size) -> Bool {
  any pick in picks { pick.scaffold == scaffold and pick.is_funded }
}

pub spec fn keeps_gifts_to_their_purpose(backlog: Backlog, plan: Plan) -> Bool {
  every grant in plan.grants {
    plan.charges.get(grant.charge) is some(charge)
      and may_pay(backlog, plan.picks, grant.pot, charge)
  }
}

pub spec fn may_pay(backlog: Backlog, picks: [Pick], at: Int, charge: Charge) -> Bool {
  pot = backlog.pots.get(at) else return false
  purpose = pot.purpose else return true
  serves(backlog, picks, charge, purpose)
}

// It's for a repair that has the purpose, or for a scaffold that such a repair is done from, if
// that's its cheapest. A job that isn't funded brings no gift to a scaffold that is.
pub spec fn serves(backlog: Backlog, picks: [Pick], charge: Charge, purpose: Text) -> Bool {
  match charge.item {
    :repair(at) => backlog.jobs.get(at) is some(job) and job.finding.purposes.has(purpose)
    :scaffold(at) => any pick in picks {
      pick.scaffold == at
        and (pick.is_funded or charge.stage == :shortfall)
        and backlog.jobs.get(pick.job) is some(job)
        and job.finding.purposes.has(purpose)
        and job.ways_up.first() == at
    }
  }
}

// No pot gives more than it has, and all of each charge is either granted or shown as unpaid.
pub spec fn accounts_for_the_money(backlog: Backlog, plan: Plan) -> Bool {
  (every grant in plan.grants { grant.amount > 0 })
    and (every at, pot in backlog.pots { given_by(plan.grants, at) <= pot.balance })
    and plan.unpaid.size == plan.charges.size
    and every at, charge in plan.charges {
      plan.unpaid[at] >= 0 and given_to(plan.grants, at) + plan.unpaid[at] == charge.cost
    }
}

pub spec fn given_by(grants: [Grant], pot: Int) -> Int {
  grants.sum(grant => if grant.pot == pot { grant.amount } else { 0 })
}

pub spec fn given_to(grants: [Grant], charge: Int) -> Int {
  grants.sum(grant => if grant.charge == charge { grant.amount } else { 0 })
}

// While a shortfall is unpaid, each pot that may pay it gives all it has to urgent safety work.
pub spec fn holds_money_for_dangers(backlog: Backlog, plan: Plan) -> Bool {
  every at, charge in plan.charges {
    every pot in 0..backlog.pots.size {
      if charge.stage == :shortfall
          and plan.unpaid.get(at) != 0
          and may_pay(backlog, plan.picks, pot, charge) {
        is_all_for_dangers(backlog, plan, pot)
      }
    }
  }
}

pub spec fn is_all_for_dangers(backlog: Backlog, plan: Plan, pot: Int) -> Bool {
  backlog.pots.get(pot) is some(it)
    and given_by(plan.grants, pot) == it.balance
    and every grant in plan.grants {
      if grant.pot == pot {
        plan.charges.get(grant.charge) is some(charge)
          and is_for_danger(backlog, plan.picks, charge.item)
      }
    }
}

pub spec fn is_for_danger(backlog: Backlog, picks: [Pick], item: Item<Size>) -> Bool {
  match item {
    :repair(job) => is_danger(backlog, job)
    :scaffold(at) => any pick in picks { pick.scaffold == at and is_danger(backlog, pick.job) }
  }
}

// All the rules above.
pub spec fn are_kept(backlog: Backlog, plan: Plan) -> Bool {
  picks_every_danger(backlog, plan.picks)
    and reaches_each_job(backlog, plan.picks)
    and costs_each_job_once(backlog, plan.picks, plan.charges)
    and costs_each_scaffold_once(backlog, plan.picks, plan.charges)
    and keeps_gifts_to_their_purpose(backlog, plan)
    and accounts_for_the_money(backlog, plan)
    and holds_money_for_dangers(backlog, plan)
}
