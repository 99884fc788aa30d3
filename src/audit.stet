// The rules that every plan has to meet before it's shown or adopted. They're worked out from the
// findings and the pots, and share no helper with Plan.of or the search.
import ./appeal { Appeal }
import ./backlog { Backlog, Pot, positions }
import ./hold { Hold }
import ./item { Item }
import ./plan { Charge, Choice, Plan }
import ./rules

pub fn is_sound(backlog: Backlog, plan: Plan) -> Bool {
  jobs_are_reached_and_costed(backlog, plan)
    and scaffolds_are_costed_once(backlog, plan)
    and gifts_keep_their_purpose(backlog, plan)
    and money_adds_up(backlog, plan)
    and safety_comes_first(backlog, plan)
}

// A plan has an appeal just when it leaves something unpaid, and asks for no more than that. With
// the sum added, the appeal's work makes a sound plan that leaves nothing unpaid. That plan comes
// from Plan.of, but is audited like any other.
pub fn appeal_is_sound(backlog: Backlog, plan: Plan, appeal: Appeal?) -> Bool {
  claim if result and appeal is none { plan.unpaid.sum() == 0 }

  asked = appeal else return plan.unpaid.sum() == 0
  0 < asked.sum <= plan.unpaid.sum() and is_enough(backlog, backlog.pots, asked.sum, asked.work)
}

// The sum is still enough once the plan's other work is paid for, and all that's left is spent.
pub fn hold_is_sound(backlog: Backlog, plan: Plan, appeal: Appeal?, hold: Hold) -> Bool {
  asked = appeal else return hold.beyond_rows.all(amount => amount == 0)
  spared = hold.spared.union(
    Set.of(positions(backlog.jobs).filter(at => backlog.jobs[at].is_urgent_safety()))
  )
  var pots = copy backlog.pots
  for at, edit pot in pots {
    if not (0 <= hold.beyond_rows[at] <= pot.balance - granted_by(plan, at)) { return false }
    pot.balance = hold.beyond_rows[at]
  }

  for grant in plan.grants {
    charge = plan.charges[grant.charge]
    is_spared = charge.stage == :shortfall or match charge.item {
      :repair(job) => spared.has(job)
      :scaffold(at) =>
        plan.picks.any(it => it.scaffold == at and it.is_funded and spared.has(it.job))
    }

    if is_spared { pots[grant.pot].balance += grant.amount }
  }

  spared.has_all(hold.work.jobs) and is_enough(backlog, pots, asked.sum, hold.work)
}

fn is_enough(backlog: Backlog, pots: [Pot], sum: Int, work: Choice) -> Bool {
  richer = Backlog { ..backlog, pots: pots + [Pot { name: "appeal", purpose: none, balance: sum }] }
  funded = Plan.of(richer, work)
  is_sound(richer, funded) and funded.unpaid.sum() == 0
}

fn jobs_are_reached_and_costed(backlog: Backlog, plan: Plan) -> Bool {
  repairs = plan.charges.filter(charge => charge.item is :repair(_))
  repairs.size == plan.picks.size and plan.picks.all(pick => {
    job = backlog.jobs[pick.job]
    is_reached = match pick.scaffold {
      some(way) => job.finding.scaffolds.has(backlog.scaffolds[way].name)
      none => job.finding.scaffolds.is_empty()
    }

    due = if job.contract is none { job.cost } else { 0 }
    is_reached
      and plan.picks.count(other => other.job == pick.job) == 1
      and is_charged(plan, :repair(pick.job), due, pick.is_funded)
  })
}

fn scaffolds_are_costed_once(backlog: Backlog, plan: Plan) -> Bool {
  claim if rules.costs_each_scaffold_once(backlog, plan.picks, plan.charges) { result }

  positions(backlog.scaffolds).all(at => {
    users = plan.picks.filter(pick => pick.scaffold == at)
    if users.is_empty() {
      return not plan.charges.any(charge => charge.item == :scaffold(at))
    }

    scaffold = backlog.scaffolds[at]
    is_due = scaffold.contract is none and scaffold.paid < scaffold.cost
    due = if is_due { scaffold.cost - scaffold.paid } else { 0 }
    is_charged(plan, :scaffold(at), due, users.any(pick => pick.is_funded))
  })
}

fn is_charged(plan: Plan, item: Item<Size>, cost: Int, is_funded: Bool) -> Bool {
  plan.charges.filter(charge => charge.item == item) is [only]
    and only.cost == cost
    and (only.stage != :shortfall) == is_funded
}

fn gifts_keep_their_purpose(backlog: Backlog, plan: Plan) -> Bool {
  claim if backlog.is_consistent() and rules.keeps_gifts_to_their_purpose(backlog, plan) { result }

  plan.grants.all(grant => may_pay(backlog, plan, grant.pot, plan.charges[grant.charge]))
}

fn may_pay(backlog: Backlog, plan: Plan, pot: Size, charge: Charge) -> Bool {
  purpose = backlog.pots[pot].purpose else return true
  match charge.item {
    :repair(job) => backlog.jobs[job].finding.purposes.has(purpose)
    :scaffold(at) => plan.picks.any(pick => {
      job = backlog.jobs[pick.job]
      pick.scaffold == at
        and (pick.is_funded or charge.stage == :shortfall)
        and job.finding.purposes.has(purpose)
        and job.ways_up.min_by(way => backlog.scaffolds[way].cost) == at
    })
  }
}

// No pot is overspent, and only a shortfall is left partly unpaid.
fn money_adds_up(backlog: Backlog, plan: Plan) -> Bool {
  plan.grants.all(grant => grant.amount > 0)
    and positions(backlog.pots).all(pot => granted_by(plan, pot) <= backlog.pots[pot].balance)
    and positions(plan.charges).all(at => {
      (charge, unpaid) = (plan.charges[at], plan.unpaid[at])
      paid = plan.grants.sum(grant => if grant.charge == at { grant.amount } else { 0 })
      paid + unpaid == charge.cost and (unpaid == 0 or (unpaid > 0 and charge.stage == :shortfall))
    })
}

fn granted_by(plan: Plan, pot: Size) -> Int {
  plan.grants.sum(grant => if grant.pot == pot { grant.amount } else { 0 })
}

// Every urgent safety job is funded or a shortfall. Any pot that could help with a shortfall has
// given all that it has to urgent safety work.
fn safety_comes_first(backlog: Backlog, plan: Plan) -> Bool {
  claim if result {
    (every pick in plan.picks { pick.is_funded }) or any due in plan.unpaid { due > 0 }
  }

  urgent = positions(backlog.jobs).filter(at => {
    backlog.jobs[at].finding.is_safety and backlog.jobs[at].finding.priority == :urgent
  })

  short = positions(plan.charges).filter(at => plan.unpaid[at] > 0)
  urgent.all(job => plan.picks.any(pick => pick.job == job))
    and plan.picks.all(pick => pick.is_funded or (urgent.has(pick.job) and not short.is_empty()))
    and positions(backlog.pots).all(pot => {
      not short.any(at => may_pay(backlog, plan, pot, plan.charges[at]))
        or is_all_for(urgent, backlog, plan, pot)
    })
}

fn is_all_for(jobs: [Size], backlog: Backlog, plan: Plan, pot: Size) -> Bool {
  granted_by(plan, pot) == backlog.pots[pot].balance and plan.grants.all(grant => {
    grant.pot != pot or match plan.charges[grant.charge].item {
      :repair(job) => jobs.has(job)
      :scaffold(at) => plan.picks.any(pick => pick.scaffold == at and jobs.has(pick.job))
    }
  })
}
