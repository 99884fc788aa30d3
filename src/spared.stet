// Decides which jobs may use the money that the sum relies on. They're the urgent safety jobs, the
// sum's sponsors, and the jobs whose gifts are needed to fund a danger now. The rest is other work.
import ./backlog { Backlog }
import ./plan { Choice, Plan }

// Returns all the urgent safety work on the plan's scaffolds, with as few of its other jobs as it
// takes to need no more than its shortfall.
pub fn completion_of(backlog: Backlog, plan: Plan) -> Choice {
  // A job whose gifts the plan really uses is the last to be dropped.
  bringers = gift_bringers(backlog, plan).sorted_by(job => brought_by(backlog, plan, job))
  work = Choice {
    jobs: Set.of(backlog.urgent_safety + bringers),
    scaffolds: scaffolds_for_dangers(backlog, plan),
  }

  without_needless(work, bringers, smaller => {
    if Plan.of(backlog, smaller).unpaid.sum() <= plan.shortfall() { smaller } else { none }
  })
}

// Returns the choice without its other work. It funds the same dangers.
pub fn core_of(backlog: Backlog, choice: Choice, sponsors: [Size], sum: Int) -> Choice {
  bringers = gift_bringers(backlog, Plan.of(backlog, choice))
  jobs = choice.jobs.intersection(Set.of(backlog.urgent_safety + sponsors + bringers))
  var core = payable_part(backlog, Choice { ..choice, jobs }, sum) else choice
  helpers = core.jobs.keys()
    .filter(job => not backlog.jobs[job].is_urgent_safety() and not sponsors.has(job))
    .sorted_by(job => -backlog.jobs[job].due())
  core = without_needless(core, helpers, smaller => payable_part(backlog, smaller, sum))

  // A sponsor that's funded later could make one of the helpers needless, so that's settled now.
  for sponsor in sponsors {
    if core.jobs.has(sponsor) or not backlog.jobs[sponsor].is_reached_by(core.scaffolds) {
      continue
    }

    var larger = copy core
    larger.jobs.add(sponsor)
    if payable_part(backlog, larger, sum) is some(it) { core = it }
  }

  without_needless(core, helpers, smaller => payable_part(backlog, smaller, sum))
}

// Drops each of the jobs in turn if `accepted` allows it. Dropping one can make another needless,
// so this goes on until none can be dropped.
fn without_needless(take choice: Choice, jobs: [Size], accepted: fn(Choice) -> Choice?) -> Choice {
  loop {
    before = choice.jobs.size
    for job in jobs {
      if not choice.jobs.has(job) { continue }
      var smaller = copy choice
      smaller.jobs.retain(it => it != job)
      if accepted(smaller) is some(it) { choice = it }
    }

    if choice.jobs.size == before { return choice }
  }
}

// Leaves out any lesser work that can't be paid for. It's none if a danger can't be, or if the
// shortfall's table would come to less than the sum.
fn payable_part(backlog: Backlog, take choice: Choice, sum: Int) -> Choice? {
  var plan = Plan.of(backlog, choice)
  while plan.first_unpaid() is some(charge) {
    if charge.stage == :urgent_safety { return none }
    for pick in plan.picks {
      is_unpaid = match charge.item {
        :repair(job) => pick.job == job
        :scaffold(at) => pick.scaffold == at
      }

      if is_unpaid { choice.jobs.swap_remove(pick.job) }
    }

    plan = Plan.of(backlog, choice)
  }

  if plan.shortfall() < sum { none } else { Choice { ..choice, scaffolds: plan.scaffolds_up() } }
}

fn scaffolds_for_dangers(backlog: Backlog, plan: Plan) -> Set<Size> {
  dangers = plan.picks.filter(pick => backlog.jobs[pick.job].is_urgent_safety())
  Set.of(dangers.filter_map(pick => pick.scaffold))
}

// The lesser jobs that bring gifts to the dangers' scaffolds. Of those that bring the same gifts to
// the same scaffold, this keeps the cheapest.
fn gift_bringers(backlog: Backlog, plan: Plan) -> List<Size> {
  scaffolds = scaffolds_for_dangers(backlog, plan)
  bringers = plan.picks.filter(pick => {
    job = backlog.jobs[pick.job]
    scaffold = job.gift_scaffold() else return false
    pick.scaffold == scaffold
      and scaffolds.has(scaffold)
      and not job.gifts.is_empty()
      and not job.is_urgent_safety()
  })

  bringers
    .group_by(pick => (pick.scaffold, backlog.jobs[pick.job].gifts))
    .filter_map((_, alike) => alike.min_by(pick => backlog.jobs[pick.job].due())?.job)
}

// What the plan has this job's gifts pay toward its gift scaffold.
fn brought_by(backlog: Backlog, plan: Plan, at: Size) -> Int {
  job = backlog.jobs[at]
  plan.grants.sum(grant => {
    is_brought = plan.charges[grant.charge].item is :scaffold(scaffold)
      and job.gift_scaffold() == scaffold
      and job.gifts.has(grant.pot)
    if is_brought { grant.amount } else { 0 }
  })
}
