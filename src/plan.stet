// A year's plan, and how one is costed from a choice of jobs and scaffolds.
part proofs/plan

import ./allocation { Share, allocate, allocate_with_reserve, paid_on, part_for }
import ./backlog { Backlog, Job, positions }
import ./item { Item }
import ./money { Pence }
import ./payers { Payers, is_claimed }
import ./rules

pub data Choice {
  jobs: Set<Size> = Set(),
  scaffolds: Set<Size> = Set(),  // Any that's under contract is up too.
  // These reach every urgent safety job. A shortfall is costed with them.
  fallbacks: Set<Size> = Set(),
  reserve: Reserve? = none,
  // Lesser jobs whose repairs are paid before anything else, from gifts that no shortfall could
  // use. Otherwise the funded dangers and their scaffolds would use those gifts up.
  paid_first: Set<Size> = Set(),
}

// A part of each gift that only goes to urgent safety jobs, to these jobs, and to their scaffolds.
// It limits how a choice is paid for, so a plan may spend it on those or leave it unspent.
pub data Reserve {
  amounts: List<Int>,  // For each pot.
  jobs: Set<Size>,
}

// A job that isn't funded is a shortfall. A job with no pick is put off.
pub data Pick { job: Size, scaffold: Size?, is_funded: Bool }

// Charges are paid in this order, so lesser work gets no money that a shortfall needs.
pub type Stage = paid_first | urgent_safety | shortfall | lesser

pub data Charge { item: Item<Size>, stage: Stage, cost: Pence }

// Money that a pot gives to a charge, or holds for it if it's a shortfall.
pub data Grant { charge: Size, pot: Size, amount: Int }

pub data Plan {
  picks: List<Pick>,
  charges: List<Charge>,
  grants: List<Grant>,
  unpaid: List<Int>,  // For each charge.
}

// Costs a choice, whether or not it's affordable.
pub fn Plan.of(backlog: Backlog, choice: Choice) -> Plan {
  claim rules.costs_each_job_once(backlog, result.picks, result.charges)
  claim rules.costs_each_scaffold_once(backlog, result.picks, result.charges)
  claim if backlog.is_consistent() { rules.picks_every_danger(backlog, result.picks) }
  claim every job in choice.jobs {
    any pick in result.picks { pick.job == job and pick.is_funded }
  }

  claim if backlog.is_consistent() { rules.reaches_each_job(backlog, result.picks) }
  claim if backlog.is_consistent() { rules.keeps_gifts_to_their_purpose(backlog, result) }
  claim if backlog.is_consistent() { rules.accounts_for_the_money(backlog, result) }
  claim if backlog.is_consistent() { rules.holds_money_for_dangers(backlog, result) }
  claim if every job in backlog.urgent_safety { choice.jobs.has(job) } {
    every charge in result.charges { charge.stage != :shortfall }
  }

  claim are_in_order(result.charges)

  picks = picks_for(backlog, choice)
  charges = charges_for(backlog, picks, choice.paid_first)
  payers = Payers.of(backlog, picks, charges)
  bills = payers.bills(backlog, charges)
  unrestricted = positions(backlog.pots).filter(pot => backlog.pots[pot].purpose is none)
  balances = backlog.pots.map(pot => pot.balance)
  allocation = if choice.reserve is some(reserve) {
    favored = may_use_reserve(picks, charges, reserve.jobs)
    allocate_with_reserve(bills, balances, unrestricted, reserve.amounts, favored)
  } else {
    allocate(bills, balances, unrestricted)
  }

  // A pot that could pay what's short has run out, and only on urgent safety work.
  prove if backlog.is_consistent() {
    every at, charge in charges {
      every pot in 0..backlog.pots.size {
        if charge.stage == :shortfall
            and allocation.unpaid[at] > 0
            and rules.may_pay(backlog, picks, pot, charge) {
          (unrestricted.has(pot) or is_claimed(backlog, picks, charges, pot))
            and allocation.ran_out_by(pot, at)
            and every share in allocation.shares[pot] {
              charges[share.bill].stage is :urgent_safety | :shortfall
            }
        }
      }
    }
  }

  Plan { picks, charges, grants: grants_of(allocation.shares), unpaid: allocation.unpaid }
}

// Says of each charge whether it's for urgent safety work, or for one of these jobs or its
// scaffold.
pub fn may_use_reserve(picks: [Pick], charges: [Charge], jobs: Set<Size>) -> List<Bool> {
  scaffolds = scaffolds_used(picks.filter(pick => jobs.has(pick.job)))
  charges.map(
    charge => charge.stage is :urgent_safety | :shortfall or match charge.item {
      :scaffold(scaffold) => scaffolds.has(scaffold)
      :repair(job) => jobs.has(job)
    }
  )
}

fn grants_of(shares: [List<Share>]) -> List<Grant> {
  claim every grant in result {
    grant.pot < shares.size and any share in shares[grant.pot] { share.bill == grant.charge }
  }

  claim every grant in result { grant.amount > 0 }
  spec none_is_negative = every its_shares in shares {
    every share in its_shares { share.amount >= 0 }
  }

  claim if none_is_negative {
    (every pot, its_shares in shares {
      rules.given_by(result, pot) == its_shares.sum(it => it.amount)
    }) and every charge: Size { rules.given_to(result, charge) == paid_on(shares, charge) }
  }

  var grants = List<Grant>()
  for pot, its_shares in shares {
    invariant if none_is_negative {
      every it: Size {
        rules.given_to(grants, it) == paid_on(shares[..pot], it)
          and rules.given_by(grants, it)
            == if it < pot { shares[it].sum(share => share.amount) } else { 0 }
      }
    }

    spec before = grants
    for at, share in its_shares {
      invariant if none_is_negative {
        every it: Size {
          rules.given_to(grants, it) == rules.given_to(before, it) + part_for(its_shares[..at], it)
            and rules.given_by(grants, it)
              == rules.given_by(before, it)
                + if it == pot { its_shares[..at].sum(done => done.amount) } else { 0 }
        }
      }

      if share.amount > 0 {
        grants.push(Grant { charge: share.bill, pot, amount: share.amount })
      }
    }
  }

  grants
}

pub fn Plan.is_affordable(self) -> Bool { @shortfall() == @unpaid.sum() }

// Returns the first charge of the funded work that isn't paid in full.
pub fn Plan.first_unpaid(self) -> Charge? {
  for at, charge in @charges {
    if charge.stage != :shortfall and @unpaid[at] > 0 { return charge }
  }

  none
}

// Whether the money pays for a plan's funded work.
pub type Verdict =
  | affordable
  // Only these lesser repairs are unpaid, and the money that's held would cover them. Paying them
  // first may make the plan affordable.
  | crowds_out(jobs: List<Size>)
  | too_dear

pub fn Plan.verdict(self) -> Verdict {
  lacking = @unpaid.sum() - @shortfall()
  if lacking == 0 { return :affordable }
  if lacking > @held_for_rows() { return :too_dear }
  var jobs = List<Size>()
  for at, charge in @charges {
    if @unpaid[at] == 0 or charge.stage == :shortfall { continue }
    (:lesser, :repair(job)) = (charge.stage, charge.item) else return :too_dear
    jobs.push(job)
  }

  :crowds_out(jobs)
}

// What this plan leaves unpaid of the urgent safety work. Planning again may take less than that.
pub fn Plan.shortfall(self) -> Int {
  claim if every charge in @charges { charge.stage != :shortfall } { result == 0 }

  var total = 0
  for at, charge in @charges {
    if charge.stage == :shortfall { total += @unpaid[at] }
  }

  total
}

// The money that's granted to the shortfall's rows. A Hold has the rest of what's shown as Held.
pub fn Plan.held_for_rows(self) -> Int {
  @grants.sum(grant => if @charges[grant.charge].stage == :shortfall { grant.amount } else { 0 })
}

pub fn Plan.funded_jobs(self) -> List<Size> {
  @picks.filter(pick => pick.is_funded).map(pick => pick.job)
}

pub fn Plan.paid_first(self) -> Set<Size> {
  Set.of(@charges.filter_map(charge => {
    if charge.stage == :paid_first and charge.item is :repair(job) { job } else { none }
  }))
}

// The scaffolds that the funded jobs use.
pub fn Plan.scaffolds_up(self) -> Set<Size> { scaffolds_used(@picks) }

pub fn scaffolds_used(picks: [Pick]) -> Set<Size> {
  claim every scaffold: Size { result.has(scaffold) == rules.is_up(picks, scaffold) }

  Set.of(picks.filter_map(pick => if pick.is_funded { pick.scaffold } else { none }))
}

fn picks_for(backlog: Backlog, choice: Choice) -> List<Pick> {
  claim are_funded_first(result)
  claim every job in choice.jobs {
    any pick in result { pick.job == job }
  }

  claim every pick in result {
    pick.is_funded == choice.jobs.has(pick.job)
      and (pick.is_funded or backlog.urgent_safety.has(pick.job))
  }

  claim if backlog.is_consistent() { rules.picks_every_danger(backlog, result) }
  claim if backlog.is_consistent() { rules.reaches_each_job(backlog, result) }

  var picks = List<Pick>()
  for job in choice.jobs {
    invariant every pick in picks { pick.is_funded and rules.is_reached(backlog, pick) }
    invariant every it: Size {
      picks.count(pick => pick.job == it) == Int(choice.jobs.has(it) and not _rest.has(it))
    }

    picks.push(Pick {
      job,
      scaffold: cheapest_way(backlog.jobs[job], choice.scaffolds),
      is_funded: true,
    })
  }

  up = scaffolds_used(picks)
  for at, job in backlog.urgent_safety {
    invariant every pick in picks {
      rules.is_reached(backlog, pick) and (pick.is_funded or backlog.urgent_safety.has(pick.job))
    }

    invariant every it: Size {
      picks.count(pick => pick.job == it)
        == if choice.jobs.has(it) { 1 } else { backlog.urgent_safety[..at].count_of(it) }
    }

    if choice.jobs.has(job) { continue }
    waiting = backlog.jobs[job]
    scaffold = cheapest_way(waiting, if waiting.is_reached_by(up) { up } else { choice.fallbacks })
    picks.push(Pick { job, scaffold, is_funded: false })
  }

  picks
}

// Returns none for a job that's done from the ground.
fn cheapest_way(job: Job, scaffolds: Set<Size>) -> Size? {
  if job.ways_up.is_empty() { return none }
  job.ways_up.first_where(way => scaffolds.has(way) or job.standing == way)
    else panic("a choice reaches its jobs")
}

fn charges_for(backlog: Backlog, picks: [Pick], paid_first: Set<Size>) -> List<Charge> {
  proved require are_funded_first(picks)
  claim rules.costs_each_scaffold_once(backlog, picks, result)
  claim rules.costs_each_job_once(backlog, picks, result)

  // They're in order of stage, and the two in the middle are for urgent safety jobs.
  claim are_in_order(result)
  claim if every pick in picks { pick.is_funded or rules.is_danger(backlog, pick.job) } {
    every charge in result {
      charge.stage is :paid_first | :lesser or rules.is_for_danger(backlog, picks, charge.item)
    }
  }

  var charges = picks.map(pick => {
    job = backlog.jobs[pick.job]
    stage = stage_of(job, pick)
    is_first = stage == :lesser and paid_first.has(pick.job)
    Charge {
      item: :repair(pick.job),
      stage: if is_first { :paid_first } else { stage },
      cost: job.due(),
    }
  })

  spec repairs = charges
  stages = scaffold_stages(backlog, picks)
  for scaffold, stage in stages {
    invariant every at: Size {
      charges.count(it => it.item == :repair(at)) == picks.count(it => it.job == at)
    }

    invariant every at: Size {
      charges.count(it => it.item == :scaffold(at)) == Int(stages.has(at) and not _rest.has(at))
    }

    invariant every charge in charges {
      match charge.item {
        :repair(_) => repairs.has(charge)
        :scaffold(at) => stages.get(at) == charge.stage
          and backlog.scaffolds.get(at) is some(it)
          and charge.cost == it.due()
      }
    }

    charges.push(Charge {
      item: :scaffold(scaffold),
      stage,
      cost: backlog.scaffolds[scaffold].due(),
    })
  }

  charges.sort_by(charge => (Int(charge.stage), charge.item is :repair(_)))
  charges
}

// Returns the stage of each scaffold that's used.
fn scaffold_stages(backlog: Backlog, picks: [Pick]) -> Map<Size, Stage> {
  proved require are_funded_first(picks)
  claim every scaffold: Size { result.has(scaffold) == rules.is_used(picks, scaffold) }
  claim every scaffold, stage in result { (stage != :shortfall) == rules.is_up(picks, scaffold) }
  claim every scaffold, stage in result {
    any pick in picks {
      pick.scaffold == scaffold
        and backlog.jobs.get(pick.job) is some(job)
        and stage == stage_of(job, pick)
    }
  }

  var stages = Map<Size, Stage>()
  for pick in picks {
    // The funded picks come first, so a scaffold is a shortfall only if none of them uses it.
    stage = stage_of(backlog.jobs[pick.job], pick)
    if pick.scaffold is some(scaffold) and (stage == :urgent_safety or not stages.has(scaffold)) {
      stages[scaffold] = stage
    }
  }

  stages
}

fn stage_of(job: Job, pick: Pick) -> Stage {
  if not pick.is_funded {
    :shortfall
  } else if job.is_urgent_safety() {
    :urgent_safety
  } else {
    :lesser
  }
}
