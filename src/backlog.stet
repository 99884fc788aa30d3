// What there is to plan in one year: the open defects at that year's prices, and the money.
// Jobs, scaffolds and pots refer to each other by their positions in the Backlog's lists.
import time { Year }
import ./book { Book }
import ./defect { Defect, Finding }
import ./fund { still_owed }
import ./money { Pence }
import ./refusal { Refusal }
import ./trend { Trend, trend_of }

pub data Job {
  name: Text,
  finding: Finding,
  cost: Pence,      // The full price, even if it's under contract.
  contract: Text?,  // The live contract that covers the repair, unless it has been outgrown.
  trend: Trend,
  times_put_off: Size,
  // The scaffolds that it may be done from, cheapest first by their full prices. That's all that
  // reach it, unless its repair and one of those are both under contract. Then it's only that one.
  ways_up: List<Size>,
  standing: Size?,           // The first of those that's under a live contract, and so always up.
  cheapest_scaffold: Size?,  // The one that it would need alone, whatever is under contract.
  // That scaffold's cost, divided among all the jobs that need it. This is only for ranking.
  access_share: Int = 0,
  gifts: List<Size>,  // The restricted pots that may pay for it.
}

// What a plan that does this job has to pay for the repair.
pub fn Job.due(self) -> Pence {
  if @contract is none { @cost } else { 0 }
}

pub data Access {
  name: Text,
  description: Text,
  cost: Pence,  // The full price, whatever has been paid.
  paid: Int,  // The sum of the payments that count toward it, which may be more than its price.
  contract: Text? = none,  // The live contract that covers it.
}

// What a plan that uses this scaffold has to pay for it.
pub fn Access.due(self) -> Pence {
  if @contract is none { max(@cost - @paid, 0) } else { 0 }
}

pub data Pot {
  name: Text,
  purpose: Text?,
  balance: Int,  // What a plan may use, which leaves out what's owed on contracts.
  owed: Int = 0,
}

pub data Backlog {
  year: Year,
  jobs: List<Job>,
  scaffolds: List<Access>,
  pots: List<Pot>,
  urgent_safety: List<Size>,
  // These are put off on request. They aren't among `jobs`, so no plan can choose them.
  left_out: List<Job> = [],
}

pub fn Backlog.of(book: Book, year: Year) -> Backlog {
  // Every open defect is up for planning, however long ago it was last seen.
  claim if succeeds {
    every name, defect in book.defects {
      if defect.is_open() {
        result.jobs.any(job => job.name == name and job.finding == defect.latest())
      }
    }
  }

  // Nothing else is, and none is there twice.
  claim if succeeds {
    result.jobs.map(job => job.name) == book.defects.keys().filter(name => book.is_open(name))
  }

  claim if succeeds {
    every job in result.jobs {
      book.defects.get(job.name) is some(defect) and job.stands_for(defect, year)
    }
  }

  // No contract hides a danger that has outgrown it, and no other is overlooked.
  claim if succeeds {
    every job in result.jobs { book.is_paying_for(job.name, job.contract) }
  }

  claim if succeeds {
    result.year == year and result.has_scaffolds_of(book) and result.has_money_of(book)
  }

  claim if succeeds { result.is_consistent() and result.left_out.is_empty() }

  scaffolds = book.scaffolds.map((name, it) => Access {
    name,
    description: it.description,
    cost: it.cost,
    paid: book.paid_toward(name, year),
    contract: book.contract_for(:scaffold(name)),
  })

  pots = book.funds.map((name, it) => Pot {
    name,
    purpose: it.purpose,
    balance: it.balance() - it.owed(),
    owed: it.owed(),
  })

  var jobs = List<Job>()
  for name, defect in book.defects {
    invariant every job in jobs {
      job.has_its_ways(scaffolds) and are_gifts(job.gifts, job.finding, pots)
    }

    invariant every job in jobs { book.is_paying_for(job.name, job.contract) }

    invariant every job in jobs {
      book.defects.get(job.name) is some(it) and job.stands_for(it, year)
    }

    if defect.is_open() { jobs.push(Job.of(book, name, defect, year, scaffolds, pots)) }
  }

  share_access(edit jobs, scaffolds)
  urgent_safety = urgent_safety_among(jobs)
  Backlog { year, jobs, scaffolds, pots, urgent_safety }
}

fn Job.of(
  book: Book,
  name: Str,
  defect: Defect,
  year: Year,
  scaffolds: [Access],
  pots: [Pot],
) -> Job {
  proved require every it in scaffolds { book.scaffolds.get(it.name)?.cost == it.cost }
  claim if succeeds { result.name == name and result.stands_for(defect, year) }
  claim if succeeds {
    result.has_its_ways(scaffolds) and are_gifts(result.gifts, result.finding, pots)
  }

  claim if succeeds { book.is_paying_for(name, result.contract) }

  finding = defect.latest()
  trend = trend_of(defect)
  contract = book.contract_paying_for(name)
  reaching = ways_up_for(finding, book, scaffolds)
  ways_up: List<Size> = if contract is not none
      and first_under_contract(reaching, finding, scaffolds) is some(way) {
    [way]
  } else {
    reaching
  }

  Job {
    name,
    finding,
    cost: cost_in(year, name, finding, trend),
    contract,
    trend,
    times_put_off: defect.times_put_off_before(year),
    standing: ways_up.first_where(way => scaffolds[way].contract is not none),
    cheapest_scaffold: reaching.first(),
    ways_up,
    gifts: gifts_for(finding, pots),
  }
}

// It's priced at the latest estimate, plus the yearly rise for each year since.
spec fn Job.stands_for(self, defect: Defect, year: Int) -> Bool {
  @finding == defect.latest()
    and @trend == trend_of(defect)
    and @cost == @finding.cost + @trend.yearly * (year - @finding.date.year)
    and @times_put_off == defect.times_put_off_before(year)
}

spec fn Backlog.has_scaffolds_of(self, book: Book) -> Bool {
  @scaffolds.map(it => it.name) == book.scaffolds.keys() and every it in @scaffolds {
    book.scaffolds.get(it.name) is some(listed)
      and it.cost == listed.cost
      and it.paid == book.already_paid(it.name, @year)
      and book.is_contract_for(:scaffold(it.name), it.contract)
  }
}

spec fn Backlog.has_money_of(self, book: Book) -> Bool {
  @pots.map(it => it.name) == book.funds.keys() and every pot in @pots {
    book.funds.get(pot.name) is some(fund)
      and pot.purpose == fund.purpose
      and pot.owed == still_owed(fund.commitments, fund.payments)
      and pot.balance + pot.owed
        == fund.receipts.sum(it => it.amount) - fund.payments.sum(it => it.amount)
  }
}

// The positions that it keeps agree with the findings, which is what Plan.of relies on.
pub spec fn Backlog.is_consistent(self) -> Bool {
  (every job in @jobs { job.has_its_ways(@scaffolds) })
    and (every job in @jobs { are_gifts(job.gifts, job.finding, @pots) })
    and are_dangers(@urgent_safety, @jobs)
    and every pot in @pots { pot.balance >= 0 }
}

// A repair under contract has just the first scaffold under contract that its finding lists, if
// there is one. Any other job has them all.
pub spec fn Job.has_its_ways(self, scaffolds: [Access]) -> Bool {
  if @contract is not none and @standing is some(way) {
    @ways_up == [way] and is_first_under_contract(way, @finding, scaffolds)
  } else {
    are_ways_up(@ways_up, @finding, scaffolds) and match @standing {
      some(way) => @ways_up.has(way) and scaffolds[way].contract is not none
      none => every way in @ways_up { scaffolds[way].contract is none }
    }
  }
}

pub spec fn is_first_under_contract(way: Size, finding: Finding, scaffolds: [Access]) -> Bool {
  scaffolds.get(way) is some(chosen)
    and chosen.contract is not none
    and any at, name in finding.scaffolds {
      name == chosen.name and every earlier in finding.scaffolds[..at] {
        any it in scaffolds { it.name == earlier and it.contract is none }
      }
    }
}

// They're the scaffolds that the finding lists, and none is cheaper than the first.
pub spec fn are_ways_up(ways: [Size], finding: Finding, scaffolds: [Access]) -> Bool {
  (every way in ways {
    way < scaffolds.size and finding.scaffolds.has(scaffolds[way].name)
  })
    and (every name in finding.scaffolds {
      any way in ways { scaffolds[way].name == name }
    })
    and every way in ways { scaffolds[ways[0]].cost <= scaffolds[way].cost }
}

// They're just the pots that were given for one of the finding's purposes.
pub spec fn are_gifts(gifts: [Size], finding: Finding, pots: [Pot]) -> Bool {
  (every gift in gifts { gift < pots.size }) and every at, pot in pots {
    gifts.has(at) == (pot.purpose is some(purpose) and finding.purposes.has(purpose))
  }
}

// They're just the urgent safety jobs, each once.
pub spec fn are_dangers(dangers: [Size], jobs: [Job]) -> Bool {
  (every at in dangers { at < jobs.size }) and every at, job in jobs {
    dangers.count_of(at) == if job.finding.is_danger() { 1 } else { 0 }
  }
}

// Sets the named jobs aside. Every job keeps the price and worth that it has in the whole backlog.
pub fn Backlog.without(take self, names: Set<Text>) -> Backlog {
  // Just the named jobs move, each as it was, and the money and the scaffolds stay the same.
  claim if succeeds {
    result.jobs == (old @jobs).filter(job => not names.has(job.name))
      and result.left_out == old @left_out + (old @jobs).filter(job => names.has(job.name))
      and result.year == old @year
      and result.scaffolds == old @scaffolds
      and result.pots == old @pots
  }

  // Every name is a job's, and no request keeps a danger or a contract's repair from the planner.
  claim if succeeds {
    every name in names {
      any job in result.left_out { job.name == name }
    }
  }

  claim if succeeds {
    every job in old @jobs {
      if job.finding.is_danger() or job.contract is not none { result.jobs.has(job) }
    }
  }

  // No other request is refused.
  claim if fails {
    any name in names {
      (every job in old @jobs { job.name != name }) or any job in old @jobs {
        job.name == name and (job.finding.is_danger() or job.contract is not none)
      }
    }
  }

  claim if succeeds and (old self).is_consistent() { result.is_consistent() }

  if names.is_empty() { return self }
  named = @jobs.filter(job => names.has(job.name))
  known = Set.of(named.map(job => job.name))
  for name in names {
    if not known.has(name) { fail Refusal.no_open_defect(name) }
  }

  for job in named {
    if job.contract is some(contract) { fail Refusal.cant_leave_out_contract(job.name, contract) }
  }

  if named.first_where(job => job.is_urgent_safety()) is some(danger) {
    fail Refusal.cant_leave_out_danger(danger.name)
  }

  @left_out.append(named)
  @jobs.retain(job => not names.has(job.name))
  @urgent_safety = urgent_safety_among(@jobs)
  self
}

// The same backlog, as if there were no unrestricted funds.
pub fn Backlog.gifts_only(self) -> Backlog {
  pots = @pots.filter(pot => pot.purpose is not none)
  jobs = @jobs.map(job => Job { ..job, gifts: gifts_for(job.finding, pots) })
  Backlog { year: @year, jobs, scaffolds: @scaffolds, pots, urgent_safety: @urgent_safety }
}

// The two differ in nothing but their unrestricted funds.
pub spec fn Backlog.has_same_work_and_gifts(self, other: Backlog) -> Bool {
  @year == other.year
    and @jobs == other.jobs
    and @scaffolds == other.scaffolds
    and @urgent_safety == other.urgent_safety
    and @pots.filter(pot => pot.purpose is not none)
      == other.pots.filter(pot => pot.purpose is not none)
}

// The repairs under contract that need no new scaffold. Every plan funds these.
pub fn Backlog.settled_jobs(self) -> List<Size> {
  positions(@jobs).filter(at => @jobs[at].contract is not none and @jobs[at].is_always_in_reach())
}

pub fn Backlog.unrestricted_money(self) -> Int {
  @pots.sum(pot => if pot.purpose is none { pot.balance } else { 0 })
}

fn share_access(edit jobs: List<Job>, scaffolds: [Access]) {
  claim jobs.size == (old jobs).size and every at, job in jobs {
    job == Job { ..(old jobs)[at], access_share: job.access_share }
  }

  var sharers = Map<Size, Int>()
  for job in jobs {
    if job.cheapest_scaffold is some(at) { sharers.increment(at) }
  }

  for edit job in jobs {
    if job.cheapest_scaffold is some(at) { job.access_share = scaffolds[at].cost / sharers[at] }
  }
}

fn cost_in(year: Year, name: Str, finding: Finding, trend: Trend) -> Pence {
  // A repair is never planned at less than the surveyor's estimate.
  claim if succeeds { result >= finding.cost }

  if year < finding.date.year { fail Refusal.year_is_past(name, finding.date) }
  Pence.of(finding.cost + trend.yearly * (year - finding.date.year))
    else fail Refusal.too_costly(name, year)
}

fn ways_up_for(finding: Finding, book: Book, scaffolds: [Access]) -> List<Size> {
  proved require every it in scaffolds { book.scaffolds.get(it.name)?.cost == it.cost }
  claim are_ways_up(result, finding, scaffolds)

  book.ways_up(finding).map(way => position_of(way, scaffolds))
}

// Goes by the order in which the finding lists its scaffolds.
fn first_under_contract(ways: [Size], finding: Finding, scaffolds: [Access]) -> Size? {
  proved require are_ways_up(ways, finding, scaffolds)
  claim match result {
    some(way) => is_first_under_contract(way, finding, scaffolds)
    none => every way in ways { scaffolds[way].contract is none }
  }

  hired = ways.filter(way => scaffolds[way].contract is not none)
  for name in finding.scaffolds {
    if hired.first_where(way => scaffolds[way].name == name) is some(way) { return way }
  }

  none
}

fn position_of(name: Str, scaffolds: [Access]) -> Size {
  scaffolds.find_where(it => it.name == name) else panic("a finding's scaffolds are in the book")
}

fn gifts_for(finding: Finding, pots: [Pot]) -> List<Size> {
  claim are_gifts(result, finding, pots)

  positions(pots).filter(at => pots[at].purpose is some(purpose) and finding.purposes.has(purpose))
}

fn urgent_safety_among(jobs: [Job]) -> List<Size> {
  claim are_dangers(result, jobs)

  positions(jobs).filter(at => jobs[at].is_urgent_safety())
}

pub fn positions<T>(items: [T]) -> List<Size> { List.filled_by(items.size, at => at) }

pub fn Job.is_urgent_safety(self) -> Bool { @finding.is_urgent_safety() }

// The one scaffold that this job's gifts may pay for, which is the cheapest that it may be done
// from. That's its `cheapest_scaffold`, unless contracts tie the repair to another.
pub fn Job.gift_scaffold(self) -> Size? { @ways_up.first() }

pub fn Job.is_reached_by(self, scaffolds: Set<Size>) -> Bool {
  @is_always_in_reach() or @ways_up.any(way => scaffolds.has(way))
}

// It needs no scaffold, or has one that's under contract.
pub fn Job.is_always_in_reach(self) -> Bool { @ways_up.is_empty() or @standing is not none }
