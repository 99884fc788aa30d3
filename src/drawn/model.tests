// A model of the planner that tries every plan, in worlds small enough for that. It follows the
// rules in README.md and NOTES.md, and takes nothing from the planner but each job's worth.
import time { Date }
import /src/backlog { Backlog }
import /src/book { Book }
import /src/defect { Defect, Finding }
import /src/fund { Commitment }
import /src/offers
import /src/samples { day }

pub fn findings_of(book: Book) -> List<Finding> {
  book.defects.keys().filter(name => book.is_open(name)).map(name => job_of(book, name))
}

pub fn lesser_jobs(book: Book) -> List<Text> {
  book.defects.filter_map((name, defect) => {
    if defect.is_open() and not is_dangerous(defect.findings[0]) { some(name) } else { none }
  })
}

pub fn is_dangerous(job: Finding) -> Bool { job.priority == :urgent and job.is_safety }

// A repair under contract is free, and is done from the first hired scaffold that it lists.
pub fn job_of(book: Book, name: Str) -> Finding {
  finding = book.defects[name].findings[0]
  if not is_signed(book, name) { return finding }
  hired = finding.scaffolds.filter(it => is_hired(book, it))
  Finding {
    ..finding,
    cost: 0,
    scaffolds: if hired.is_empty() { finding.scaffolds } else { hired[..1] },
  }
}

pub fn still_due(book: Book, scaffold: Str) -> Int {
  if is_hired(book, scaffold) { return 0 }
  max(book.scaffolds[scaffold].cost - already_paid(book, scaffold), 0)
}

// In these worlds no row is overpaid, so what's promised leaves a fund as soon as it's signed.
pub fn available(book: Book, name: Str) -> Int {
  fund = book.funds[name]
  fund.receipts.sum(it => it.amount)
    - fund.commitments.sum(it => it.amount)
    - fund.payments.filter(it => it.contract is none).sum(it => it.amount)
}

// Adds up the payments that count toward a scaffold in the plan for 2026.
pub fn already_paid(book: Book, scaffold: Str) -> Int {
  payments = book.funds.values().flat_map(fund => fund.payments)
  payments
    .filter(it => it.scaffold == scaffold and it.contract is none and it.date >= day("2025-01-01"))
    .filter(it => is_open_each_day_from(book.defects[it.defect], it.date))
    .sum(it => it.amount)
}

// Goes through the days in order, with each day's findings before its closures.
fn is_open_each_day_from(defect: Defect, first: Date) -> Bool {
  dates = defect.findings.map(it => it.date) + defect.closures.map(it => it.date) + [first]
  var is_open = false
  for date in dates.sorted() {
    if defect.findings.any(it => it.date == date) { is_open = true }
    if defect.closures.any(it => it.date == date) { is_open = false }
    if date >= first and not is_open { return false }
  }

  true
}

pub fn live_rows(book: Book) -> List<Commitment> {
  rows = book.funds.values().flat_map(fund => fund.commitments)
  rows.filter(row => row.amount > 0 and not book.finished.has(row.contract))
}

// The rows that a plan counts on, which leaves out those of a repair that has outgrown them. In
// these worlds a defect's findings differ only in their dates.
pub fn paying_rows(book: Book) -> List<Commitment> {
  live = live_rows(book)
  live.filter(row => {
    if row.scaffold is not none { return true }
    rows = live.filter(it => it.scaffold is none and it.defect == row.defect)
    is_outgrown = book.defects[row.defect].findings.any(finding => {
      is_dangerous(finding)
        and rows.all(it => it.date < finding.date)
        and finding.cost > rows.sum(it => it.amount)
    })

    not is_outgrown
  })
}

pub fn is_hired(book: Book, scaffold: Str) -> Bool {
  live_rows(book).any(it => it.scaffold == scaffold)
}

pub fn is_signed(book: Book, defect: Str) -> Bool {
  paying_rows(book).any(it => it.scaffold is none and it.defect == defect)
}

// Jobs, each with the scaffold that it's done from.
pub type Work = List<(Size, Text?)>

pub fn is_up(book: Book, work: Work, scaffold: Str) -> Bool {
  work.any(done => done.1 == scaffold) or is_hired(book, scaffold)
}

// The part of the work that's urgent safety work, or is named.
pub fn part_of(backlog: Backlog, work: Work, names: [Text]) -> Work {
  work.filter(
    ((at, _)) => is_dangerous(backlog.jobs[at].finding) or names.has(backlog.jobs[at].name)
  )
}

pub fn every_plan(book: Book, jobs: [Finding]) -> List<Work> {
  every_work(jobs).filter(work => can_pay(book, jobs, work))
}

fn every_work(jobs: [Finding]) -> List<Work> {
  var plans: List<Work> = [[]]
  for at, job in jobs {
    var ways: List<Text?> = job.scaffolds.map(name => some(name))
    if ways.is_empty() { ways.push(none) }
    plans += plans.flat_map(work => ways.map(way => work + [(at, way)]))
  }

  plans
}

// Each way to give a scaffold to the dangers that the work leaves out. One that's up is always
// used.
pub fn every_wait(book: Book, jobs: [Finding], work: Work) -> List<Work> {
  var waits: List<Work> = [[]]
  for at, job in jobs {
    if not is_dangerous(job) or work.any(done => done.0 == at) { continue }
    up = job.scaffolds.filter(name => is_up(book, work, name))
    var ways: List<Text?> = (if up.is_empty() { job.scaffolds } else { up }).map(name => some(name))
    if ways.is_empty() { ways.push(none) }
    waits = waits.flat_map(wait => ways.map(way => wait + [(at, way)]))
  }

  waits
}

pub fn can_pay(book: Book, jobs: [Finding], work: Work) -> Bool { lacking(book, jobs, work) == 0 }

// The new unrestricted money that the work needs.
fn lacking(book: Book, jobs: [Finding], work: Work) -> Int {
  unpayable(book, bills_for(book, jobs, work))
}

// `payers` are the purposes whose gifts may pay it.
pub data Due { cost: Int, payers: List<Text>, is_for_danger: Bool }

pub fn bills_for(book: Book, jobs: [Finding], work: Work) -> List<Due> {
  var bills = work.map(((at, _)) => Due {
    cost: jobs[at].cost,
    payers: jobs[at].purposes,
    is_for_danger: is_dangerous(jobs[at]),
  })

  for name, _ in book.scaffolds {
    users = work.filter(((_, way)) => way == name).map(((at, _)) => jobs[at])
    if users.is_empty() { continue }
    owners = users.filter(job => job.scaffolds.min_by(way => book.scaffolds[way].cost) == name)
    bills.push(Due {
      cost: still_due(book, name),
      payers: owners.flat_map(job => job.purposes),
      is_for_danger: users.any(job => is_dangerous(job)),
    })
  }

  bills
}

// By Hall's theorem, the bills can be paid if, for each set of gifts, those that no other gift may
// pay come to no more than that set and the unrestricted money.
fn unpayable(book: Book, bills: [Due], is_for_gifts_only: Bool = false) -> Int {
  var all_gifts = List<Text>(), unrestricted = 0, most = 0
  for name, fund in book.funds {
    if fund.purpose is not none {
      all_gifts.push(name)
    } else if not is_for_gifts_only {
      unrestricted += available(book, name)
    }
  }

  for gifts in subsets_of(all_gifts) {
    due = bills.sum(bill => if bill.payers.all(it => gifts.has(it)) { bill.cost } else { 0 })
    most = max(most, due - unrestricted - gifts.sum(gift => available(book, gift)))
  }

  most
}

// What's short if the work goes ahead and the other dangers wait on these scaffolds. It's none if
// the work can't be paid for, or takes money that those dangers could use.
pub fn shortfall_of(book: Book, jobs: [Finding], work: Work, waiting: Work) -> Int? {
  // A job that waits pays nothing toward a scaffold that's up, and brings it no gift.
  unshared =
    waiting.map(((at, way)) => (at, if work.any(done => done.1 == way) { none } else { way }))
  (funded, held) = (bills_for(book, jobs, work), bills_for(book, jobs, unshared))
  if unpayable(book, funded) > 0 { return none }
  (grave, lesser) =
    (funded.filter(it => it.is_for_danger), funded.filter(it => not it.is_for_danger))
  short = unpayable(book, grave + held)
  if unpayable(book, funded + held) == short { return short }

  // Lesser work may still have the gifts that no bill that's left short could use.
  if unpayable(book, lesser, is_for_gifts_only: true) > 0 { return none }
  shortfalls = subsets_of(Set.of(held.flat_map(it => it.payers)).keys()).filter_map(barred => {
    limited =
      lesser.map(bill => Due { ..bill, payers: bill.payers.filter(it => not barred.has(it)) })
    in_full = held.filter(bill => bill.payers.any(it => not barred.has(it)))
    is_paid = unpayable(book, limited, is_for_gifts_only: true) == 0
      and unpayable(book, grave + limited + in_full) == 0
    if is_paid { some(unpayable(book, grave + limited + held)) } else { none }
  })

  shortfalls.min()
}

// The least new money that funds every danger, in a plan whose other jobs are among `others`.
pub fn least_sum(book: Book, others: [Text]) -> Int {
  jobs = findings_of(book).filter(job => is_dangerous(job)) + others.map(name => job_of(book, name))
  dangers = jobs.size - others.size
  every_work(jobs)
      .filter(work => work.count(((at, _)) => at < dangers) == dangers)
      .map(work => lacking(book, jobs, work))
      .min()
    else panic("doing every job is a plan")
}

// Each way to pick the jobs whose gifts are needed for the work's dangers, beside the sponsors.
pub fn every_helpers(
  book: Book,
  backlog: Backlog,
  work: Work,
  sponsors: [Text],
) -> List<List<Text>> {
  jobs = findings_of(book)
  lesser =
    work.filter(((at, _)) => not is_dangerous(jobs[at])).map(((at, _)) => backlog.jobs[at].name)
  enough = least_sets(lesser, names => {
    part = part_of(backlog, work, names)
    every_wait(book, jobs, part).any(waiting => shortfall_of(book, jobs, part, waiting) is not none)
  })

  helpers = enough.map(names => names.filter(name => not sponsors.has(name)))
  least_sets(lesser, names => helpers.any(it => it == names))
}

// Only the weight of each job is taken from the planner.
pub fn rating(backlog: Backlog, work: Work) -> (Int, Int, Int) {
  jobs = work.map(((at, _)) => backlog.jobs[at])
  (
    jobs.count(job => is_dangerous(job.finding)),
    jobs.count(job => job.finding.priority == :urgent),
    jobs.sum(job => offers.worth(job)),
  )
}

// Higher is better: the dangers funded, less shortfall, the urgent jobs funded, and then the worth.
pub fn rating_with(backlog: Backlog, work: Work, shortfall: Int) -> (Int, Int, Int, Int) {
  (dangers, urgent, worth) = rating(backlog, work)
  (dangers, -shortfall, urgent, worth)
}

// The best of the plans that keep back what the sum needs, if it relies on these sponsors.
pub fn best_rating(book: Book, backlog: Backlog, sponsors: [Text]) -> (Int, Int, Int, Int) {
  jobs = findings_of(book)
  rated = every_plan(book, jobs).flat_map(work => {
    every_wait(book, jobs, work)
      .filter_map(waiting => shortfall_of(book, jobs, work, waiting))
      .map(shortfall => (rating_with(backlog, work, shortfall), copy work))
  })

  sorted = rated.sorted_by(pair => pair.0)
  best = sorted.last_where(pair => leaves_enough(book, backlog, pair.1, sponsors))
    else panic("doing nothing is a plan")
  best.0
}

// The gifts could pay for the other work, and still do their part for the sum.
fn leaves_enough(book: Book, backlog: Backlog, work: Work, sponsors: [Text]) -> Bool {
  (jobs, sum) = (findings_of(book), least_sum(book, sponsors))
  dangers = jobs.count(job => is_dangerous(job))
  ways = every_work(jobs)
    .filter(way => way.size == dangers + sponsors.size and part_of(backlog, way, sponsors) == way)
  every_helpers(book, backlog, work, sponsors).any(helpers => {
    spared = part_of(backlog, work, sponsors + helpers)
    other = work.filter(it => not spared.has(it)).map(((at, way)) => {
      (at, if spared.any(it => it.1 == way) { none } else { way })
    })

    ways.any(
      way => unpayable(book, bills_for(book, jobs, way) + bills_for(book, jobs, other)) == sum
    )
  })
}

pub fn subsets_of(names: [Text]) -> List<List<Text>> {
  var sets: List<List<Text>> = [[]]
  for name in names { sets += sets.map(set => set + [name]) }
  sets
}

// The sets of these names that are enough, and have no smaller set within them that is.
pub fn least_sets(names: [Text], is_enough: fn([Text]) -> Bool) -> List<List<Text>> {
  enough = subsets_of(names).filter(set => is_enough(set))
  enough.filter(set => not enough.any(it => it.size < set.size and Set.of(set).has_all(Set.of(it))))
}
