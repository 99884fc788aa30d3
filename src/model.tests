// Compares the planner with a model that tries every plan, in worlds small enough for that. The
// model follows the rules in NOTES.md, and calls nothing of the planner's.
import random
import time { Date }
import ./appeal { Appeal }
import ./backlog { Backlog, positions }
import ./book { Book, Scaffold }
import ./defect { Closure, Defect, Finding, Priority }
import ./fund { Commitment, Payment, Receipt }
import ./money { parse, pounds }
import ./offers
import ./plan { Plan }
import ./planner { Proposal, propose }
import ./report
import ./samples { day, found }

// What has happened since the survey. A world with contracts has the other events too.
pub type Past = nothing | events | contracts

// What a kind of world has. Each limit is in pounds, and is one more than can be drawn.
data Shape {
  scaffolds: List<Text>,
  scaffold_limit: Int,
  jobs: List<Text>,
  general_limit: Int,
  gifts: List<Text>,  // Each is named for its purpose.
  gift_limit: Int,
  events: Size,
}

// The tests' thresholds depend on which world each seed draws, so take care over the order of
// draws.
fn drawn_world(
  seed: u64,
  shape: Shape,
  past: Past,
  draw_finding: fn(edit random.Rng) -> Finding,
) -> Book {
  var rng = random.new(seed), book = Book.new()
  for name in shape.scaffolds {
    cost = rng.below(shape.scaffold_limit) * 100
    _ = book.add_scaffold(name, Scaffold { description: name, cost }, false)
  }

  for name in shape.jobs { _ = book.add_finding(name, draw_finding(edit rng), false) }
  give(edit book, "general", none, rng.below(shape.general_limit) * 100)
  for gift in shape.gifts {
    give(edit book, gift, gift, rng.below(shape.gift_limit) * 100)
  }

  if past != :nothing {
    for at in 0..shape.events { add_event(edit book, edit rng, "event {at}") }
  }

  if past == :contracts { add_contracts(edit book, edit rng) }
  book
}

// Prices are in whole pounds from a short range, so that ties and exact fits are common.
fn small_world(seed: u64, past: Past) -> Book {
  shape = Shape {
    scaffolds: ["a", "b", "c"],
    scaffold_limit: 30,
    jobs: List.filled_by(6, at => "job {at}"),
    general_limit: 60,
    gifts: ["glass", "roof"],
    gift_limit: 30,
    events: 30,
  }

  drawn_world(seed, shape, past, (edit rng) => Finding {
    ..found("2026-05-01", rng.below(15) * 100),
    priority: Priority.all[rng.below(3)],
    is_safety: rng.below(3) > 0,
    scaffolds: shape.scaffolds.filter(_ => rng.below(5) < 2),
    purposes: shape.gifts.filter(_ => rng.below(3) == 0),
  })
}

// Scaffolds are dear and unrestricted money is scarce, so there's usually a shortfall, and other
// jobs' gifts can often lower it.
fn needy_world(seed: u64, defects: Size, scaffold_count: Size, past: Past) -> Book {
  shape = Shape {
    scaffolds: List.filled_by(scaffold_count, at => "s{at}"),
    scaffold_limit: 40,
    jobs: List.filled_by(defects, at => "job {at}").reversed(),
    general_limit: 4 * defects,
    gifts: ["glass", "roof", "bells"],
    gift_limit: 6 * defects,
    events: 10,
  }

  drawn_world(seed, shape, past, (edit rng) => {
    is_danger = rng.below(5) < 2
    Finding {
      ..found("2026-05-01", rng.below(10) * 100),
      priority: if is_danger { :urgent } else { Priority.all[rng.below(3)] },
      is_safety: is_danger,
      scaffolds: rng.sample(shape.scaffolds, [0, 1, 1, 1, 2, 2, 3][rng.below(7)]),
      purposes: shape.gifts.filter(_ => rng.below(if is_danger { 8 } else { 2 }) == 0),
    }
  })
}

// There are few, so that events often share a day. They lie on both sides of each limit for 2026.
const days: List<Text> = [
  "2024-12-31", "2025-01-01", "2025-01-02", "2026-05-01", "2026-05-02", "2027-01-01",
]

type Event = found_again | redated | closed | reopened | repaired | scaffold_paid

// Events come in any order of date. One that the book refuses is left out, as it is for a user.
fn add_event(edit book: Book, edit rng: random.Rng, reference: Str) {
  (name, date) = ("job {rng.below(6)}", day(days[rng.below(days.size)]))
  fund = book.funds.keys()[rng.below(3)]
  finding = Finding { ..book.defects[name].findings[0], date: min(date, day("2026-12-31")) }
  payment = Payment { reference, date, defect: name, scaffold: none, amount: rng.below(20) * 100 }
  scaffold = book.scaffolds.keys()[rng.below(3)]
  event = if rng.below(3) == 0 { Event.scaffold_paid } else { Event.all[rng.below(Event.all.size)] }
  var changed = copy book
  {
    match event {
      :found_again => _ = changed.add_finding(name, Finding { ..finding, survey: reference }, false)
      :redated =>
        _ = changed.add_finding(name, Finding { ..finding, date: day("2026-05-02") }, true)
      :closed => changed.close(name, Closure { date, cause: :by_hand("Gone") })
      :reopened => changed.reopen(name)
      :repaired => raise_and_pay(edit changed, fund, payment)
      :scaffold_paid => raise_and_pay(edit changed, fund, Payment { ..payment, scaffold })
    }
  } catch _ {
    return
  }

  book = changed
}

// Each row brings its own money, and is paid in part. A refused one is left out. Every other row is
// early enough for a later finding to outgrow it.
fn add_contracts(edit book: Book, edit rng: random.Rng) {
  for at in 0..=rng.below(book.defects.size) {
    date = day(if at % 2 == 0 { "2026-05-01" } else { "2026-12-31" })
    (contract, defect) = ("c{rng.below(4)}", "job {rng.below(book.defects.size)}")
    (reference, amount) = ("stage {at}", 200 + rng.below(20) * 100)
    scaffold: Text? = if rng.below(3) == 0 {
      book.scaffolds.keys()[rng.below(book.scaffolds.size)]
    } else {
      none
    }

    fund = if rng.below(3) == 0 { book.funds.keys()[rng.below(3)] } else { "general" }
    var changed = copy book
    {
      receipt = Receipt { reference, date, amount }
      _ = changed.add_receipt(fund, book.funds[fund].purpose, receipt, false)
      row = Commitment { contract, date, defect, scaffold, amount }
      if changed.add_commitment(fund, row, false) != :added { continue }
      stage = Payment { reference, date, defect, scaffold, amount: 100, contract }
      _ = changed.add_payment(fund, stage, false)
      if rng.below(8) == 0 { _ = changed.finish(contract, day("2026-12-31")) }
    } catch _ {
      continue
    }

    book = changed
  }
}

// Leaves the fund's balance as it was.
fn raise_and_pay(edit book: Book, fund: Str, payment: Payment) {
  receipt = Receipt { reference: payment.reference, date: payment.date, amount: payment.amount }
  _ = book.add_receipt(fund, book.funds[fund].purpose, receipt, false)
  _ = book.add_payment(fund, payment, false)
}

fn give(edit book: Book, fund: Str, purpose: Text?, amount: Int) {
  receipt = Receipt { reference: "gift", date: day("2026-01-01"), amount }
  _ = book.add_receipt(fund, purpose, receipt, false)
}

// Goes through the days in order, with each day's findings before its closures.
fn is_open_each_day_from(defect: Defect, first: Date) -> Bool {
  dates = defect.findings.map(it => it.date) + defect.closures.map(it => it.date) + [first]
  var is_open = false
  for date in dates.sorted() {
    if defect.findings.any(it => it.date == date) { is_open = true }
    if defect.closures.any(it => it.date == date) { is_open = false }
    if date >= first and not is_open { return false }
  }

  true
}

// Adds up the payments that count toward a scaffold in the plan for 2026.
fn already_paid(book: Book, scaffold: Str) -> Int {
  payments = book.funds.values().flat_map(fund => fund.payments)
  payments
    .filter(it => it.scaffold == scaffold and it.contract is none and it.date >= day("2025-01-01"))
    .filter(it => is_open_each_day_from(book.defects[it.defect], it.date))
    .sum(it => it.amount)
}

fn live_rows(book: Book) -> List<Commitment> {
  rows = book.funds.values().flat_map(fund => fund.commitments)
  rows.filter(row => row.amount > 0 and not book.finished.has(row.contract))
}

// The rows that a plan counts on, which leaves out those of a repair that has outgrown them. In
// these worlds a defect's findings differ only in their dates.
fn paying_rows(book: Book) -> List<Commitment> {
  live = live_rows(book)
  live.filter(row => {
    if row.scaffold is not none { return true }
    rows = live.filter(it => it.scaffold is none and it.defect == row.defect)
    is_outgrown = book.defects[row.defect].findings.any(finding => {
      is_dangerous(finding)
        and rows.all(it => it.date < finding.date)
        and finding.cost > rows.sum(it => it.amount)
    })

    not is_outgrown
  })
}

fn is_hired(book: Book, scaffold: Str) -> Bool {
  live_rows(book).any(it => it.scaffold == scaffold)
}

fn is_signed(book: Book, defect: Str) -> Bool {
  paying_rows(book).any(it => it.scaffold is none and it.defect == defect)
}

// In these worlds no row is overpaid, so what's promised leaves a fund as soon as it's signed.
fn available(book: Book, name: Str) -> Int {
  fund = book.funds[name]
  fund.receipts.sum(it => it.amount)
    - fund.commitments.sum(it => it.amount)
    - fund.payments.filter(it => it.contract is none).sum(it => it.amount)
}

// A repair under contract is free, and is done from the first hired scaffold that it lists.
fn job_of(book: Book, name: Str) -> Finding {
  finding = book.defects[name].findings[0]
  if not is_signed(book, name) { return finding }
  hired = finding.scaffolds.filter(it => is_hired(book, it))
  Finding {
    ..finding,
    cost: 0,
    scaffolds: if hired.is_empty() { finding.scaffolds } else { hired[..1] },
  }
}

fn still_due(book: Book, scaffold: Str) -> Int {
  if is_hired(book, scaffold) { return 0 }
  max(book.scaffolds[scaffold].cost - already_paid(book, scaffold), 0)
}

// Jobs, each with the scaffold that it's done from.
type Work = List<(Size, Text?)>

fn is_up(book: Book, work: Work, scaffold: Str) -> Bool {
  work.any(done => done.1 == scaffold) or is_hired(book, scaffold)
}

fn every_plan(book: Book, jobs: [Finding]) -> List<Work> {
  every_work(jobs).filter(work => can_pay(book, jobs, work))
}

fn every_work(jobs: [Finding]) -> List<Work> {
  var plans: List<Work> = [[]]
  for at, job in jobs {
    var ways: List<Text?> = job.scaffolds.map(name => some(name))
    if ways.is_empty() { ways.push(none) }
    plans += plans.flat_map(work => ways.map(way => work + [(at, way)]))
  }

  plans
}

fn can_pay(book: Book, jobs: [Finding], work: Work) -> Bool { lacking(book, jobs, work) == 0 }

// The new unrestricted money that the work needs.
fn lacking(book: Book, jobs: [Finding], work: Work) -> Int {
  unpayable(book, bills_for(book, jobs, work))
}

// `payers` are the purposes whose gifts may pay it.
data Due { cost: Int, payers: List<Text>, is_for_danger: Bool }

fn bills_for(book: Book, jobs: [Finding], work: Work) -> List<Due> {
  var bills = work.map(((at, _)) => Due {
    cost: jobs[at].cost,
    payers: jobs[at].purposes,
    is_for_danger: is_dangerous(jobs[at]),
  })

  for name, _ in book.scaffolds {
    users = work.filter(((_, way)) => way == name).map(((at, _)) => jobs[at])
    if users.is_empty() { continue }
    owners = users.filter(job => job.scaffolds.min_by(way => book.scaffolds[way].cost) == name)
    bills.push(Due {
      cost: still_due(book, name),
      payers: owners.flat_map(job => job.purposes),
      is_for_danger: users.any(job => is_dangerous(job)),
    })
  }

  bills
}

fn subsets_of(names: [Text]) -> List<List<Text>> {
  var sets: List<List<Text>> = [[]]
  for name in names { sets += sets.map(set => set + [name]) }
  sets
}

// By Hall's theorem, the bills can be paid if, for each set of gifts, those that no other gift may
// pay come to no more than that set and the unrestricted money.
fn unpayable(book: Book, bills: [Due], is_for_gifts_only: Bool = false) -> Int {
  var all_gifts = List<Text>(), unrestricted = 0, most = 0
  for name, fund in book.funds {
    if fund.purpose is not none {
      all_gifts.push(name)
    } else if not is_for_gifts_only {
      unrestricted += available(book, name)
    }
  }

  for gifts in subsets_of(all_gifts) {
    due = bills.sum(bill => if bill.payers.all(it => gifts.has(it)) { bill.cost } else { 0 })
    most = max(most, due - unrestricted - gifts.sum(gift => available(book, gift)))
  }

  most
}

// The least new money that funds every danger, in a plan whose other jobs are among `others`.
fn least_sum(book: Book, others: [Text]) -> Int {
  jobs = findings_of(book).filter(job => is_dangerous(job)) + others.map(name => job_of(book, name))
  dangers = jobs.size - others.size
  every_work(jobs)
      .filter(work => work.count(((at, _)) => at < dangers) == dangers)
      .map(work => lacking(book, jobs, work))
      .min()
    else panic("doing every job is a plan")
}

fn lesser_jobs(book: Book) -> List<Text> {
  book.defects.filter_map((name, defect) => {
    if defect.is_open() and not is_dangerous(defect.findings[0]) { some(name) } else { none }
  })
}

fn findings_of(book: Book) -> List<Finding> {
  book.defects.keys().filter(name => book.is_open(name)).map(name => job_of(book, name))
}

fn is_dangerous(job: Finding) -> Bool { job.priority == :urgent and job.is_safety }

fn work_of(backlog: Backlog, plan: Plan, is_funded: Bool = true) -> Work {
  plan.picks
    .filter(pick => pick.is_funded == is_funded)
    .map(pick => (pick.job, pick.scaffold.map(at => backlog.scaffolds[at].name)))
}

test "a plan can be paid for, and leaves out nothing that it could add" (seed: u64) {
  book = small_world(seed, past: each(Past.all))
  (jobs, backlog) = (findings_of(book), Backlog.of(book, 2026))
  plan = propose(backlog).plan
  work = work_of(backlog, plan)
  expect can_pay(book, jobs, work)

  for at, job in jobs {
    is_held_back = plan.shortfall() > 0 and not is_dangerous(job)
    if is_held_back or work.any(done => done.0 == at) { continue }
    if job.scaffolds.is_empty() { expect not can_pay(book, jobs, work + [(at, none)]) }
    for way in job.scaffolds {
      if is_up(book, work, way) { expect not can_pay(book, jobs, work + [(at, some(way))]) }
    }
  }
}

test "there's no shortfall if the money covers the urgent safety work" (seed: u64) {
  book = small_world(seed, past: each(Past.all))
  dangers = findings_of(book).filter(job => is_dangerous(job))
  if every_plan(book, dangers).any(work => work.size == dangers.size) {
    expect propose(Backlog.of(book, 2026)).plan.shortfall() == 0
  }
}

test "each urgent safety job is printed in a package, or else first as a shortfall" (seed: u64) {
  book = small_world(seed, past: each(Past.all))
  backlog = Backlog.of(book, 2026)
  printed = report.of(backlog, propose(backlog))
  (top, some(rest)) = printed.cut_text("Work for 2026") else panic("a plan has this heading")
  packages = rest.cut_text("Put off:").0
  expect top.is_empty() or top.starts_with("SHORTFALL")
  for name, defect in book.defects {
    row = "\n  {name} "
    is_danger = defect.is_open() and is_dangerous(defect.findings[0])
    expect top.contains(row) == (is_danger and not packages.contains(row))
  }

  for name, _ in book.scaffolds { expect (top + packages).count("\n  {name} ") <= 1 }
}

test "a scaffold's row asks for just what's still due, and its table says what was paid" (
  seed: u64,
) {
  book = small_world(seed, past: each(Past.events, Past.contracts))
  backlog = Backlog.of(book, 2026)
  for section in report.of(backlog, propose(backlog)).split_text("\n\n") {
    var notes = List<Text>()
    for line in section.lines() {
      [name, ..] = line.words().list() else continue
      if not book.scaffolds.has(name) { continue }
      expect line.words().first_where(word => word.starts_with("£"))
        == pounds(still_due(book, name))
      paid = already_paid(book, name)
      if paid > 0 and not is_hired(book, name) {
        notes.push("  Already paid for {name}: {pounds(paid)}.")
      }
    }

    later: List<Text> = ["  Sharing saves", "  These rows come to", "  That takes the gifts"]
    var lines = section.lines()
    while lines.last() is some(last) and later.any(it => last.starts_with(it)) { _ = lines.pop() }
    expect lines.last_items(notes.size).join("\n") == notes.join("\n")
    expect section.count("Already paid") == notes.size
  }
}

test "what's under contract is free, and a repair that needs no new scaffold is funded" {
  var settled = 0
  for seed in 0..300 {
    book = if seed % 2 == 0 {
      small_world(u64(seed), :contracts)
    } else {
      gifted_world(u64(seed), 20, :contracts)
    }

    backlog = Backlog.of(book, 2026)
    proposal = propose(backlog)
    for at, job in findings_of(book) {
      way = job.scaffolds.first().map(it => "{it}")
      if is_signed(book, backlog.jobs[at].name) and (way is not some(it) or is_hired(book, it)) {
        expect work_of(backlog, proposal.plan).has((at, way))
        settled += 1
      }
    }

    printed = report.of(backlog, proposal)
    tables = printed.cut_text("Put off:").0
    for row in paying_rows(book) {
      for line in tables.lines().filter(it => it.starts_with("  {row.scaffold else row.defect} ")) {
        expect amounts_in(line).sum() == 0 and line.contains(" contract {row.contract} ")
      }
    }

    money = printed.cut_text("\nMoney\n").1 else panic("every world has funds")
    for at, name in book.funds.keys() {
      expect amounts_in(money.lines()[at + 1])[0] == available(book, name)
    }
  }

  expect settled >= 200
}

test "no contract hides or closes a danger that has outgrown it" {
  var outgrown = 0
  for seed in 0..2_000 {
    var book = small_world(u64(seed), :contracts)
    for name in book.defects.keys() {
      again = Finding { ..book.defects[name].findings[0], survey: "storm", date: day("2026-06-01") }
      _ = book.add_finding(name, again, false)
    }

    expect Backlog.of(book, 2026).jobs.map(job => job.due())
      == findings_of(book).map(job => job.cost)

    repairs = live_rows(book).filter(row => row.scaffold is none and book.is_open(row.defect))
    paying = paying_rows(book)
    for contract in Set.of(repairs.map(row => row.contract)) {
      _ = book.finish(contract, day("2026-12-31"))
    }

    for row in repairs { expect book.is_open(row.defect) != paying.has(row) }
    outgrown += repairs.count(row => not paying.has(row))
  }

  expect outgrown >= 20
}

test "the shortfall is enough to fund all the urgent safety work" {
  past = each(Past.all)
  for seed in 0..500 {
    var book = small_world(u64(seed), past)
    give(edit book, "appeal", none, propose(Backlog.of(book, 2026)).plan.shortfall())
    expect propose(Backlog.of(book, 2026)).plan.shortfall() == 0
  }
}

// What the top of a printed plan says. With no shortfall, the sums are 0.
data Printed { sum: Int, table_total: Int, named: List<Text> }

fn printed_for(book: Book, left_out: [Text] = []) -> Printed {
  backlog = Backlog.of(book, 2026).without(Set.of(left_out))
  text = report.of(backlog, propose(backlog))
  [heading, ..] = text.cut_text("Work for 2026").0.lines()
    else return Printed { sum: 0, table_total: 0, named: [] }

  lines = text.cut_text("\n\n").0.lines()
  sum = amounts_in(heading)[0]
  table_total = lines.sum(line => {
    if line.starts_with("  job ") or line.starts_with("  s") { amounts_in(line)[1] } else { 0 }
  })

  named = lines
    .filter_map(line => line.strip_prefix("  That takes the gifts that come with: "))
    .flat_map(names => names.trim_suffix(".").split_text(", ").map(name => "{name}"))
  note = "  These rows come to {pounds(table_total)}, but planning again with {pounds(sum)} more"
  expect text.contains(note) == (sum < table_total)
  expect sum < table_total or named.is_empty()
  Printed { sum, table_total, named }
}

fn amounts_in(line: Str) -> List<Int> {
  line.words()
    .filter(word => word.starts_with("£"))
    .filter_map(word => parse(word))
    .map(it => Int(it))
}

fn with_more(take book: Book, amount: Int) -> Book {
  give(edit book, "appeal", none, amount)
  book
}

test "with six defects, the shortfall is the least sum that any plan needs" {
  (scaffolds, past) = (each(3, 6), each(Past.all))
  for seed in 0..300 {
    book = needy_world(u64(seed), 6, scaffolds, past)
    sum = printed_for(book).sum
    expect sum == least_sum(book, lesser_jobs(book))
    expect printed_for(with_more(book, sum)).sum == 0
    if sum > 0 { expect printed_for(with_more(book, sum - 1)).sum == 1 }
  }
}

test "a smaller sum names the jobs that it relies on, and none that it could do without" {
  (defects, worlds) = each((6, 1_000), (10, 500))
  var several = 0
  for seed in 0..worlds {
    book = needy_world(u64(seed), defects, 3, past: :nothing)
    Printed { sum, table_total, named } = printed_for(book)
    if sum == table_total { continue }
    expect named.is_sorted() and least_sum(book, named) == sum
    for name in named { expect least_sum(book, named.filter(it => it != name)) > sum }
    if named.size > 1 { several += 1 }
  }

  expect several >= 5
}

test "on a larger backlog, the shortfall is enough, and never above its table's total" (seed: u64) {
  book = needy_world(seed, 20, 8, past: each(Past.all))
  Printed { sum, table_total, .. } = printed_for(book)
  expect sum <= table_total
  expect printed_for(with_more(book, sum)).sum == 0
}

test "with ten defects, the search finds the least sum too" {
  past = each(Past.all)
  for seed in 0..100 {
    book = needy_world(u64(seed), 10, 5, past)
    expect printed_for(book).sum == least_sum(book, lesser_jobs(book))
  }
}

test "unrestricted money changes the sum penny for penny, and never the work that it's for" (
  seed: u64,
) {
  book = needy_world(seed, each(6, 20), 8, past: each(Past.all))
  poorer = Backlog.of(book, 2026)
  before = propose(poorer).appeal else return
  fund = each("general", "appeal")
  for amount in [1, before.sum / 2, before.sum - 1, before.sum] {
    var richer = copy book
    _ = richer.add_receipt(
      fund,
      none,
      Receipt { reference: "more", date: day("2026-06-01"), amount },
      false,
    )
    backlog = Backlog.of(richer, 2026)
    expect backlog.jobs == poorer.jobs and backlog.gifts_only() == poorer.gifts_only()
    expect backlog.unrestricted_money() == poorer.unrestricted_money() + amount
    expected = if amount < before.sum {
      some(Appeal { ..before, sum: before.sum - amount })
    } else {
      none
    }

    expect propose(backlog).appeal == expected
  }
}

// With no effort, the search for the sum does as badly as it might on a vast backlog.
test "a sum that isn't the least is still enough, and still within its table's total" {
  var replanned = 0
  for seed in 0..300 {
    book = needy_world(u64(seed), 14, 6, past: :nothing)
    backlog = Backlog.of(book, 2026)
    hasty = propose(backlog, appeal_effort: 0)
    appeal = hasty.appeal else continue
    expect appeal.sum <= hasty.plan.shortfall()
    for extra in [0, 1, 500] {
      richer = Backlog.of(with_more(book, appeal.sum + extra), 2026)
      expect propose(richer, appeal_effort: 0).plan.shortfall() == 0
    }

    if 0 < propose(backlog).plan.shortfall() < appeal.sum { replanned += 1 }
  }

  expect replanned > 0
}

// The worlds that must have a shortfall have their own test, below.
test "the search nearly always finds the best plan there is, with or without jobs left out" {
  ((has_request, least_worlds), past) = (each((false, 200), (true, 100)), each(Past.all))
  var worlds = 0, matched = 0
  for seed in 0..300 {
    book = small_world(u64(seed), past)
    left_out: List<Text> = if has_request { drawn_request(book, u64(seed)) } else { [] }
    if has_request and left_out.is_empty() { continue }
    (jobs, whole) = (findings_of(book), Backlog.of(book, 2026))
    allowed = every_plan(book, jobs)
      .filter(work => not work.any(((at, _)) => left_out.has(whole.jobs[at].name)))
    best = allowed.map(work => rating(whole, work)).max() else panic("doing nothing is a plan")
    if best.0 < jobs.count(job => is_dangerous(job)) { continue }

    rest = whole.without(Set.of(left_out))
    chosen = rating(rest, work_of(rest, propose(rest).plan))
    expect chosen.0 == best.0 and chosen <= best
    worlds += 1
    if chosen == best { matched += 1 }
  }

  expect worlds > least_worlds and matched * 100 >= worlds * 95
}

// What's short if the work goes ahead and the other dangers wait on these scaffolds. It's none if
// the work can't be paid for, or takes money that those dangers could use.
fn shortfall_of(book: Book, jobs: [Finding], work: Work, waiting: Work) -> Int? {
  // A job that waits pays nothing toward a scaffold that's up, and brings it no gift.
  unshared =
    waiting.map(((at, way)) => (at, if work.any(done => done.1 == way) { none } else { way }))
  (funded, held) = (bills_for(book, jobs, work), bills_for(book, jobs, unshared))
  if unpayable(book, funded) > 0 { return none }
  (grave, lesser) =
    (funded.filter(it => it.is_for_danger), funded.filter(it => not it.is_for_danger))
  short = unpayable(book, grave + held)
  if unpayable(book, funded + held) == short { return short }

  // Lesser work may still have the gifts that no bill that's left short could use.
  if unpayable(book, lesser, is_for_gifts_only: true) > 0 { return none }
  shortfalls = subsets_of(Set.of(held.flat_map(it => it.payers)).keys()).filter_map(barred => {
    limited =
      lesser.map(bill => Due { ..bill, payers: bill.payers.filter(it => not barred.has(it)) })
    in_full = held.filter(bill => bill.payers.any(it => not barred.has(it)))
    is_paid = unpayable(book, limited, is_for_gifts_only: true) == 0
      and unpayable(book, grave + limited + in_full) == 0
    if is_paid { some(unpayable(book, grave + limited + held)) } else { none }
  })

  shortfalls.min()
}

// Each way to give a scaffold to the dangers that the work leaves out. One that's up is always
// used.
fn every_wait(book: Book, jobs: [Finding], work: Work) -> List<Work> {
  var waits: List<Work> = [[]]
  for at, job in jobs {
    if not is_dangerous(job) or work.any(done => done.0 == at) { continue }
    up = job.scaffolds.filter(name => is_up(book, work, name))
    var ways: List<Text?> = (if up.is_empty() { job.scaffolds } else { up }).map(name => some(name))
    if ways.is_empty() { ways.push(none) }
    waits = waits.flat_map(wait => ways.map(way => wait + [(at, way)]))
  }

  waits
}

// Higher is better: the dangers funded, less shortfall, the urgent jobs funded, and then the worth.
fn rating_with(backlog: Backlog, work: Work, shortfall: Int) -> (Int, Int, Int, Int) {
  (dangers, urgent, worth) = rating(backlog, work)
  (dangers, -shortfall, urgent, worth)
}

// The best of the plans that keep back what the sum needs, if it relies on these sponsors.
fn best_rating(book: Book, backlog: Backlog, sponsors: [Text]) -> (Int, Int, Int, Int) {
  jobs = findings_of(book)
  rated = every_plan(book, jobs).flat_map(work => {
    every_wait(book, jobs, work)
      .filter_map(waiting => shortfall_of(book, jobs, work, waiting))
      .map(shortfall => (rating_with(backlog, work, shortfall), copy work))
  })

  sorted = rated.sorted_by(pair => pair.0)
  best = sorted.last_where(pair => leaves_enough(book, backlog, pair.1, sponsors))
    else panic("doing nothing is a plan")
  best.0
}

// The gifts could pay for the other work, and still do their part for the sum.
fn leaves_enough(book: Book, backlog: Backlog, work: Work, sponsors: [Text]) -> Bool {
  (jobs, sum) = (findings_of(book), least_sum(book, sponsors))
  dangers = jobs.count(job => is_dangerous(job))
  ways = every_work(jobs)
    .filter(way => way.size == dangers + sponsors.size and part_of(backlog, way, sponsors) == way)
  every_helpers(book, backlog, work, sponsors).any(helpers => {
    spared = part_of(backlog, work, sponsors + helpers)
    other = work.filter(it => not spared.has(it)).map(((at, way)) => {
      (at, if spared.any(it => it.1 == way) { none } else { way })
    })

    ways.any(
      way => unpayable(book, bills_for(book, jobs, way) + bills_for(book, jobs, other)) == sum
    )
  })
}

// It can miss a danger that takes three particular jobs to fund.
test "with a shortfall too, the search nearly always finds the best plan there is" {
  set_time_limit(120s)
  (is_needy, past) = (each(false, true), each(Past.all))
  var worlds = 0, matched = 0, fewer_dangers = 0
  for seed in 0..2_500 {
    book = if is_needy { needy_world(u64(seed), 6, 3, past) } else { small_world(u64(seed), past) }

    if least_sum(book, lesser_jobs(book)) == 0 { continue }
    backlog = Backlog.of(book, 2026)
    Proposal { plan, hold, .. } = propose(backlog)
    sponsors =
      hold.work.jobs.map(at => backlog.jobs[at]).filter(job => not is_dangerous(job.finding))
    (work, waiting) = (work_of(backlog, plan), work_of(backlog, plan, is_funded: false))
    expect shortfall_of(book, findings_of(book), work, waiting) == plan.shortfall()

    chosen = rating_with(backlog, work, plan.shortfall())
    best = best_rating(book, backlog, sponsors.map(job => job.name))
    expect chosen <= best
    worlds += 1
    if chosen == best { matched += 1 }
    if chosen.0 < best.0 { fewer_dangers += 1 }
  }

  expect worlds > 200 and matched * 100 >= worlds * 97 and fewer_dangers * 500 <= worlds
}

// With no effort, the search does as badly as it might on a vast backlog.
fn proposal_for(backlog: Backlog, is_hasty: Bool) -> Proposal {
  if is_hasty { propose(backlog, effort: 0) } else { propose(backlog) }
}

// The ways to add a job to the work, by itself or beside one more on the same scaffold.
fn additions_of(jobs: [Finding], work: Work, at: Size) -> List<Work> {
  if jobs[at].scaffolds.is_empty() { return [[(at, none)]] }
  var additions = List<Work>()
  for way in jobs[at].scaffolds {
    additions.push([(at, some(way))])
    for other, job in jobs {
      if other != at and job.scaffolds.has(way) and not work.any(done => done.0 == other) {
        additions.push([(at, some(way)), (other, some(way))])
      }
    }
  }

  additions
}

test "no danger waits that could join the plan, by itself or beside a job that has a gift" {
  set_time_limit(120s)
  ((defects, worlds), is_hasty) = (each((6, 1_500), (14, 300)), each(false, true))
  var missed = Set<Int>()
  for seed in 0..worlds {
    book = needy_world(u64(seed), defects, 3, past: Past.all[seed % 3])
    (jobs, backlog) = (findings_of(book), Backlog.of(book, 2026))
    plan = proposal_for(backlog, is_hasty).plan
    work = work_of(backlog, plan)
    for (at, _) in work_of(backlog, plan, is_funded: false) {
      for larger in additions_of(jobs, work, at).map(it => work + it) {
        if not can_pay(book, jobs, larger) { continue }
        waits = every_wait(book, jobs, larger)
        if waits.any(it => shortfall_of(book, jobs, larger, it) is not none) { missed.add(seed) }
      }
    }
  }

  expect missed.keys() == []
}

// There's money for the dangers, and for anything from none of the other work to all of it.
fn funded_world(seed: u64, defects: Size, past: Past) -> Book {
  var rng = random.new(~seed)
  book = needy_world(seed, defects, 5, past)
  with_more(book, printed_for(book).sum + rng.below(6 * defects + 60) * 100)
}

// Does each job from the cheapest of these scaffolds that reaches it, which loses it no gift.
fn work_from(book: Book, jobs: [Finding], chosen: [Size], scaffolds: [Text]) -> Work? {
  var work = Work()
  for at in chosen {
    way = jobs[at].scaffolds
      .filter(name => scaffolds.has(name) or is_hired(book, name))
      .min_by(name => book.scaffolds[name].cost)
    if way is none and not jobs[at].scaffolds.is_empty() { return none }
    work.push((at, way))
  }

  work
}

fn scaffolds_of(work: Work) -> List<Text> { Set.of(work.filter_map(done => done.1)).keys() }

// The funds could pay for the jobs on one new scaffold and some of those that are up.
fn could_share(book: Book, jobs: [Finding], work: Work, at: Size) -> Bool {
  chosen = work.map(done => done.0) + [at]
  subsets_of(scaffolds_of(work)).any(names => jobs[at].scaffolds.any(way => {
    work_from(book, jobs, chosen, names + [way]) is some(it) and can_pay(book, jobs, it)
  }))
}

test "no job is put off that the money would cover, if the others shared its scaffold" {
  set_time_limit(120s)
  ((defects, worlds), is_hasty) = (each((6, 900), (14, 150)), each(false, true))
  var missed = Set<Int>()
  for seed in 0..worlds {
    book = funded_world(u64(seed), defects, past: Past.all[seed % 3])
    (jobs, backlog) = (findings_of(book), Backlog.of(book, 2026))
    work = work_of(backlog, proposal_for(backlog, is_hasty).plan)
    pressing = work.filter(((at, _)) => jobs[at].priority == :urgent)
    for at, job in jobs {
      if work.any(done => done.0 == at) { continue }
      if could_share(book, jobs, work, at) { missed.add(seed) }

      // An urgent job doesn't give way to lesser ones, either.
      if job.priority == :urgent and could_share(book, jobs, pressing, at) { missed.add(seed) }
    }
  }

  expect missed.keys() == []
}

fn cost_of(book: Book, jobs: [Finding], work: Work) -> Int {
  bills_for(book, jobs, work).sum(bill => bill.cost)
}

// Swapping one scaffold for another would do the same jobs for less, and the funds could pay.
fn overpays(book: Book, jobs: [Finding], work: Work) -> Bool {
  (chosen, up) = (work.map(done => done.0), scaffolds_of(work))
  up.any(kept => book.scaffolds.keys().any(other => {
    work_from(book, jobs, chosen, up.filter(it => it != kept) + [other]) is some(swapped)
      and cost_of(book, jobs, swapped) < cost_of(book, jobs, work)
      and can_pay(book, jobs, swapped)
  }))
}

test "a plan with no shortfall keeps no scaffold that it could swap for a cheaper one" {
  set_time_limit(120s)
  ((defects, worlds), is_hasty) = (each((6, 900), (14, 150), (40, 15)), each(false, true))
  var missed = Set<Int>()
  for seed in 0..worlds {
    book = funded_world(u64(seed), defects, past: Past.all[seed % 3])
    backlog = Backlog.of(book, 2026)
    work = work_of(backlog, proposal_for(backlog, is_hasty).plan)
    if overpays(book, findings_of(book), work) { missed.add(seed) }
  }

  expect missed.keys() == []
}

test "a hasty plan that leaves jobs out keeps no scaffold that it could swap for less" (seed: u64) {
  book = funded_world(seed, each(6, 20), past: each(Past.all))
  backlog = Backlog.of(book, 2026).without(Set.of(drawn_request(book, seed)))
  Proposal { plan, appeal, .. } = propose(backlog, appeal_effort: 0, effort: 0)
  jobs = backlog.jobs.map(job => job_of(book, job.name))
  expect appeal is not none or not overpays(book, jobs, work_of(backlog, plan))
}

// The last two columns of the Money table.
data Unspent { held: Int, left: Int }

fn unspent_in(printed: Str) -> List<Unspent> {
  (_, some(rows)) = printed.cut_text("\nMoney\n") else panic("every world has funds")
  rows.lines()[1..]
    .filter(row => not row.contains("owed"))
    .map(row => Unspent { held: amounts_in(row)[2], left: amounts_in(row)[3] })
}

// The sets of these names that are enough, and have no smaller set within them that is.
fn least_sets(names: [Text], is_enough: fn([Text]) -> Bool) -> List<List<Text>> {
  enough = subsets_of(names).filter(set => is_enough(set))
  enough.filter(set => not enough.any(it => it.size < set.size and Set.of(set).has_all(Set.of(it))))
}

// The part of the work that's urgent safety work, or is named.
fn part_of(backlog: Backlog, work: Work, names: [Text]) -> Work {
  work.filter(
    ((at, _)) => is_dangerous(backlog.jobs[at].finding) or names.has(backlog.jobs[at].name)
  )
}

// Each way to pick the jobs whose gifts are needed for the work's dangers, beside the sponsors.
fn every_helpers(book: Book, backlog: Backlog, work: Work, sponsors: [Text]) -> List<List<Text>> {
  jobs = findings_of(book)
  lesser =
    work.filter(((at, _)) => not is_dangerous(jobs[at])).map(((at, _)) => backlog.jobs[at].name)
  enough = least_sets(lesser, names => {
    part = part_of(backlog, work, names)
    every_wait(book, jobs, part).any(waiting => shortfall_of(book, jobs, part, waiting) is not none)
  })

  helpers = enough.map(names => names.filter(name => not sponsors.has(name)))
  least_sets(lesser, names => helpers.any(it => it == names))
}

// The book as it would be if only this much were left in each fund.
fn with_balances(take book: Book, balances: [Int]) -> Book {
  for at, fund in book.funds.keys() {
    receipt = Receipt { reference: "gift", date: day("2026-01-01"), amount: balances[at] }
    _ = book.add_receipt(fund, book.funds[fund].purpose, receipt, true)
  }

  book
}

// What each fund has once all but the named jobs and the dangers are paid for, and Left is spent.
fn kept_for(backlog: Backlog, plan: Plan, unspent: [Unspent], names: [Text]) -> List<Int> {
  part = part_of(backlog, work_of(backlog, plan), names)
  var kept = unspent.map(it => it.held)
  for grant in plan.grants {
    is_in_part = match plan.charges[grant.charge].item {
      :repair(job) => part.any(((at, _)) => at == job)
      :scaffold(at) => part.any(((_, way)) => way == backlog.scaffolds[at].name)
    }

    if is_in_part { kept[grant.pot] += grant.amount }
  }

  kept
}

// The sum is enough with what's kept, and wouldn't be with a penny less of any fund, unless that
// penny is held for the shortfall's rows.
fn holds_just_enough(book: Book, backlog: Backlog, proposal: Proposal, sponsors: [Text]) -> Bool {
  (plan, sum) = (proposal.plan, proposal.appeal?.sum)
  unspent = unspent_in(report.of(backlog, proposal))
  every_helpers(book, backlog, work_of(backlog, plan), sponsors).any(helpers => {
    spared = sponsors + helpers
    kept = kept_for(backlog, plan, unspent, spared)
    least_sum(with_balances(book, kept), spared) == sum and positions(kept).all(pot => {
      for_rows =
        plan.grants.filter(it => it.pot == pot and plan.charges[it.charge].stage == :shortfall)
      if unspent[pot].held == for_rows.sum(it => it.amount) { return true }
      var less = copy kept
      less[pot] -= 1
      least_sum(with_balances(book, less), spared) != sum
    })
  })
}

// If the plan names no jobs because its table gives the sum, they're among those that it funds.
fn every_sponsors(book: Book, backlog: Backlog, plan: Plan) -> List<List<Text>> {
  Printed { sum, table_total, named } = printed_for(book)
  if sum < table_total { return [named] }
  funded = plan.funded_jobs().map(at => backlog.jobs[at].name)
  least_sets(
    lesser_jobs(book).filter(name => funded.has(name)),
    names => least_sum(book, names) == sum,
  )
}

// Gifts are larger here, so that they often have more than the sum needs.
pub fn gifted_world(seed: u64, defects: Size, past: Past) -> Book {
  book = needy_world(seed, defects, 3, past)
  with_balances(
    book,
    book.funds.map((name, it) => available(book, name) * if it.purpose is none { 1 } else { 3 }),
  )
}

test "once other work is paid for and all that's Left is spent, the sum is just enough" {
  set_time_limit(120s)
  ((defects, worlds), past) = (each((6, 600), (9, 200)), each(Past.all))
  has_large_gifts = each(false, true)
  var relying = 0
  for seed in 0..worlds {
    book = if has_large_gifts {
      gifted_world(u64(seed), defects, past)
    } else {
      needy_world(u64(seed), defects, 3, past)
    }

    backlog = Backlog.of(book, 2026)
    proposal = propose(backlog)
    if proposal.appeal is none { continue }
    choices = every_sponsors(book, backlog, proposal.plan)
    expect choices.any(sponsors => holds_just_enough(book, backlog, proposal, sponsors))
    if choices.any(sponsors => not sponsors.is_empty()) { relying += 1 }
  }

  expect relying >= 20
}

test "after the other work is recorded, planning again with the sum leaves no shortfall" {
  defects = each(6, 14, 30)
  for seed in 0..100 {
    book = gifted_world(u64(seed), defects, past: :nothing)
    backlog = Backlog.of(book, 2026)
    proposal = propose(backlog)
    appeal = proposal.appeal else continue
    spared = proposal.hold.spared.map(at => backlog.jobs[at].name)
    kept = kept_for(backlog, proposal.plan, unspent_in(report.of(backlog, proposal)), spared)
    var later = with_more(with_balances(book, kept), appeal.sum)
    for name in proposal.plan.funded_jobs().map(at => backlog.jobs[at].name) {
      if spared.has(name) { continue }
      later.close(name, Closure { date: day("2026-09-01"), cause: :by_hand("Mended") })
    }

    expect printed_for(later).sum == 0
  }
}

test "no job is put off that what's Left could pay for" (seed: u64) {
  book = gifted_world(seed, each(6, 20), past: each(Past.all))
  backlog = Backlog.of(book, 2026)
  proposal = propose(backlog)
  unspent = unspent_in(report.of(backlog, proposal))
  for at, job in backlog.jobs {
    if proposal.plan.funded_jobs().has(at) { continue }
    if not job.is_reached_by(proposal.plan.scaffolds_up()) or is_dangerous(job.finding) { continue }
    expect findings_of(book)[at].cost > job.gifts.sum(gift => unspent[gift].left)
  }
}

// About a third of the jobs that the committee may leave out.
fn drawn_request(book: Book, seed: u64) -> List<Text> {
  var rng = random.new(~seed)
  lesser_jobs(book).filter(name => not is_signed(book, name) and rng.below(3) == 0)
}

test "a job that's left out is printed once, as put off, and no other is lost" (seed: u64) {
  book = gifted_world(seed, each(6, 20), past: each(Past.all))
  left_out = drawn_request(book, seed)
  backlog = Backlog.of(book, 2026).without(Set.of(left_out))
  printed = report.of(backlog, propose(backlog))
  (above, below) = printed.cut_text("Put off:")
  put_off = (below else "").cut_text("\n\n").0
  for name, defect in book.defects {
    row = "\n  {name} "
    expect (above.contains(row) or put_off.contains(row)) == defect.is_open()
    if left_out.has(name) { expect printed.count(row) == 1 and put_off.contains(row) }
  }

  note = "\n  Left out on request: {left_out.sorted().join(", ")}."
  expect if left_out.is_empty() {
    not printed.contains("Left out")
  } else {
    put_off.ends_with(note)
  }
}

test "with jobs left out, the sum is the least that the others need" {
  past = each(Past.all)
  var raised = 0
  for seed in 0..300 {
    book = needy_world(u64(seed), 6, 3, past)
    left_out = drawn_request(book, u64(seed))
    Printed { sum, named, .. } = printed_for(book, left_out)
    expect sum == least_sum(book, lesser_jobs(book).filter(name => not left_out.has(name)))
    expect not named.any(name => left_out.has(name))
    if sum > 0 {
      expect printed_for(with_more(book, sum - 1), left_out).sum == 1
    }

    if sum > least_sum(book, lesser_jobs(book)) { raised += 1 }
  }

  expect raised >= 5
}

test "that sum is enough, whether or not the next plan leaves the same jobs out" (seed: u64) {
  book = needy_world(seed, each(6, 20), 8, past: each(Past.all))
  left_out = drawn_request(book, seed)
  Printed { sum, table_total, .. } = printed_for(book, left_out)
  richer = with_more(book, sum)
  expect sum <= table_total
  expect printed_for(richer, left_out).sum == 0 and printed_for(richer).sum == 0
}

// Only the weight of each job is taken from the planner.
fn rating(backlog: Backlog, work: Work) -> (Int, Int, Int) {
  jobs = work.map(((at, _)) => backlog.jobs[at])
  (
    jobs.count(job => is_dangerous(job.finding)),
    jobs.count(job => job.finding.priority == :urgent),
    jobs.sum(job => offers.worth(job)),
  )
}
