// Compares the planner with the model in drawn/, which tries every plan.
import ./appeal { Appeal }
import ./backlog { Backlog, positions }
import ./book { Book }
import ./defect { Closure, Finding }
import ./drawn/answers { Printed, Unspent, amounts_in, printed_for, unspent_in, work_of }
import ./drawn/model {
  Work, already_paid, available, best_rating, bills_for, can_pay, every_helpers, every_plan,
  every_wait, findings_of, is_dangerous, is_hired, is_signed, is_up, job_of, least_sets, least_sum,
  lesser_jobs, live_rows, part_of, paying_rows, rating, rating_with, shortfall_of, still_due,
  subsets_of,
}
import ./drawn/worlds {
  Past, drawn_request, funded_world, gifted_world, give, needy_world, small_world, with_balances,
  with_more,
}
import ./fund { Receipt }
import ./money { pounds }
import ./plan { Plan }
import ./planner { Proposal, propose }
import ./report
import ./samples { day }

test "a plan can be paid for, and leaves out nothing that it could add" (seed: u64) {
  book = small_world(seed, past: each(Past.all))
  (jobs, backlog) = (findings_of(book), Backlog.of(book, 2026))
  plan = propose(backlog).plan
  work = work_of(backlog, plan)
  expect can_pay(book, jobs, work)

  for at, job in jobs {
    is_held_back = plan.shortfall() > 0 and not is_dangerous(job)
    if is_held_back or work.any(done => done.0 == at) { continue }
    if job.scaffolds.is_empty() { expect not can_pay(book, jobs, work + [(at, none)]) }
    for way in job.scaffolds {
      if is_up(book, work, way) { expect not can_pay(book, jobs, work + [(at, some(way))]) }
    }
  }
}

test "there's no shortfall if the money covers the urgent safety work" (seed: u64) {
  book = small_world(seed, past: each(Past.all))
  dangers = findings_of(book).filter(job => is_dangerous(job))
  if every_plan(book, dangers).any(work => work.size == dangers.size) {
    expect propose(Backlog.of(book, 2026)).plan.shortfall() == 0
  }
}

test "each urgent safety job is printed in a package, or else first as a shortfall" (seed: u64) {
  book = small_world(seed, past: each(Past.all))
  backlog = Backlog.of(book, 2026)
  printed = report.of(backlog, propose(backlog))
  (top, some(rest)) = printed.cut_text("Work for 2026") else panic("a plan has this heading")
  packages = rest.cut_text("Put off:").0
  expect top.is_empty() or top.starts_with("SHORTFALL")
  for name, defect in book.defects {
    row = "\n  {name} "
    is_danger = defect.is_open() and is_dangerous(defect.findings[0])
    expect top.contains(row) == (is_danger and not packages.contains(row))
  }

  for name, _ in book.scaffolds { expect (top + packages).count("\n  {name} ") <= 1 }
}

test "a scaffold's row asks for just what's still due, and its table says what was paid" (
  seed: u64,
) {
  book = small_world(seed, past: each(Past.events, Past.contracts))
  backlog = Backlog.of(book, 2026)
  for section in report.of(backlog, propose(backlog)).split_text("\n\n") {
    var notes = List<Text>()
    for line in section.lines() {
      [name, ..] = line.words().list() else continue
      if not book.scaffolds.has(name) { continue }
      expect line.words().first_where(word => word.starts_with("£"))
        == pounds(still_due(book, name))
      paid = already_paid(book, name)
      if paid > 0 and not is_hired(book, name) {
        notes.push("  Already paid for {name}: {pounds(paid)}.")
      }
    }

    later: List<Text> = ["  Sharing saves", "  These rows come to", "  That takes the gifts"]
    var lines = section.lines()
    while lines.last() is some(last) and later.any(it => last.starts_with(it)) { _ = lines.pop() }
    expect lines.last_items(notes.size).join("\n") == notes.join("\n")
    expect section.count("Already paid") == notes.size
  }
}

test "what's under contract is free, and a repair that needs no new scaffold is funded" {
  var settled = 0
  for seed in 0..300 {
    book = if seed % 2 == 0 {
      small_world(u64(seed), :contracts)
    } else {
      gifted_world(u64(seed), 20, :contracts)
    }

    backlog = Backlog.of(book, 2026)
    proposal = propose(backlog)
    for at, job in findings_of(book) {
      way = job.scaffolds.first().map(it => "{it}")
      if is_signed(book, backlog.jobs[at].name) and (way is not some(it) or is_hired(book, it)) {
        expect work_of(backlog, proposal.plan).has((at, way))
        settled += 1
      }
    }

    printed = report.of(backlog, proposal)
    tables = printed.cut_text("Put off:").0
    for row in paying_rows(book) {
      for line in tables.lines().filter(it => it.starts_with("  {row.scaffold else row.defect} ")) {
        expect amounts_in(line).sum() == 0 and line.contains(" contract {row.contract} ")
      }
    }

    money = printed.cut_text("\nMoney\n").1 else panic("every world has funds")
    for at, name in book.funds.keys() {
      expect amounts_in(money.lines()[at + 1])[0] == available(book, name)
    }
  }

  expect settled >= 200
}

test "no contract hides or closes a danger that has outgrown it" {
  var outgrown = 0
  for seed in 0..2_000 {
    var book = small_world(u64(seed), :contracts)
    for name in book.defects.keys() {
      again = Finding { ..book.defects[name].findings[0], survey: "storm", date: day("2026-06-01") }
      _ = book.add_finding(name, again, false)
    }

    expect Backlog.of(book, 2026).jobs.map(job => job.due())
      == findings_of(book).map(job => job.cost)

    repairs = live_rows(book).filter(row => row.scaffold is none and book.is_open(row.defect))
    paying = paying_rows(book)
    for contract in Set.of(repairs.map(row => row.contract)) {
      _ = book.finish(contract, day("2026-12-31"))
    }

    for row in repairs { expect book.is_open(row.defect) != paying.has(row) }
    outgrown += repairs.count(row => not paying.has(row))
  }

  expect outgrown >= 20
}

test "the shortfall is enough to fund all the urgent safety work" {
  past = each(Past.all)
  for seed in 0..500 {
    var book = small_world(u64(seed), past)
    give(edit book, "appeal", none, propose(Backlog.of(book, 2026)).plan.shortfall())
    expect propose(Backlog.of(book, 2026)).plan.shortfall() == 0
  }
}

test "with six defects, the shortfall is the least sum that any plan needs" {
  (scaffolds, past) = (each(3, 6), each(Past.all))
  for seed in 0..300 {
    book = needy_world(u64(seed), 6, scaffolds, past)
    sum = printed_for(book).sum
    expect sum == least_sum(book, lesser_jobs(book))
    expect printed_for(with_more(book, sum)).sum == 0
    if sum > 0 { expect printed_for(with_more(book, sum - 1)).sum == 1 }
  }
}

test "a smaller sum names the jobs that it relies on, and none that it could do without" {
  (defects, worlds) = each((6, 1_000), (10, 500))
  var several = 0
  for seed in 0..worlds {
    book = needy_world(u64(seed), defects, 3, past: :nothing)
    Printed { sum, table_total, named } = printed_for(book)
    if sum == table_total { continue }
    expect named.is_sorted() and least_sum(book, named) == sum
    for name in named { expect least_sum(book, named.filter(it => it != name)) > sum }
    if named.size > 1 { several += 1 }
  }

  expect several >= 5
}

test "on a larger backlog, the shortfall is enough, and never above its table's total" (seed: u64) {
  book = needy_world(seed, 20, 8, past: each(Past.all))
  Printed { sum, table_total, .. } = printed_for(book)
  expect sum <= table_total
  expect printed_for(with_more(book, sum)).sum == 0
}

test "with ten defects, the search finds the least sum too" {
  past = each(Past.all)
  for seed in 0..100 {
    book = needy_world(u64(seed), 10, 5, past)
    expect printed_for(book).sum == least_sum(book, lesser_jobs(book))
  }
}

test "unrestricted money changes the sum penny for penny, and never the work that it's for" (
  seed: u64,
) {
  book = needy_world(seed, each(6, 20), 8, past: each(Past.all))
  poorer = Backlog.of(book, 2026)
  before = propose(poorer).appeal else return
  fund = each("general", "appeal")
  for amount in [1, before.sum / 2, before.sum - 1, before.sum] {
    var richer = copy book
    _ = richer.add_receipt(
      fund,
      none,
      Receipt { reference: "more", date: day("2026-06-01"), amount },
      false,
    )
    backlog = Backlog.of(richer, 2026)
    expect backlog.jobs == poorer.jobs and backlog.gifts_only() == poorer.gifts_only()
    expect backlog.unrestricted_money() == poorer.unrestricted_money() + amount
    expected = if amount < before.sum {
      some(Appeal { ..before, sum: before.sum - amount })
    } else {
      none
    }

    expect propose(backlog).appeal == expected
  }
}

// With no effort, the search for the sum does as badly as it might on a vast backlog.
test "a sum that isn't the least is still enough, and still within its table's total" {
  var replanned = 0
  for seed in 0..300 {
    book = needy_world(u64(seed), 14, 6, past: :nothing)
    backlog = Backlog.of(book, 2026)
    hasty = propose(backlog, appeal_effort: 0)
    appeal = hasty.appeal else continue
    expect appeal.sum <= hasty.plan.shortfall()
    for extra in [0, 1, 500] {
      richer = Backlog.of(with_more(book, appeal.sum + extra), 2026)
      expect propose(richer, appeal_effort: 0).plan.shortfall() == 0
    }

    if 0 < propose(backlog).plan.shortfall() < appeal.sum { replanned += 1 }
  }

  expect replanned > 0
}

// The worlds that must have a shortfall have their own test, below.
test "the search nearly always finds the best plan there is, with or without jobs left out" {
  ((has_request, least_worlds), past) = (each((false, 200), (true, 100)), each(Past.all))
  var worlds = 0, matched = 0
  for seed in 0..300 {
    book = small_world(u64(seed), past)
    left_out: List<Text> = if has_request { drawn_request(book, u64(seed)) } else { [] }
    if has_request and left_out.is_empty() { continue }
    (jobs, whole) = (findings_of(book), Backlog.of(book, 2026))
    allowed = every_plan(book, jobs)
      .filter(work => not work.any(((at, _)) => left_out.has(whole.jobs[at].name)))
    best = allowed.map(work => rating(whole, work)).max() else panic("doing nothing is a plan")
    if best.0 < jobs.count(job => is_dangerous(job)) { continue }

    rest = whole.without(Set.of(left_out))
    chosen = rating(rest, work_of(rest, propose(rest).plan))
    expect chosen.0 == best.0 and chosen <= best
    worlds += 1
    if chosen == best { matched += 1 }
  }

  expect worlds > least_worlds and matched * 100 >= worlds * 95
}

// It can miss a danger that takes three particular jobs to fund.
test "with a shortfall too, the search nearly always finds the best plan there is" {
  set_time_limit(120s)
  (is_needy, past) = (each(false, true), each(Past.all))
  var worlds = 0, matched = 0, fewer_dangers = 0
  for seed in 0..2_500 {
    book = if is_needy { needy_world(u64(seed), 6, 3, past) } else { small_world(u64(seed), past) }

    if least_sum(book, lesser_jobs(book)) == 0 { continue }
    backlog = Backlog.of(book, 2026)
    Proposal { plan, hold, .. } = propose(backlog)
    sponsors =
      hold.work.jobs.map(at => backlog.jobs[at]).filter(job => not is_dangerous(job.finding))
    (work, waiting) = (work_of(backlog, plan), work_of(backlog, plan, is_funded: false))
    expect shortfall_of(book, findings_of(book), work, waiting) == plan.shortfall()

    chosen = rating_with(backlog, work, plan.shortfall())
    best = best_rating(book, backlog, sponsors.map(job => job.name))
    expect chosen <= best
    worlds += 1
    if chosen == best { matched += 1 }
    if chosen.0 < best.0 { fewer_dangers += 1 }
  }

  expect worlds > 200 and matched * 100 >= worlds * 97 and fewer_dangers * 500 <= worlds
}

// With no effort, the search does as badly as it might on a vast backlog.
fn proposal_for(backlog: Backlog, is_hasty: Bool) -> Proposal {
  if is_hasty { propose(backlog, effort: 0) } else { propose(backlog) }
}

// The ways to add a job to the work, by itself or beside one more on the same scaffold.
fn additions_of(jobs: [Finding], work: Work, at: Size) -> List<Work> {
  if jobs[at].scaffolds.is_empty() { return [[(at, none)]] }
  var additions = List<Work>()
  for way in jobs[at].scaffolds {
    additions.push([(at, some(way))])
    for other, job in jobs {
      if other != at and job.scaffolds.has(way) and not work.any(done => done.0 == other) {
        additions.push([(at, some(way)), (other, some(way))])
      }
    }
  }

  additions
}

test "no danger waits that could join the plan, by itself or beside a job that has a gift" {
  set_time_limit(120s)
  ((defects, worlds), is_hasty) = (each((6, 1_500), (14, 300)), each(false, true))
  var missed = Set<Int>()
  for seed in 0..worlds {
    book = needy_world(u64(seed), defects, 3, past: Past.all[seed % 3])
    (jobs, backlog) = (findings_of(book), Backlog.of(book, 2026))
    plan = proposal_for(backlog, is_hasty).plan
    work = work_of(backlog, plan)
    for (at, _) in work_of(backlog, plan, is_funded: false) {
      for larger in additions_of(jobs, work, at).map(it => work + it) {
        if not can_pay(book, jobs, larger) { continue }
        waits = every_wait(book, jobs, larger)
        if waits.any(it => shortfall_of(book, jobs, larger, it) is not none) { missed.add(seed) }
      }
    }
  }

  expect missed.keys() == []
}

// Does each job from the cheapest of these scaffolds that reaches it, which loses it no gift.
fn work_from(book: Book, jobs: [Finding], chosen: [Size], scaffolds: [Text]) -> Work? {
  var work = Work()
  for at in chosen {
    way = jobs[at].scaffolds
      .filter(name => scaffolds.has(name) or is_hired(book, name))
      .min_by(name => book.scaffolds[name].cost)
    if way is none and not jobs[at].scaffolds.is_empty() { return none }
    work.push((at, way))
  }

  work
}

fn scaffolds_of(work: Work) -> List<Text> { Set.of(work.filter_map(done => done.1)).keys() }

// The funds could pay for the jobs on one new scaffold and some of those that are up.
fn could_share(book: Book, jobs: [Finding], work: Work, at: Size) -> Bool {
  chosen = work.map(done => done.0) + [at]
  subsets_of(scaffolds_of(work)).any(names => jobs[at].scaffolds.any(way => {
    work_from(book, jobs, chosen, names + [way]) is some(it) and can_pay(book, jobs, it)
  }))
}

test "no job is put off that the money would cover, if the others shared its scaffold" {
  set_time_limit(120s)
  ((defects, worlds), is_hasty) = (each((6, 900), (14, 150)), each(false, true))
  var missed = Set<Int>()
  for seed in 0..worlds {
    book = funded_world(u64(seed), defects, past: Past.all[seed % 3])
    (jobs, backlog) = (findings_of(book), Backlog.of(book, 2026))
    work = work_of(backlog, proposal_for(backlog, is_hasty).plan)
    pressing = work.filter(((at, _)) => jobs[at].priority == :urgent)
    for at, job in jobs {
      if work.any(done => done.0 == at) { continue }
      if could_share(book, jobs, work, at) { missed.add(seed) }

      // An urgent job doesn't give way to lesser ones, either.
      if job.priority == :urgent and could_share(book, jobs, pressing, at) { missed.add(seed) }
    }
  }

  expect missed.keys() == []
}

fn cost_of(book: Book, jobs: [Finding], work: Work) -> Int {
  bills_for(book, jobs, work).sum(bill => bill.cost)
}

// Swapping one scaffold for another would do the same jobs for less, and the funds could pay.
fn overpays(book: Book, jobs: [Finding], work: Work) -> Bool {
  (chosen, up) = (work.map(done => done.0), scaffolds_of(work))
  up.any(kept => book.scaffolds.keys().any(other => {
    work_from(book, jobs, chosen, up.filter(it => it != kept) + [other]) is some(swapped)
      and cost_of(book, jobs, swapped) < cost_of(book, jobs, work)
      and can_pay(book, jobs, swapped)
  }))
}

test "a plan with no shortfall keeps no scaffold that it could swap for a cheaper one" {
  set_time_limit(120s)
  ((defects, worlds), is_hasty) = (each((6, 900), (14, 150), (40, 15)), each(false, true))
  var missed = Set<Int>()
  for seed in 0..worlds {
    book = funded_world(u64(seed), defects, past: Past.all[seed % 3])
    backlog = Backlog.of(book, 2026)
    work = work_of(backlog, proposal_for(backlog, is_hasty).plan)
    if overpays(book, findings_of(book), work) { missed.add(seed) }
  }

  expect missed.keys() == []
}

test "a hasty plan that leaves jobs out keeps no scaffold that it could swap for less" (seed: u64) {
  book = funded_world(seed, each(6, 20), past: each(Past.all))
  backlog = Backlog.of(book, 2026).without(Set.of(drawn_request(book, seed)))
  Proposal { plan, appeal, .. } = propose(backlog, appeal_effort: 0, effort: 0)
  jobs = backlog.jobs.map(job => job_of(book, job.name))
  expect appeal is not none or not overpays(book, jobs, work_of(backlog, plan))
}

// What each fund has once all but the named jobs and the dangers are paid for, and Left is spent.
fn kept_for(backlog: Backlog, plan: Plan, unspent: [Unspent], names: [Text]) -> List<Int> {
  part = part_of(backlog, work_of(backlog, plan), names)
  var kept = unspent.map(it => it.held)
  for grant in plan.grants {
    is_in_part = match plan.charges[grant.charge].item {
      :repair(job) => part.any(((at, _)) => at == job)
      :scaffold(at) => part.any(((_, way)) => way == backlog.scaffolds[at].name)
    }

    if is_in_part { kept[grant.pot] += grant.amount }
  }

  kept
}

// The sum is enough with what's kept, and wouldn't be with a penny less of any fund, unless that
// penny is held for the shortfall's rows.
fn holds_just_enough(book: Book, backlog: Backlog, proposal: Proposal, sponsors: [Text]) -> Bool {
  (plan, sum) = (proposal.plan, proposal.appeal?.sum)
  unspent = unspent_in(report.of(backlog, proposal))
  every_helpers(book, backlog, work_of(backlog, plan), sponsors).any(helpers => {
    spared = sponsors + helpers
    kept = kept_for(backlog, plan, unspent, spared)
    least_sum(with_balances(book, kept), spared) == sum and positions(kept).all(pot => {
      for_rows =
        plan.grants.filter(it => it.pot == pot and plan.charges[it.charge].stage == :shortfall)
      if unspent[pot].held == for_rows.sum(it => it.amount) { return true }
      var less = copy kept
      less[pot] -= 1
      least_sum(with_balances(book, less), spared) != sum
    })
  })
}

// If the plan names no jobs because its table gives the sum, they're among those that it funds.
fn every_sponsors(book: Book, backlog: Backlog, plan: Plan) -> List<List<Text>> {
  Printed { sum, table_total, named } = printed_for(book)
  if sum < table_total { return [named] }
  funded = plan.funded_jobs().map(at => backlog.jobs[at].name)
  least_sets(
    lesser_jobs(book).filter(name => funded.has(name)),
    names => least_sum(book, names) == sum,
  )
}

test "once other work is paid for and all that's Left is spent, the sum is just enough" {
  set_time_limit(120s)
  ((defects, worlds), past) = (each((6, 600), (9, 200)), each(Past.all))
  has_large_gifts = each(false, true)
  var relying = 0
  for seed in 0..worlds {
    book = if has_large_gifts {
      gifted_world(u64(seed), defects, past)
    } else {
      needy_world(u64(seed), defects, 3, past)
    }

    backlog = Backlog.of(book, 2026)
    proposal = propose(backlog)
    if proposal.appeal is none { continue }
    choices = every_sponsors(book, backlog, proposal.plan)
    expect choices.any(sponsors => holds_just_enough(book, backlog, proposal, sponsors))
    if choices.any(sponsors => not sponsors.is_empty()) { relying += 1 }
  }

  expect relying >= 20
}

test "after the other work is recorded, planning again with the sum leaves no shortfall" {
  defects = each(6, 14, 30)
  for seed in 0..100 {
    book = gifted_world(u64(seed), defects, past: :nothing)
    backlog = Backlog.of(book, 2026)
    proposal = propose(backlog)
    appeal = proposal.appeal else continue
    spared = proposal.hold.spared.map(at => backlog.jobs[at].name)
    kept = kept_for(backlog, proposal.plan, unspent_in(report.of(backlog, proposal)), spared)
    var later = with_more(with_balances(book, kept), appeal.sum)
    for name in proposal.plan.funded_jobs().map(at => backlog.jobs[at].name) {
      if spared.has(name) { continue }
      later.close(name, Closure { date: day("2026-09-01"), cause: :by_hand("Mended") })
    }

    expect printed_for(later).sum == 0
  }
}

test "no job is put off that what's Left could pay for" (seed: u64) {
  book = gifted_world(seed, each(6, 20), past: each(Past.all))
  backlog = Backlog.of(book, 2026)
  proposal = propose(backlog)
  unspent = unspent_in(report.of(backlog, proposal))
  for at, job in backlog.jobs {
    if proposal.plan.funded_jobs().has(at) { continue }
    if not job.is_reached_by(proposal.plan.scaffolds_up()) or is_dangerous(job.finding) { continue }
    expect findings_of(book)[at].cost > job.gifts.sum(gift => unspent[gift].left)
  }
}

test "a job that's left out is printed once, as put off, and no other is lost" (seed: u64) {
  book = gifted_world(seed, each(6, 20), past: each(Past.all))
  left_out = drawn_request(book, seed)
  backlog = Backlog.of(book, 2026).without(Set.of(left_out))
  printed = report.of(backlog, propose(backlog))
  (above, below) = printed.cut_text("Put off:")
  put_off = (below else "").cut_text("\n\n").0
  for name, defect in book.defects {
    row = "\n  {name} "
    expect (above.contains(row) or put_off.contains(row)) == defect.is_open()
    if left_out.has(name) { expect printed.count(row) == 1 and put_off.contains(row) }
  }

  note = "\n  Left out on request: {left_out.sorted().join(", ")}."
  expect if left_out.is_empty() {
    not printed.contains("Left out")
  } else {
    put_off.ends_with(note)
  }
}

test "with jobs left out, the sum is the least that the others need" {
  past = each(Past.all)
  var raised = 0
  for seed in 0..300 {
    book = needy_world(u64(seed), 6, 3, past)
    left_out = drawn_request(book, u64(seed))
    Printed { sum, named, .. } = printed_for(book, left_out)
    expect sum == least_sum(book, lesser_jobs(book).filter(name => not left_out.has(name)))
    expect not named.any(name => left_out.has(name))
    if sum > 0 {
      expect printed_for(with_more(book, sum - 1), left_out).sum == 1
    }

    if sum > least_sum(book, lesser_jobs(book)) { raised += 1 }
  }

  expect raised >= 5
}

test "that sum is enough, whether or not the next plan leaves the same jobs out" (seed: u64) {
  book = needy_world(seed, each(6, 20), 8, past: each(Past.all))
  left_out = drawn_request(book, seed)
  Printed { sum, table_total, .. } = printed_for(book, left_out)
  richer = with_more(book, sum)
  expect sum <= table_total
  expect printed_for(richer, left_out).sum == 0 and printed_for(richer).sum == 0
}
