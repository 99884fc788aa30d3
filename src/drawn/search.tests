// How good the search's plans are, and the choices that it never misses.
import /src/backlog { Backlog }
import /src/book { Book }
import /src/defect { Finding }
import /src/planner { Proposal, propose }
import ./answers { work_of }
import ./model {
  Work, best_rating, bills_for, can_pay, every_plan, every_wait, findings_of, is_dangerous,
  is_hired, job_of, least_sum, lesser_jobs, rating, rating_with, shortfall_of, subsets_of,
}
import ./worlds { Past, drawn_request, funded_world, needy_world, small_world }

// With no effort, the search does as badly as it might on a vast backlog.
fn proposal_for(backlog: Backlog, is_hasty: Bool) -> Proposal {
  if is_hasty { propose(backlog, effort: 0) } else { propose(backlog) }
}

// The ways to add a job to the work, by itself or beside one more on the same scaffold.
fn additions_of(jobs: [Finding], work: Work, at: Size) -> List<Work> {
  if jobs[at].scaffolds.is_empty() { return [[(at, none)]] }
  var additions = List<Work>()
  for way in jobs[at].scaffolds {
    additions.push([(at, some(way))])
    for other, job in jobs {
      if other != at and job.scaffolds.has(way) and not work.any(done => done.0 == other) {
        additions.push([(at, some(way)), (other, some(way))])
      }
    }
  }

  additions
}

// Does each job from the cheapest of these scaffolds that reaches it, which loses it no gift.
fn work_from(book: Book, jobs: [Finding], chosen: [Size], scaffolds: [Text]) -> Work? {
  var work = Work()
  for at in chosen {
    way = jobs[at].scaffolds
      .filter(name => scaffolds.has(name) or is_hired(book, name))
      .min_by(name => book.scaffolds[name].cost)
    if way is none and not jobs[at].scaffolds.is_empty() { return none }
    work.push((at, way))
  }

  work
}

fn scaffolds_of(work: Work) -> List<Text> { Set.of(work.filter_map(done => done.1)).keys() }

// The funds could pay for the jobs on one new scaffold and some of those that are up.
fn could_share(book: Book, jobs: [Finding], work: Work, at: Size) -> Bool {
  chosen = work.map(done => done.0) + [at]
  subsets_of(scaffolds_of(work)).any(names => jobs[at].scaffolds.any(way => {
    work_from(book, jobs, chosen, names + [way]) is some(it) and can_pay(book, jobs, it)
  }))
}

fn cost_of(book: Book, jobs: [Finding], work: Work) -> Int {
  bills_for(book, jobs, work).sum(bill => bill.cost)
}

// Swapping one scaffold for another would do the same jobs for less, and the funds could pay.
fn overpays(book: Book, jobs: [Finding], work: Work) -> Bool {
  (chosen, up) = (work.map(done => done.0), scaffolds_of(work))
  up.any(kept => book.scaffolds.keys().any(other => {
    work_from(book, jobs, chosen, up.filter(it => it != kept) + [other]) is some(swapped)
      and cost_of(book, jobs, swapped) < cost_of(book, jobs, work)
      and can_pay(book, jobs, swapped)
  }))
}

// The worlds that must have a shortfall have the next test.
test "the search nearly always finds the best plan there is, with or without jobs left out" {
  ((has_request, least_worlds), past) = (each((false, 200), (true, 100)), each(Past.all))
  var worlds = 0, matched = 0
  for seed in 0..300 {
    book = small_world(u64(seed), past)
    left_out: List<Text> = if has_request { drawn_request(book, u64(seed)) } else { [] }
    if has_request and left_out.is_empty() { continue }
    (jobs, whole) = (findings_of(book), Backlog.of(book, 2026))
    allowed = every_plan(book, jobs)
      .filter(work => not work.any(((at, _)) => left_out.has(whole.jobs[at].name)))
    best = allowed.map(work => rating(whole, work)).max() else panic("doing nothing is a plan")
    if best.0 < jobs.count(job => is_dangerous(job)) { continue }

    rest = whole.without(Set.of(left_out))
    chosen = rating(rest, work_of(rest, propose(rest).plan))
    expect chosen.0 == best.0 and chosen <= best
    worlds += 1
    if chosen == best { matched += 1 }
  }

  expect worlds > least_worlds and matched * 100 >= worlds * 95
}

// It can miss a danger that takes three particular jobs to fund.
test "with a shortfall too, the search nearly always finds the best plan there is" {
  set_time_limit(120s)
  (is_needy, past) = (each(false, true), each(Past.all))
  var worlds = 0, matched = 0, fewer_dangers = 0
  for seed in 0..2_500 {
    book = if is_needy { needy_world(u64(seed), 6, 3, past) } else { small_world(u64(seed), past) }

    if least_sum(book, lesser_jobs(book)) == 0 { continue }
    backlog = Backlog.of(book, 2026)
    Proposal { plan, hold, .. } = propose(backlog)
    sponsors =
      hold.work.jobs.map(at => backlog.jobs[at]).filter(job => not is_dangerous(job.finding))
    (work, waiting) = (work_of(backlog, plan), work_of(backlog, plan, is_funded: false))
    expect shortfall_of(book, findings_of(book), work, waiting) == plan.shortfall()

    chosen = rating_with(backlog, work, plan.shortfall())
    best = best_rating(book, backlog, sponsors.map(job => job.name))
    expect chosen <= best
    worlds += 1
    if chosen == best { matched += 1 }
    if chosen.0 < best.0 { fewer_dangers += 1 }
  }

  expect worlds > 200 and matched * 100 >= worlds * 97 and fewer_dangers * 500 <= worlds
}

test "no danger waits that could join the plan, by itself or beside a job that has a gift" {
  set_time_limit(120s)
  ((defects, worlds), is_hasty) = (each((6, 1_500), (14, 300)), each(false, true))
  var missed = Set<Int>()
  for seed in 0..worlds {
    book = needy_world(u64(seed), defects, 3, past: Past.all[seed % 3])
    (jobs, backlog) = (findings_of(book), Backlog.of(book, 2026))
    plan = proposal_for(backlog, is_hasty).plan
    work = work_of(backlog, plan)
    for (at, _) in work_of(backlog, plan, is_funded: false) {
      for larger in additions_of(jobs, work, at).map(it => work + it) {
        if not can_pay(book, jobs, larger) { continue }
        waits = every_wait(book, jobs, larger)
        if waits.any(it => shortfall_of(book, jobs, larger, it) is not none) { missed.add(seed) }
      }
    }
  }

  expect missed.keys() == []
}

test "no job is put off that the money would cover, if the others shared its scaffold" {
  set_time_limit(120s)
  ((defects, worlds), is_hasty) = (each((6, 900), (14, 150)), each(false, true))
  var missed = Set<Int>()
  for seed in 0..worlds {
    book = funded_world(u64(seed), defects, past: Past.all[seed % 3])
    (jobs, backlog) = (findings_of(book), Backlog.of(book, 2026))
    work = work_of(backlog, proposal_for(backlog, is_hasty).plan)
    pressing = work.filter(((at, _)) => jobs[at].priority == :urgent)
    for at, job in jobs {
      if work.any(done => done.0 == at) { continue }
      if could_share(book, jobs, work, at) { missed.add(seed) }

      // An urgent job doesn't give way to lesser ones, either.
      if job.priority == :urgent and could_share(book, jobs, pressing, at) { missed.add(seed) }
    }
  }

  expect missed.keys() == []
}

test "a plan with no shortfall keeps no scaffold that it could swap for a cheaper one" {
  set_time_limit(120s)
  ((defects, worlds), is_hasty) = (each((6, 900), (14, 150), (40, 15)), each(false, true))
  var missed = Set<Int>()
  for seed in 0..worlds {
    book = funded_world(u64(seed), defects, past: Past.all[seed % 3])
    backlog = Backlog.of(book, 2026)
    work = work_of(backlog, proposal_for(backlog, is_hasty).plan)
    if overpays(book, findings_of(book), work) { missed.add(seed) }
  }

  expect missed.keys() == []
}

test "a hasty plan that leaves jobs out keeps no scaffold that it could swap for less" (seed: u64) {
  book = funded_world(seed, each(6, 20), past: each(Past.all))
  backlog = Backlog.of(book, 2026).without(Set.of(drawn_request(book, seed)))
  Proposal { plan, appeal, .. } = propose(backlog, appeal_effort: 0, effort: 0)
  jobs = backlog.jobs.map(job => job_of(book, job.name))
  expect appeal is not none or not overpays(book, jobs, work_of(backlog, plan))
}
