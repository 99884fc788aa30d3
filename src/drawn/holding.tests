// A plan holds back what the sum relies on, and no more.
import /src/backlog { Backlog, positions }
import /src/book { Book }
import /src/defect { Closure }
import /src/plan { Plan }
import /src/planner { Proposal, propose }
import /src/report
import /src/samples { day }
import ./answers { Printed, Unspent, printed_for, unspent_in, work_of }
import ./model {
  every_helpers, findings_of, is_dangerous, least_sets, least_sum, lesser_jobs, part_of,
}
import ./worlds { Past, gifted_world, needy_world, with_balances, with_more }

// What each fund has once all but the named jobs and the dangers are paid for, and Left is spent.
fn kept_for(backlog: Backlog, plan: Plan, unspent: [Unspent], names: [Text]) -> List<Int> {
  part = part_of(backlog, work_of(backlog, plan), names)
  var kept = unspent.map(it => it.held)
  for grant in plan.grants {
    is_in_part = match plan.charges[grant.charge].item {
      :repair(job) => part.any(((at, _)) => at == job)
      :scaffold(at) => part.any(((_, way)) => way == backlog.scaffolds[at].name)
    }

    if is_in_part { kept[grant.pot] += grant.amount }
  }

  kept
}

// The sum is enough with what's kept, and wouldn't be with a penny less of any fund, unless that
// penny is held for the shortfall's rows.
fn holds_just_enough(book: Book, backlog: Backlog, proposal: Proposal, sponsors: [Text]) -> Bool {
  (plan, sum) = (proposal.plan, proposal.appeal?.sum)
  unspent = unspent_in(report.of(backlog, proposal))
  every_helpers(book, backlog, work_of(backlog, plan), sponsors).any(helpers => {
    spared = sponsors + helpers
    kept = kept_for(backlog, plan, unspent, spared)
    least_sum(with_balances(book, kept), spared) == sum and positions(kept).all(pot => {
      for_rows =
        plan.grants.filter(it => it.pot == pot and plan.charges[it.charge].stage == :shortfall)
      if unspent[pot].held == for_rows.sum(it => it.amount) { return true }
      var less = copy kept
      less[pot] -= 1
      least_sum(with_balances(book, less), spared) != sum
    })
  })
}

// If the plan names no jobs because its table gives the sum, they're among those that it funds.
fn every_sponsors(book: Book, backlog: Backlog, plan: Plan) -> List<List<Text>> {
  Printed { sum, table_total, named } = printed_for(book)
  if sum < table_total { return [named] }
  funded = plan.funded_jobs().map(at => backlog.jobs[at].name)
  least_sets(
    lesser_jobs(book).filter(name => funded.has(name)),
    names => least_sum(book, names) == sum,
  )
}

test "once other work is paid for and all that's Left is spent, the sum is just enough" {
  set_time_limit(120s)
  ((defects, worlds), past) = (each((6, 600), (9, 200)), each(Past.all))
  has_large_gifts = each(false, true)
  var relying = 0
  for seed in 0..worlds {
    book = if has_large_gifts {
      gifted_world(u64(seed), defects, past)
    } else {
      needy_world(u64(seed), defects, 3, past)
    }

    backlog = Backlog.of(book, 2026)
    proposal = propose(backlog)
    if proposal.appeal is none { continue }
    choices = every_sponsors(book, backlog, proposal.plan)
    expect choices.any(sponsors => holds_just_enough(book, backlog, proposal, sponsors))
    if choices.any(sponsors => not sponsors.is_empty()) { relying += 1 }
  }

  expect relying >= 20
}

test "after the other work is recorded, planning again with the sum leaves no shortfall" {
  defects = each(6, 14, 30)
  for seed in 0..100 {
    book = gifted_world(u64(seed), defects, past: :nothing)
    backlog = Backlog.of(book, 2026)
    proposal = propose(backlog)
    appeal = proposal.appeal else continue
    spared = proposal.hold.spared.map(at => backlog.jobs[at].name)
    kept = kept_for(backlog, proposal.plan, unspent_in(report.of(backlog, proposal)), spared)
    var later = with_more(with_balances(book, kept), appeal.sum)
    for name in proposal.plan.funded_jobs().map(at => backlog.jobs[at].name) {
      if spared.has(name) { continue }
      later.close(name, Closure { date: day("2026-09-01"), cause: :by_hand("Mended") })
    }

    expect printed_for(later).sum == 0
  }
}

test "no job is put off that what's Left could pay for" (seed: u64) {
  book = gifted_world(seed, each(6, 20), past: each(Past.all))
  backlog = Backlog.of(book, 2026)
  proposal = propose(backlog)
  unspent = unspent_in(report.of(backlog, proposal))
  for at, job in backlog.jobs {
    if proposal.plan.funded_jobs().has(at) { continue }
    if not job.is_reached_by(proposal.plan.scaffolds_up()) or is_dangerous(job.finding) { continue }
    expect findings_of(book)[at].cost > job.gifts.sum(gift => unspent[gift].left)
  }
}
