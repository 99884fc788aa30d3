// The sum to appeal for is enough, and is the least that would be.
import /src/appeal { Appeal }
import /src/backlog { Backlog }
import /src/fund { Receipt }
import /src/planner { propose }
import /src/samples { day }
import ./answers { Printed, printed_for }
import ./model { least_sum, lesser_jobs }
import ./worlds { Past, give, needy_world, small_world, with_more }

test "the shortfall is enough to fund all the urgent safety work" {
  past = each(Past.all)
  for seed in 0..500 {
    var book = small_world(u64(seed), past)
    give(edit book, "appeal", none, propose(Backlog.of(book, 2026)).plan.shortfall())
    expect propose(Backlog.of(book, 2026)).plan.shortfall() == 0
  }
}

test "with six defects, the shortfall is the least sum that any plan needs" {
  (scaffolds, past) = (each(3, 6), each(Past.all))
  for seed in 0..300 {
    book = needy_world(u64(seed), 6, scaffolds, past)
    sum = printed_for(book).sum
    expect sum == least_sum(book, lesser_jobs(book))
    expect printed_for(with_more(book, sum)).sum == 0
    if sum > 0 { expect printed_for(with_more(book, sum - 1)).sum == 1 }
  }
}

test "with ten defects, the search finds the least sum too" {
  past = each(Past.all)
  for seed in 0..100 {
    book = needy_world(u64(seed), 10, 5, past)
    expect printed_for(book).sum == least_sum(book, lesser_jobs(book))
  }
}

test "a smaller sum names the jobs that it relies on, and none that it could do without" {
  (defects, worlds) = each((6, 1_000), (10, 500))
  var several = 0
  for seed in 0..worlds {
    book = needy_world(u64(seed), defects, 3, past: :nothing)
    Printed { sum, table_total, named } = printed_for(book)
    if sum == table_total { continue }
    expect named.is_sorted() and least_sum(book, named) == sum
    for name in named { expect least_sum(book, named.filter(it => it != name)) > sum }
    if named.size > 1 { several += 1 }
  }

  expect several >= 5
}

test "on a larger backlog, the shortfall is enough, and never above its table's total" (seed: u64) {
  book = needy_world(seed, 20, 8, past: each(Past.all))
  Printed { sum, table_total, .. } = printed_for(book)
  expect sum <= table_total
  expect printed_for(with_more(book, sum)).sum == 0
}

test "unrestricted money changes the sum penny for penny, and never the work that it's for" (
  seed: u64,
) {
  book = needy_world(seed, each(6, 20), 8, past: each(Past.all))
  poorer = Backlog.of(book, 2026)
  before = propose(poorer).appeal else return
  fund = each("general", "appeal")
  for amount in [1, before.sum / 2, before.sum - 1, before.sum] {
    var richer = copy book
    _ = richer.add_receipt(
      fund,
      none,
      Receipt { reference: "more", date: day("2026-06-01"), amount },
      false,
    )
    backlog = Backlog.of(richer, 2026)
    expect backlog.jobs == poorer.jobs and backlog.gifts_only() == poorer.gifts_only()
    expect backlog.unrestricted_money() == poorer.unrestricted_money() + amount
    expected = if amount < before.sum {
      some(Appeal { ..before, sum: before.sum - amount })
    } else {
      none
    }

    expect propose(backlog).appeal == expected
  }
}

// With no effort, the search for the sum does as badly as it might on a vast backlog.
test "a sum that isn't the least is still enough, and still within its table's total" {
  var replanned = 0
  for seed in 0..300 {
    book = needy_world(u64(seed), 14, 6, past: :nothing)
    backlog = Backlog.of(book, 2026)
    hasty = propose(backlog, appeal_effort: 0)
    appeal = hasty.appeal else continue
    expect appeal.sum <= hasty.plan.shortfall()
    for extra in [0, 1, 500] {
      richer = Backlog.of(with_more(book, appeal.sum + extra), 2026)
      expect propose(richer, appeal_effort: 0).plan.shortfall() == 0
    }

    if 0 < propose(backlog).plan.shortfall() < appeal.sum { replanned += 1 }
  }

  expect replanned > 0
}
