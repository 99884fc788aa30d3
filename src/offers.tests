import ./samples { backlog_of }

// The order in which the jobs are first offered with a way to reach them.
fn order_of(jobs: [Str]) -> Text {
  backlog = backlog_of(jobs, [])
  usable =
    ranked(backlog).filter(offer => offer.scaffold == backlog.jobs[offer.jobs[0]].gift_scaffold())
  usable.map(offer => backlog.jobs[offer.jobs[0]].name).join(" ")
}

test "jobs are ranked by tier, and then by need" {
  jobs = [
    "e,routine,no,100,,", "d,soon,no,100,,", "c,soon,yes,100,,", "b,urgent,no,1,,",
    "a,urgent,yes,9,tower,",
  ]
  expect order_of(jobs) == "a b c d e"
}

test "a scaffold that's poor value for one job can be good value for several" {
  ground = "door,soon,no,100,,"
  expect order_of([ground, "a,soon,yes,300,tower,"]) == "door a"
  expect order_of([ground, "a,soon,yes,300,tower,", "b,soon,yes,300,tower,"]) == "a b door"
}

test "an urgent job is also offered with the cheapest job that brings a gift to its scaffold" {
  jobs = ["a,urgent,yes,9,tower,", "b,routine,no,50,tower,glass", "c,routine,no,10,tower,glass"]
  offers = ranked(backlog_of(jobs, ["smith,500,glass"])).filter(offer => offer.jobs.size > 1)
  expect offers == [Offer { tier: :urgent_safety, jobs: [0, 2], scaffold: 0 }]
}

test "of a job's scaffolds that rank the same, the one with less to pay is offered first" {
  var backlog = backlog_of(["a,routine,no,900,hoist;tower,", "b,soon,yes,900,hoist,"], [])
  backlog.scaffolds[0].paid = 40_000
  offers = ranked(backlog).filter(offer => offer.jobs == [0])
  expect offers.filter_map(offer => offer.scaffold) == [0, 1]
}
