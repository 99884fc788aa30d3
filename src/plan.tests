import ./samples { backlog_of }

const tower: Size = 0
const hoist: Size = 1

fn costed(backlog: Backlog, jobs: [Size], scaffolds: [Size]) -> Plan {
  Plan.of(backlog, Choice {
    jobs: Set.of(jobs),
    scaffolds: Set.of(scaffolds),
    fallbacks: Set.of([tower]),
  })
}

test "two jobs pay for their scaffold once, and an idle scaffold costs nothing" {
  backlog = backlog_of(["a,soon,no,10,tower,", "b,soon,no,5,tower,"], ["general,415,"])
  plan = costed(backlog, [0, 1], [tower, hoist])
  expect plan.is_affordable() and plan.charges.sum(charge => charge.cost) == 41_500
}

test "a gift pays for its job's own scaffold, but not for a job that shares it" {
  backlog = backlog_of(["window,soon,no,10,tower,glass", "b,soon,no,5,tower,"], ["smith,999,glass"])
  expect costed(backlog, [0], [tower]).is_affordable()
  expect not costed(backlog, [0, 1], [tower]).is_affordable()
}

test "a gift doesn't pay for a dearer scaffold than its job needs" {
  backlog = backlog_of(["window,soon,no,10,tower;hoist,glass"], ["smith,999,glass"])
  expect costed(backlog, [0], [hoist]).is_affordable()
  expect not costed(backlog, [0], [tower]).is_affordable()
}

test "money is held for a shortfall, and lesser work may only use the rest" {
  jobs = ["pinnacle,urgent,yes,50,tower,", "door,urgent,no,1,,", "window,routine,no,10,,glass"]
  backlog = backlog_of(jobs, ["general,100,", "smith,10,glass"])
  expect costed(backlog, [], []).shortfall() == 35_000
  expect not costed(backlog, [1], []).is_affordable()
  expect costed(backlog, [2], []).is_affordable()
}

test "a shortfall shares a scaffold that's up, and brings it no gift" {
  jobs = ["window,urgent,yes,50,tower,glass", "roof,routine,no,10,tower,roof"]
  expect costed(backlog_of(jobs, ["jones,410,roof"]), [1], [tower]).shortfall() == 5_000
  expect not costed(backlog_of(jobs, ["jones,10,roof", "smith,999,glass"]), [1], [tower])
    .is_affordable()
}

test "a job that a danger's scaffold crowds out of its gift is affordable once it's paid first" {
  jobs = ["pinnacle,urgent,yes,50,tower,", "leak,urgent,no,80,tower,roof", "vault,urgent,yes,900,,"]
  backlog = backlog_of(jobs, ["general,450,", "jones,80,roof"])
  choice = Choice { jobs: Set.of([0, 1]), scaffolds: Set.of([tower]) }
  expect Plan.of(backlog, choice).verdict() == :crowds_out([1])
  expect Plan.of(backlog, Choice { ..choice, paid_first: Set.of([1]) }).verdict() == :affordable

  poorer = backlog_of(jobs, ["general,449,", "jones,80,roof"])
  expect Plan.of(poorer, choice).verdict() == :too_dear
}

test "a reserve only goes to urgent safety work, to its own jobs, and to their scaffolds" {
  jobs = ["finial,urgent,yes,5,,glass", "window,soon,no,10,hoist,glass", "porch,urgent,no,7,,glass"]
  backlog = backlog_of(jobs, ["smith,42,glass"])
  (reserved, spared, is_affordable) =
    each((3_500, 1, true), (3_501, 1, false), (1_200, 2, true), (1_201, 2, false))
  reserve = Reserve { amounts: [reserved], jobs: Set.of([Size(spared)]) }
  choice = Choice { jobs: Set.of([0, 1, 2]), scaffolds: Set.of([hoist]), reserve }
  expect Plan.of(backlog, choice).is_affordable() == is_affordable
}

test "other work turns to a second gift if the first is reserved" {
  backlog = backlog_of(["porch,soon,no,10,,glass"], ["smith,14,glass", "jones,9,glass"])
  reserve = Reserve { amounts: [1_000, 0], jobs: Set() }
  plan = Plan.of(backlog, Choice { jobs: Set.of([0]), reserve })
  expect plan.grants.map(grant => (grant.pot, grant.amount)) == [(0, 400), (1, 600)]
}
