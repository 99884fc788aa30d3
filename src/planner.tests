import ./backlog { Access }
import ./drawn/worlds { Past, gifted_world }
import ./money
import ./samples { backlog_of }

// Names the funded jobs with their scaffolds, and then any shortfall.
fn planned(jobs: [Str], funds: [Str]) -> Text {
  backlog = backlog_of(jobs, funds)
  plan = propose(backlog).plan
  var parts = plan.picks
    .filter(pick => pick.is_funded)
    .map(pick => {
      backlog.jobs[pick.job].name
        + if pick.scaffold is some(at) { "@" + backlog.scaffolds[at].name } else { "" }
    })
    .sorted()
  if plan.shortfall() > 0 { parts.push("short {money.pounds(plan.shortfall())}") }
  parts.join(" ")
}

test "there may be no work, or no money" {
  expect planned([], ["general,100,"]) == ""
  expect planned(["a,soon,no,10,,", "b,urgent,yes,10,hoist,"], []) == "short £30"
}

test "urgent safety work is funded before better bargains" {
  jobs = ["door,urgent,no,5,,", "pinnacle,urgent,yes,50,tower,"]
  expect planned(jobs, ["general,450,"]) == "pinnacle@tower"
  expect planned(jobs, ["general,449,"]) == "short £1"
}

test "as many urgent safety jobs are funded as the money allows" {
  jobs = ["a,urgent,yes,90,,", "b,urgent,yes,50,,", "c,urgent,yes,50,,"]
  expect planned(jobs, ["general,100,"]) == "b c short £90"
}

test "a minor job shares a scaffold that it could never pay for" {
  jobs = ["pinnacle,urgent,yes,50,tower,", "gutter,routine,no,10,hoist;tower,"]
  expect planned(jobs, ["general,460,"]) == "gutter@tower pinnacle@tower"
}

test "while a scaffold is up, its jobs come before those that can be done any year" {
  jobs = ["pinnacle,urgent,yes,50,tower,", "door,soon,no,30,,", "louvres,routine,no,30,tower,"]
  expect planned(jobs, ["general,480,"]) == "louvres@tower pinnacle@tower"
}

test "a gift for a window puts up the scaffold that a dangerous pinnacle needs" {
  jobs = ["pinnacle,urgent,yes,50,tower,", "window,routine,no,30,tower,glass"]
  expect planned(jobs, ["general,150,", "smith,330,glass"]) == "pinnacle@tower window@tower"
}

test "two gifts share a scaffold that neither could pay for" {
  jobs = ["roof,soon,no,10,tower,roof", "window,soon,no,10,tower,glass"]
  expect planned(jobs, ["jones,210,roof", "smith,210,glass"]) == "roof@tower window@tower"
}

test "a gift that can't help a shortfall is still spent" {
  jobs = ["pinnacle,urgent,yes,50,tower,", "window,routine,no,30,hoist,glass", "door,soon,no,1,,"]
  expect planned(jobs, ["general,100,", "smith,999,glass"]) == "window@hoist short £350"
}

test "a scaffold comes down when another reaches all its jobs" {
  jobs = ["a,urgent,no,10,hoist;tower,", "b,routine,no,10,tower,"]
  expect planned(jobs, ["general,999,"]) == "a@tower b@tower"
}

test "a scaffold is swapped for one with less to pay, unless only a gift could pay" {
  (general, scaffold) = each(("general,10,", 0), ("general,9.99,", 1))
  var backlog = backlog_of(["window,soon,no,5,hoist;tower,glass"], [general, "smith,25,glass"])
  backlog.scaffolds[0].paid = 39_000
  expect propose(backlog, effort: 0).plan.picks[0].scaffold == scaffold
}

test "if only the less pressing sponsor makes the safety work affordable, it's chosen" {
  jobs = [
    "pinnacle,urgent,yes,50,tower,", "window,urgent,no,80,tower,glass",
    "lancet,routine,no,10,tower,glass",
  ]
  expect planned(jobs, ["general,260,", "smith,200,glass"]) == "lancet@tower pinnacle@tower"
}

const vault = "vault,urgent,yes,900,,"

test "while a danger waits, another is mended beside whichever sponsor leaves enough" {
  jobs = [
    "pinnacle,urgent,yes,50,tower,",
    "window,urgent,no,80,tower,glass",
    "lancet,routine,no,10,tower,glass",
    vault,
  ]
  backlog = backlog_of(jobs, ["general,260,", "smith,200,glass"])
  expect propose(backlog, effort: 0).plan.funded_jobs() == [0, 2]
}

test "a sponsor isn't paid from money that a waiting danger could use" {
  jobs = ["pinnacle,urgent,yes,50,tower,", "window,routine,no,10,tower,glass"]
  funds = ["general,260,", "smith,200,glass"]
  expect planned(jobs + [vault], funds) == "pinnacle@tower window@tower short £900"
  expect planned(jobs + ["vault,urgent,yes,900,,glass"], funds) == "short £890"
}

test "while a danger waits, a job in reach is still paid for by its own gift" {
  jobs = ["pinnacle,urgent,yes,50,tower,", "leak,urgent,no,80,tower,roof", vault]
  expect planned(jobs, ["general,450,", "jones,80,roof"]) == "leak@tower pinnacle@tower short £900"
}

test "a sponsor isn't relied on if another scaffold would do as well without it" {
  jobs = ["pinnacle,urgent,yes,50,tower;hoist,", "window,routine,no,10,tower,glass"]
  (gift, sum, job_count) = each(("smith,390,glass", 7_000, 1), ("smith,390.01,glass", 6_999, 2))
  appeal = propose(backlog_of(jobs, [gift])).appeal else panic("there's no unrestricted money")
  expect appeal.sum == sum and appeal.work.jobs.size == job_count
}

test "six defects get the least sum, however many scaffolds reach them" {
  jobs = List.filled_by(6, at => "job {at},urgent,yes,0,tower,")
  var backlog = backlog_of(jobs.map(job => job[..]), [])

  // Each has 50 hoists of its own at £70 or more, so the tower at £400 is just the best.
  for edit job in backlog.jobs {
    for at in reverse 0..50 {
      job.ways_up.insert(0, backlog.scaffolds.size)
      name = "{job.name} hoist {at}"
      backlog.scaffolds.push(Access { name, description: "", cost: 7_000 + at, paid: 0 })
      job.finding.scaffolds.push(name)
    }
  }

  expect propose(backlog).appeal?.sum == 40_000
}

// What's held of each fund besides the shortfall's rows, in pounds.
fn held(jobs: [Str], funds: [Str]) -> List<Int> {
  propose(backlog_of(jobs, funds)).hold.beyond_rows.map(amount => amount / 100)
}

const pinnacle = "pinnacle,urgent,yes,50,tower,"
const window = "window,routine,no,30,tower,glass"

test "even urgent work waits, if it would take money that the sum relies on" {
  jobs = [pinnacle, window, "leak,urgent,no,10,,glass"]
  expect planned(jobs, ["smith,300,glass"]) == "short £450"
  expect held(jobs, ["smith,300,glass"]) == [300]
}

test "what the sum doesn't need of a gift goes to other work, or is left" {
  jobs = [pinnacle, "window,routine,no,30,tower,glass;roof", "porch,soon,no,10,,glass"]
  funds = ["smith,500,glass", "jones,0,roof"]
  expect planned(jobs, funds) == "porch window@tower short £50"
  expect held(jobs, funds) == [0, 0]
}

test "other work is paid from a gift that the sum doesn't rely on, if it can be" {
  jobs = [pinnacle, window, "porch,soon,no,10,,glass;porch"]
  funds = ["smith,300,glass", "jones,15,porch"]
  expect planned(jobs, funds) == "porch short £450"
  expect held(jobs, funds) == [300, 0]
}

test "a danger is mended now, even with a gift that the sum relies on" {
  finial = "finial,urgent,yes,5,hoist;tower,glass"
  expect planned([pinnacle, window, finial], ["smith,300,glass"]) == "finial@hoist short £450"
  expect held([pinnacle, window, finial], ["smith,300,glass"]) == [275]
}

test "a job whose gift funds a danger now isn't other work" {
  jobs = [
    pinnacle,
    window,
    "finial,urgent,yes,5,hoist;tower,",
    "lancet,routine,no,2,hoist,glass",
    "quarry,urgent,no,3,hoist,glass",
  ]
  funds = ["general,5,", "smith,300,glass"]
  expect planned(jobs, funds) == "finial@hoist lancet@hoist short £450"
  expect held(jobs, funds) == [0, 278]
}

test "nothing is held for a scaffold that the sum can do without" {
  jobs = [
    "finial,urgent,yes,50,hoist;tower,roof",
    "vane,urgent,yes,50,hoist;tower,",
    pinnacle,
    window,
  ]
  funds = ["smith,300,glass", "jones,20,roof"]
  expect held(jobs, funds) == [300, 0]
}

test "if either of two gifts can pay for the tower, the other isn't held as well" {
  jobs = [
    pinnacle,
    each(window, "window,routine,no,10,tower,glass"),
    "louvres,soon,no,20,tower,bells",
  ]
  funds = ["smith,500,glass", "jones,500,bells"]
  expect planned(jobs, funds) == "louvres@tower window@tower short £50"
  expect held(jobs, funds) == [0, 0]
}

test "holding gifts back leaves out no danger that would have been funded" (seed: u64) {
  backlog = Backlog.of(gifted_world(seed, each(6, 20), past: each(Past.all)), 2026)
  fallbacks = cheapest_cover(covers_of(backlog.gifts_only()), backlog.unrestricted_money())
  start = Draft.new(backlog, Choice { fallbacks })
  before = best_from(backlog, start, offers.ranked(backlog), max_effort).funded_jobs()
  proposal = propose(backlog)
  if proposal.appeal is none { return }
  for job in backlog.urgent_safety {
    expect proposal.plan.funded_jobs().has(job) or not before.has(job)
  }
}
