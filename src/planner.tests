import ./money
import ./samples { backlog_of }

// Names the funded jobs with their scaffolds, and then any shortfall.
fn planned(jobs: [Str], funds: [Str]) -> Text {
  backlog = backlog_of(jobs, funds)
  plan = propose(backlog).plan
  var parts = plan.picks
    .filter(pick => pick.is_funded)
    .map(pick => {
      backlog.jobs[pick.job].name
        + if pick.scaffold is some(at) { "@" + backlog.scaffolds[at].name } else { "" }
    })
    .sorted()
  if plan.shortfall() > 0 { parts.push("short {money.pounds(plan.shortfall())}") }
  parts.join(" ")
}

test "there may be no work, or no money" {
  expect planned([], ["general,100,"]) == ""
  expect planned(["a,soon,no,10,,", "b,urgent,yes,10,hoist,"], []) == "short £30"
}

test "urgent safety work is funded before better bargains" {
  jobs = ["door,urgent,no,5,,", "pinnacle,urgent,yes,50,tower,"]
  expect planned(jobs, ["general,450,"]) == "pinnacle@tower"
  expect planned(jobs, ["general,449,"]) == "short £1"
}

test "as many urgent safety jobs are funded as the money allows" {
  jobs = ["a,urgent,yes,90,,", "b,urgent,yes,50,,", "c,urgent,yes,50,,"]
  expect planned(jobs, ["general,100,"]) == "b c short £90"
}

test "a minor job shares a scaffold that it could never pay for" {
  jobs = ["pinnacle,urgent,yes,50,tower,", "gutter,routine,no,10,hoist;tower,"]
  expect planned(jobs, ["general,460,"]) == "gutter@tower pinnacle@tower"
}

test "while a scaffold is up, its jobs come before those that can be done any year" {
  jobs = ["pinnacle,urgent,yes,50,tower,", "door,soon,no,30,,", "louvres,routine,no,30,tower,"]
  expect planned(jobs, ["general,480,"]) == "louvres@tower pinnacle@tower"
}

test "a gift for a window puts up the scaffold that a dangerous pinnacle needs" {
  jobs = ["pinnacle,urgent,yes,50,tower,", "window,routine,no,30,tower,glass"]
  expect planned(jobs, ["general,150,", "smith,330,glass"]) == "pinnacle@tower window@tower"
}

test "two gifts share a scaffold that neither could pay for" {
  jobs = ["roof,soon,no,10,tower,roof", "window,soon,no,10,tower,glass"]
  expect planned(jobs, ["jones,210,roof", "smith,210,glass"]) == "roof@tower window@tower"
}

test "a gift that can't help a shortfall is still spent" {
  jobs = ["pinnacle,urgent,yes,50,tower,", "window,routine,no,30,hoist,glass", "door,soon,no,1,,"]
  expect planned(jobs, ["general,100,", "smith,999,glass"]) == "window@hoist short £350"
}

test "a scaffold comes down when another reaches all its jobs" {
  jobs = ["a,urgent,no,10,hoist;tower,", "b,routine,no,10,tower,"]
  expect planned(jobs, ["general,999,"]) == "a@tower b@tower"
}
