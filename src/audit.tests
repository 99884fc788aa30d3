// Each test spoils a sound plan in one way.
import ./money { Pence }
import ./plan { Choice, Grant, Pick }
import ./samples { backlog_of }

// The gift pays for the window and the hoist. All the general money is held for the pinnacle.
fn sample() -> (Backlog, Plan) {
  jobs = [
    "window,soon,no,10,hoist;tower,glass", "pinnacle,urgent,yes,50,tower,", "door,soon,no,10,,",
  ]
  backlog = backlog_of(jobs, ["general,100,", "smith,500,glass"])
  choice = Choice { jobs: Set.of([0]), scaffolds: Set.of([1]), fallbacks: Set.of([0]) }
  (backlog, Plan.of(backlog, choice))
}

fn Plan.charge_for(self, item: Item<Size>) -> Size {
  @charges.find_where(charge => charge.item == item) else panic("the sample has this charge")
}

fn Plan.add_paid(edit self, charge: Charge, pot: Size) {
  @grants.push(Grant { charge: @charges.size, pot, amount: charge.cost })
  @charges.push(charge)
  @unpaid.push(0)
}

test "the sample is sound" {
  (backlog, plan) = sample()
  expect is_sound(backlog, plan)
}

test "a scaffold that's costed twice, too low or not at all is caught" {
  var (backlog, plan) = sample()
  hoist = plan.charge_for(:scaffold(1))
  match each("twice", "too low", "not at all") {
    "twice" => plan.add_paid(plan.charges[hoist], 1)
    "too low" => plan.charges[hoist].cost -= 1
    else => _ = plan.charges.remove(hoist)
  }

  expect not scaffolds_are_costed_once(backlog, plan)
}

test "a scaffold that's charged more or less than what's left to pay is caught" {
  var (backlog, plan) = sample()
  (paid, due) = each((500, 1_500), (2_000, 0), (9_000, 0))
  error = each(-1, 0, 1)
  backlog.scaffolds[1].paid = paid
  plan.charges[plan.charge_for(:scaffold(1))].cost = Pence.of(due + error) else return
  expect scaffolds_are_costed_once(backlog, plan) == (error == 0)
}

test "a job with no way up is caught" {
  var (backlog, plan) = sample()
  plan.picks[0].scaffold = none
  expect not jobs_are_reached_and_costed(backlog, plan)
}

test "a gift for another job, or for a dearer scaffold than its job needs, is caught" {
  var (backlog, plan) = sample()
  plan.picks[0].scaffold = 0
  plan.grants = [
    Grant { charge: plan.charge_for(each(Item.repair(1), Item.scaffold(0))), pot: 1, amount: 1 },
  ]
  expect not gifts_keep_their_purpose(backlog, plan)
}

test "an overspent pot or an unpaid job is caught" {
  var (backlog, plan) = sample()
  if each(true, false) { backlog.pots[1].balance = 2_999 } else { _ = plan.grants.pop() }
  expect not money_adds_up(backlog, plan)
}

test "an urgent safety job that's put off is caught" {
  var (backlog, plan) = sample()
  plan.picks.retain(pick => pick.job != 1)
  expect not safety_comes_first(backlog, plan)
}

test "money that's idle or spent on lesser work during a shortfall is caught" {
  var (backlog, plan) = sample()
  backlog.pots[0].balance += 1_000
  if each(true, false) {
    plan.picks.push(Pick { job: 2, scaffold: none, is_funded: true })
    plan.add_paid(Charge { item: :repair(2), stage: :lesser, cost: 1_000 }, 0)
  }

  expect money_adds_up(backlog, plan) and not safety_comes_first(backlog, plan)
}

test "an appeal that's too small, above the shortfall or missing is caught" {
  (backlog, plan) = sample()
  work = Choice { jobs: Set.of([1]), scaffolds: Set.of([0]) }
  error = each(-1, 0, 1)
  expect appeal_is_sound(backlog, plan, Appeal { sum: 35_000 + error, work }) == (error == 0)
  expect not appeal_is_sound(backlog, plan, none)
}

test "an appeal that leaves out a danger, or counts on a gift that can't help, is caught" {
  (backlog, plan) = sample()
  work =
    each(Choice { fallbacks: Set.of([0]) }, Choice { jobs: Set.of([0, 1]), scaffolds: Set.of([0]) })
  expect not appeal_is_sound(backlog, plan, Appeal { sum: 5_000, work })
}

test "a hold that's too small, or takes money that's spent, is caught" {
  jobs = [
    "pinnacle,urgent,yes,50,tower,", "window,soon,no,30,tower,glass", "porch,soon,no,70,,glass",
  ]
  backlog = backlog_of(jobs, ["smith,500,glass"])
  plan = Plan.of(backlog, Choice { jobs: Set.of([2]), fallbacks: Set.of([0]) })
  work = Choice { jobs: Set.of([0, 1]), scaffolds: Set.of([0]) }
  error = each(-1, 0, 1)
  hold = Hold { beyond_rows: [43_000 + error], work, spared: work.jobs }
  expect hold_is_sound(backlog, plan, Appeal { sum: 5_000, work }, hold) == (error == 0)
  expect not hold_is_sound(backlog, plan, none, hold)
}
