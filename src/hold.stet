// Works out how much of each gift a plan with a shortfall keeps back, so that its sum stays enough.
import ./allocation { Bill, allocate }
import ./appeal { Appeal }
import ./backlog { Backlog, positions }
import ./cover { covers_of }
import ./payers { Payers }
import ./plan { Choice, Plan, Reserve, may_use_reserve }
import ./spared { completion_of, core_of }

// How many sets of scaffolds to compare, of those on which the sum is enough.
const max_ways = 20

// What a finished plan keeps back for the sum, besides what it grants to the shortfall's rows.
pub data Hold {
  beyond_rows: List<Int>,  // For each pot.
  // The urgent safety jobs and the sponsors, which the sum is then enough for.
  work: Choice = Choice {},
  spared: Set<Size> = Set(),  // The jobs that aren't other work.
}

pub fn Hold.nothing(backlog: Backlog) -> Hold { Hold { beyond_rows: backlog.pots.map(_ => 0) } }

// The work that the sum is for, from which this finds what the sum needs of each gift. It gives
// that as a Reserve while the other work is being chosen, and as a Hold once the plan is final.
pub type Reliance {
  backlog: read Backlog,
  sum: Int,
  ways: List<Choice>,  // The urgent safety jobs and the sponsors, on different scaffolds.
  spared: Set<Size>,
  pub readonly core: Choice,  // The chosen work, without its other work.
}

pub fn Reliance.of(backlog: Backlog, choice: Choice, appeal: Appeal) -> Reliance {
  // If the table comes to the sum, the plan's own jobs are relied on, and not others that the
  // appeal found would do as well. But if it found that some of them would do, then only those are.
  plan = Plan.of(backlog, choice)
  own = if plan.shortfall() == appeal.sum { completion_of(backlog, plan) } else { appeal.work }
  work = if own.jobs.has_all(appeal.work.jobs) { appeal.work } else { own }
  sponsors = work.jobs.keys().filter(job => not backlog.jobs[job].is_urgent_safety())
  core = core_of(backlog, choice, sponsors, appeal.sum)

  var ways: List<Choice> = [work]
  bare = Plan.of(backlog, core)
  if bare.shortfall() == appeal.sum { ways.push(completion_of(backlog, bare)) }
  ways.append(cheapest_ways(backlog, sponsors, appeal.sum))
  Reliance { backlog, sum: appeal.sum, ways, spared: core.jobs.union(work.jobs), core }
}

// The sum may be enough on several sets of scaffolds, and some may take less from the gifts.
fn cheapest_ways(backlog: Backlog, sponsors: [Size], sum: Int) -> List<Choice> {
  (money, jobs) = (sum + backlog.unrestricted_money(), backlog.urgent_safety + sponsors)
  covers_of(backlog.gifts_only(), sponsors)
    .filter(cover => cover.need <= money)
    .sorted_by(cover => cover.cost)
    .first_items(max_ways)
    .map(cover => Choice { jobs: Set.of(jobs), scaffolds: cover.scaffolds })
}

// Returns all that the sum needs of each gift, or none if the plan keeps that already.
pub fn Reliance.reserve_for(self, plan: Plan) -> Reserve? {
  (_, need) = @least_need(plan)
  if need.rank() == (0, 0) { return none }
  amounts = positions(@backlog.pots).map(pot => need.kept[pot] + need.left[pot] + need.spent[pot])
  Reserve { amounts, jobs: @spared }
}

// The plan has to have kept to the reserve, if there was one.
pub fn Reliance.hold_for(self, plan: Plan) -> Hold {
  (work, need) = @least_need(plan)
  Hold { beyond_rows: need.left, work, spared: @spared }
}

// An amount for each pot, divided by what a plan does with that money.
data Layers {
  kept: List<Int>,   // It's held for the shortfall's rows, or planned for work that's spared.
  left: List<Int>,   // It has no use.
  spent: List<Int>,  // It's planned for other work.
}

// The lower this is, the less the plan has to change.
fn Layers.rank(self) -> (Int, Int) { (@spent.sum(), @left.sum()) }

fn Reliance.least_need(self, plan: Plan) -> (Choice, Layers) {
  is_spared = may_use_reserve(plan.picks, plan.charges, @spared)
  var money = Layers {
    kept: @backlog.pots.map(_ => 0),
    left: @backlog.pots.map(pot => pot.balance),
    spent: @backlog.pots.map(_ => 0),
  }

  for grant in plan.grants {
    edit layer = if is_spared[grant.charge] { money.kept } else { money.spent }
    layer[grant.pot] += grant.amount
    money.left[grant.pot] -= grant.amount
  }

  needs = @ways.map(work => (work, @need_of(work, money)))
  needs.min_by(((_, need)) => need.rank()) else panic("the sum is for some work")
}

// Returns what the work needs of the gifts, once it has had the sum and the unrestricted money. It
// takes from a layer only what the ones before can't give. An allocation serves its bills in order,
// so here the money plays the part of the bills, and the work's costs that of the funds.
fn Reliance.need_of(self, work: Choice, money: Layers) -> Layers {
  plan = Plan.of(@backlog, work)
  payers = Payers.of(@backlog, plan.picks, plan.charges)
  var costs = Map<List<Size>, Int>()  // Added up by the gifts that may pay them.
  for bill in payers.bills(@backlog, plan.charges) {
    costs.get_or_insert(bill.gifts, 0) += bill.amount
  }

  (gift_lists, count) = (costs.keys(), @backlog.pots.size)
  all_costs = positions(gift_lists)
  uses = positions(@backlog.pots).map(pot => all_costs.filter(at => gift_lists[at].has(pot)))
  offered = money.kept + money.left + money.spent
  var sources: List<Bill> = [
    Bill { amount: @sum + @backlog.unrestricted_money(), gifts: all_costs },
  ]
  for at, amount in offered { sources.push(Bill { amount, gifts: uses[at % count] }) }

  unused = allocate(sources, costs.values(), []).unpaid
  used = positions(offered).map(at => offered[at] - unused[at + 1])
  Layers { kept: used[..count], left: used[count..2 * count], spent: used[2 * count..] }
}
