// Ways to do all the urgent safety work, and how much of each the gifts would leave unpaid.
import ./allocation { Bill, allocate }
import ./backlog { Backlog }
import ./offers { tier_of }

// A job, other than an urgent safety one, that would bring a gift to a scaffold.
pub data Sponsor { job: Size, scaffold: Size }

// The scaffolds reach every urgent safety job, and include each sponsor's.
pub data Scheme { scaffolds: Set<Size>, sponsors: List<Sponsor> = [] }

pub fn Scheme.with_sponsor(self, sponsor: Sponsor) -> Scheme {
  Scheme {
    scaffolds: @scaffolds.union(Set.of([sponsor.scaffold])),
    sponsors: @sponsors + [sponsor],
  }
}

// Holds what all schemes have in common, since a search costs thousands of them.
pub type Costing {
  pub readonly backlog: read Backlog,
  pub readonly sponsors: List<Sponsor>,  // All that are worth trying.
  repairs: Map<List<Size>, Int>,  // The urgent safety repairs, added up by the gifts that may pay.
  gifts: List<List<Size>>,  // The gifts that urgent safety jobs bring to each scaffold.
  balances: List<Int>,  // For each pot, with 0 for an unrestricted one.
}

pub fn Costing.new(backlog: Backlog) -> Costing {
  var repairs = Map<List<Size>, Int>(), gifts = List.filled(backlog.scaffolds.size, List<Size>())
  for at in backlog.urgent_safety {
    job = backlog.jobs[at]
    repairs.get_or_insert(job.gifts, 0) += job.cost
    own = job.own_scaffold() else continue
    for gift in job.gifts { _ = gifts[own].push_unique(gift) }
  }

  balances = backlog.pots.map(pot => if pot.purpose is none { 0 } else { pot.balance })
  Costing { backlog, sponsors: sponsors_worth_trying(backlog, gifts), repairs, gifts, balances }
}

// A sponsor has to bring new money to a scaffold that urgent safety work could use. Of those that
// bring the same gifts to the same scaffold, this keeps the cheapest, and then the most pressing.
fn sponsors_worth_trying(backlog: Backlog, brought: [List<Size>]) -> List<Sponsor> {
  usable = Set.of(backlog.urgent_safety.flat_map(job => backlog.jobs[job].ways_up))
  var sponsors = List<Sponsor>()
  for at, job in backlog.jobs {
    scaffold = job.own_scaffold() else continue
    is_new =
      job.gifts.any(gift => backlog.pots[gift].balance > 0 and not brought[scaffold].has(gift))
    if is_new and usable.has(scaffold) { sponsors.push(Sponsor { job: at, scaffold }) }
  }

  sponsors.group_by(it => (it.scaffold, backlog.jobs[it.job].gifts)).filter_map((_, alike) => {
    alike.min_by(it => (backlog.jobs[it.job].cost, Int(tier_of(backlog.jobs[it.job]))))
  })
}

pub fn Costing.may_get_gifts(self, scaffold: Size) -> Bool {
  not @gifts[scaffold].is_empty() or @sponsors.any(sponsor => sponsor.scaffold == scaffold)
}

pub fn Costing.unreached(self, scaffolds: Set<Size>) -> List<Size> {
  @backlog.urgent_safety.filter(job => not @backlog.jobs[job].is_reached_by(scaffolds))
}

// The unrestricted money that a scheme needs, including any that's already in hand.
pub fn Costing.need(self, scheme: Scheme) -> Int {
  var gifts = Map.of(scheme.scaffolds.keys(), at => (at, @gifts[at]))
  var bills = List<Bill>()
  for payers, amount in @repairs { bills.push(Bill { amount, gifts: payers }) }
  for sponsor in scheme.sponsors {
    job = @backlog.jobs[sponsor.job]
    bills.push(Bill { amount: job.cost, gifts: job.gifts })
    gifts[sponsor.scaffold].extend(job.gifts)
  }

  for at, payers in gifts {
    bills.push(Bill { amount: @backlog.scaffolds[at].due(), gifts: payers })
  }

  allocate(bills, @balances, []).unpaid.sum()
}
