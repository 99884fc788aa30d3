// Ways to do all the urgent safety work, and how much of each the gifts would leave unpaid.
import ./allocation { Bill, allocate }
import ./backlog { Backlog }
import ./offers { tier_of }

// A job, other than an urgent safety one, that would bring a gift to a scaffold.
pub data Sponsor { job: Size, scaffold: Size }

// The scaffolds reach every urgent safety job, and include each sponsor's.
pub data Scheme { scaffolds: Set<Size>, sponsors: List<Sponsor> = [] }

pub fn Scheme.joined_by(take self, sponsor: Sponsor) -> Scheme {
  @scaffolds.add(sponsor.scaffold)
  _ = @sponsors.push_unique(sponsor)
  self
}

pub fn Scheme.without(take self, sponsor: Sponsor) -> Scheme {
  @sponsors.retain(it => it != sponsor)
  self
}

pub fn Scheme.take_down(edit self, scaffold: Size) {
  @scaffolds.swap_remove(scaffold)
  @sponsors.retain(sponsor => sponsor.scaffold != scaffold)
}

// Works out what a scheme needs. It's far quicker than Plan.of, which matters since a search tries
// thousands, because it adds up just once what they all have in common.
pub type Appraiser {
  pub readonly backlog: read Backlog,
  pub readonly sponsors: List<Sponsor>,  // All that are worth trying.
  repairs: Map<List<Size>, Int>,  // The urgent safety repairs, added up by the gifts that may pay.
  gifts: List<List<Size>>,  // The gifts that urgent safety jobs bring to each scaffold.
  balances: List<Int>,  // For each gift.
}

pub fn Appraiser.new(backlog: Backlog) -> Appraiser {
  proved require every pot in backlog.pots { pot.purpose is not none }

  var repairs = Map<List<Size>, Int>(), gifts = List.filled(backlog.scaffolds.size, List<Size>())
  for at in backlog.urgent_safety {
    job = backlog.jobs[at]
    repairs.get_or_insert(job.gifts, 0) += job.due()
    scaffold = job.gift_scaffold() else continue
    for gift in job.gifts { _ = gifts[scaffold].push_unique(gift) }
  }

  balances = backlog.pots.map(pot => pot.balance)
  Appraiser { backlog, sponsors: sponsors_worth_trying(backlog, gifts), repairs, gifts, balances }
}

// A sponsor has to bring money that no urgent safety job does, to a scaffold that one could use. Of
// those that bring the same gifts to the same scaffold, this keeps the cheapest, and then the most
// pressing.
fn sponsors_worth_trying(backlog: Backlog, brought: [List<Size>]) -> List<Sponsor> {
  usable = Set.of(backlog.urgent_safety.flat_map(job => backlog.jobs[job].ways_up))
  var sponsors = List<Sponsor>()
  for at, job in backlog.jobs {
    scaffold = job.gift_scaffold() else continue
    is_new =
      job.gifts.any(gift => backlog.pots[gift].balance > 0 and not brought[scaffold].has(gift))
    if is_new and usable.has(scaffold) { sponsors.push(Sponsor { job: at, scaffold }) }
  }

  sponsors.group_by(it => (it.scaffold, backlog.jobs[it.job].gifts)).filter_map((_, alike) => {
    alike.min_by(it => (backlog.jobs[it.job].due(), Int(tier_of(backlog.jobs[it.job]))))
  })
}

// How many jobs a scheme could include.
pub fn Appraiser.job_count(self) -> Int { @backlog.urgent_safety.size + @sponsors.size }

pub fn Appraiser.may_get_gifts(self, scaffold: Size) -> Bool {
  not @gifts[scaffold].is_empty() or @sponsors.any(sponsor => sponsor.scaffold == scaffold)
}

pub fn Appraiser.unreached(self, scaffolds: Set<Size>) -> List<Size> {
  @backlog.urgent_safety.filter(job => not @backlog.jobs[job].is_reached_by(scaffolds))
}

// A scheme, with what the gifts can do for it.
pub type Appraisal {
  pub readonly scheme: Scheme,
  pub readonly need: Int,  // The unrestricted money that it needs, including any that's in hand.
  spare: List<Int>,        // For each gift.
  short: Set<Size>,        // The scaffolds for which a new gift would free unrestricted money.
}

// Lower is better. Of two schemes that need the same, the one that relies on fewer jobs wins.
pub fn Appraisal.rank(self) -> (Int, Int) { (@need, @scheme.sponsors.size) }

pub fn Appraiser.appraise(self, take scheme: Scheme) -> Appraisal {
  var gifts = Map.of(scheme.scaffolds.keys(), at => (at, @gifts[at]))
  var bills = List<Bill>()
  for payers, amount in @repairs { bills.push(Bill { amount, gifts: payers }) }
  for sponsor in scheme.sponsors {
    job = @backlog.jobs[sponsor.job]
    bills.push(Bill { amount: job.due(), gifts: job.gifts })
    gifts[sponsor.scaffold].extend(job.gifts)
  }

  for at, payers in gifts {
    bills.push(Bill { amount: @backlog.scaffolds[at].due(), gifts: payers })
  }

  allocation = allocate(bills, @balances, [])
  short = scheme.scaffolds.filter(at => gifts[at].all(gift => allocation.is_spent_out[gift]))
  Appraisal { scheme, need: allocation.unpaid.sum(), spare: allocation.spare, short }
}

// Guesses what each sponsor would save if it joined, and returns those that look worth it.
pub fn Appraiser.likely_savings(self, appraisal: Appraisal) -> List<(Sponsor, Int)> {
  @sponsors.filter_map(sponsor => {
    if not appraisal.short.has(sponsor.scaffold) { return none }
    job = @backlog.jobs[sponsor.job]
    left_over = job.gifts.sum(gift => appraisal.spare[gift]) - job.due()
    saving = min(left_over, @backlog.scaffolds[sponsor.scaffold].due())
    if saving > 0 { some((sponsor, saving)) } else { none }
  })
}
