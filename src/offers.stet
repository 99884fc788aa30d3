// Ranks the ways in which work could be added to a plan.
import ./backlog { Backlog, Job, positions }
import ./defect { Priority }
import ./plan { Choice }

// No amount of work in one tier makes up for a job in the tier before it.
pub type Tier = urgent_safety | urgent | other

pub fn tier_of(job: Job) -> Tier {
  if job.is_urgent_safety() { return :urgent_safety }
  if job.finding.priority == :urgent { :urgent } else { :other }
}

table priority_percent(priority: Priority) -> Int {
  :urgent  => 60
  :soon    => 30
  :routine => 10
}

const safety_percent = 20
const percent_for_each_deferral = 10
const access_percent = 10

// What doing the job this year is worth, in pence: the rise that it avoids, a part of its cost that
// grows with its need, and a part of the cost of coming back for it, which favors work that's hard
// to reach while a scaffold is up. The extra penny makes a job that costs nothing worth doing.
pub fn worth(job: Job) -> Int {
  percent = priority_percent(job.finding.priority)
    + percent_for_each_deferral * job.times_put_off
    + if job.finding.is_safety { safety_percent } else { 0 }
  job.trend.yearly + (job.cost * percent + job.access_share * access_percent) / 100 + 1
}

// Jobs to fund together, with a scaffold to put up if they can't be reached already. An offer is
// taken only if it does some good in its tier.
pub data Offer { tier: Tier, jobs: List<Size>, scaffold: Size? }

pub fn Offer.is_part_of(self, choice: Choice) -> Bool {
  @jobs.all(job => choice.jobs.has(job)) and (@scaffold is not some(it) or choice.scaffolds.has(it))
}

// Returns the offers by tier, and in each tier with the best value for money first.
pub fn ranked(backlog: Backlog) -> List<Offer> {
  var offers = List<Offer>()
  for tier in Tier.all {
    jobs = positions(backlog.jobs)
      .filter(job => tier_of(backlog.jobs[job]) == tier)
      .sorted_by(job => -merit(backlog.jobs[job]))
    offers.append(single_offers(backlog, tier, jobs))
    for scaffold in positions(backlog.scaffolds) {
      offers.append(sponsored_offers(backlog, tier, jobs, scaffold))
    }
  }

  offers
}

// The urgent tiers aim at as many jobs as possible, so there each job counts the same.
fn gain(job: Job) -> F64 {
  if tier_of(job) == :other { F64(worth(job)) } else { 1.0 }
}

fn merit(job: Job) -> F64 { gain(job) / F64(job.due() + 1) }

// Offers each job as things stand, and with each scaffold that reaches it. With a scaffold, it's
// ranked no higher than the best package that could share that scaffold.
fn single_offers(backlog: Backlog, tier: Tier, jobs: [Size]) -> List<Offer> {
  package_merits = positions(backlog.scaffolds).map(at => package_merit(backlog, jobs, at))
  var rated = List<(F64, Offer)>()
  for at in jobs {
    job = backlog.jobs[at]
    rated.push((merit(job), Offer { tier, jobs: [at], scaffold: none }))
    for way in job.ways_up.sorted_by(way => backlog.scaffolds[way].due()) {
      rated.push((min(merit(job), package_merits[way]), Offer { tier, jobs: [at], scaffold: way }))
    }
  }

  rated.sorted_by(pair => -pair.0).map(pair => pair.1)
}

// The jobs are in order of merit, so the best package is some first few of those in reach.
fn package_merit(backlog: Backlog, jobs: [Size], scaffold: Size) -> F64 {
  var gained = 0.0, cost = backlog.scaffolds[scaffold].due() + 1, best = 0.0
  for at in jobs {
    job = backlog.jobs[at]
    if not job.ways_up.has(scaffold) { continue }
    gained += gain(job)
    cost += job.due()
    best = max(best, gained / F64(cost))
  }

  best
}

// A job that can't pay for its scaffold alone may still go ahead beside a sponsor: a job, however
// minor, whose gift can pay for that scaffold.
fn sponsored_offers(backlog: Backlog, tier: Tier, jobs: [Size], scaffold: Size) -> List<Offer> {
  pressing = sponsors_of(backlog, scaffold, job => (Int(tier_of(job)), job.due()))
  if tier == :other {
    return if pressing.size > 1 { [Offer { tier, jobs: pressing, scaffold }] } else { [] }
  }

  var teams = teams_of(pressing)
  if tier == :urgent_safety {
    // The cheapest sponsor leaves the most of its gift, and a danger may need all of that.
    cheapest = sponsors_of(backlog, scaffold, job => (job.due(), Int(tier_of(job))))
      .filter(job => has_money_over(backlog, backlog.jobs[job]))
    for team in teams_of(cheapest) { _ = teams.push_unique(team) }
  }

  jobs
    .filter(job => backlog.jobs[job].ways_up.has(scaffold))
    .flat_map(job => teams.map(team => Offer { tier, jobs: [job] + team, scaffold }))
}

fn has_money_over(backlog: Backlog, job: Job) -> Bool {
  job.gifts.sum(gift => backlog.pots[gift].balance) > job.due()
}

// Each sponsor alone, and then all of them together.
fn teams_of(sponsors: [Size]) -> List<List<Size>> {
  var teams = sponsors.map(sponsor => List.filled(1, sponsor))
  if sponsors.size > 1 { teams.push(sponsors) }
  teams
}

// For each gift, the job with the lowest rank that would bring it to this scaffold.
fn sponsors_of(backlog: Backlog, scaffold: Size, rank: fn(Job) -> (Int, Int)) -> List<Size> {
  bringers = positions(backlog.jobs).filter(job => backlog.jobs[job].gift_scaffold() == scaffold)
  var sponsors = List<Size>()
  for pot in positions(backlog.pots) {
    eligible = bringers.filter(job => backlog.jobs[job].gifts.has(pot))
    best = eligible.min_by(job => rank(backlog.jobs[job]))
    if best is some(job) and backlog.pots[pot].balance > 0 { _ = sponsors.push_unique(job) }
  }

  sponsors
}
