// An affordable choice of work, which only changes for the better.
import ./backlog { Backlog }
import ./offers { Offer, Tier, tier_of, worth }
import ./plan { Choice, Plan, may_use_reserve }
import ./reach { Reach }
import ./rules

// The fields are compared in order, and higher is better.
pub data Score {
  safety_jobs: Int = 0,
  minus_shortfall: Int = 0,
  urgent_jobs: Int = 0,
  worth: Int = 0,
  minus_cost: Int = 0,
}

pub Score is Ordered

// If the plan isn't affordable, it's the most that it could score by paying in another order.
fn Score.of(backlog: Backlog, plan: Plan) -> Score {
  funded = plan.funded_jobs()
  Score {
    safety_jobs: funded.count(job => tier_of(backlog.jobs[job]) == :urgent_safety),
    minus_shortfall: -plan.unpaid.sum(),
    urgent_jobs: funded.count(job => tier_of(backlog.jobs[job]) == :urgent),
    worth: funded.sum(job => worth(backlog.jobs[job])),
    minus_cost: -plan.charges.sum(charge => charge.cost),
  }
}

// Leaves out what only matters to later tiers.
fn Score.as_far_as(self, tier: Tier) -> Score {
  match tier {
    :urgent_safety => Score { ..self, urgent_jobs: 0, worth: 0, minus_cost: 0 }
    :urgent => Score { ..self, worth: 0, minus_cost: 0 }
    :other => self
  }
}

pub type Draft {
  backlog: read Backlog,
  reach: Reach,
  pub readonly choice: Choice = Choice {},
  pub readonly score: Score = Score {},
  idle: Int = 0,  // Money that's neither spent nor held for the shortfall's rows.
  held_for_rows: Int = 0,
  reserved: Int = 0,  // The part of the idle money that other work can't have.
  // It takes no choice with a smaller shortfall than this, unless it has none.
  least_shortfall: Int,
  tried: Set<Offer> = Set(),     // What has been turned down since the choice last changed.
  pub readonly effort: Int = 0,  // Roughly in proportion to the time spent on it.
}
  // A job that has been chosen is never dropped.
  claim every method { @choice.jobs.has_all((old @choice).jobs) }

// Starts with an affordable choice, and adds the jobs that contracts have settled, which cost
// nothing. Then it adds all the urgent safety work, if that's affordable too.
pub fn Draft.new(backlog: Backlog, take choice: Choice, least_shortfall: Int = 0) -> Draft {
  claim result.choice.jobs.has_all((old choice).jobs)
  claim if backlog.is_consistent() {
    every job: Size {
      if rules.is_settled(backlog, job) { result.choice.jobs.has(job) }
    }
  }

  choice.jobs.extend(backlog.settled_jobs())
  plan = Plan.of(backlog, choice)
  var draft = Draft { backlog, reach: Reach.new(backlog), least_shortfall }
  draft.accept(choice, plan, Score.of(backlog, plan))
  draft.fund_shortfalls_if_covered()
  draft
}

// A tier has another turn if it has saved money, so that lesser work doesn't get that first.
pub fn Draft.consider_all(edit self, offers: [Offer]) {
  for batch in offers.chunks_by(offer => offer.tier) {
    loop {
      before = @score
      @effort += batch.size
      for offer in batch { @consider(offer) }

      // What a sponsor frees may be enough for a danger that was turned down.
      has_freed_money = batch[0].tier == :urgent_safety and @score != before
      unswapped = @score
      @swap_scaffolds()
      if not has_freed_money and @score == unswapped { break }
    }
  }
}

fn Draft.consider(edit self, offer: Offer) {
  if offer.jobs.all(job => @choice.jobs.has(job)) { return }
  in_reach = offer.jobs.all(job => @backlog.jobs[job].is_reached_by(@choice.scaffolds))
  if not in_reach and offer.scaffold is none { return }
  if @is_plainly_too_dear(offer, in_reach) { return }

  // Many offers come to the same thing, once some of their jobs are chosen or in reach.
  addition = Offer {
    tier: offer.tier,
    jobs: offer.jobs.filter(job => not @choice.jobs.has(job)),
    scaffold: if in_reach { none } else { offer.scaffold },
  }

  if not @tried.add(addition) { return }
  var larger = copy @choice
  larger.jobs.extend(addition.jobs)
  if addition.scaffold is some(scaffold) {
    larger.scaffolds.add(scaffold)
    @take_with_scaffold(larger, scaffold, offer.tier)
  } else {
    @take_if_better(larger, offer.tier)
  }

  @fund_shortfalls_if_covered()
}

// Other jobs may move to a new scaffold, and what that saves may be what pays for it.
fn Draft.take_with_scaffold(edit self, choice: Choice, scaffold: Size, tier: Tier) {
  proved require choice.jobs.has_all(@choice.jobs)

  before = @score
  shared = @reach.sharing(choice.jobs, choice.scaffolds, scaffold)
  if shared != choice.scaffolds {
    @take_if_better(Choice { ..choice, scaffolds: shared }, tier)
  }

  // A scaffold that these jobs can do without may still lower a shortfall.
  @take_if_better(choice, tier)
  if @score != before { return }
  scaffolds = @reach.rearranged(choice.jobs, shared, scaffold)
  if scaffolds != shared { @take_if_better(Choice { ..choice, scaffolds }, tier) }
}

// Most offers come after the money has run out, and this spares costing them in full.
fn Draft.is_plainly_too_dear(self, offer: Offer, in_reach: Bool) -> Bool {
  repairs = offer.jobs.sum(job => if @choice.jobs.has(job) { 0 } else { @backlog.jobs[job].due() })
  if repairs > @idle + if offer.tier == :urgent_safety { @held_for_rows } else { 0 } { return true }

  // Other work only has what's unreserved of its gifts, and what may be held for its scaffold.
  reserve = @choice.reserve else return false
  if offer.tier == :urgent_safety or offer.jobs.any(job => reserve.jobs.has(job)) { return false }
  due = if not in_reach and offer.scaffold is some(at) { @backlog.scaffolds[at].due() } else { 0 }
  unreserved = offer.jobs.sum(job => {
    @backlog.jobs[job].gifts.sum(gift => @backlog.pots[gift].balance - reserve.amounts[gift])
  })

  repairs + max(due - @held_for_rows, 0) > min(@idle - @reserved, unreserved)
}

fn Draft.fund_shortfalls_if_covered(edit self) {
  if @score.minus_shortfall < 0 or @score.safety_jobs == @backlog.urgent_safety.size { return }
  var larger = copy @choice
  for pick in Plan.of(@backlog, @choice).picks {
    _ = larger.jobs.add(pick.job)
    if pick.scaffold is some(scaffold) { _ = larger.scaffolds.add(scaffold) }
  }

  @take_if_better(larger, :urgent_safety)
}

// Takes down each scaffold whose jobs can be reached for less, if the funds can pay that way.
fn Draft.swap_scaffolds(edit self) {
  for scaffold in @choice.scaffolds.keys() {
    if not @choice.scaffolds.has(scaffold) { continue }
    for scaffolds in @reach.swaps(@choice.jobs, @choice.scaffolds, scaffold) {
      @take_if_better(Choice { ..@choice, scaffolds }, :other)
      if not @choice.scaffolds.has(scaffold) { break }
    }
  }

  @fund_shortfalls_if_covered()
}

// Takes the choice if it's affordable, and does some good in that tier.
fn Draft.take_if_better(edit self, take choice: Choice, tier: Tier) {
  proved require choice.jobs.has_all(@choice.jobs)
  claim (old choice).jobs.has_all(@choice.jobs)

  plan = Plan.of(@backlog, choice)
  @effort += plan.charges.size + @backlog.scaffolds.size + @backlog.pots.size
  match plan.verdict() {
    :affordable => if @better_score(plan, tier) is some(score) {
      is_below_least = 0 < plan.shortfall() < @least_shortfall
      if not is_below_least { @accept(choice, plan, score) }
    }
    :crowds_out(jobs) => if @better_score(plan, tier) is not none {
      // The retries end, since a job that's paid first is never crowded out again.
      choice.paid_first.extend(jobs)
      @take_if_better(choice, tier)
    }
    :too_dear => {}
  }
}

// Returns the plan's score, if that beats the draft's in this tier or an earlier one.
fn Draft.better_score(self, plan: Plan, tier: Tier) -> Score? {
  score = Score.of(@backlog, plan)
  if score.as_far_as(tier) > @score.as_far_as(tier) { score } else { none }
}

// Makes this the draft's choice. The plan and the score have to be that choice's.
fn Draft.accept(edit self, take choice: Choice, plan: Plan, score: Score) {
  proved require choice.jobs.has_all(@choice.jobs)
  claim @choice.jobs == (old choice).jobs

  @choice = Choice { ..choice, scaffolds: plan.scaffolds_up() }
  if score.safety_jobs == @backlog.urgent_safety.size {
    // These only matter while a danger waits.
    @choice.reserve = none
    @choice.paid_first.clear()
  }

  @score = score
  @tried.clear()
  @idle = idle_money(@backlog, plan)
  @held_for_rows = plan.held_for_rows()
  @reserved = idle_reserve(@choice, plan)
}

fn idle_money(backlog: Backlog, plan: Plan) -> Int {
  backlog.pots.sum(pot => pot.balance) - plan.grants.sum(grant => grant.amount)
}

fn idle_reserve(choice: Choice, plan: Plan) -> Int {
  reserve = choice.reserve else return 0
  may_use = may_use_reserve(plan.picks, plan.charges, reserve.jobs)
  var unused = copy reserve.amounts
  for grant in plan.grants {
    if may_use[grant.charge] { unused[grant.pot] -= grant.amount }
  }

  unused.filter(amount => amount > 0).sum()
}
