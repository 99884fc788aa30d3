// Chooses a year's work. The search only proposes a plan, and the audit has the last word.
// DESIGN.md says how the planner's files fit together, and what their words mean.
import ./appeal { Appeal, least_appeal }
import ./audit
import ./backlog { Backlog, positions }
import ./cover { cheapest_cover, covers_of }
import ./draft { Draft }
import ./hold { Hold, Reliance }
import ./item { Item }
import ./offers { Offer }
import ./plan { Choice, Plan }
import ./rules

// How long to look for a better plan. It's counted in steps and not seconds, so that the same book
// always gets the same plan.
const max_effort = 30_000_000
const max_appeal_effort = max_effort / 2

// There's an appeal if the plan has a shortfall, and `hold` is what's kept back for that.
pub data Proposal { plan: Plan, appeal: Appeal?, hold: Hold }

pub fn propose(
  backlog: Backlog,
  appeal_effort: Int = max_appeal_effort,
  effort: Int = max_effort,
) -> Proposal {
  proved require backlog.is_consistent()
  claim audit.is_sound(backlog, result.plan)
  claim audit.appeal_is_sound(backlog, result.plan, result.appeal)
  claim audit.hold_is_sound(backlog, result.plan, result.appeal, result.hold)
  claim identical(result, unaudited(backlog, appeal_effort, effort))

  // No danger is put off in silence.
  claim result.appeal is not none or every at, job in backlog.jobs {
    not job.finding.is_danger()
      or any pick in result.plan.picks { pick.job == at and pick.is_funded }
  }

  proposal = unaudited(backlog, appeal_effort, effort)
  plan = proposal.plan
  if not audit.is_sound(backlog, plan)
      or not audit.appeal_is_sound(backlog, plan, proposal.appeal)
      or not audit.hold_is_sound(backlog, plan, proposal.appeal, proposal.hold) {
    panic("the plan breaks one of the rules in audit.stet")
  }

  proposal
}

// What's claimed here holds before the audit has looked.
fn unaudited(backlog: Backlog, appeal_effort: Int, effort: Int) -> Proposal {
  proved require backlog.is_consistent()
  claim rules.are_kept(backlog, result.plan)
  claim rules.funds_settled_repairs(backlog, result.plan.picks)
  claim (result.appeal is not none) == (result.plan.shortfall() > 0)

  // The sum is what the gifts leave unpaid, less the unrestricted money, and is never nothing.
  claim if result.appeal is some(appeal) {
    gifts_only = backlog.gifts_only()
    need = least_appeal(gifts_only, cheapest_cover(covers_of(gifts_only), 0), appeal_effort).sum
    0 < appeal.sum == need - backlog.unrestricted_money()
  }

  (gifts_only, in_hand) = (backlog.gifts_only(), backlog.unrestricted_money())
  (covers, ranked) = (covers_of(gifts_only), offers.ranked(backlog))
  start = Choice { fallbacks: cheapest_cover(covers, in_hand) }
  var plan = best_from(backlog, Draft.new(backlog, start), ranked, effort)
  if plan.shortfall() > 0 {
    second_effort = effort / 10  // For a plan that has to be made again.
    least = least_appeal(gifts_only, cheapest_cover(covers, 0), appeal_effort).less(in_hand)
    if least.sum == 0 {
      plan = best_from(backlog, Draft.new(backlog, least.work), ranked, second_effort)
    } else if least.sum > plan.shortfall() {
      // The plan's own search got lucky, and might not once the money had changed. So its total
      // can't be promised, and this finds a plan whose total can.
      cautious = Draft.new(backlog, start, least_shortfall: least.sum)
      plan = best_from(backlog, cautious, ranked, second_effort)
    }

    if plan.shortfall() > 0 {
      return holding_back(backlog, plan, start.fallbacks, least, ranked, second_effort)
    }
  }

  Proposal { plan, appeal: none, hold: Hold.nothing(backlog) }
}

// Keeps what the sum relies on from other work. The dangers that the plan funds stay funded.
fn holding_back(
  backlog: Backlog,
  take plan: Plan,
  fallbacks: Set<Size>,
  appeal: Appeal,
  ranked: [Offer],
  effort: Int,
) -> Proposal {
  claim if backlog.is_consistent() and rules.are_kept(backlog, old plan) {
    rules.are_kept(backlog, result.plan)
  }

  claim if backlog.is_consistent() and rules.funds_settled_repairs(backlog, (old plan).picks) {
    rules.funds_settled_repairs(backlog, result.plan.picks)
  }

  claim (result.appeal is not none) == (result.plan.shortfall() > 0)
  claim if result.appeal is some(it) { it.sum == appeal.sum }

  choice = Choice {
    jobs: Set.of(plan.funded_jobs()),
    scaffolds: plan.scaffolds_up(),
    fallbacks,
    paid_first: plan.paid_first(),
  }

  prove every pick in plan.picks { not pick.is_funded or choice.jobs.has(pick.job) }
  reliance = Reliance.of(backlog, choice, appeal)
  if reliance.reserve_for(plan) is some(reserve) {
    plan = Plan.of(backlog, Choice { ..choice, reserve })
    if not plan.is_affordable() {
      core = Draft.new(backlog, Choice { ..reliance.core, reserve }, least_shortfall: appeal.sum)
      plan = with_other_work(backlog, core, ranked, choice, effort)
    }
  }

  if plan.shortfall() > 0 {
    return Proposal { plan, appeal, hold: reliance.hold_for(plan) }
  }

  Proposal { plan, appeal: none, hold: Hold.nothing(backlog) }
}

// Chooses the other work again. What was chosen before gets the first turn, so that little changes.
fn with_other_work(
  backlog: Backlog,
  core: Draft,
  ranked: [Offer],
  before: Choice,
  effort: Int,
) -> Plan {
  claim every job in core.choice.jobs {
    any pick in result.picks { pick.job == job and pick.is_funded }
  }

  order = ranked
    .filter(offer => offer.tier != :urgent_safety or offer.scaffold is none)  // Those were settled.
    .sorted_by(offer => (Int(offer.tier), not offer.is_part_of(before)))

  // A search always takes one turn, and on a large backlog even that would be over the limit.
  is_large = order.size * before.jobs.size > effort
  best_from(backlog, core, order, if is_large { 0 } else { effort })
}

// With at least the sum added as unrestricted money, in any fund, there's no shortfall. This is
// only here to be proved.
pub fn the_sum_clears_the_shortfall(
  backlog: Backlog,
  richer: Backlog,
  appeal_effort: Int,
  effort: Int,
) -> Bool {
  proved require backlog.is_consistent() and richer.is_consistent()
  proved require richer.has_same_work_and_gifts(backlog)
  claim result

  appeal = unaudited(backlog, appeal_effort, effort).appeal else return true
  if richer.unrestricted_money() < backlog.unrestricted_money() + appeal.sum { return true }
  unaudited(richer, appeal_effort, effort).appeal is none
}

fn best_from(backlog: Backlog, start: Draft, ranked: [Offer], effort_limit: Int) -> Plan {
  claim if backlog.is_consistent() { rules.are_kept(backlog, result) }
  claim every job in start.choice.jobs {
    any pick in result.picks { pick.job == job and pick.is_funded }
  }

  claim if every job in backlog.urgent_safety { start.choice.jobs.has(job) } {
    every charge in result.charges { charge.stage != :shortfall }
  }

  var draft = search(backlog, start, ranked, effort_limit)

  // One job can make room for another that was turned down, by bringing a scaffold or a gift.
  loop {
    before = draft.score
    draft.consider_all(ranked)
    if draft.score == before { break }
  }

  prove draft.choice.jobs.has_all(start.choice.jobs)
  Plan.of(backlog, draft.choice)
}

// Taking the offers in order can go wrong, as when a cheap job uses up the money that a package
// needed. So this tries giving one scaffold or job the first or the last turn, and keeps each
// change of order that gives a better plan, until none does.
fn search(backlog: Backlog, start: Draft, ranked: [Offer], effort_limit: Int) -> Draft {
  claim result.choice.jobs.has_all(start.choice.jobs)

  subjects = positions(backlog.scaffolds).map(at => Item.scaffold(at))
    + positions(backlog.jobs).map(at => Item.repair(at))
  var order = copy ranked, best = drafted(start, order), effort = 0, turn = 0, turns_in_vain = 0
  while turns_in_vain < subjects.size and effort < effort_limit {
    new_order = reordered(order, subjects[turn % subjects.size], best.choice)
    draft = drafted(start, new_order)
    effort += draft.effort
    turn += 1
    turns_in_vain += 1
    if draft.score > best.score { (order, best, turns_in_vain) = (new_order, draft, 0) }
  }

  best
}

fn drafted(take draft: Draft, order: [Offer]) -> Draft {
  from draft
  claim result.choice.jobs.has_all((old draft).choice.jobs)

  draft.consider_all(order)
  draft
}

// Moves the subject's offers to the end if it's been chosen, and otherwise to the front of their
// tier.
fn reordered(order: [Offer], subject: Item<Size>, choice: Choice) -> List<Offer> {
  is_chosen = match subject {
    :scaffold(at) => choice.scaffolds.has(at)
    :repair(at) => choice.jobs.has(at)
  }

  order.sorted_by(offer => {
    is_about_it = match subject {
      :scaffold(at) => offer.scaffold == at
      :repair(at) => offer.jobs[0] == at
    }

    (is_about_it and is_chosen, Int(offer.tier), not is_about_it)
  })
}
