// Chooses a year's work. The search only proposes a plan, and the audit has the last word.
import ./audit
import ./backlog { Backlog, positions }
import ./draft { Draft }
import ./offers { Offer }
import ./plan { Choice, Item, Plan }

// How many sets of scaffolds to compare for the urgent safety work.
const max_covers = 2_000

// How long to look for a better plan. It's counted in steps and not seconds, so that the same book
// always gets the same plan.
const max_effort = 30_000_000

pub fn best_plan(backlog: Backlog) -> Plan {
  claim audit.is_sound(backlog, result)

  ranked = offers.ranked(backlog)
  var draft = search(backlog, Draft.new(backlog, cheapest_cover(backlog)), ranked)

  // One job can make room for another that was turned down, by bringing a scaffold or a gift.
  loop {
    before = draft.score
    draft.consider_all(ranked)
    draft.drop_needless_scaffolds()
    if draft.score == before { break }
  }

  plan = Plan.of(backlog, draft.choice)
  if not audit.is_sound(backlog, plan) { panic("the plan breaks one of the rules in audit.stet") }
  plan
}

// Taking the offers in order can go wrong, as when a cheap job uses up the money that a package
// needed. So this tries giving one scaffold or job the first or the last turn, and keeps each
// change of order that gives a better plan, until none does.
fn search(backlog: Backlog, start: Draft, ranked: [Offer]) -> Draft {
  subjects = positions(backlog.scaffolds).map(at => Item.scaffold(at))
    + positions(backlog.jobs).map(at => Item.repair(at))
  var order = copy ranked, best = drafted(start, order), effort = 0, turn = 0, turns_in_vain = 0
  while turns_in_vain < subjects.size and effort < max_effort {
    new_order = reordered(order, subjects[turn % subjects.size], best.choice)
    draft = drafted(start, new_order)
    effort += draft.effort
    turn += 1
    turns_in_vain += 1
    if draft.score > best.score { (order, best, turns_in_vain) = (new_order, draft, 0) }
  }

  best
}

fn drafted(take draft: Draft, order: [Offer]) -> Draft {
  from draft

  draft.consider_all(order)
  draft.drop_needless_scaffolds()
  draft
}

// Moves the subject's offers to the end if it's been chosen, and otherwise to the front of their
// tier.
fn reordered(order: [Offer], subject: Item, choice: Choice) -> List<Offer> {
  is_chosen = match subject {
    :scaffold(at) => choice.scaffolds.has(at)
    :repair(at) => choice.jobs.has(at)
  }

  order.sorted_by(offer => {
    is_about_it = match subject {
      :scaffold(at) => offer.scaffold == at
      :repair(at) => offer.jobs[0] == at
    }

    (is_about_it and is_chosen, Int(offer.tier), not is_about_it)
  })
}

// Returns scaffolds that reach every urgent safety job, and leave the least shortfall.
fn cheapest_cover(backlog: Backlog) -> Set<Size> {
  var pending: List<Set<Size>> = [Set()], covers = List<Set<Size>>()
  while covers.size < max_covers and pending.pop() is some(scaffolds) {
    unreached = backlog.urgent_safety.filter(job => not backlog.jobs[job].is_reached_by(scaffolds))

    // A job with few ways up leaves little choice, so it's settled first.
    next = unreached.min_by(job => backlog.jobs[job].ways_up.size) else {
      covers.push(scaffolds)
      continue
    }

    // The last is tried first, and it's the cheapest for each job that it reaches.
    ways = backlog.jobs[next].ways_up.sorted_by(way => {
      -backlog.scaffolds[way].due() / unreached.count(job => backlog.jobs[job].ways_up.has(way))
    })

    for way in ways { pending.push(scaffolds.union(Set.of([way]))) }
  }

  covers.min_by(fallbacks => {
    plan = Plan.of(backlog, Choice { fallbacks })
    (plan.shortfall(), plan.charges.sum(charge => charge.cost))
  }) else panic("the search ends in at least one cover")
}
