// Chooses a year's work. The search only proposes a plan, and the audit has the last word.
import ./audit
import ./backlog { Backlog }
import ./draft { Draft }
import ./offers
import ./plan { Choice, Plan }

// How many sets of scaffolds to compare for the urgent safety work.
const max_covers = 2_000

pub fn best_plan(backlog: Backlog) -> Plan {
  claim audit.is_sound(backlog, result)

  ranked = offers.ranked(backlog)
  var draft = Draft.new(backlog, cheapest_cover(backlog))

  // One job can make room for another that was turned down, by bringing a scaffold or a gift.
  loop {
    before = draft.score
    draft.consider_all(ranked)
    draft.drop_needless_scaffolds()
    if draft.score == before { break }
  }

  plan = Plan.of(backlog, draft.choice)
  if not audit.is_sound(backlog, plan) { panic("the plan breaks one of the rules in audit.stet") }
  plan
}

// Returns scaffolds that reach every urgent safety job, and leave the least shortfall.
fn cheapest_cover(backlog: Backlog) -> Set<Size> {
  var pending: List<Set<Size>> = [Set()], covers = List<Set<Size>>()
  while covers.size < max_covers and pending.pop() is some(scaffolds) {
    unreached = backlog.urgent_safety.filter(job => not backlog.jobs[job].is_reached_by(scaffolds))

    // A job with few ways up leaves little choice, so it's settled first.
    next = unreached.min_by(job => backlog.jobs[job].ways_up.size) else {
      covers.push(scaffolds)
      continue
    }

    // The last is tried first, and it's the cheapest for each job that it reaches.
    ways = backlog.jobs[next].ways_up.sorted_by(way => {
      -backlog.scaffolds[way].cost / unreached.count(job => backlog.jobs[job].ways_up.has(way))
    })

    for way in ways { pending.push(scaffolds.union(Set.of([way]))) }
  }

  covers.min_by(fallbacks => {
    plan = Plan.of(backlog, Choice { fallbacks })
    (plan.shortfall(), plan.charges.sum(charge => charge.cost))
  }) else panic("the search ends in at least one cover")
}
