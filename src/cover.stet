// Sets of scaffolds that reach all the urgent safety work.
import ./backlog { Backlog }
import ./plan { Choice, Plan }

// How many sets of scaffolds to compare for the urgent safety work.
const max_covers = 2_000

// Scaffolds that reach every urgent safety job. `need` is what the gifts leave of that work's cost.
pub data Cover { scaffolds: Set<Size>, need: Int, cost: Int }

// Returns the scaffolds that leave the least shortfall, given this much unrestricted money.
pub fn cheapest_cover(covers: [Cover], in_hand: Int) -> Set<Size> {
  cheapest = covers.min_by(cover => (max(cover.need - in_hand, 0), cover.cost))
    else panic("the search ends in at least one cover")
  cheapest.scaffolds
}

// With sponsors, each cover includes their gift scaffolds, and the work includes their repairs.
pub fn covers_of(backlog: Backlog, sponsors: [Size] = []) -> List<Cover> {
  proved require every pot in backlog.pots { pot.purpose is not none }

  sponsored = Set.of(sponsors.filter_map(job => backlog.jobs[job].gift_scaffold()))
  var pending: List<Set<Size>> = [sponsored], covers = List<Set<Size>>()
  while covers.size < max_covers and pending.pop() is some(scaffolds) {
    unreached = backlog.urgent_safety.filter(job => not backlog.jobs[job].is_reached_by(scaffolds))

    // A job with few ways up leaves little choice, so it's settled first.
    next = unreached.min_by(job => backlog.jobs[job].ways_up.size) else {
      covers.push(scaffolds)
      continue
    }

    // The last is tried first, and it's the cheapest for each job that it reaches.
    ways = backlog.jobs[next].ways_up.sorted_by(way => {
      -backlog.scaffolds[way].due() / unreached.count(job => backlog.jobs[job].ways_up.has(way))
    })

    for way in ways { pending.push(scaffolds.union(Set.of([way]))) }
  }

  jobs = backlog.urgent_safety + sponsors
  covers.map(scaffolds => {
    plan = Plan.of(backlog, Choice { jobs: Set.of(jobs), scaffolds })
    Cover { scaffolds, need: plan.unpaid.sum(), cost: plan.charges.sum(charge => charge.cost) }
  })
}
