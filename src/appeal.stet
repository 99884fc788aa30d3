// Finds the least new money that would fund all the urgent safety work.
//
// The search is given a backlog that has only the gifts. So once the sum has been added, it finds
// the same work again, and the planner can fund it.
import ./backlog { Backlog }
import ./plan { Choice, Plan }
import ./scheme { Appraiser, Scheme }
import ./scheme_search

// With up to this many urgent safety jobs and possible sponsors, every scheme is tried.
const max_jobs_for_exact = 6

// `work` is all the urgent safety jobs and their sponsors, and `sum` is the new money that it
// needs.
pub data Appeal { sum: Int, work: Choice }

pub fn Appeal.less(take self, in_hand: Int) -> Appeal {
  @sum = max(@sum - in_hand, 0)
  self
}

// `cover` reaches every urgent safety job. The sum is never more than those scaffolds would need.
pub fn least_appeal(backlog: Backlog, cover: Set<Size>, effort_limit: Int) -> Appeal {
  proved require every pot in backlog.pots { pot.purpose is not none }
  claim every job in backlog.urgent_safety { result.work.jobs.has(job) }

  appraiser = Appraiser.new(backlog)
  best = if appraiser.job_count() <= max_jobs_for_exact {
    best_of_all(appraiser)
  } else {
    used = Plan.of(backlog, Choice { jobs: Set.of(backlog.urgent_safety), scaffolds: cover })
    scheme_search.best_found(appraiser, Scheme { scaffolds: used.scaffolds_up() }, effort_limit)
  }

  jobs = backlog.urgent_safety + best.sponsors.map(sponsor => sponsor.job)
  work = Choice { jobs: Set.of(jobs), scaffolds: best.scaffolds }
  Appeal { sum: Plan.of(backlog, work).unpaid.sum(), work }
}

// Of the cheapest schemes, this has the fewest sponsors, so it can't do without any of them.
fn best_of_all(appraiser: Appraiser) -> Scheme {
  var schemes = covers(appraiser, Set()).map(scaffolds => Scheme { scaffolds })
  for sponsor in appraiser.sponsors {
    schemes += schemes
      .filter(scheme => scheme.scaffolds.has(sponsor.scaffold))
      .map(scheme => scheme.joined_by(sponsor))
  }

  schemes.min_by(scheme => appraiser.appraise(scheme).rank()) else panic("every job has a way up")
}

// Returns each way to reach the rest of the urgent safety jobs that could be the cheapest.
fn covers(appraiser: Appraiser, scaffolds: Set<Size>) -> List<Set<Size>> {
  backlog = appraiser.backlog
  unreached = appraiser.unreached(scaffolds)
  [next, ..] = unreached else return [scaffolds]

  // Of the scaffolds that no gift could pay for and that reach the same jobs, one is enough to try.
  alike = backlog.jobs[next].ways_up.group_by(
    way => (
      unreached.filter(job => backlog.jobs[job].ways_up.has(way)),
      if appraiser.may_get_gifts(way) { some(way) } else { none },
    )
  )

  alike
    .filter_map((_, ways) => ways.min_by(way => backlog.scaffolds[way].due()))
    .flat_map(way => covers(appraiser, Set.of(scaffolds.keys() + [way])))
}
