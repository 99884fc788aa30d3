// Looks for a cheap scheme when there are too many to try. Each turn changes a few parts of the
// best one at random, and then mends it greedily. The seed is fixed, so the result is too.
import random
import ./scheme { Appraisal, Appraiser, Scheme }

// A small backlog stops after this many turns for each job that a scheme could include.
const turns_for_each_job = 100

type Search {
  appraiser: read Appraiser,
  reach: List<List<Size>>,  // The urgent safety jobs that each scaffold reaches, if they need one.
  rng: random.Rng,
  appraisals: Int = 0,  // How many schemes it has appraised.
}

// The result needs no more than `start` does, and would need more without any one of its sponsors.
pub fn best_found(appraiser: Appraiser, start: Scheme, effort_limit: Int) -> Scheme {
  backlog = appraiser.backlog
  var reach = List.filled(backlog.scaffolds.size, List<Size>())
  for job in appraiser.unreached(Set()) {
    for way in backlog.jobs[job].ways_up { reach[way].push(job) }
  }

  var search = Search { appraiser, reach, rng: random.new(0) }
  var best = search.sponsored(start)
  effort_each = appraiser.job_count() + reach.sum(jobs => jobs.size)
  for _ in 0..turns_for_each_job * appraiser.job_count() {
    if search.appraisals * effort_each >= effort_limit { break }
    next = search.sponsored(search.shaken(best.scheme))

    // Taking an equal one lets the search wander, and so get out of a dead end.
    if next.rank() <= best.rank() { best = next }
  }

  without_needless_sponsors(appraiser, best)
}

type Shake = take_down_scaffold | drop_sponsor | add_sponsor

fn Search.shaken(edit self, take scheme: Scheme) -> Scheme {
  for _ in 0..=@rng.below(3) {
    match Shake.all[@rng.below(Shake.all.size)] {
      :take_down_scaffold => if @rng.choice(scheme.scaffolds.keys()) is some(it) {
        scheme.take_down(it)
      }
      :drop_sponsor => if @rng.choice(scheme.sponsors) is some(it) { scheme = scheme.without(it) }
      :add_sponsor => if @rng.choice(@appraiser.sponsors) is some(it) {
        scheme = scheme.joined_by(it)
      }
    }
  }

  @reach_every_job(edit scheme)
  @take_down_needless(edit scheme)
  scheme
}

// Favors scaffolds that are cheap for each job that they reach. Any may win, though, since gifts
// can make a dear one the best.
fn Search.reach_every_job(edit self, edit scheme: Scheme) {
  backlog = @appraiser.backlog
  var unreached = Set.of(@appraiser.unreached(scheme.scaffolds))
  while @rng.choice(unreached.keys()) is some(job) {
    prices = backlog.jobs[job].ways_up.map(way => {
      sharers = @reach[way].count(it => unreached.has(it))
      (way, F64(backlog.scaffolds[way].due()) / F64(sharers) * @rng.float())
    })

    (way, _) = prices.min_by(pair => pair.1) else panic("a job that's unreached has a way up")
    scheme.scaffolds.add(way)
    for reached in @reach[way] { unreached.swap_remove(reached) }
  }
}

fn Search.take_down_needless(edit self, edit scheme: Scheme) {
  var order = scheme.scaffolds.keys()
  @rng.shuffle(edit order)
  for scaffold in order {
    is_needless = @reach[scaffold].all(job => {
      @appraiser.backlog.jobs[job].ways_up.any(way => way != scaffold and scheme.scaffolds.has(way))
    })

    if is_needless { scheme.take_down(scaffold) }
  }
}

// Adds one of the most promising sponsors at a time, until one doesn't help.
fn Search.sponsored(edit self, take scheme: Scheme) -> Appraisal {
  var best = @appraise(scheme)
  loop {
    guesses = @appraiser.likely_savings(best)
      .map(((sponsor, saving)) => (sponsor, F64(saving) * (1.0 + @rng.float())))
    (sponsor, _) = guesses.max_by(pair => pair.1) else return best
    next = @appraise(best.scheme.joined_by(sponsor))
    if next.need >= best.need { return best }
    best = next
  }
}

fn Search.appraise(edit self, take scheme: Scheme) -> Appraisal {
  @appraisals += 1
  @appraiser.appraise(scheme)
}

fn without_needless_sponsors(appraiser: Appraiser, take best: Appraisal) -> Scheme {
  loop {
    before = best.rank()
    for sponsor in copy best.scheme.sponsors {
      next = appraiser.appraise(best.scheme.without(sponsor))
      if next.need <= best.need { best = next }
    }

    if best.rank() == before { return best.scheme }
  }
}
