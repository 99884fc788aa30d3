// Finds cheaper sets of scaffolds for the same jobs. It goes by what's left to pay for each, and
// leaves it to Plan.of to say whether the funds could pay that way.
import ./backlog { Backlog }

pub type Reach {
  backlog: read Backlog,
  jobs: List<List<Size>>,  // The jobs that each scaffold reaches, if they need one.
}

pub fn Reach.new(backlog: Backlog) -> Reach {
  var jobs = List.filled(backlog.scaffolds.size, List<Size>())
  for at, job in backlog.jobs {
    if job.is_always_in_reach() { continue }
    for way in job.ways_up { jobs[way].push(at) }
  }

  Reach { backlog, jobs }
}

// Returns those that are up, without any that this one has made needless.
pub fn Reach.sharing(self, jobs: Set<Size>, take up: Set<Size>, scaffold: Size) -> Set<Size> {
  for other in @overlapping(jobs, up, scaffold) {
    if not @jobs[other].any(job => jobs.has(job) and @relies_on(job, other, up)) {
      up.swap_remove(other)
    }
  }

  up
}

// The same, but one that's still needed for a few jobs is swapped if they can be reached for less.
pub fn Reach.rearranged(self, jobs: Set<Size>, take up: Set<Size>, scaffold: Size) -> Set<Size> {
  for other in @overlapping(jobs, up, scaffold) {
    if up.has(other) and @swaps(jobs, up, other).first() is some(cheapest) { up = cheapest }
  }

  up
}

// Returns ways to reach the jobs for less without this scaffold, cheapest first. There's one for
// each cheaper scaffold that could take its place, with any that that makes needless taken down.
pub fn Reach.swaps(self, jobs: Set<Size>, up: Set<Size>, scaffold: Size) -> List<Set<Size>> {
  stranded = @jobs[scaffold].filter(job => jobs.has(job) and @relies_on(job, scaffold, up))
  if stranded.any(job => @backlog.jobs[job].ways_up.size == 1) { return [] }
  var rest = copy up
  rest.swap_remove(scaffold)
  sets: List<Set<Size>> = if stranded.first() is some(job) {
    @other_ways(job, scaffold).map(way => {
      var swapped = @with_scaffold(jobs, rest, way)
      for it in stranded {
        if @backlog.jobs[it].is_reached_by(swapped) { continue }
        cheapest =
          @other_ways(it, scaffold).min_by(other => @due(other)) else panic("it has another way up")
        swapped = @with_scaffold(jobs, swapped, cheapest)
      }

      swapped
    })
  } else {
    [rest]
  }

  limit = @cost(up)
  sets.filter(set => @cost(set) < limit).sorted_by(set => @cost(set))
}

fn Reach.other_ways(self, job: Size, scaffold: Size) -> List<Size> {
  @backlog.jobs[job].ways_up.filter(way => way != scaffold)
}

fn Reach.with_scaffold(self, jobs: Set<Size>, take up: Set<Size>, scaffold: Size) -> Set<Size> {
  up.add(scaffold)
  @sharing(jobs, up, scaffold)
}

// The other scaffolds that are up, cost something and reach one of its jobs, dearest first.
fn Reach.overlapping(self, jobs: Set<Size>, up: Set<Size>, scaffold: Size) -> List<Size> {
  var others = Set<Size>()
  for job in @jobs[scaffold] {
    if not jobs.has(job) { continue }
    for way in @backlog.jobs[job].ways_up {
      if way != scaffold and up.has(way) and @due(way) > 0 { others.add(way) }
    }
  }

  others.keys().sorted_by(way => -@due(way))
}

fn Reach.relies_on(self, job: Size, scaffold: Size, up: Set<Size>) -> Bool {
  @backlog.jobs[job].ways_up.all(way => way == scaffold or not up.has(way))
}

fn Reach.due(self, scaffold: Size) -> Int { @backlog.scaffolds[scaffold].due() }

fn Reach.cost(self, scaffolds: Set<Size>) -> Int { scaffolds.keys().sum(it => @due(it)) }
