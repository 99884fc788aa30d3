// Finds cheaper sets of scaffolds for the same jobs. It goes by what's left to pay for each, and
// leaves it to the costing to say whether the funds could pay that way.
import ./backlog { Backlog }
import ./plan { Choice }

pub type Reach {
  backlog: read Backlog,
  jobs: List<List<Size>>,  // The jobs that each scaffold reaches, if they need one.
}

pub fn Reach.new(backlog: Backlog) -> Reach {
  var jobs = List.filled(backlog.scaffolds.size, List<Size>())
  for at, job in backlog.jobs {
    if job.is_always_in_reach() { continue }
    for way in job.ways_up { jobs[way].push(at) }
  }

  Reach { backlog, jobs }
}

// Returns the choice's scaffolds, without those that this one has made needless.
pub fn Reach.sharing(self, choice: Choice, scaffold: Size) -> Set<Size> {
  var up = copy choice.scaffolds
  for other in @overlapping(choice.jobs, up, scaffold) {
    if not @jobs[other].any(job => choice.jobs.has(job) and @relies_on(job, other, up)) {
      up.swap_remove(other)
    }
  }

  up
}

// The other scaffolds that are up, cost something and reach one of its jobs, dearest first.
fn Reach.overlapping(self, jobs: Set<Size>, up: Set<Size>, scaffold: Size) -> List<Size> {
  var others = Set<Size>()
  for job in @jobs[scaffold] {
    if not jobs.has(job) { continue }
    for way in @backlog.jobs[job].ways_up {
      if way != scaffold and up.has(way) and @due(way) > 0 { others.add(way) }
    }
  }

  others.keys().sorted_by(way => -@due(way))
}

fn Reach.relies_on(self, job: Size, scaffold: Size, up: Set<Size>) -> Bool {
  @backlog.jobs[job].ways_up.all(way => way == scaffold or not up.has(way))
}

fn Reach.due(self, scaffold: Size) -> Int { @backlog.scaffolds[scaffold].due() }
