// Compares the planner with a model that tries every plan, in worlds small enough for that. The
// model follows the rules in NOTES.md, and calls nothing of the planner's.
import random
import ./backlog { Backlog }
import ./book { Book, Scaffold }
import ./defect { Finding, Priority }
import ./fund { Receipt }
import ./offers
import ./plan { Plan }
import ./planner { best_plan }
import ./report
import ./samples { day, found }

const purposes: List<Text> = ["glass", "roof"]

// Prices are in whole pounds from a short range, so that ties and exact fits are common.
fn small_world(seed: u64) -> Book {
  var rng = random.new(seed), book = Book.new()
  scaffolds: List<Text> = ["a", "b", "c"]
  for name in scaffolds {
    _ = book.add_scaffold(name, Scaffold { description: name, cost: rng.below(30) * 100 }, false)
  }

  for at in 0..6 {
    finding = Finding {
      ..found("2026-05-01", rng.below(15) * 100),
      priority: Priority.all[rng.below(3)],
      is_safety: rng.below(3) > 0,
      scaffolds: scaffolds.filter(_ => rng.below(5) < 2),
      purposes: purposes.filter(_ => rng.below(3) == 0),
    }

    _ = book.add_finding("job {at}", finding, false)
  }

  give(edit book, "general", none, rng.below(60) * 100)
  for purpose in purposes { give(edit book, purpose, purpose, rng.below(30) * 100) }
  book
}

fn give(edit book: Book, fund: Str, purpose: Text?, amount: Int) {
  receipt = Receipt { reference: "gift", date: day("2026-01-01"), amount }
  _ = book.add_receipt(fund, purpose, receipt, false)
}

// Jobs, each with the scaffold that it's done from.
type Work = List<(Size, Text?)>

fn every_plan(book: Book, jobs: [Finding]) -> List<Work> {
  var plans: List<Work> = [[]]
  for at, job in jobs {
    var ways: List<Text?> = job.scaffolds.map(name => some(name))
    if ways.is_empty() { ways.push(none) }
    plans += plans.flat_map(work => ways.map(way => work + [(at, way)]))
  }

  plans.filter(work => can_pay(book, jobs, work))
}

// By Hall's theorem, the bills can be paid if, for each set of gifts, those that no other gift may
// pay come to no more than that set and the unrestricted money.
fn can_pay(book: Book, jobs: [Finding], work: Work) -> Bool {
  var bills: List<(Int, List<Text>)> =
    work.map(((at, _)) => (Int(jobs[at].cost), jobs[at].purposes))
  for name, scaffold in book.scaffolds {
    users = work.filter(((_, way)) => way == name).map(((at, _)) => jobs[at])
    owners = users.filter(job => job.scaffolds.min_by(way => book.scaffolds[way].cost) == name)
    if not users.is_empty() {
      bills.push((scaffold.cost, owners.flat_map(job => job.purposes)))
    }
  }

  gift_sets: List<List<Text>> = [[], ["glass"], ["roof"], purposes]
  gift_sets.all(gifts => {
    due = bills.sum(((cost, payers)) => if payers.all(it => gifts.has(it)) { cost } else { 0 })
    due <= book.funds["general"].balance() + gifts.sum(gift => book.funds[gift].balance())
  })
}

fn findings_of(book: Book) -> List<Finding> { book.defects.map((_, defect) => defect.findings[0]) }

fn is_dangerous(job: Finding) -> Bool { job.priority == :urgent and job.is_safety }

fn work_of(backlog: Backlog, plan: Plan) -> Work {
  plan.picks
    .filter(pick => pick.is_funded)
    .map(pick => (pick.job, pick.scaffold.map(at => backlog.scaffolds[at].name)))
}

test "a plan can be paid for, and leaves out nothing that it could add" (seed: u64) {
  book = small_world(seed)
  (jobs, backlog) = (findings_of(book), Backlog.of(book, 2026))
  plan = best_plan(backlog)
  work = work_of(backlog, plan)
  expect can_pay(book, jobs, work)

  for at, job in jobs {
    is_held_back = plan.shortfall() > 0 and not is_dangerous(job)
    if is_held_back or work.any(done => done.0 == at) { continue }
    if job.scaffolds.is_empty() { expect not can_pay(book, jobs, work + [(at, none)]) }
    for (_, way) in work {
      if way is some(up) and job.scaffolds.has(up) {
        expect not can_pay(book, jobs, work + [(at, way)])
      }
    }
  }
}

test "there's no shortfall if the money covers the urgent safety work" (seed: u64) {
  book = small_world(seed)
  dangers = findings_of(book).filter(job => is_dangerous(job))
  if every_plan(book, dangers).any(work => work.size == dangers.size) {
    expect best_plan(Backlog.of(book, 2026)).shortfall() == 0
  }
}

test "each urgent safety job is printed in a package, or else first as a shortfall" (seed: u64) {
  book = small_world(seed)
  backlog = Backlog.of(book, 2026)
  printed = report.of(backlog, best_plan(backlog))
  (top, some(rest)) = printed.cut_text("Work for 2026") else panic("a plan has this heading")
  packages = rest.cut_text("Put off:").0
  expect top.is_empty() or top.starts_with("SHORTFALL")
  for name, defect in book.defects {
    row = "\n  {name} "
    expect top.contains(row) == (is_dangerous(defect.findings[0]) and not packages.contains(row))
  }

  for name, _ in book.scaffolds { expect (top + packages).count("\n  {name} ") <= 1 }
}

test "the shortfall is enough to fund all the urgent safety work" {
  for seed in 0..500 {
    var book = small_world(u64(seed))
    give(edit book, "appeal", none, best_plan(Backlog.of(book, 2026)).shortfall())
    expect best_plan(Backlog.of(book, 2026)).shortfall() == 0
  }
}

// The model doesn't hold money for a shortfall, so this leaves out worlds that must have one.
test "the search nearly always finds the best plan there is" {
  var worlds = 0, matched = 0
  for seed in 0..300 {
    book = small_world(u64(seed))
    (jobs, backlog) = (findings_of(book), Backlog.of(book, 2026))
    best = every_plan(book, jobs).map(work => rating(backlog, work)).max()
      else panic("doing nothing is a plan")
    if best.0 < jobs.count(job => is_dangerous(job)) { continue }

    chosen = rating(backlog, work_of(backlog, best_plan(backlog)))
    expect chosen.0 == best.0
    worlds += 1
    if chosen == best { matched += 1 }
  }

  expect worlds > 200 and matched * 100 >= worlds * 95
}

// Only the weight of each job is taken from the planner.
fn rating(backlog: Backlog, work: Work) -> (Int, Int, Int) {
  jobs = work.map(((at, _)) => backlog.jobs[at])
  (
    jobs.count(job => is_dangerous(job.finding)),
    jobs.count(job => job.finding.priority == :urgent),
    jobs.sum(job => offers.worth(job)),
  )
}
