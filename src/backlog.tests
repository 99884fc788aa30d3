import ./book { Scaffold }
import ./defect { Closure }
import ./fund { Commitment, Payment, Receipt }
import ./offers { worth }
import ./samples { backlog_of, day, found }

fn sample_book() -> Book {
  var book = Book.new()
  _ = book.add_scaffold("tower", Scaffold { description: "Tower", cost: 900 }, false)
  _ = book.add_scaffold("hoist", Scaffold { description: "Hoist", cost: 100 }, false)
  receipt = Receipt { reference: "a", date: day("2020-01-01"), amount: 500 }
  _ = book.add_receipt("general", none, receipt, false)
  _ = book.add_receipt("jones", "roof", receipt, false)
  _ = book.add_receipt("smith", "glass", receipt, false)
  _ = book.add_finding("window", found("2016-05-01", 500_000), false)
  latest = Finding {
    ..found("2021-05-01", 800_000),
    scaffolds: ["tower", "hoist"],
    purposes: ["glass"],
  }

  _ = book.add_finding("window", latest, false)
  book
}

test "a job has the year's price, its scaffolds from the cheapest, and its gifts" {
  job = Backlog.of(sample_book(), 2024).jobs[0]
  expect job.cost == 980_000 and job.ways_up == [1, 0] and job.gifts == [2]
}

test "paying toward a scaffold changes neither a job's cheapest way up nor its worth" {
  var book = sample_book()
  unpaid = Backlog.of(book, 2024)
  receipt = Receipt { reference: "b", date: day("2020-01-01"), amount: 400 }
  _ = book.add_receipt("general", none, receipt, false)
  for (scaffold, amount) in [("tower", 890), ("hoist", 10)] {
    payment = Payment {
      reference: "b",
      date: day("2023-01-01"),
      defect: "window",
      scaffold,
      amount,
    }

    _ = book.add_payment("general", payment, false)
  }

  backlog = Backlog.of(book, 2024)
  expect backlog.scaffolds.map(it => it.due()) == [10, 90] and backlog.jobs == unpaid.jobs
}

test "a contract changes what's due, and neither a job's cheapest scaffold nor its worth" {
  var book = sample_book()
  before = Backlog.of(book, 2024).jobs[0]
  row = Commitment {
    contract: "c1",
    date: day("2022-01-01"),
    defect: "window",
    scaffold: none,
    amount: 1,
  }

  _ = book.add_commitment("general", row, false)
  _ = book.add_commitment("general", Commitment { ..row, scaffold: "tower" }, false)
  backlog = Backlog.of(book, 2024)
  job = backlog.jobs[0]
  expect job.due() == 0 and backlog.scaffolds.map(it => it.due()) == [0, 100]
  expect job.ways_up == [0] and job.cheapest_scaffold == 1 and worth(job) == worth(before)
}

test "a closed defect isn't planned" {
  var book = sample_book()
  book.close("window", Closure { date: day("2022-01-01"), cause: :by_hand("Gone") })
  expect Backlog.of(book, 2024).jobs.is_empty()
}

test "a year before the latest finding, or one whose prices are out of range, is refused" {
  var book = sample_book()
  expect Backlog.of(book, 2020) fails :year_is_past("window", _)
  _ = book.add_finding("spire", found("2021-05-01", money.max_pence), false)
  expect Backlog.of(book, 2022) fails :too_costly("spire", 2022)
}

const tower_jobs: List<Str> = [
  "louvres,soon,no,30,tower,", "pinnacle,urgent,yes,50,tower,", "leak,urgent,no,10,tower,",
  "rail,soon,yes,10,tower,",
]

test "jobs that are left out are set aside, and the others keep their price and worth" {
  whole = backlog_of(tower_jobs, [])
  [louvres, pinnacle, leak, rail] = whole.jobs else panic("there are four")
  rest = whole.without(Set.of(["rail", "louvres"]))
  expect rest.jobs == [pinnacle, leak] and rest.left_out == [louvres, rail]
  expect rest.urgent_safety == [0]
  expect whole.without(Set()) == whole
}

test "only an open defect can be left out, and not if it's a danger or under contract" {
  var backlog = backlog_of(tower_jobs, [])
  expect backlog.without(Set.of(["leak", "spire", "pinnacle"])) fails :no_open_defect("spire")
  expect backlog.without(Set.of(["leak", "pinnacle"])) fails :cant_leave_out_danger("pinnacle")

  (at, name) = each((0, "louvres"), (1, "pinnacle"))
  backlog.jobs[at].contract = "c1"
  expect backlog.without(Set.of([name])) fails :cant_leave_out_contract(_, "c1")
}
