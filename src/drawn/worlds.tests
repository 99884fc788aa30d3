// Books that are drawn from a seed, for the tests beside this file and the planner's own.
import random
import /src/book { Book, Scaffold }
import /src/defect { Closure, Finding, Priority }
import /src/fund { Commitment, Payment, Receipt }
import /src/samples { day, found }
import ./answers { printed_for }
import ./model { available, is_signed, lesser_jobs }

// What has happened since the survey. A world with contracts has the other events too.
pub type Past = nothing | events | contracts

// Prices are in whole pounds from a short range, so that ties and exact fits are common.
pub fn small_world(seed: u64, past: Past) -> Book {
  shape = Shape {
    scaffolds: ["a", "b", "c"],
    scaffold_limit: 30,
    jobs: List.filled_by(6, at => "job {at}"),
    general_limit: 60,
    gifts: ["glass", "roof"],
    gift_limit: 30,
    events: 30,
  }

  drawn_world(seed, shape, past, (edit rng) => Finding {
    ..found("2026-05-01", rng.below(15) * 100),
    priority: Priority.all[rng.below(3)],
    is_safety: rng.below(3) > 0,
    scaffolds: shape.scaffolds.filter(_ => rng.below(5) < 2),
    purposes: shape.gifts.filter(_ => rng.below(3) == 0),
  })
}

// Scaffolds are dear and unrestricted money is scarce, so there's usually a shortfall, and other
// jobs' gifts can often lower it.
pub fn needy_world(seed: u64, defects: Size, scaffold_count: Size, past: Past) -> Book {
  shape = Shape {
    scaffolds: List.filled_by(scaffold_count, at => "s{at}"),
    scaffold_limit: 40,
    jobs: List.filled_by(defects, at => "job {at}").reversed(),
    general_limit: 4 * defects,
    gifts: ["glass", "roof", "bells"],
    gift_limit: 6 * defects,
    events: 10,
  }

  drawn_world(seed, shape, past, (edit rng) => {
    is_danger = rng.below(5) < 2
    Finding {
      ..found("2026-05-01", rng.below(10) * 100),
      priority: if is_danger { :urgent } else { Priority.all[rng.below(3)] },
      is_safety: is_danger,
      scaffolds: rng.sample(shape.scaffolds, [0, 1, 1, 1, 2, 2, 3][rng.below(7)]),
      purposes: shape.gifts.filter(_ => rng.below(if is_danger { 8 } else { 2 }) == 0),
    }
  })
}

// Gifts are larger here, so that they often have more than the sum needs.
pub fn gifted_world(seed: u64, defects: Size, past: Past) -> Book {
  book = needy_world(seed, defects, 3, past)
  with_balances(
    book,
    book.funds.map((name, it) => available(book, name) * if it.purpose is none { 1 } else { 3 }),
  )
}

// There's money for the dangers, and for anything from none of the other work to all of it.
pub fn funded_world(seed: u64, defects: Size, past: Past) -> Book {
  var rng = random.new(~seed)
  book = needy_world(seed, defects, 5, past)
  with_more(book, printed_for(book).sum + rng.below(6 * defects + 60) * 100)
}

// About a third of the jobs that the committee may leave out.
pub fn drawn_request(book: Book, seed: u64) -> List<Text> {
  var rng = random.new(~seed)
  lesser_jobs(book).filter(name => not is_signed(book, name) and rng.below(3) == 0)
}

pub fn with_more(take book: Book, amount: Int) -> Book {
  give(edit book, "appeal", none, amount)
  book
}

// The book as it would be if only this much were left in each fund.
pub fn with_balances(take book: Book, balances: [Int]) -> Book {
  for at, fund in book.funds.keys() {
    receipt = Receipt { reference: "gift", date: day("2026-01-01"), amount: balances[at] }
    _ = book.add_receipt(fund, book.funds[fund].purpose, receipt, true)
  }

  book
}

// What a kind of world has. Each limit is in pounds, and is one more than can be drawn.
data Shape {
  scaffolds: List<Text>,
  scaffold_limit: Int,
  jobs: List<Text>,
  general_limit: Int,
  gifts: List<Text>,  // Each is named for its purpose.
  gift_limit: Int,
  events: Size,
}

// The tests' thresholds depend on which world each seed draws, so take care over the order of
// draws.
fn drawn_world(
  seed: u64,
  shape: Shape,
  past: Past,
  draw_finding: fn(edit random.Rng) -> Finding,
) -> Book {
  var rng = random.new(seed), book = Book.new()
  for name in shape.scaffolds {
    cost = rng.below(shape.scaffold_limit) * 100
    _ = book.add_scaffold(name, Scaffold { description: name, cost }, false)
  }

  for name in shape.jobs { _ = book.add_finding(name, draw_finding(edit rng), false) }
  give(edit book, "general", none, rng.below(shape.general_limit) * 100)
  for gift in shape.gifts {
    give(edit book, gift, gift, rng.below(shape.gift_limit) * 100)
  }

  if past != :nothing {
    for at in 0..shape.events { add_event(edit book, edit rng, "event {at}") }
  }

  if past == :contracts { add_contracts(edit book, edit rng) }
  book
}

// There are few, so that events often share a day. They lie on both sides of each limit for 2026.
const days: List<Text> = [
  "2024-12-31", "2025-01-01", "2025-01-02", "2026-05-01", "2026-05-02", "2027-01-01",
]

type Event = found_again | redated | closed | reopened | repaired | scaffold_paid

// Events come in any order of date. One that the book refuses is left out, as it is for a user.
fn add_event(edit book: Book, edit rng: random.Rng, reference: Str) {
  (name, date) = ("job {rng.below(6)}", day(days[rng.below(days.size)]))
  fund = book.funds.keys()[rng.below(3)]
  finding = Finding { ..book.defects[name].findings[0], date: min(date, day("2026-12-31")) }
  payment = Payment { reference, date, defect: name, scaffold: none, amount: rng.below(20) * 100 }
  scaffold = book.scaffolds.keys()[rng.below(3)]
  event = if rng.below(3) == 0 { Event.scaffold_paid } else { Event.all[rng.below(Event.all.size)] }
  var changed = copy book
  {
    match event {
      :found_again => _ = changed.add_finding(name, Finding { ..finding, survey: reference }, false)
      :redated =>
        _ = changed.add_finding(name, Finding { ..finding, date: day("2026-05-02") }, true)
      :closed => changed.close(name, Closure { date, cause: :by_hand("Gone") })
      :reopened => changed.reopen(name)
      :repaired => raise_and_pay(edit changed, fund, payment)
      :scaffold_paid => raise_and_pay(edit changed, fund, Payment { ..payment, scaffold })
    }
  } catch _ {
    return
  }

  book = changed
}

// Each row brings its own money, and is paid in part. A refused one is left out. Every other row is
// early enough for a later finding to outgrow it.
fn add_contracts(edit book: Book, edit rng: random.Rng) {
  for at in 0..=rng.below(book.defects.size) {
    date = day(if at % 2 == 0 { "2026-05-01" } else { "2026-12-31" })
    (contract, defect) = ("c{rng.below(4)}", "job {rng.below(book.defects.size)}")
    (reference, amount) = ("stage {at}", 200 + rng.below(20) * 100)
    scaffold: Text? = if rng.below(3) == 0 {
      book.scaffolds.keys()[rng.below(book.scaffolds.size)]
    } else {
      none
    }

    fund = if rng.below(3) == 0 { book.funds.keys()[rng.below(3)] } else { "general" }
    var changed = copy book
    {
      receipt = Receipt { reference, date, amount }
      _ = changed.add_receipt(fund, book.funds[fund].purpose, receipt, false)
      row = Commitment { contract, date, defect, scaffold, amount }
      if changed.add_commitment(fund, row, false) != :added { continue }
      stage = Payment { reference, date, defect, scaffold, amount: 100, contract }
      _ = changed.add_payment(fund, stage, false)
      if rng.below(8) == 0 { _ = changed.finish(contract, day("2026-12-31")) }
    } catch _ {
      continue
    }

    book = changed
  }
}

// Leaves the fund's balance as it was.
fn raise_and_pay(edit book: Book, fund: Str, payment: Payment) {
  receipt = Receipt { reference: payment.reference, date: payment.date, amount: payment.amount }
  _ = book.add_receipt(fund, book.funds[fund].purpose, receipt, false)
  _ = book.add_payment(fund, payment, false)
}

pub fn give(edit book: Book, fund: Str, purpose: Text?, amount: Int) {
  receipt = Receipt { reference: "gift", date: day("2026-01-01"), amount }
  _ = book.add_receipt(fund, purpose, receipt, false)
}
