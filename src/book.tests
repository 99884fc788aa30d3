import ./samples { day, found }

// Has a tower, and a gutter that was found in 2021.
fn sample_book() -> Book {
  var book = Book.new()
  _ = book.add_scaffold("tower", Scaffold { description: "Tower", cost: 500 }, false)
  _ = book.add_finding("gutter", found("2021-05-01"), false)
  book
}

test "a defect that a new survey leaves out stays open" {
  var book = sample_book()
  expect book.add_finding("window", found("2026-05-01"), false) == :added
  expect book.is_open("gutter") and book.is_open("window")
}

test "a finding counts once, and changes only on request" {
  var book = sample_book()
  expect book.add_finding("gutter", found("2021-05-01"), false) == :unchanged
  expect book.add_finding("gutter", found("2021-05-01", 7), false) fails :differs
  expect book == sample_book()

  expect book.add_finding("gutter", found("2021-05-01", 7), true) == :replaced
  expect book.defects["gutter"].findings == [found("2021-05-01", 7)]
}

test "a scaffold's price changes only on request" {
  var book = sample_book()
  dearer = Scaffold { description: "Tower", cost: 600 }
  expect book.add_scaffold("tower", dearer, false) fails :differs
  expect book.add_scaffold("tower", dearer, true) == :replaced
  expect book.scaffolds["tower"].cost == 600
}

test "a finding can only name scaffolds that have a price" {
  var book = sample_book()
  finding = Finding { ..found("2026-05-01"), scaffolds: ["tower", "spire"] }
  expect book.add_finding("vane", finding, false) fails :unknown_scaffold("spire")
}

// The window was under a gift for glass, from the tower, only between the surveys of 2021 and 2024.
fn book_with_gift() -> Book {
  var book = sample_book()
  _ = book.add_scaffold("hoist", Scaffold { description: "Hoist", cost: 100 }, false)
  receipt = Receipt { reference: "legacy", date: day("2016-01-01"), amount: 1_000 }
  _ = book.add_receipt("smith", "glass", receipt, false)
  glazing = Finding { ..found("2021-05-01"), scaffolds: ["tower"], purposes: ["glass"] }
  for finding in [
    Finding { ..found("2024-05-01"), scaffolds: ["hoist"] },
    glazing,
    found("2016-05-01"),
  ] {
    _ = book.add_finding("window", finding, false)
  }

  book
}

fn bill(date: Str, scaffold: Text?) -> Payment {
  Payment { reference: "inv-1", date: day(date), defect: "window", scaffold, amount: 10 }
}

test "a gift pays only while the survey that lists its purpose is the latest" {
  var book = book_with_gift()
  scaffold: Text? = each(none, "tower")
  expect book.add_payment(
    "smith",
    bill(each("2021-04-30", "2024-05-01"), scaffold),
    false,
  ) fails :outside_purpose("smith", "glass")
  expect book.add_payment("smith", bill(each("2021-05-01", "2024-04-30"), scaffold), false)
    == :added
}

test "a gift doesn't pay for a scaffold that only a later survey lists" {
  var book = book_with_gift()
  expect book.add_payment("smith", bill("2022-01-01", "hoist"), false) fails :not_cheapest_scaffold(
    "hoist",
    "window",
  )
}

type Entry = scaffold | finding | receipt | repair | scaffold_bill
type Few = Int where 0 <= it <= 2

// There are few names, days and amounts, so that rows often correct or withdraw each other.
data DrawnRow { entry: Entry, name: Few, day: Few, amount: Few }

fn Book.enter(edit self, row: DrawnRow, may_replace: Bool) -> Outcome {
  (name, date, amount) = ("row {row.name}", "202{row.day + 1}-05-01", row.amount)
  payment = Payment { reference: name, date: day(date), defect: "gutter", scaffold: none, amount }
  match row.entry {
    :scaffold => @add_scaffold(name, Scaffold { description: date, cost: amount }, may_replace)
    :finding => @add_finding("gutter", Finding { ..found(date, amount), survey: name }, may_replace)
    :receipt => @add_receipt(
      "general",
      none,
      Receipt { reference: name, date: day(date), amount },
      may_replace,
    )
    :repair => @add_payment("general", payment, may_replace)
    :scaffold_bill => @add_payment("general", Payment { ..payment, scaffold: "tower" }, may_replace)
  }
}

fn book_with_money() -> Book {
  var book = sample_book()
  receipt = Receipt { reference: "budget", date: day("2016-01-01"), amount: 1_000 }
  _ = book.add_receipt("general", none, receipt, false)
  book
}

test "a row that was ever accepted is either unchanged, or refused as since corrected" (
  rows: List<DrawnRow>,
) {
  var book = book_with_money(), accepted = List<DrawnRow>()
  for row in rows.first_items(40) {
    _ = book.enter(row, may_replace: true) catch :nothing_paid { continue }
    accepted.push(row)
    for earlier in accepted {
      var again = copy book
      newest = accepted.last_where(it => it.entry == earlier.entry and it.name == earlier.name)
      if newest == earlier {
        expect again.enter(earlier, may_replace: false) == :unchanged
      } else {
        expect again.enter(earlier, may_replace: false) fails :differs
      }

      expect again == book
    }
  }
}

// A step of none reopens the gutter.
test "whatever has happened, correcting an amount neither opens nor closes a defect" (
  steps: List<DrawnRow?>,
) {
  var book = book_with_money()
  for step in steps.first_items(40) {
    if step is some(row) {
      _ = book.enter(row, may_replace: true) catch :nothing_paid { continue }
    } else if not book.is_open("gutter") {
      book.reopen("gutter")
    }

    for payment in book.funds["general"].payments.filter(it => it.amount > 0) {
      var corrected = copy book
      _ = corrected.add_payment("general", Payment { ..payment, amount: 9 }, true)
      expect corrected.is_open("gutter") == book.is_open("gutter")
    }
  }
}

// The days lie on both sides of the limit from each other, with and without a 29 February between.
table Day | date: Str {
  first   | "2022-07-01"
  second  | "2023-06-30"
  third   | "2023-07-01"
  fourth  | "2023-07-02"
  fifth   | "2024-06-30"
  sixth   | "2024-07-01"
}

data Event { on: Day, is_closure: Bool }

test "a gift pays for a scaffold unless its defect had then been closed for over 365 days" (
  events: List<Event>,
  billed: Day,
) {
  var book = book_with_money()
  gift = Receipt { reference: "legacy", date: day("2016-01-01"), amount: 1_000 }
  _ = book.add_receipt("smith", "glass", gift, false)
  glazing = Finding { ..found("2021-05-01"), scaffolds: ["tower"], purposes: ["glass"] }
  _ = book.add_finding("window", glazing, false)
  history = events.first_items(5)
  for at, event in history {
    (reference, date) = ("event {at}", event.on.date)
    _ = if event.is_closure {
      book.add_payment("general", Payment { ..bill(date, none), reference }, false)
    } else {
      book.add_finding("window", Finding { ..glazing, survey: reference, date: day(date) }, false)
    }
  }

  expect book.add_payment("general", bill(billed.date, "tower"), false) == :added

  // Of one day's events, a closure comes last.
  last = history
    .filter(it => day(it.on.date) <= day(billed.date))
    .max_by(it => (day(it.on.date), it.is_closure))
  is_late = last is some(event)
    and event.is_closure
    and day(event.on.date).through(day(billed.date)).size > 366
  before = copy book
  is_refused = {
    _ = book.add_payment("smith", bill(billed.date, "tower"), false)
    false
  } catch Refusal(refusal) {
    closed = last?.on else panic("the window has never been closed")
    expect refusal.message()
      == "smith can't pay for tower, since window was closed on {closed.date}"
    expect book == before
    true
  }

  expect is_refused == is_late
  expect book.add_payment("smith", bill(billed.date, none), false) == :added
}

test "a gift's late contract for a scaffold is refused, but for an overdraft first" {
  var book = book_with_gift()
  _ = book.add_payment("smith", bill("2021-06-01", none), false)
  before = copy book
  row = Commitment {
    contract: "c1",
    date: day("2023-01-01"),
    defect: "window",
    scaffold: "tower",
    amount: 990,
  }

  expect book.add_commitment("smith", row, false) fails :closed_too_long("smith", "tower", _, _)
  expect book.add_commitment("smith", Commitment { ..row, amount: 991 }, false) fails :overdrawn(1)
  expect book == before
}

test "only a later, dearer danger outgrows a contract, and only its rows for that repair count" {
  var book = book_with_money()
  _ = book.add_finding("vane", found("2021-05-01"), false)
  gift = Receipt { reference: "gift", date: day("2016-01-01"), amount: 1_000 }
  for fund in ["second", "third"] { _ = book.add_receipt(fund, none, gift, false) }
  row = Commitment {
    contract: "c1",
    date: day("2022-01-01"),
    defect: "gutter",
    scaffold: none,
    amount: 300,
  }

  late = Commitment { ..row, date: day("2024-01-01") }
  for (fund, it) in [
    ("general", row),
    ("second", Commitment { ..row, date: day("2022-06-01"), amount: 200 }),
    ("third", late),
    ("third", Commitment { ..late, amount: 0 }),
    ("general", Commitment { ..late, scaffold: "tower" }),
    ("general", Commitment { ..late, defect: "vane" }),
  ] {
    _ = book.add_commitment(fund, it, true)
  }

  danger = Finding { ..found("2022-06-02", 501), priority: :urgent, is_safety: true }
  (finding, is_outgrown) = each(
    (danger, true),
    (Finding { ..danger, cost: 500 }, false),
    (Finding { ..danger, date: day("2022-06-01") }, false),
    (Finding { ..danger, priority: :soon }, false),
    (Finding { ..danger, is_safety: false }, false),
  )
  _ = book.add_finding("gutter", finding, false)
  expect (book.contract_paying_for("gutter") is none) == is_outgrown
  expect book.finish("c1", day("2025-01-01")).has("gutter") != is_outgrown
}

type Act = sign | pay_stage | pay_plainly | receive | finish | reopen

// There are two contracts, funds and defects, so that steps often correct or get in each other's
// way.
data Step { act: Act, contract: Bool, fund: Bool, defect: Bool, is_scaffold: Bool, amount: Few }

fn Book.take_step(edit self, step: Step) {
  (contract, fund) = (if step.contract { "c1" } else { "c2" }, if step.fund { "a" } else { "b" })
  (defect, date) = (if step.defect { "gutter" } else { "vane" }, day("2022-01-01"))
  scaffold: Text? = if step.is_scaffold { "tower" } else { none }
  payment = Payment { reference: "inv", date, defect, scaffold, amount: step.amount }
  row = Commitment { contract, date, defect, scaffold, amount: step.amount }
  receipt = Receipt { reference: "budget", date, amount: 2 * step.amount }
  match step.act {
    :sign => _ = @add_commitment(fund, row, true)
    :pay_stage => _ = @add_payment(fund, Payment { ..payment, contract }, true)
    :pay_plainly => _ = @add_payment(fund, payment, true)
    :receive => _ = @add_receipt(fund, none, receipt, true)
    :finish => _ = @finish(contract, date)
    :reopen => @reopen(defect)
  }
}

// Pays what each of the fund's rows still owes, which has to leave the fund owing nothing.
fn Book.expect_able_to_settle(take self, name: Str) {
  before = copy @funds[name]
  for at, row in before.commitments {
    stages = before.payments.filter(it => {
      it.contract == row.contract and (it.scaffold else it.defect) == (row.scaffold else row.defect)
    })

    amount = row.amount - stages.sum(it => it.amount)
    if amount <= 0 { continue }
    _ = @add_payment(name, Payment { ..row.as_payment(), reference: "last {at}", amount }, false)
  }

  expect @funds[name].owed() == 0 and @funds[name].spent() == before.spent() + before.owed()
}

test "whatever has happened, every builder can be paid, and no item has two live contracts" (
  steps: List<Step>,
) {
  var book = sample_book()
  _ = book.add_finding("vane", found("2021-05-01"), false)
  budget = Receipt { reference: "budget", date: day("2016-01-01"), amount: 4 }
  for fund in ["a", "b"] { _ = book.add_receipt(fund, none, budget, false) }
  for step in steps.first_items(60) {
    before = copy book
    book.take_step(step) catch _ { expect book == before }
    for fund in ["a", "b"] { book.expect_able_to_settle(fund) }

    live = book.funds.values()
      .flat_map(fund => fund.commitments)
      .filter(row => row.amount > 0 and not book.finished.has(row.contract))
    for row in live { expect book.contract_for(row.item()) == row.contract }
    if step.act is :sign | :pay_stage {
      for name in ["gutter", "vane"] { expect book.is_open(name) or not before.is_open(name) }
    }
  }
}
