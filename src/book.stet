// The fabric book: all that the committee has recorded, and the only ways to change it.
part contracts

import json { Json }
import time { Date, Year }
import ./defect { Cause, Closure, Defect, Finding }
import ./fund { Commitment, Fund, Payment, Receipt }
import ./item { Item }
import ./money { Pence }
import ./refusal { Refusal }

// A scaffolder's last bill can follow the repair, so a gift may pay it for this long afterward.
const max_days_after_closure = 365

pub data Scaffold { description: Text, cost: Pence }

pub type Book {
  pub readonly scaffolds: Map<Text, Scaffold> = Map(),
  pub readonly defects: Map<Text, Defect> = Map(),
  pub readonly funds: Map<Text, Fund> = Map(),
  // A contract's rows are in the funds that pay for them. It's live unless it has a date here.
  pub readonly finished: Map<Text, Date> = Map(),
}
  // No change drops a fund, or swaps it for one with another purpose.
  claim every method {
    every name, fund in old @funds {
      @funds.get(name) is some(now) and now.purpose == fund.purpose
    }
  }
  // Money is only spent by add_payment, which holds a gift to its purpose.
  claim every method except [add_payment] {
    every name, fund in @funds {
      if (old @funds).get(name) is some(before) {
        fund.payments == before.payments
      } else {
        fund.payments.is_empty()
      }
    }
  }
  // Money is only promised, or freed from a promise, by add_commitment.
  claim every method except [add_commitment] {
    every name, fund in @funds {
      if (old @funds).get(name) is some(before) {
        fund.commitments == before.commitments
      } else {
        fund.commitments.is_empty()
      }
    }
  }
  claim every method except [finish] { @finished == old @finished }
  // Only these four can close a defect, and each claims that it touches just the ones that it
  // names.
  claim every method except [add_finding, add_payment, close, finish] {
    every name: Text { @is_open(name) or not (old self).is_open(name) }
  }

pub Book is Json { is_saved = true }

pub fn Book.new() -> Book { Book {} }

// What adding a row did to the book.
pub type Outcome = added | replaced | unchanged

// A row that's added twice counts once, and one that contradicts the book has to be meant to. So
// each `add_` method claims that it records its row, and changes nothing if that's there already.
fn outcome_of<T: Equal>(recorded: read T?, given: T, may_replace: Bool) -> Outcome {
  earlier = recorded else return :added
  if earlier == given { return :unchanged }
  if not may_replace { fail Refusal.differs }
  :replaced
}

pub fn Book.is_open(self, name: Str) -> Bool { @defects.get(name) is some(it) and it.is_open() }

// Returns the scaffolds that reach a defect, cheapest first. The first is the one that it would
// need if it were mended alone.
pub fn Book.ways_up(self, finding: Finding) -> List<Text> {
  claim is_permutation(result, finding.scaffolds)
  claim if result.first() is some(first) { @is_cheapest_way(first, finding) }

  finding.scaffolds.sorted_by(name => @scaffolds[name].cost)
}

// The scaffold reaches the defect, and none that does has a lower full price.
pub spec fn Book.is_cheapest_way(self, scaffold: Str, finding: Finding) -> Bool {
  (any way in finding.scaffolds { way == scaffold }) and every way in finding.scaffolds {
    way == scaffold
      or @scaffolds.get(scaffold) is some(chosen)
        and @scaffolds.get(way) is some(other)
        and chosen.cost <= other.cost
  }
}

// Adds up the payments, from any fund, that count toward a scaffold in that year's plan.
pub fn Book.paid_toward(self, scaffold: Str, year: Year) -> Int {
  claim result == @already_paid(scaffold, year)

  var total = 0
  for _, fund in @funds {
    for payment in fund.payments {
      if payment.scaffold == scaffold and @still_counts(payment, year) { total += payment.amount }
    }
  }

  total
}

pub spec fn Book.already_paid(self, scaffold: Str, year: Int) -> Int {
  @funds.values().sum(fund => {
    fund.payments.sum(it => if @counts_toward(scaffold, year, it) { it.amount } else { 0 })
  })
}

// It's for that scaffold, isn't a stage payment, and is no older than the year before, and its
// defect has been open on every day since.
pub spec fn Book.counts_toward(self, scaffold: Str, year: Int, payment: Payment) -> Bool {
  payment.scaffold == scaffold
    and payment.contract is none
    and year - payment.date.year <= 1
    and @defects.get(payment.defect) is some(defect)
    and every day: Date { day < payment.date or defect.is_open_on(day) }
}

// The book can't tell when a scaffold comes down, so this stands in for knowing that it's still up.
fn Book.still_counts(self, payment: Payment, year: Year) -> Bool {
  payment.contract is none
    and payment.date.year >= year - 1
    and @defects.get(payment.defect) is some(defect)
    and defect.is_open_since(payment.date)
}

pub fn Book.add_scaffold(edit self, name: Str, scaffold: Scaffold, may_replace: Bool) -> Outcome {
  claim if (old @scaffolds).get(name) == scaffold { succeeds and @scaffolds == old @scaffolds }
  claim if succeeds { @scaffolds.get(name) == scaffold }

  outcome = outcome_of(@scaffolds.get(name), scaffold, may_replace)
  @scaffolds[name] = scaffold
  outcome
}

pub fn Book.add_finding(edit self, name: Str, finding: Finding, may_replace: Bool) -> Outcome {
  claim if (old self).has_finding(name, finding) { identical(self, old self) }
  claim if succeeds { @has_finding(name, finding) }

  // A survey leaves alone every defect that it doesn't mention.
  claim every other: Text {
    other == name or @defects.get(other) == (old @defects).get(other)
  }

  // Nor does it close one that it does mention.
  claim if (old self).is_open(name) and not may_replace { @is_open(name) }

  for scaffold in finding.scaffolds {
    if not @scaffolds.has(scaffold) { fail Refusal.unknown_scaffold(scaffold) }
  }

  edit defect = @defects.get(name) else {
    @defects[name] = Defect.new(finding)
    return :added
  }

  outcome = outcome_of(defect.finding_in(finding.survey), finding, may_replace)
  if outcome != :unchanged { defect.record(finding) }
  outcome
}

spec fn Book.has_finding(self, name: Str, finding: Finding) -> Bool {
  @defects.get(name) is some(defect) and defect.finding_in(finding.survey) == finding
}

pub fn Book.close(edit self, name: Str, closure: Closure) {
  claim every other: Text {
    other == name or @defects.get(other) == (old @defects).get(other)
  }

  edit defect = @defects.get(name) else fail Refusal.unknown_defect(name)
  if not defect.is_open() { fail Refusal.already_closed(name) }
  last_seen = defect.latest().date
  if closure.date < last_seen { fail Refusal.found_since(name, last_seen) }
  defect.close(closure)
}

pub fn Book.reopen(edit self, name: Str) {
  claim if succeeds { @is_open(name) }

  edit defect = @defects.get(name) else fail Refusal.unknown_defect(name)
  if defect.is_open() { fail Refusal.already_open(name) }
  defect.reopen()
}

pub fn Book.add_receipt(
  edit self,
  fund_name: Str,
  purpose: Text?,
  receipt: Receipt,
  may_replace: Bool,
) -> Outcome {
  claim if (old self).has_receipt(fund_name, receipt) { identical(self, old self) }
  claim if succeeds { @has_receipt(fund_name, receipt) }

  // Money only goes into a fund that has the purpose that it was given for.
  claim if succeeds {
    @funds.get(fund_name) is some(fund) and fund.purpose == purpose
  }

  edit fund = @funds.get_or_insert(fund_name, Fund.new(purpose))
  if fund.purpose != purpose { fail Refusal.purpose_is_fixed(fund_name, fund.purpose) }
  outcome = outcome_of(fund.receipt(receipt.reference), receipt, may_replace)
  if outcome != :unchanged { fund.receive(receipt) }
  outcome
}

spec fn Book.has_receipt(self, fund_name: Str, receipt: Receipt) -> Bool {
  @funds.get(fund_name) is some(fund) and fund.receipt(receipt.reference) == receipt
}

// Records completed work, or a stage payment. Paying for a repair outside a contract closes the
// defect. Withdrawing that payment, or making it a stage payment, takes the closure back.
pub fn Book.add_payment(edit self, fund_name: Str, payment: Payment, may_replace: Bool) -> Outcome {
  claim if (old @funds).get(fund_name) is some(fund)
      and fund.payment(payment.reference, payment.item()) == payment {
    identical(self, old self)
  }

  claim if succeeds and payment.amount > 0 {
    if result == :unchanged {
      identical(self, old self)
    } else {
      (old self).allows(fund_name, payment)
    }
  }

  // What's recorded is the payment that was allowed, and only in that fund.
  claim if succeeds {
    @funds.get(fund_name) is some(fund) and fund.payments.has(payment)
  }

  claim every name, fund in @funds {
    (old @funds).get(name) is some(before) and every it in fund.payments {
      before.payments.has(it) or (name == fund_name and it == payment)
    }
  }

  claim every other: Text {
    other == payment.defect or @defects.get(other) == (old @defects).get(other)
  }

  // Correcting a payment is no new repair, so it brings back no closure that was taken back.
  claim if (old self).has_paid(fund_name, payment) {
    if @defects.get(payment.defect) is some(now) {
      (old @defects).get(payment.defect) is some(before) and every closure in now.closures {
        any it in before.closures { it.cause == closure.cause }
      }
    }
  }

  // A stage payment is only made on a row of its contract, in its own fund.
  claim if succeeds
      and payment.contract is not none
      and payment.amount > 0
      and result != :unchanged {
    (old @funds).get(fund_name) is some(fund)
      and any row in fund.commitments { row.amount > 0 and row.is_paid_by(payment) }
  }

  // And it closes nothing.
  claim if payment.contract is not none {
    every name: Text { @is_open(name) or not (old self).is_open(name) }
  }

  // Paying for a scaffold mends nothing.
  claim if payment.scaffold is not none { identical(@defects, old @defects) }

  fund = @funds.get(fund_name) else fail Refusal.unknown_fund(fund_name)
  defect = @defects.get(payment.defect) else fail Refusal.unknown_defect(payment.defect)
  recorded = fund.payment(payment.reference, payment.item())
  if recorded is none and payment.amount == 0 { fail Refusal.nothing_paid }
  outcome = outcome_of(recorded, payment, may_replace)
  if outcome == :unchanged { return outcome }

  is_correction = recorded is some(earlier) and earlier.is_closing()
  if payment.amount > 0 {
    if payment.contract is some(contract) and not fund.covers(contract, payment.item()) {
      fail Refusal.not_covered(contract, payment.item().id(), fund_name)
    }

    @expect_allowed(fund_name, fund, defect, payment)
    if late_bill_refusal(fund_name, fund, defect, payment) is some(refusal) {
      var trial = copy fund
      trial.pay(payment)  // An overdraft is reported first.
      fail refusal
    }
  }

  @funds[fund_name].pay(payment)
  if payment.scaffold is none {
    cause = Cause.repaired(fund_name, payment.reference)
    edit repaired = @defects[payment.defect]
    if not payment.is_closing() {
      repaired.withdraw_closure(cause)
    } else if is_correction {
      repaired.redate_closure(cause, payment.date)
    } else {
      repaired.close(Closure { date: payment.date, cause })
    }
  }

  outcome
}

// The fund has already paid something on that bill, and not as a stage payment.
spec fn Book.has_paid(self, fund_name: Str, bill: Payment) -> Bool {
  @funds.get(fund_name) is some(fund)
    and fund.payment(bill.reference, bill.item()) is some(it)
    and it.amount > 0
    and it.contract is none
}

// A gift only pays for a purpose that the defect had on the day of the work, and for no scaffold
// but the cheapest that reached it then. A scaffold also has to be for a defect that was open that
// day, or had been closed in the 365 days before.
spec fn Book.allows(self, fund_name: Str, payment: Payment) -> Bool {
  fund = @funds.get(fund_name) else return false
  defect = @defects.get(payment.defect) else return false
  any finding in defect.findings {
    defect.stood_on(payment.date, finding)
      and if fund.purpose is some(purpose) {
        finding.purposes.has(purpose)
          and if payment.scaffold is some(scaffold) {
            @is_cheapest_way(scaffold, finding)
              and (defect.is_open_on(payment.date) or defect.has_closure_within(365, payment.date))
          }
      }
  }
}

// The checks on a payment or a contract's row that come before any overdraft.
fn Book.expect_allowed(self, fund_name: Str, fund: Fund, defect: Defect, payment: Payment) {
  finding = defect.as_of(payment.date) else fail Refusal.not_yet_found(payment.defect, payment.date)
  if payment.scaffold is some(scaffold) and not @scaffolds.has(scaffold) {
    fail Refusal.unknown_scaffold(scaffold)
  }

  purpose = fund.purpose else return
  if not finding.purposes.has(purpose) { fail Refusal.outside_purpose(fund_name, purpose) }
  scaffold = payment.scaffold else return
  if @ways_up(finding).first() != scaffold {
    fail Refusal.not_cheapest_scaffold(scaffold, payment.defect)
  }
}

// Returns the refusal for a gift's bill for a scaffold, if it comes too long after the defect was
// closed. Every other refusal comes first, even an overdraft.
fn late_bill_refusal(fund_name: Str, fund: Fund, defect: Defect, payment: Payment) -> Refusal? {
  if fund.purpose is none { return none }
  scaffold = try payment.scaffold
  closed = try defect.closed_as_of(payment.date)
  if payment.date.day_number() - closed.day_number() <= max_days_after_closure { return none }
  Refusal.closed_too_long(fund_name, scaffold, payment.defect, closed)
}

// Notes against each open defect whether the year's plan funds it. It spends no money.
pub fn Book.adopt(edit self, year: Year, funded: Set<Text>) {
  // Being in a plan doesn't close a defect.
  claim every name: Text { @is_open(name) == (old self).is_open(name) }

  // Each open defect gets the plan's decision, and only that, for the year.
  claim every name, defect in @defects {
    if defect.is_open() {
      defect.decisions.count(it => it.year == year) == 1
        and any it in defect.decisions { it.year == year and it.is_funded == funded.has(name) }
    }
  }

  for name, edit defect in @defects {
    if defect.is_open() { defect.decide(year, is_funded: funded.has(name)) }
  }
}
