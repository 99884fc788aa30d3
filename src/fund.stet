// One pot of money: what has been paid in, and what has been spent from it.
import json { Json }
import time { Date }
import ./money { Pence }
import ./refusal { Refusal }

pub data Receipt { reference: Text, date: Date, amount: Pence }

// A payment is for a defect's repair or, if it names one, for a scaffold that was put up for it.
pub data Payment { reference: Text, date: Date, defect: Text, scaffold: Text?, amount: Pence }

// An invoice charges for a scaffold once, whichever of its jobs the row names.
pub fn Payment.key(self) -> List<Text> {
  if @scaffold is some(name) {
    [@reference, "scaffold {name}"]
  } else {
    [@reference, "defect {@defect}"]
  }
}

pub spec fn Payment.is_same_bill(self, other: Payment) -> Bool {
  @reference == other.reference
    and @scaffold == other.scaffold
    and (@scaffold is not none or @defect == other.defect)
}

// A fund with a purpose is a restricted gift.
pub type Fund {
  pub readonly purpose: Text?,
  pub readonly receipts: List<Receipt> = [],
  pub readonly payments: List<Payment> = [],
}
  // No fund has spent more than it was given.
  claim @payments.sum(it => it.amount) <= @receipts.sum(it => it.amount)
  // A restriction is never lifted or changed.
  claim every method { @purpose == old @purpose }

pub Fund is Json

pub fn Fund.new(take purpose: Text?) -> Fund { Fund { purpose } }

pub fn Fund.received(self) -> Int { @receipts.sum(it => it.amount) }

pub fn Fund.spent(self) -> Int { @payments.sum(it => it.amount) }

pub fn Fund.balance(self) -> Int {
  claim result >= 0

  @received() - @spent()
}

pub fn Fund.receipt(self, reference: Str) -> read Receipt? {
  @receipts.first_where(it => it.reference == reference)
}

pub fn Fund.payment(self, key: [Text]) -> read Payment? {
  @payments.first_where(it => it.key() == key)
}

// Adds a receipt, or replaces the one with the same reference.
pub fn Fund.receive(edit self, receipt: Receipt) {
  claim if succeeds {
    @receipts.count(it => it.reference == receipt.reference) == 1
  }

  // Nothing else is lost or changed.
  claim @payments == old @payments
  claim @receipts.filter(it => it.reference != receipt.reference)
    == (old @receipts).filter(it => it.reference != receipt.reference)

  var receipts = @receipts.filter(it => it.reference != receipt.reference)
  receipts.push(receipt)
  expect_covered(receipts, @payments)
  @receipts = receipts
}

// Adds a payment, or replaces the one with the same key. A payment of nothing withdraws that one,
// and is kept in its place, so that the old row isn't taken for a new one if it's added again.
pub fn Fund.pay(edit self, payment: Payment) {
  claim @receipts == old @receipts
  claim every it in @payments { it == payment or (old @payments).has(it) }
  claim if succeeds { @payments.has(payment) }

  // A bill is never paid twice.
  claim if succeeds { @payments.count(it => it.is_same_bill(payment)) == 1 }

  // No other bill is forgotten, which would let its money be spent again.
  claim every it in old @payments { it.is_same_bill(payment) or @payments.has(it) }

  payments = @payments_with(payment)
  expect_covered(@receipts, payments)
  @payments = payments
}

// Fails as `pay` would, and changes nothing.
pub fn Fund.expect_money_for(self, payment: Payment) {
  expect_covered(@receipts, @payments_with(payment))
}

fn Fund.payments_with(self, payment: Payment) -> List<Payment> {
  key = payment.key()
  var payments = @payments.filter(it => it.key() != key)
  payments.push(payment)
  payments
}

fn expect_covered(receipts: [Receipt], payments: [Payment]) {
  excess = payments.sum(it => it.amount) - receipts.sum(it => it.amount)
  if excess > 0 { fail Refusal.overdrawn(excess) }
}
