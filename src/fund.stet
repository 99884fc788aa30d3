// One pot of money: what has been paid in, what has been spent from it, and what it has promised.
import json { Json }
import time { Date }
import ./item { Item }
import ./money { Pence }
import ./refusal { Refusal }

pub data Receipt { reference: Text, date: Date, amount: Pence }

// A payment is for a defect's repair or, if it names one, for a scaffold that was put up for it.
pub data Payment {
  reference: Text,
  date: Date,
  defect: Text,
  scaffold: Text?,
  amount: Pence,
  contract: Text? = none,  // With one, it's a stage payment.
}

pub fn Payment.item(self) -> Item<Str> { Item.of<Str>(@defect, @scaffold) }

// Only a repair's own payment closes its defect, and a stage payment never does.
pub fn Payment.is_closing(self) -> Bool { @scaffold is none and @contract is none and @amount > 0 }

// An invoice charges for a scaffold once, whichever of its jobs the row names.
pub fn Payment.is_for(self, reference: Str, item: Item<Str>) -> Bool {
  @reference == reference and @item() == item
}

pub spec fn Payment.is_same_bill(self, other: Payment) -> Bool {
  @reference == other.reference
    and @scaffold == other.scaffold
    and (@scaffold is not none or @defect == other.defect)
}

// One row of a contract, which promises a fund's money for an item. With 0, it's withdrawn.
pub data Commitment { contract: Text, date: Date, defect: Text, scaffold: Text?, amount: Pence }

pub fn Commitment.item(self) -> Item<Str> { Item.of<Str>(@defect, @scaffold) }

pub fn Commitment.is_for(self, contract: Str, item: Item<Str>) -> Bool {
  @contract == contract and @item() == item
}

pub spec fn Commitment.is_paid_by(self, payment: Payment) -> Bool {
  payment.contract == @contract
    and payment.scaffold == @scaffold
    and (@scaffold is not none or payment.defect == @defect)
}

pub spec fn Commitment.covers(self, item: Item<Str>) -> Bool {
  @amount > 0 and match item {
    :scaffold(name) => @scaffold == name
    :repair(name) => @scaffold is none and @defect == name
  }
}

pub fn Commitment.is_to_repair(self, contract: Str, defect: Str) -> Bool {
  claim result == (@contract == contract and @covers(:repair(defect)))

  @amount > 0 and @is_for(contract, :repair(defect))
}

// Each row owes its amount less its stage payments, and never less than nothing.
pub spec fn still_owed(commitments: [Commitment], payments: [Payment]) -> Int {
  commitments.sum(row => {
    max(row.amount - payments.sum(it => if row.is_paid_by(it) { it.amount } else { 0 }), 0)
  })
}

// How far a contract's row has been paid.
pub data Account { row: read Commitment, paid: Int }

pub fn Account.owed(self) -> Int { max(@row.amount - @paid, 0) }

// The payment that would settle it on its own date. A gift may only promise what it could pay.
pub fn Commitment.as_payment(self) -> Payment {
  Payment {
    reference: @contract,
    date: @date,
    defect: @defect,
    scaffold: @scaffold,
    amount: @amount,
    contract: @contract,
  }
}

// A fund with a purpose is a restricted gift.
pub type Fund {
  pub readonly purpose: Text?,
  pub readonly receipts: List<Receipt> = [],
  pub readonly payments: List<Payment> = [],
  pub readonly commitments: List<Commitment> = [],
}
  // No fund has spent more than it was given.
  claim @payments.sum(it => it.amount) <= @receipts.sum(it => it.amount)
  // It still has all that it owes.
  // allow(slow-guard): a fund has some thousands of rows at most, and a run reads the book once.
  claim still_owed(@commitments, @payments)
    <= @receipts.sum(it => it.amount) - @payments.sum(it => it.amount)
  // A restriction is never lifted or changed.
  claim every method { @purpose == old @purpose }

pub Fund is Json

pub fn Fund.new(take purpose: Text?) -> Fund { Fund { purpose } }

pub fn Fund.received(self) -> Int { @receipts.sum(it => it.amount) }

pub fn Fund.spent(self) -> Int { @payments.sum(it => it.amount) }

pub fn Fund.balance(self) -> Int {
  claim result >= 0

  @received() - @spent()
}

pub fn Fund.accounts(self) -> List<Account> { accounts_of(@commitments, @payments) }

pub fn Fund.owed(self) -> Int {
  claim result == still_owed(@commitments, @payments)

  @accounts().sum(it => it.owed())
}

pub fn Fund.receipt(self, reference: Str) -> read Receipt? {
  @receipts.first_where(it => it.reference == reference)
}

pub fn Fund.payment(self, reference: Str, item: Item<Str>) -> read Payment? {
  @payments.first_where(it => it.is_for(reference, item))
}

pub fn Fund.commitment(self, contract: Str, item: Item<Str>) -> read Commitment? {
  @commitments.first_where(it => it.is_for(contract, item))
}

pub fn Fund.covers(self, contract: Str, item: Item<Str>) -> Bool {
  @commitment(contract, item) is some(row) and row.amount > 0
}

// Adds a receipt, or replaces the one with the same reference.
pub fn Fund.receive(edit self, receipt: Receipt) {
  claim if succeeds {
    @receipts.count(it => it.reference == receipt.reference) == 1
  }

  // Nothing else is lost or changed.
  claim @payments == old @payments and @commitments == old @commitments
  claim @receipts.filter(it => it.reference != receipt.reference)
    == (old @receipts).filter(it => it.reference != receipt.reference)

  var receipts = @receipts.filter(it => it.reference != receipt.reference)
  receipts.push(receipt)
  expect_covered(receipts, @payments, @commitments)
  @receipts = receipts
}

// Adds a payment, or replaces the one for the same reference and item. A payment of nothing
// withdraws that one, and is kept in its place, so that the old row isn't taken for a new one if
// it's added again.
pub fn Fund.pay(edit self, payment: Payment) {
  claim @receipts == old @receipts and @commitments == old @commitments
  claim every it in @payments { it == payment or (old @payments).has(it) }
  claim if succeeds { @payments.has(payment) }

  // A bill is never paid twice.
  claim if succeeds { @payments.count(it => it.is_same_bill(payment)) == 1 }

  // No other bill is forgotten, which would let its money be spent again.
  claim every it in old @payments { it.is_same_bill(payment) or @payments.has(it) }

  var payments = @payments.filter(it => not it.is_for(payment.reference, payment.item()))
  payments.push(payment)
  expect_covered(@receipts, payments, @commitments)
  @payments = payments
}

// Adds a contract's row, or replaces the one for the same contract and item.
pub fn Fund.commit(edit self, row: Commitment) {
  claim @receipts == old @receipts and @payments == old @payments
  claim every it in @commitments { it == row or (old @commitments).has(it) }
  claim if succeeds { @commitments.has(row) }

  // Nothing is promised twice, and no other promise is forgotten.
  claim if succeeds {
    @commitments.count(it => it.is_for(row.contract, row.item())) == 1
  }

  claim every it in old @commitments { it.is_for(row.contract, row.item()) or @commitments.has(it) }

  var commitments = @commitments.filter(it => not it.is_for(row.contract, row.item()))
  commitments.push(row)
  expect_covered(@receipts, @payments, commitments)
  @commitments = commitments
}

fn accounts_of(commitments: [Commitment], payments: [Payment]) -> List<Account> {
  claim result.sum(it => it.owed()) == still_owed(commitments, payments)

  var paid = Map<(Str, Item<Str>), Int>()
  for at, it in payments {
    invariant every row in commitments {
      (paid.get((row.contract[..], row.item())) else 0)
        == payments[..at].sum(done => if row.is_paid_by(done) { done.amount } else { 0 })
    }

    if it.contract is some(contract) {
      paid.get_or_insert((contract[..], it.item()), 0) += it.amount
    }
  }

  commitments.map(row => Account { row, paid: paid.get((row.contract[..], row.item())) else 0 })
}

// What's owed counts as spent.
fn expect_covered(receipts: [Receipt], payments: [Payment], commitments: [Commitment]) {
  owed = accounts_of(commitments, payments).sum(it => it.owed())
  excess = payments.sum(it => it.amount) + owed - receipts.sum(it => it.amount)
  if excess > 0 { fail Refusal.overdrawn(excess) }
}
