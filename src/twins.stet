// Catches a correction that would be taken for a new row. A row is known by its fund and its item,
// so putting one of those right makes a second row, which is the first one's twin.
import time { Date }
import ./fund { Payment, Receipt }
import ./money { Pence }
import ./refusal { Refusal }

// What twins have in common.
data Mark { reference: Text, date: Date, amount: Pence }

// A receipt, a contract's row or a payment.
pub type Entry {
  pub readonly key: List<Text>,  // What it's known by, among the rows of its kind.
  mark: Mark,
  fund: Text,
  purchase: Text?,
}

pub fn Entry.of_receipt(fund: Str, receipt: Receipt) -> Entry {
  mark = Mark { reference: receipt.reference, date: receipt.date, amount: receipt.amount }
  Entry { key: [fund, receipt.reference], mark, fund, purchase: none }
}

pub fn Entry.of_payment(fund: Str, payment: Payment) -> Entry {
  mark = Mark { reference: payment.reference, date: payment.date, amount: payment.amount }
  purchase = if payment.scaffold is some(scaffold) {
    "{scaffold} to reach {payment.defect}"
  } else {
    payment.defect
  }

  item = match payment.item() {
    :scaffold(name) => "scaffold {name}"
    :repair(name) => "defect {name}"
  }

  Entry { key: [fund, payment.reference, item], mark, fund, purchase }
}

// The rows of one kind that the book had before a run, other than withdrawn ones.
pub type Twins {
  keys: Set<List<Text>> = Set(),
  unlisted: Map<Mark, Entry> = Map(),  // The first with each mark that the run doesn't list.
}

pub fn Twins.new(recorded: [Entry] = [], listed: [Entry] = []) -> Twins {
  listed_keys = Set.of(listed.map(it => it.key))
  var twins = Twins {}
  for entry in recorded {
    if entry.mark.amount == 0 { continue }
    twins.keys.add(entry.key)
    if not listed_keys.has(entry.key) { _ = twins.unlisted.get_or_insert(entry.mark, entry) }
  }

  twins
}

// Refuses a row that's new or restored, if it has a twin that the run doesn't list.
pub fn Twins.expect_none_of(self, entry: Entry) {
  if not @keys.has(entry.key) and @unlisted.get(entry.mark) is some(twin) {
    fail Refusal.unlisted_twin(twin.fund, twin.purchase)
  }
}
