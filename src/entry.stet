// The rows that go into a fund, and what a row of any sheet is known by.
import ./fund { Commitment, Payment, Receipt }
import ./item { Item }

// A row of money, contracts or work.
pub type Entry =
  | receipt(fund: Text, Receipt)
  | commitment(fund: Text, Commitment)
  | payment(fund: Text, Payment)

// Two rows with the same key are one row, so the later can only repeat or correct the earlier.
pub type RowKey =
  | scaffold(name: Text)
  | finding(survey: Text, defect: Text)
  | receipt(fund: Text, reference: Text)
  | commitment(fund: Text, contract: Text, Item<Text>)
  | payment(fund: Text, reference: Text, Item<Text>)

pub fn Entry.key(self) -> RowKey {
  match self {
    :receipt(fund, it) => :receipt(fund, it.reference)
    :commitment(fund, it) => :commitment(fund, it.contract, Item.of(it.defect, it.scaffold))
    :payment(fund, it) => :payment(fund, it.reference, Item.of(it.defect, it.scaffold))
  }
}

pub fn RowKey.describe(self) -> Text {
  match self {
    :scaffold(name) => name
    :finding(first, second) | :receipt(first, second) => "{first}, {second}"
    :commitment(fund, reference, item) | :payment(fund, reference, item) => match item {
      :scaffold(name) => "{fund}, {reference}, scaffold {name}"
      :repair(name) => "{fund}, {reference}, defect {name}"
    }
  }
}
