// Catches a correction that would be taken for a new row. A row is known by its fund and its item,
// so putting one of those right makes a second row, which is the first one's twin.
import time { Date }
import ./entry { Entry, RowKey }
import ./money { Pence }
import ./refusal { Refusal }

type Ledger = money | contracts | work

// What twins have in common.
data Mark { ledger: Ledger, reference: Text, date: Date, amount: Pence }

fn mark_of(entry: Entry) -> Mark {
  match entry {
    :receipt(_, it) => Mark {
      ledger: :money,
      reference: it.reference,
      date: it.date,
      amount: it.amount,
    }
    :commitment(_, it) => Mark {
      ledger: :contracts,
      reference: it.contract,
      date: it.date,
      amount: it.amount,
    }
    :payment(_, it) => Mark {
      ledger: :work,
      reference: it.reference,
      date: it.date,
      amount: it.amount,
    }
  }
}

// The rows that the book had before a run, other than withdrawn ones.
pub type Twins {
  keys: Set<RowKey> = Set(),
  unlisted: Map<Mark, Entry> = Map(),  // The first with each mark that the run doesn't list.
}

pub fn Twins.new(recorded: [Entry], listed: [Entry]) -> Twins {
  listed_keys = Set.of(listed.map(it => it.key()))
  var twins = Twins {}
  for entry in recorded {
    (key, mark) = (entry.key(), mark_of(entry))
    if mark.amount == 0 { continue }
    if not listed_keys.has(key) { _ = twins.unlisted.get_or_insert(mark, entry) }
    twins.keys.add(key)
  }

  twins
}

// Refuses a row that's new or restored, if it has a twin that the run doesn't list.
pub fn Twins.expect_none_of(self, entry: Entry) {
  if @keys.has(entry.key()) { return }
  twin = @unlisted.get(mark_of(entry)) else return
  fail match twin {
    :receipt(fund, _) => Refusal.unlisted_twin(fund, none)
    :commitment(fund, it) => Refusal.unlisted_twin(fund, purchase(it.defect, it.scaffold))
    :payment(fund, it) => Refusal.unlisted_twin(fund, purchase(it.defect, it.scaffold))
  }
}

fn purchase(defect: Str, scaffold: Text?) -> Text {
  if scaffold is some(name) { "{name} to reach {defect}" } else { defect }
}
