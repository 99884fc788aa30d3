// Values that several modules' tests start from.
import time { Date }
import ./defect { Finding }
import ./money { Pence }

pub fn day(text: Str) -> Date { Date.parse(text) else panic("a test's date is valid") }

// A routine finding that's reached from the ground, in a survey that's named for its date.
pub fn found(date: Str, cost: Pence = 100_000) -> Finding {
  Finding {
    survey: date,
    date: day(date),
    description: "Open joints",
    priority: :routine,
    is_safety: false,
    cost,
    scaffolds: [],
    purposes: [],
  }
}
