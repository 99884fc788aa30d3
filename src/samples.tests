// Values that several modules' tests start from.
import time { Date }
import ./backlog { Backlog }
import ./book { Book }
import ./defect { Finding }
import ./intake
import ./money { Pence }
import ./sheet { Sheet }

pub fn day(text: Str) -> Date { Date.parse(text) else panic("a test's date is valid") }

// A routine finding that's reached from the ground, in a survey that's named for its date.
pub fn found(date: Str, cost: Pence = 100_000) -> Finding {
  Finding {
    survey: date,
    date: day(date),
    description: "Open joints",
    priority: :routine,
    is_safety: false,
    cost,
    scaffolds: [],
    purposes: [],
  }
}

// The backlog for 2026, with a tower at £400 and a hoist at £20, in that order.
// A job is "name,priority,safety,cost,scaffolds,purposes", and a fund is "name,amount,purpose".
pub fn backlog_of(jobs: [Str], funds: [Str]) -> Backlog {
  scaffolds = "scaffold,description,cost\ntower,Tower,400\nhoist,Hoist,20"
  survey = "survey,date,description,defect,priority,safety,cost,scaffolds,purposes\n"
    + jobs.map(job => "qi,2026-05-01,Worn,{job}\n").join("")
  receipts =
    "reference,date,fund,amount,purpose\n" + funds.map(fund => "a,2026-01-01,{fund}\n").join("")
  sheets = [Sheet.parse("a", scaffolds), Sheet.parse("b", survey), Sheet.parse("c", receipts)]
  var book = Book.new()
  _ = intake.add_sheets(edit book, sheets, day("2027-01-01"), false)
  Backlog.of(book, 2026)
}
