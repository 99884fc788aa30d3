// Enters the rows of the committee's sheets in the book.
import time { Date }
import ./book { Book, Outcome, Scaffold }
import ./defect { Defect, Finding, Priority }
import ./entry { Entry, RowKey }
import ./fund { Commitment, Payment, Receipt }
import ./refusal { Refusal }
import ./sheet { Row, Sheet, SheetError }
import ./twins { Twins }

// Sheets are entered in this order, since each kind refers to those before it.
table Kind  | headings: Str {
  scaffolds | "scaffold description cost"
  survey    | "survey date defect description priority safety cost scaffolds purposes"
  money     | "reference date fund amount purpose"
  contracts | "contract date defect scaffold fund amount"
  work      | "reference date defect scaffold fund amount"
}

// Returns the kind that the sheet is most like. If it lacks one of that kind's columns, reading a
// row says which.
fn kind_of(sheet: Sheet) -> Kind {
  // A survey wins a tie with scaffolds, since it has most of their headings. Work wins one with
  // contracts, which have no reference.
  kind = Kind.all.max_by(kind => (likeness(sheet, kind), Int(kind))) else panic("there are kinds")
  if likeness(sheet, kind) <= 0 {
    fail sheet.header_error(
      "expected the headings of scaffolds, a survey, money, contracts or work"
    )
  }

  // Work has most of money's headings too, and bills must never be taken for receipts.
  may_be_work = sheet.has_column("defect") or sheet.has_column("scaffold")
  if kind == :money and may_be_work { :work } else { kind }
}

// How many of that kind's headings the sheet has, less how many it lacks.
fn likeness(sheet: Sheet, kind: Kind) -> Int {
  kind.headings.words().list().sum(heading => if sheet.has_column(heading) { 1 } else { -1 })
}

// What one run has entered so far.
type Intake {
  today: Date,
  may_replace: Bool,
  twins: Twins,
  keys: Set<RowKey> = Set(),
  surveyed: Set<Text> = Set(),
  newest_finding: Finding? = none,
  credited: Set<Text> = Set(),
  repaired: Set<Text> = Set(),
}

// Returns a summary for the user. After a failure, the book is half changed and mustn't be saved.
pub fn add_sheets(edit book: Book, sheets: [Sheet], today: Date, may_replace: Bool) -> Text {
  closed_before = book.defects.keys().filter(name => not book.is_open(name))
  twins = Twins.new(recorded_entries(book), listed_entries(sheets, today))
  var intake = Intake { today, may_replace, twins }, summary = ""
  for kind in Kind.all {
    for sheet in sheets {
      if kind_of(sheet) == kind { summary.add(intake.add_sheet(edit book, kind, sheet)) }
    }
  }

  summary + intake.remarks(book, Set.of(closed_before))
}

fn recorded_entries(book: Book) -> List<Entry> {
  var entries = List<Entry>()
  for name, fund in book.funds {
    for it in fund.receipts { entries.push(:receipt(name, it)) }
    for it in fund.commitments { entries.push(:commitment(name, it)) }
    for it in fund.payments { entries.push(:payment(name, it)) }
  }

  entries
}

fn listed_entries(sheets: [Sheet], today: Date) -> List<Entry> {
  var entries = List<Entry>()
  for sheet in sheets {
    kind = kind_of(sheet)
    if kind is :scaffolds | :survey { continue }
    sheet.each_row(row => {
      entry = entry_in(kind, row, today) catch SheetError(_) {
        return  // It stops the run when its turn comes, so that mistakes are reported in order.
      }

      entries.push(entry)
    })
  }

  entries
}

fn Intake.add_sheet(edit self, edit book: Book, kind: Kind, sheet: Sheet) -> Text {
  var outcomes = List<Outcome>()
  sheet.each_row(row => {
    outcome = match kind {
      :scaffolds => @add_scaffold(edit book, row)
      :survey => @add_finding(edit book, row)
      :money | :contracts | :work => @add_entry(edit book, row, entry_in(kind, row, @today))
    } catch Refusal(refusal) {
      fail row.error(refusal.message())
    }

    outcomes.push(outcome)
  })

  counts = Outcome.all.map(outcome => "{outcomes.count(it => it == outcome)} {outcome.name}")
  "{sheet.file} ({kind.name}): {counts.join(", ")}\n"
}

// Two rows with one key would otherwise count as one, and the second would be lost unnoticed.
fn Intake.expect_first(edit self, row: Row, key: RowKey) {
  if not @keys.add(key) { fail row.error("{key.describe()} is listed twice") }
}

fn Intake.add_scaffold(edit self, edit book: Book, row: Row) -> Outcome {
  name = row.name("scaffold")
  @expect_first(row, :scaffold(name))
  scaffold = Scaffold { description: row.text("description"), cost: row.amount("cost") }
  book.add_scaffold(name, scaffold, @may_replace)
}

fn Intake.add_finding(edit self, edit book: Book, row: Row) -> Outcome {
  name = row.name("defect")
  finding = Finding {
    survey: row.name("survey"),
    date: row.date("date", @today),
    description: row.text("description"),
    priority: Priority.from_name(row.name("priority"))
      else fail row.error("priority must be urgent, soon or routine"),
    is_safety: match row.name("safety") {
      "yes" => true
      "no" => false
      else => fail row.error("safety must be yes or no")
    },
    cost: row.amount("cost"),
    scaffolds: row.names("scaffolds"),
    purposes: row.names("purposes"),
  }

  @expect_first(row, :finding(finding.survey, name))
  _ = @surveyed.add(name)
  if @newest_finding is not some(newest) or finding.date > newest.date { @newest_finding = finding }
  book.add_finding(name, finding, @may_replace)
}

fn Intake.add_entry(edit self, edit book: Book, row: Row, entry: Entry) -> Outcome {
  @expect_first(row, entry.key())

  // A twin is looked for before the book's own checks, since it may be the cause of an overdraft.
  @twins.expect_none_of(entry)
  match entry {
    :receipt(fund, receipt) => {
      _ = @credited.add(fund)
      book.add_receipt(fund, row.optional_name("purpose"), receipt, @may_replace)
    }
    :commitment(fund, commitment) => book.add_commitment(fund, commitment, @may_replace)
    :payment(fund, payment) => {
      if payment.is_closing() { _ = @repaired.add(payment.defect) }
      book.add_payment(fund, payment, @may_replace)
    }
  }
}

fn entry_in(kind: Kind, row: Row, today: Date) -> Entry {
  proved require kind is :money | :contracts | :work

  fund = row.name("fund")
  match kind {
    :money => :receipt(fund, receipt_in(row, today))
    :contracts => :commitment(fund, commitment_in(row, today))
    :work => :payment(fund, payment_in(row, today))
    :scaffolds | :survey => never
  }
}

fn receipt_in(row: Row, today: Date) -> Receipt {
  Receipt {
    reference: row.name("reference"),
    date: row.date("date", today),
    amount: row.amount("amount"),
  }
}

fn commitment_in(row: Row, today: Date) -> Commitment {
  Commitment {
    contract: row.name("contract"),
    date: row.date("date", today),
    defect: row.name("defect"),
    scaffold: row.optional_name("scaffold"),
    amount: row.amount("amount"),
  }
}

fn payment_in(row: Row, today: Date) -> Payment {
  Payment {
    reference: row.name("reference"),
    date: row.date("date", today),
    defect: row.name("defect"),
    scaffold: row.optional_name("scaffold"),
    amount: row.amount("amount"),
    contract: if row.has_column("contract") { row.optional_name("contract") } else { none },
  }
}

// Points out what the user may not expect.
fn Intake.remarks(self, book: Book, closed_before: Set<Text>) -> Text {
  open = book.defects.keys().filter(name => book.is_open(name))
  closed = book.defects.keys().filter(name => not book.is_open(name))
  left_out = open.filter(name => @is_left_out(book.defects[name]))
  purposes = Set.of((open + closed).flat_map(name => book.defects[name].latest().purposes))
  unmatched_gifts = @credited.filter_map(fund => {
    purpose = try book.funds[fund].purpose
    if purposes.has(purpose) { none } else { "{fund} ({purpose})" }
  })

  still_closed = closed.filter(name => closed_before.has(name))
  remark("Closed", closed.filter(name => not closed_before.has(name)))
    + remark("Open again", open.filter(name => closed_before.has(name)))
    + remark("Not in this survey, and still open", left_out)
    + remark("In this survey, but closed since", still_closed.filter(name => @surveyed.has(name)))
    + remark("Paid for, but still open", open.filter(name => @repaired.has(name)))
    + remark("Given for a purpose that no defect has", unmatched_gifts)
}

// Says whether the newest survey in this run missed a defect that was known by then.
fn Intake.is_left_out(self, defect: Defect) -> Bool {
  newest = @newest_finding else return false
  defect.finding_in(newest.survey) is none and defect.as_of(newest.date) is not none
}

pub fn remark(heading: Str, names: [Text]) -> Text {
  if names.is_empty() { "" } else { "{heading}: {names.join(", ")}\n" }
}
