import ./samples { day, found }
import ./sheet { SheetError }

// One good row of each kind, as headings and cells. Each refers to those before it.
fn sample(kind: Kind) -> List<(Text, Text)> {
  (headings, cells) = match kind {
    :scaffolds => ("scaffold,description,cost", "tower,Tower,400")
    :survey => (
      "survey,date,defect,description,priority,safety,cost,scaffolds,purposes",
      "qi,2026-05-01,vane,Bent,urgent,yes,50,tower,",
    )
    :money => ("reference,date,fund,amount,purpose", "budget,2026-01-01,general,900,")
    :contracts =>
      ("contract,date,defect,scaffold,fund,amount", "c1,2026-06-01,vane,tower,general,400")
    :work => ("reference,date,defect,scaffold,fund,amount", "a,2026-07-01,vane,tower,general,400")
  }

  values = cells.split(',').list()
  var columns = List<(Text, Text)>()
  for at, heading in headings.split(',').list() { columns.push((heading, values[at])) }
  columns
}

fn sheet_of(kind: Kind, columns: List<(Text, Text)>) -> Sheet {
  (headings, cells) = (columns.map(column => column.0), columns.map(column => column.1))
  Sheet.parse(kind.name, headings.join(",") + "\n" + cells.join(","))
}

// The book that the samples make, with these columns in place of that kind's.
fn book_with(kind: Kind, columns: List<(Text, Text)>) -> Book {
  sheets = Kind.all.filter(it => Int(it) <= Int(kind)).map(it => {
    sheet_of(it, if it == kind { columns } else { sample(it) })
  })

  var book = Book.new()
  _ = add_sheets(edit book, sheets, day("2027-01-01"), false)
  book
}

// Each choice of one or two headings that only other kinds have, with this in their cells.
fn strays_for(kind: Kind, cell: Str) -> List<List<(Text, Text)>> {
  headings = Set.of(Kind.all.flat_map(it => sample(it).map(column => column.0)))
    .keys()
    .filter(heading => not sample(kind).any(column => column.0 == heading))
  headings.flat_map(first => {
    headings.map(second => Set.of([first, second]).keys().map(heading => (heading, "{cell}")))
  })
}

test "other kinds' columns are ignored, unless they make money or contracts look like work" {
  kind = each(Kind.all)
  for strays in strays_for(kind, each("", "x")) {
    if kind == :money and strays.any(it => it.0 == "defect" or it.0 == "scaffold") {
      expect book_with(kind, sample(kind) + strays) fails SheetError { .. }
    } else if kind == :contracts and strays.any(it => it.0 == "reference") {
      expect kind_of(sheet_of(kind, sample(kind) + strays)) == :work
    } else if kind == :work and strays.any(it => it.0 == "contract" and it.1 == "x") {
      expect book_with(kind, sample(kind) + strays) fails SheetError {
        reason: "contract x doesn't cover tower from general",
        ..,
      }
    } else {
      expect book_with(kind, sample(kind) + strays) == book_with(kind, sample(kind))
    }
  }
}

test "a sheet with a misspelled heading is refused, whatever other columns it has" {
  kind = each(Kind.all)
  var columns = sample(kind)
  at = each(0..columns.size)
  columns[at].0 = "misspelled"
  for strays in strays_for(kind, each("", "x")) {
    // Contracts and work differ only in their first heading, so a stray can make one the other.
    if at == 0 and kind == :work and strays.any(it => it.0 == "contract") {
      expect kind_of(sheet_of(kind, columns + strays)) == :contracts
    } else if at == 0 and kind == :contracts and strays.any(it => it.0 == "reference") {
      expect kind_of(sheet_of(kind, columns + strays)) == :work
    } else {
      expect book_with(kind, columns + strays) fails SheetError { .. }
    }
  }
}

test "a row that's listed twice is refused, and named by the cells that it's known by" {
  (kind, scaffold, key) = each(
    (Kind.scaffolds, "tower", "tower"),
    (Kind.survey, "tower", "qi, vane"),
    (Kind.money, "tower", "general, budget"),
    (Kind.contracts, "tower", "general, c1, scaffold tower"),
    (Kind.contracts, "", "general, c1, defect vane"),
    (Kind.work, "tower", "general, a, scaffold tower"),
    (Kind.work, "", "general, a, defect vane"),
  )
  var columns = sample(kind)
  for edit column in columns {
    if column.0 == "scaffold" { column.1 = scaffold }
  }

  var book = book_with(kind, columns)
  twice = [sheet_of(kind, columns), sheet_of(kind, columns)]
  outcome = add_sheets(edit book, twice, day("2027-01-01"), false) catch e { e.reason }
  expect outcome == "{key} is listed twice"
}

type Ledger = money | contracts | work
type Amount = Int where 0 <= it <= 2
type Place = Int where 0 <= it <= 2

// Each cell has few values, so that rows often match, correct or withdraw each other.
data Line {
  ledger: Ledger,
  reference: Bool,
  date: Bool,
  amount: Amount,
  fund: Bool,
  defect: Bool,
  scaffold: Place,
}

// The cells that say what the row is: its reference, date and amount. There's just one contract.
fn Line.marks(self) -> (Text, Text, Int) {
  reference = if @reference and @ledger != :contracts { "r2" } else { "r1" }
  (reference, if @date { "2026-06-02" } else { "2026-06-01" }, @amount)
}

// The cells that say where it goes: its fund, defect and scaffold.
fn Line.places(self) -> (Text, Text, Text) {
  fund = if @fund { "north" } else { "south" }
  if @ledger == :money { return (fund, "", "") }
  (fund, if @defect { "gutter" } else { "vane" }, ["", "tower", "hoist"][@scaffold])
}

fn Line.known_by(self) -> (Ledger, Text, Text, Text) {
  (fund, defect, scaffold) = @places()
  (@ledger, @marks().0, fund, if scaffold == "" { defect } else { scaffold })
}

// Each line is a sheet of its own.
fn Line.sheet(self) -> Sheet {
  ((reference, date, amount), (fund, defect, scaffold)) = (@marks(), @places())
  Sheet.parse("sheet", match @ledger {
    :money => "reference,date,fund,amount,purpose\n{reference},{date},{fund},{amount},"
    :contracts | :work => (if @ledger == :work { "reference" } else { "contract" })
      + ",date,defect,scaffold,fund,amount\n{reference},{date},{defect},{scaffold},{fund},{amount}"
  })
}

// There's money to spare, and both defects are found again after any repair, so they stay open.
fn roomy_book() -> Book {
  var book = Book.new()
  for name in ["tower", "hoist"] {
    _ = book.add_scaffold(name, Scaffold { description: name, cost: 1 }, false)
  }

  for name in ["gutter", "vane"] {
    for date in ["2026-05-01", "2026-12-01"] { _ = book.add_finding(name, found(date), false) }
  }

  budget = Receipt { reference: "budget", date: day("2026-01-01"), amount: 100_000 }
  for fund in ["north", "south"] { _ = book.add_receipt(fund, none, budget, false) }
  book
}

// Returns the reason if the run is refused, and then leaves the book as it was.
fn refusal_of(edit book: Book, lines: [Line], may_replace: Bool) -> Text? {
  var changed = copy book
  _ = add_sheets(
    edit changed,
    lines.map(it => it.sheet()),
    day("2027-01-01"),
    may_replace,
  ) catch e {
    return e.reason
  }

  book = changed
  none
}

// All that's been received, promised and spent.
fn totals_of(book: Book) -> List<Int> {
  funds = book.funds.values()
  [
    funds.sum(it => it.received()),
    funds.sum(it => it.commitments.sum(row => row.amount)),
    funds.sum(it => it.spent()),
  ]
}

// Enters the runs in the book and in a plain list, which have to agree on each refusal.
fn replayed(runs: [(List<Line>, Bool)]) -> (Book, List<Line>) {
  var book = roomy_book(), recorded = List<Line>()
  for (drawn, may_replace) in runs.first_items(12) {
    // No row is listed twice, and none withdraws a row that isn't there.
    listed = Map.of(drawn.first_items(4), it => (it.known_by(), it))
    lines = listed.values()
      .filter(it => it.amount > 0 or recorded.any(row => row.known_by() == it.known_by()))
      .sorted_by(it => Int(it.ledger))
    unlisted = recorded.filter(row => not lines.any(it => it.known_by() == row.known_by()))

    // For each line that's refused, what the reason may say.
    reasons = lines.filter_map(line => {
      before = recorded.first_where(it => it.known_by() == line.known_by())
      is_new = line.amount > 0 and (before is not some(it) or it.amount == 0)
      twins = unlisted.filter(it => it.ledger == line.ledger and it.marks() == line.marks())
      if is_new and not twins.is_empty() { return twins.map(it => place_of(it)) }
      differs = before is some(it) and (it.marks(), it.places()) != (line.marks(), line.places())
      if differs and not may_replace { some(List.filled(1, "this differs")) } else { none }
    })

    match refusal_of(edit book, lines, may_replace) {
      some(reason) => expect reasons.first() is some(texts) and texts.any(it => reason.contains(it))
      none => {
        expect reasons.is_empty()
        recorded = unlisted + lines
      }
    }
  }

  (book, recorded)
}

fn place_of(line: Line) -> Text {
  (fund, defect, scaffold) = line.places()
  if defect == "" { return "in {fund};" }
  if scaffold == "" {
    "in {fund}, for {defect};"
  } else {
    "in {fund}, for {scaffold} to reach {defect};"
  }
}

test "a new or restored row is refused just when the run doesn't list one that it matches" (
  runs: List<(List<Line>, Bool)>,
) {
  _ = replayed(runs)
}

test "changing only a row's fund, defect or scaffold never counts its money twice" (
  runs: List<(List<Line>, Bool)>,
  may_replace: Bool,
) {
  (book, recorded) = replayed(runs)
  for line in recorded {
    for moved in [
      Line { ..line, fund: not line.fund },
      Line { ..line, defect: not line.defect },
      Line { ..line, scaffold: (line.scaffold + 1) % 3 },
    ] {
      // A line that lands on another row is a correction of that row, and can't be told from one.
      if recorded.any(it => it != line and it.amount > 0 and it.known_by() == moved.known_by()) {
        continue
      }

      var changed = copy book
      _ = refusal_of(edit changed, [moved], may_replace)
      expect totals_of(changed) == totals_of(book)
    }
  }
}
