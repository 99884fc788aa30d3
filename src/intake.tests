import ./samples { day }
import ./sheet { SheetError }

// One good row of each kind, as headings and cells. Each refers to those before it.
fn sample(kind: Kind) -> List<(Text, Text)> {
  (headings, cells) = match kind {
    :scaffolds => ("scaffold,description,cost", "tower,Tower,400")
    :survey => (
      "survey,date,defect,description,priority,safety,cost,scaffolds,purposes",
      "qi,2026-05-01,vane,Bent,urgent,yes,50,tower,",
    )
    :money => ("reference,date,fund,amount,purpose", "budget,2026-01-01,general,900,")
    :contracts =>
      ("contract,date,defect,scaffold,fund,amount", "c1,2026-06-01,vane,tower,general,400")
    :work => ("reference,date,defect,scaffold,fund,amount", "a,2026-07-01,vane,tower,general,400")
  }

  values = cells.split(',').list()
  var columns = List<(Text, Text)>()
  for at, heading in headings.split(',').list() { columns.push((heading, values[at])) }
  columns
}

fn sheet_of(kind: Kind, columns: List<(Text, Text)>) -> Sheet {
  (headings, cells) = (columns.map(column => column.0), columns.map(column => column.1))
  Sheet.parse(kind.name, headings.join(",") + "\n" + cells.join(","))
}

// The book that the samples make, with these columns in place of that kind's.
fn book_with(kind: Kind, columns: List<(Text, Text)>) -> Book {
  sheets = Kind.all.filter(it => Int(it) <= Int(kind)).map(it => {
    sheet_of(it, if it == kind { columns } else { sample(it) })
  })

  var book = Book.new()
  _ = add_sheets(edit book, sheets, day("2027-01-01"), false)
  book
}

// Each choice of one or two headings that only other kinds have, with this in their cells.
fn strays_for(kind: Kind, cell: Str) -> List<List<(Text, Text)>> {
  headings = Set.of(Kind.all.flat_map(it => sample(it).map(column => column.0)))
    .keys()
    .filter(heading => not sample(kind).any(column => column.0 == heading))
  headings.flat_map(first => {
    headings.map(second => Set.of([first, second]).keys().map(heading => (heading, "{cell}")))
  })
}

test "other kinds' columns are ignored, unless they make money or contracts look like work" {
  kind = each(Kind.all)
  for strays in strays_for(kind, each("", "x")) {
    if kind == :money and strays.any(it => it.0 == "defect" or it.0 == "scaffold") {
      expect book_with(kind, sample(kind) + strays) fails SheetError { .. }
    } else if kind == :contracts and strays.any(it => it.0 == "reference") {
      expect kind_of(sheet_of(kind, sample(kind) + strays)) == :work
    } else if kind == :work and strays.any(it => it.0 == "contract" and it.1 == "x") {
      expect book_with(kind, sample(kind) + strays) fails SheetError {
        reason: "contract x doesn't cover tower from general",
        ..,
      }
    } else {
      expect book_with(kind, sample(kind) + strays) == book_with(kind, sample(kind))
    }
  }
}

test "a sheet with a misspelled heading is refused, whatever other columns it has" {
  kind = each(Kind.all)
  var columns = sample(kind)
  at = each(0..columns.size)
  columns[at].0 = "misspelled"
  for strays in strays_for(kind, each("", "x")) {
    // Contracts and work differ only in their first heading, so a stray can make one the other.
    if at == 0 and kind == :work and strays.any(it => it.0 == "contract") {
      expect kind_of(sheet_of(kind, columns + strays)) == :contracts
    } else if at == 0 and kind == :contracts and strays.any(it => it.0 == "reference") {
      expect kind_of(sheet_of(kind, columns + strays)) == :work
    } else {
      expect book_with(kind, columns + strays) fails SheetError { .. }
    }
  }
}
