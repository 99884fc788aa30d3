// Reads the CSV files that a committee saves from its spreadsheets.
import csv
import time { Date }
import unicode
import ./money { Pence }

pub data SheetError { file: Text, line: Int, reason: Text }

pub fn SheetError.message(self) -> Text { "{@file}, line {@line}: {@reason}" }

pub type Sheet { pub readonly file: Text, columns: List<Text>, rows: List<(Int, List<Text>)> }

pub fn Sheet.parse(file: Str, text: Str) -> Sheet {
  {
    var reader = csv.named_reader(text, ','), rows = List<(Int, List<Text>)>()
    reader.rename_columns(column => unicode.name_key(column))
    while reader.next() {
      // A spreadsheet writes an empty row as a line of commas.
      if reader.row.any(cell => not cell.is_blank()) { rows.push((reader.line, reader.row)) }
    }

    Sheet { file, columns: reader.names, rows }
  } catch e {
    fail SheetError { file, line: e.line, reason: "{e.kind.message()}" }
  }
}

pub fn Sheet.has_column(self, column: Str) -> Bool { @columns.any(it => it == column) }

pub fn Sheet.header_error(self, reason: Str) -> SheetError {
  SheetError { file: @file, line: 1, reason }
}

pub fn Sheet.each_row<E>(self, visit: fn(Row) fails E) {
  for (line, cells) in @rows { visit(Row { sheet: self, line, cells }) }
}

pub type Row { sheet: read Sheet, line: Int, cells: [Text] }

pub fn Row.has_column(self, column: Str) -> Bool { @sheet.has_column(column) }

pub fn Row.error(self, reason: Str) -> SheetError {
  SheetError { file: @sheet.file, line: @line, reason }
}

// A column has to be there even if its cells may be blank, since a misspelled heading would
// otherwise lift a gift's restriction or drop a scaffold.
fn Row.cell(self, column: Str) -> Str {
  at = @sheet.columns.find_where(it => it == column)
    else fail @sheet.header_error("there's no column called {column}")
  unicode.trim(@cells[at])
}

// Returns the cell on one line, with single spaces.
pub fn Row.text(self, column: Str) -> Text {
  text = one_line(@cell(column))
  if text.is_empty() { fail @error("{column} is blank") }
  text
}

pub fn Row.name(self, column: Str) -> Text {
  @optional_name(column) else fail @error("{column} is blank")
}

pub fn Row.optional_name(self, column: Str) -> Text? {
  names = @names(column)
  if names.size > 1 { fail @error("{column} must be one name, with no semicolon") }
  names.first()
}

// Reads names that have semicolons between them.
pub fn Row.names(self, column: Str) -> List<Text> {
  Set.of(@cell(column).split(';').map(part => to_name(part)).filter(name => name != "")).keys()
}

pub fn Row.amount(self, column: Str) -> Pence {
  money.parse(@cell(column))
    else fail @error("{column} must be pounds from 0 to a billion, such as 1200 or £1,200.50")
}

// A mistyped year in the future would outrank every real survey, so it's refused.
pub fn Row.date(self, column: Str, today: Date) -> Date {
  date = Date.parse(@cell(column)) else fail @error("{column} must be written as 2026-05-31")
  if is_in_future(date, today) { fail @error("{date} is in the future") }
  date
}

// `today` is in UTC, and it's already tomorrow in some places.
pub fn is_in_future(date: Date, today: Date) -> Bool { time.days_between(today, date) > 1 }

// Names are the same whatever their case or spacing.
pub fn to_name(text: Str) -> Text { unicode.name_key(one_line(text)) }

pub fn one_line(text: Str) -> Text { unicode.words(text).join(" ") }
