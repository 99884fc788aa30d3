import ./samples { day }

// Returns what `read_row` makes of each row, or else the message for the first mistake.
fn cells(text: Str, read_row: fn(Row) -> Text fails SheetError) -> List<Text> {
  {
    var values = List<Text>()
    Sheet.parse("a.csv", text).each_row(row => values.push(read_row(row)))
    values
  } catch e {
    [e.message()]
  }
}

test "a spreadsheet's headings, empty rows and line breaks are tidied" {
  text = "\u{feff}Photo, Description \r\n1,\"Loose\r\n slate \"\r\n,\r\n2,Rot\r\n"
  expect cells(text, row => row.text("description")) == ["Loose slate", "Rot"]
}

test "names ignore case, spacing and repeats" {
  expect cells("a\n Glass ;north  Aisle;;glass", row => row.names("a").join("/"))
    == ["glass/north aisle"]
}

test "a mistake is reported with its file and line" {
  expect cells("a,b\n1,2\n,3", row => row.name("a")) == ["a.csv, line 3: a is blank"]
  expect cells("a\nx;y", row => row.name("a"))
    == ["a.csv, line 2: a must be one name, with no semicolon"]
  expect cells("a\n1", row => row.optional_name("purpose") else "")
    == ["a.csv, line 1: there's no column called purpose"]
  expect cells("a\n\"1", row => row.name("a")) == ["a.csv, line 2: a quote isn't closed"]
  expect cells("a\n-1", row => "{row.amount("a")}")
    == ["a.csv, line 2: a must be pounds from 0 to a billion, such as 1200 or £1,200.50"]
}

test "a date can't be ambiguous or in the future" {
  today = day("2027-01-09")
  expect cells("a\n2027-01-10", row => "{row.date("a", today)}") == ["2027-01-10"]
  expect cells("a\n2027-01-11", row => "{row.date("a", today)}")
    == ["a.csv, line 2: 2027-01-11 is in the future"]
  expect cells("a\n01/02/2026", row => "{row.date("a", today)}")
    == ["a.csv, line 2: a must be written as 2026-05-31"]
}
