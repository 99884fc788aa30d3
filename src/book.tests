import ./samples { found }

// Has a tower, and a gutter that was found in 2021.
fn sample_book() -> Book {
  var book = Book.new()
  _ = book.add_scaffold("tower", Scaffold { description: "Tower", cost: 500 }, false)
  _ = book.add_finding("gutter", found("2021-05-01"), false)
  book
}

test "a defect that a new survey leaves out stays open" {
  var book = sample_book()
  expect book.add_finding("window", found("2026-05-01"), false) == :added
  expect book.is_open("gutter") and book.is_open("window")
}

test "a finding counts once, and changes only on request" {
  var book = sample_book()
  expect book.add_finding("gutter", found("2021-05-01"), false) == :unchanged
  expect book.add_finding("gutter", found("2021-05-01", 7), false) fails :differs
  expect book == sample_book()

  expect book.add_finding("gutter", found("2021-05-01", 7), true) == :replaced
  expect book.defects["gutter"].findings == [found("2021-05-01", 7)]
}

test "a scaffold's price changes only on request" {
  var book = sample_book()
  dearer = Scaffold { description: "Tower", cost: 600 }
  expect book.add_scaffold("tower", dearer, false) fails :differs
  expect book.add_scaffold("tower", dearer, true) == :replaced
  expect book.scaffolds["tower"].cost == 600
}

test "a finding can only name scaffolds that have a price" {
  var book = sample_book()
  finding = Finding { ..found("2026-05-01"), scaffolds: ["tower", "spire"] }
  expect book.add_finding("vane", finding, false) fails :unknown_scaffold("spire")
}
