// Amounts of money, which are kept in whole pence.

// A billion pounds is far above any repair, and low enough that totals can't overflow.
pub const max_pence = 100_000_000_000

pub type Pence = Int where 0 <= it <= max_pence

type Pounds = Decimal(2)

// Reads an amount as a spreadsheet writes it, such as 1200, 1200.5 or £1,200.50.
pub fn parse(text: Str) -> Pence? {
  digits = text.trim_prefix("£")
  if not digits.bytes.all(byte => byte is '0'..='9' | ',' | '.') { return none }

  (whole, fraction) = digits.cut('.')
  if not is_grouped_in_thousands(whole) { return none }

  // Where a point marks thousands, 1.200 means 1200, so it mustn't be read as 1.20.
  if fraction is some(places) and places.size > 2 { return none }

  pounds = try Pounds.read(whole.replace(",", "") + digits[whole.size..])
  Pence.of(pounds.units)
}

fn is_grouped_in_thousands(whole: Str) -> Bool {
  groups = whole.split(',').list()
  groups.size == 1 or (1 <= groups[0].size <= 3 and groups[1..].all(group => group.size == 3))
}

// Leaves out the pence if there are none.
pub fn pounds(pence: Int) -> Text {
  "£{Pounds.units(pence).text().with_commas().trim_suffix(".00")}"
}

test "amounts are read as a spreadsheet writes them" {
  expect parse("1200") == 120_000
  expect parse("1200.5") == 120_050
  expect parse("£1,200.50") == 120_050
  expect parse("0") == 0
  expect parse("1,000,000,000") == max_pence
}

test "an amount that's negative, ambiguous or too large is refused" {
  text = each("", "£", "-5", "12,50", ",500", "1.200", "1.2,", "1e3", "ten", "1000000000.01")
  expect parse(text) is none
}

expect pounds(120_000) == "£1,200"
expect pounds(120_050) == "£1,200.50"

test "a printed amount reads back" (pence: Pence) { expect parse(pounds(pence)) == pence }
