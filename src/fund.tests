import ./samples { day }

fn gift(reference: Str, amount: Pence) -> Receipt {
  Receipt { reference, date: day("2026-01-01"), amount }
}

fn repair(defect: Str, amount: Pence) -> Payment {
  Payment { reference: "inv-1", date: day("2026-06-01"), defect, scaffold: none, amount }
}

fn fund_of(amount: Pence) -> Fund {
  var fund = Fund.new(none)
  fund.receive(gift("a", amount))
  fund
}

test "a fund can spend its last penny, and no more" {
  var fund = fund_of(100)
  fund.receive(gift("b", 50))
  fund.pay(repair("gutter", 150))
  expect fund.balance() == 0
  expect fund.pay(repair("window", 1)) fails :overdrawn(1)
}

test "a receipt can't be corrected to less than has been spent" {
  var fund = fund_of(100)
  fund.pay(repair("gutter", 60))
  expect fund.receive(gift("a", 59)) fails :overdrawn(1)
  fund.receive(gift("a", 70))
  expect fund.balance() == 10
}

test "a payment is corrected or withdrawn, and never doubled" {
  var fund = fund_of(100)
  fund.pay(repair("gutter", 60))
  fund.pay(repair("gutter", 70))
  expect fund.balance() == 30
  fund.pay(repair("gutter", 0))
  expect fund.payments == [repair("gutter", 0)] and fund.balance() == 100
}

test "one invoice pays for a scaffold once, whichever job it's put against" {
  var fund = fund_of(100)
  fund.pay(Payment { ..repair("gutter", 40), scaffold: "tower" })
  fund.pay(Payment { ..repair("window", 40), scaffold: "tower" })
  expect fund.spent() == 40
}
