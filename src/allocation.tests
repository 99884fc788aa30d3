test "a gift is used before unrestricted money" {
  allocation = allocate([Bill { amount: 70, gifts: [1] }], [100, 50], [0])
  expect allocation.shares == [[Share { bill: 0, amount: 20 }], [Share { bill: 0, amount: 50 }]]
}

test "a bill moves to another gift, to make room for one that has no choice" {
  bills = [Bill { amount: 10, gifts: [0, 1] }, Bill { amount: 10, gifts: [0] }]
  expect allocate(bills, [10, 10], []).unpaid == [0, 0]
}

test "a bill for gifts only gets no unrestricted money, and later bills still do" {
  bills = [Bill { amount: 70, gifts: [1], is_for_gifts_only: true }, Bill { amount: 9, gifts: [] }]
  expect allocate(bills, [100, 50], [0]).unpaid == [20, 0]
}

type Small = Int where 0 <= it <= 12
type GiftMask = Int where 0 <= it < 16

// Funds 0 to 3 are gifts, and fund 4 is unrestricted. By the max-flow min-cut theorem, the most
// that can be paid is the least, over each set of gifts, of those gifts' money and all the bills
// that some other gift could pay.
fn most_payable(drawn: [(Small, GiftMask)], balances: [Int], unrestricted: Int) -> Int {
  var most = drawn.sum(bill => bill.0)
  for cut in 0..16 {
    var bound = unrestricted + drawn.sum(bill => if (bill.1 & ~cut) != 0 { bill.0 } else { 0 })
    for gift in 0..4 {
      if (cut & (1 << gift)) != 0 { bound += balances[gift] }
    }

    most = min(most, bound)
  }

  most
}

test "each bill gets all that those before it leave, from funds that may pay it" (
  drawn: List<(Small, GiftMask)>,
  money: [Small; 5],
) {
  all_gifts: List<Size> = [0, 1, 2, 3]
  gifts = drawn.map(bill => all_gifts.filter(gift => (bill.1 & (1 << gift)) != 0))
  balances = money.map(it => Int(it))
  var bills = List<Bill>()
  for at, bill in drawn { bills.push(Bill { amount: bill.0, gifts: gifts[at] }) }
  allocation = allocate(bills, balances, [4])

  var paid = List.filled(bills.size, 0)
  for fund, shares in allocation.shares {
    expect shares.sum(share => share.amount) <= balances[fund]
    for share in shares {
      expect share.amount >= 0 and (fund == 4 or gifts[share.bill].has(fund))
      paid[share.bill] += share.amount
    }
  }

  for at, bill in bills {
    expect paid[at] + allocation.unpaid[at] == bill.amount
    expect paid[..=at].sum() == most_payable(drawn[..=at], balances, balances[4])
  }

  from_gifts = paid.sum() - allocation.shares[4].sum(share => share.amount)
  expect from_gifts == most_payable(drawn, balances, 0)
}

test "a reserve is kept from the other bills, and the favored ones have all that they had" (
  drawn: List<(Small, GiftMask)>,
  money: [(Small, Small); 4],
  favored_count: Small,
) {
  all_gifts: List<Size> = [0, 1, 2, 3]
  gifts = drawn.map(bill => all_gifts.filter(gift => (bill.1 & (1 << gift)) != 0))
  bills = List.filled_by(drawn.size, at => Bill { amount: drawn[at].0, gifts: gifts[at] })
  (balances, reserved) = (money.map(it => it.0 + it.1), money.map(it => Int(it.1)))
  favored = List.filled_by(bills.size, at => at < favored_count)
  allocation = allocate_with_reserve(bills, balances, [], reserved, favored)

  expect allocation.unpaid.first_items(favored_count)
    == allocate(bills, balances, []).unpaid.first_items(favored_count)
  for fund, shares in allocation.shares {
    expect shares.sum(it => it.amount) + allocation.spare[fund] == balances[fund]
    expect shares.sum(it => if favored[it.bill] { 0 } else { it.amount }) <= money[fund].0
  }
}
