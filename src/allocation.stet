// Decides which funds pay which bills. This is a maximum flow, found one bill at a time.

// `gifts` are the restricted funds that may pay it. Any unrestricted fund may, too.
pub data Bill { amount: Int, gifts: [Size] }

pub data Share { bill: Size, amount: Int }

pub type Allocation {
  pub readonly shares: List<List<Share>>,  // For each fund. A bill may have several, or one of 0.
  pub readonly unpaid: List<Int> = [],     // For each bill.
  pub readonly spare: List<Int>,
  // A gift is spent out once it has nothing spare, and no other gift can take over a bill from it.
  pub readonly is_spent_out: List<Bool>,
  is_linked: List<Bool>,  // Marks the gifts that the current search has reached.
}

// Pays as much of each bill as it can without taking anything from the bills before it. Gifts are
// used first, since unrestricted money can do more in a later year.
pub fn allocate(bills: [Bill], balances: [Int], unrestricted: [Size]) -> Allocation {
  claim result.shares.size == balances.size and result.unpaid.size == bills.size
  claim are_permitted(result.shares, bills, unrestricted)

  var allocation = Allocation {
    shares: List.filled(balances.size, []),
    spare: copy balances,
    is_spent_out: List.filled(balances.size, false),
    is_linked: List.filled(balances.size, false),
  }

  for at, bill in bills {
    invariant are_permitted(allocation.shares, bills, unrestricted)

    var due = bill.amount
    while due > 0 and allocation.find_chain(bills, at) is some(chain) {
      invariant are_permitted(allocation.shares, bills, unrestricted)

      due -= allocation.pay_by_chain(chain, due)
    }

    for fund in unrestricted {
      invariant are_permitted(allocation.shares, bills, unrestricted)

      due -= allocation.pay_from_spare(fund, at, due)
    }

    allocation.unpaid.push(due)
  }

  allocation
}

// A fund has shares only in the bills that it may pay.
pub spec fn are_permitted(shares: [List<Share>], bills: [Bill], unrestricted: [Size]) -> Bool {
  every fund in 0..shares.size {
    every share in shares[fund] {
      share.bill < bills.size and (unrestricted.has(fund) or bills[share.bill].gifts.has(fund))
    }
  }
}

// A link's gift pays the new bill or, if it `relieves` an earlier link, takes over one of that
// gift's shares, which frees as much there.
type Link { gift: Size, bill: Size, relieves: Relief? }
type Relief { link: Size, share: Size }

spec fn Link.is_permitted(self, bills: [Bill]) -> Bool {
  @bill < bills.size and bills[@bill].gifts.has(@gift)
}

// Searches breadth first, and stops when the last link is a gift with money to spare.
fn Allocation.find_chain(edit self, bills: [Bill], bill: Size) -> List<Link>? {
  claim @shares == old @shares and @spare == old @spare and @unpaid == old @unpaid
  claim if result is some(links) {
    every link in links { link.is_permitted(bills) }
  }

  if bills[bill].gifts.all(gift => @is_spent_out[gift]) { return none }
  for edit is_linked in @is_linked { is_linked = false }
  var links = List<Link>(), next = 0
  if @add_links(edit links, bills, bill, none) { return links }
  while next < links.size {
    gift = links[next].gift
    for at in 0..@shares[gift].size {
      share = @shares[gift][at]
      relief = Relief { link: next, share: at }
      if share.amount > 0 and @add_links(edit links, bills, share.bill, relief) { return links }
    }

    next += 1
  }

  for link in links { @is_spent_out[link.gift] = true }
  none
}

// Returns true as soon as it adds a gift with money to spare.
fn Allocation.add_links(
  edit self,
  edit links: List<Link>,
  bills: [Bill],
  bill: Size,
  relieves: Relief?,
) -> Bool {
  for gift in bills[bill].gifts {
    if @is_spent_out[gift] or @is_linked[gift] { continue }
    @is_linked[gift] = true
    links.push(Link { gift, bill, relieves })
    if @spare[gift] > 0 { return true }
  }

  false
}

// Returns the most that can be passed along the chain that ends in the last link.
fn Allocation.capacity(self, links: [Link]) -> Int {
  var link = links[links.size - 1], amount = @spare[link.gift]
  while link.relieves is some(relief) {
    link = links[relief.link]
    amount = min(amount, @shares[link.gift][relief.share].amount)
  }

  amount
}

// Works back from the last link, so that each gift is relieved before it pays.
fn Allocation.pay_by_chain(edit self, links: [Link], due: Int) -> Int {
  claim @shares.size == (old @shares).size and @unpaid == old @unpaid
  claim every fund in 0..@shares.size {
    every share in @shares[fund] {
      (any it in (old @shares)[fund] { it.bill == share.bill })
        or any link in links { link.gift == fund and link.bill == share.bill }
    }
  }

  amount = min(due, @capacity(links))
  var link = links[links.size - 1]
  while link.relieves is some(relief) {
    relieved = links[relief.link]
    _ = @pay_from_spare(link.gift, link.bill, amount)
    @shares[relieved.gift][relief.share].amount -= amount
    @spare[relieved.gift] += amount
    link = relieved
  }

  @pay_from_spare(link.gift, link.bill, amount)
}

fn Allocation.pay_from_spare(edit self, fund: Size, bill: Size, due: Int) -> Int {
  amount = min(due, @spare[fund])
  if amount > 0 {
    @spare[fund] -= amount
    @shares[fund].push(Share { bill, amount })
  }

  amount
}
