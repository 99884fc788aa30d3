// Decides which funds pay which bills. This is a maximum flow, found one bill at a time.
part proofs/allocation

// `gifts` are the restricted funds that may pay it. Any unrestricted fund may too, unless it's for
// gifts only.
pub data Bill { amount: Int, gifts: [Size], is_for_gifts_only: Bool = false }

pub data Share { bill: Size, amount: Int }

pub type Allocation {
  pub readonly shares: List<List<Share>>,  // For each fund. A bill may have several, or one of 0.
  pub readonly unpaid: List<Int> = [],     // For each bill.
  pub readonly spare: List<Int>,
  // A gift is spent out once it has nothing spare, and no other gift can take over a bill from it.
  pub readonly is_spent_out: List<Bool>,
  is_linked: List<Bool>,  // Marks the gifts that the current search has reached.
}

// Pays as much of each bill as it can without taking anything from the bills before it. Gifts are
// used first, since unrestricted money can do more in a later year.
pub fn allocate(bills: [Bill], balances: [Int], unrestricted: [Size]) -> Allocation {
  claim result.shares.size == balances.size and result.unpaid.size == bills.size
  claim are_permitted(result.shares, bills, unrestricted)

  // No money is made or lost: each fund's goes to bills or is spare, and each bill is paid or
  // unpaid.
  claim if are_amounts(bills, balances) { result.accounts_for(balances) and result.settles(bills) }

  // If a bill is left short, every fund that may pay it has run out, and gave nothing to a later
  // one.
  spec are_apart = every bill in bills {
    every gift in bill.gifts { not unrestricted.has(gift) }
  }

  claim if are_apart and are_amounts(bills, balances) {
    every at, bill in bills {
      if result.unpaid[at] > 0 and not bill.is_for_gifts_only {
        (every gift in bill.gifts { result.ran_out_by(gift, at) })
          and every fund in unrestricted { result.ran_out_by(fund, at) }
      }
    }
  }

  var allocation = Allocation {
    shares: List.filled(balances.size, []),
    spare: copy balances,
    is_spent_out: List.filled(balances.size, false),
    is_linked: List.filled(balances.size, false),
  }

  for at, bill in bills {
    invariant are_permitted(allocation.shares, bills, unrestricted)
    invariant allocation.unpaid.size == at
    invariant if are_apart and are_amounts(bills, balances) {
      allocation.keeps_order(bills, unrestricted)
    }

    invariant if are_amounts(bills, balances) {
      allocation.accounts_for(balances) and allocation.settles(bills[..at])
    }

    var due = bill.amount
    while due > 0 and allocation.find_chain(bills, at) is some(chain) {
      invariant if are_apart and are_amounts(bills, balances) {
        allocation.keeps_order(bills, unrestricted)
      }

      invariant are_permitted(allocation.shares, bills, unrestricted)
      invariant if are_amounts(bills, balances) {
        allocation.accounts_for(balances) and allocation.is_paying(bills, at, due)
      }

      due -= allocation.pay_by_chain(chain, at, due)
    }

    if bill.is_for_gifts_only {
      allocation.unpaid.push(due)
      continue
    }

    for turn, fund in unrestricted {
      invariant if are_apart and are_amounts(bills, balances) {
        allocation.keeps_order(bills, unrestricted)
      }

      invariant if due > 0 and are_amounts(bills, balances) {
        (every gift in bill.gifts { allocation.is_spent_out.get(gift) == true })
          and every earlier in unrestricted[..turn] { allocation.is_empty(earlier) }
      }

      invariant are_permitted(allocation.shares, bills, unrestricted)
      invariant if are_amounts(bills, balances) {
        allocation.accounts_for(balances) and allocation.is_paying(bills, at, due)
      }

      due -= allocation.pay_from_spare(fund, at, due)
    }

    allocation.unpaid.push(due)
  }

  allocation
}

// The same, but `reserved` is a part of each gift that only the `favored` bills may use. They use
// it first. Each such part is allocated as a fund of its own, and then joined to the rest.
pub fn allocate_with_reserve(
  bills: [Bill],
  balances: [Int],
  unrestricted: [Size],
  reserved: [Int],
  favored: [Bool],
) -> Allocation {
  require reserved.size == balances.size and favored.size == bills.size
  require every fund, amount in reserved { 0 <= amount <= balances[fund] }
  require every fund in unrestricted { reserved.get(fund) == 0 }
  require every bill in bills {
    every gift in bill.gifts { gift < balances.size }
  }

  claim result.shares.size == balances.size and result.unpaid.size == bills.size
  claim are_permitted(result.shares, bills, unrestricted)
  claim if are_amounts(bills, balances) { result.accounts_for(balances) and result.settles(bills) }

  // A favored bill is only left short if every fund that may pay it has run out, reserve and all.
  spec are_apart = every bill in bills {
    every gift in bill.gifts { not unrestricted.has(gift) }
  }

  claim if are_apart and are_amounts(bills, balances) {
    every at, bill in bills {
      if favored[at] and result.unpaid[at] > 0 and not bill.is_for_gifts_only {
        (every gift in bill.gifts { result.ran_out_by(gift, at) })
          and every fund in unrestricted { result.ran_out_by(fund, at) }
      }
    }
  }

  count = balances.size
  payers = List.filled_by(bills.size, at => {
    gifts = bills[at].gifts
    if favored[at] { gifts.map(gift => Size(count + gift)) + gifts } else { copy gifts }
  })

  parts = allocate(
    List.filled_by(bills.size, at => Bill { ..bills[at], gifts: payers[at] }),
    List.filled_by(count, fund => balances[fund] - reserved[fund]) + reserved,
    unrestricted,
  )

  shares = List.filled_by(count, fund => parts.shares[fund] + parts.shares[count + fund])
  prove every bill: Size { paid_on(shares, bill) == paid_on(parts.shares, bill) } by {
    joining_keeps_payments(parts.shares[..count], parts.shares[count..], shares, bill)
    prove parts.shares == parts.shares[..count] + parts.shares[count..]
  }

  prove if are_apart {
    every fund in unrestricted { parts.shares[count + fund].is_empty() }
  }

  Allocation {
    shares,
    unpaid: parts.unpaid,
    spare: List.filled_by(count, fund => parts.spare[fund] + parts.spare[count + fund]),
    is_spent_out: List.filled_by(
      count,
      fund => parts.is_spent_out[fund] and parts.is_spent_out[count + fund],
    ),
    is_linked: List.filled(count, false),
  }
}

// A fund has shares only in the bills that it may pay.
pub spec fn are_permitted(shares: [List<Share>], bills: [Bill], unrestricted: [Size]) -> Bool {
  every fund in 0..shares.size {
    every share in shares[fund] {
      bills.get(share.bill) is some(bill)
        and (bill.gifts.has(fund) or (unrestricted.has(fund) and not bill.is_for_gifts_only))
    }
  }
}

pub spec fn are_amounts(bills: [Bill], balances: [Int]) -> Bool {
  (every bill in bills { bill.amount >= 0 }) and every balance in balances { balance >= 0 }
}

pub spec fn Allocation.accounts_for(self, balances: [Int]) -> Bool {
  @shares.size == balances.size
    and @is_solvent()
    and every fund in 0..balances.size { @money_of(fund) == balances[fund] }
}

pub spec fn Allocation.is_solvent(self) -> Bool {
  @spare.size == @shares.size and every fund in 0..@shares.size {
    @spare[fund] >= 0 and every share in @shares[fund] { share.amount >= 0 }
  }
}

pub spec fn Allocation.money_of(self, fund: Int) -> Int {
  (@shares.get(fund) else []).sum(share => share.amount) + (@spare.get(fund) else 0)
}

pub spec fn Allocation.settles(self, bills: [Bill]) -> Bool {
  @unpaid.size == bills.size and every at: Size {
    if at < bills.size {
      @unpaid[at] >= 0 and paid_on(@shares, at) + @unpaid[at] == bills[at].amount
    } else {
      paid_on(@shares, at) == 0
    }
  }
}

// The fund has nothing spare, and has no share in any bill after this one.
pub spec fn Allocation.ran_out_by(self, fund: Size, bill: Int) -> Bool {
  @is_empty(fund) and fund < @shares.size and every share in @shares[fund] { share.bill <= bill }
}

pub spec fn Allocation.is_empty(self, fund: Int) -> Bool {
  @spare.get(fund) is some(spare) and spare <= 0
}

pub spec fn paid_on(shares: [List<Share>], bill: Size) -> Int {
  shares.sum(its_shares => part_for(its_shares, bill))
}

pub spec fn part_for(shares: [Share], bill: Size) -> Int {
  shares.sum(share => if share.bill == bill { share.amount } else { 0 })
}

// A link's gift pays its `bill`. That's the new one, unless it `relieves` an earlier link. Then it
// takes over one of that gift's shares, which frees as much there.
type Link { gift: Size, bill: Size, relieves: Relief? }
type Relief { link: Size, share: Size }

// Searches breadth first, and stops when the last link is a gift with money to spare.
fn Allocation.find_chain(edit self, bills: [Bill], bill: Size) -> List<Link>? {
  claim @shares == old @shares and @spare == old @spare and @unpaid == old @unpaid
  claim if result is some(links) {
    every link in links { link.is_permitted(bills) }
  }

  claim if result is some(links) { lead_to(links, bill, @shares) }
  claim match result {
    some(links) => @is_spent_out == old @is_spent_out
      and every link in links { @is_spent_out.get(link.gift) == false }
    none => every gift in bills[bill].gifts { @is_spent_out.get(gift) == true }
  }

  claim @is_spent_out.size == (old @is_spent_out).size and every gift, was in old @is_spent_out {
    if was { @is_spent_out[gift] } else { not @is_spent_out[gift] or @is_empty(gift) }
  }

  if bills[bill].gifts.all(gift => @is_spent_out[gift]) { return none }
  for edit is_linked in @is_linked { is_linked = false }
  var links = List<Link>(), next = 0
  if @add_links(edit links, bills, bill, none) { return links }
  while next < links.size {
    invariant lead_to(links, bill, @shares)
      and every link in links { @is_linked.get(link.gift) == true }

    gift = links[next].gift
    for at in 0..@shares[gift].size {
      invariant @is_searching(links, bills[bill].gifts)

      share = @shares[gift][at]
      relief = Relief { link: next, share: at }
      if share.amount > 0 and @add_links(edit links, bills, share.bill, relief) { return links }
    }

    next += 1
  }

  for link in links { @is_spent_out[link.gift] = true }
  none
}

// Returns true as soon as it adds a gift with money to spare.
fn Allocation.add_links(
  edit self,
  edit links: List<Link>,
  bills: [Bill],
  bill: Size,
  relieves: Relief?,
) -> Bool {
  claim (old links).is_prefix_of(links) and @shares == old @shares
  claim if every link in old links { (old @is_linked).get(link.gift) == true } {
    (every link in links { @is_linked.get(link.gift) == true })
      and every at in (old links).size..links.size {
        links[at].bill == bill
          and links[at].relieves == relieves
          and every earlier in 0..at { links[earlier].gift != links[at].gift }
      }
  }

  claim every link in links[(old links).size..] {
    @is_spent_out.get(link.gift) == false and (result or @is_empty(link.gift))
  }

  claim if (old self).marks_only(old links) {
    @marks_only(links)
      and (result or every gift in bills[bill].gifts {
        @is_spent_out.get(gift) == true or any link in links { link.gift == gift }
      })
  }

  for gift in bills[bill].gifts {
    if @is_spent_out[gift] or @is_linked[gift] { continue }
    @is_linked[gift] = true
    links.push(Link { gift, bill, relieves })
    if @spare[gift] > 0 { return true }
  }

  false
}

// Returns the most that can be passed along the chain that ends in the last link.
fn Allocation.capacity(self, links: [Link]) -> Int {
  claim result <= @spare[links[links.size - 1].gift]
  claim if @is_solvent() { result >= 0 }
  claim every bill: Size, amount: Int {
    if lead_to(links, bill, @shares) and amount <= result {
      can_pass(links, links.size - 1, @shares, amount)
    }
  }

  var at = links.size - 1, most = @spare[links[at].gift]
  while links[at].relieves is some(relief) {
    invariant every bill: Size, amount: Int {
      if lead_to(links, bill, @shares) and amount <= most and can_pass(links, at, @shares, amount) {
        can_pass(links, links.size - 1, @shares, amount)
      }
    }

    at = relief.link
    most = min(most, @shares[links[at].gift][relief.share].amount)
  }

  most
}

// Works back from the last link, so that each gift is relieved before it pays.
fn Allocation.pay_by_chain(edit self, links: [Link], bill: Size, due: Int) -> Int {
  proved require lead_to(links, bill, @shares) and due > 0
  claim @shares.size == (old @shares).size and @unpaid == old @unpaid
  claim every fund in 0..@shares.size {
    every share in @shares[fund] {
      (any it in (old @shares)[fund] { it.bill == share.bill })
        or any link in links { link.gift == fund and link.bill == share.bill }
    }
  }

  claim if (old self).is_solvent() { 0 <= result <= due and @has_paid(old self, bill, result) }
  claim every fund: Size {
    (any link in links { link.gift == fund })
      or @shares.get(fund) == (old @shares).get(fund) and @spare.get(fund) == (old @spare).get(fund)
  }

  claim if are_up_to(old @shares, bill) { are_up_to(@shares, bill) }

  amount = min(due, @capacity(links))
  var at = links.size - 1
  while links[at].relieves is some(relief) {
    invariant 0 <= at < links.size and @shares.size == (old @shares).size
    invariant every earlier in 0..at {
      @shares.get(links[earlier].gift) == (old @shares).get(links[earlier].gift)
    }

    invariant can_pass(links, at, old @shares, amount)
    invariant if (old self).is_solvent() {
      @has_paid(old self, bill, 0) and @spare[links[at].gift] >= amount
    }

    _ = @pay_from_spare(links[at].gift, links[at].bill, amount)
    at = relief.link
    @take_back(links[at].gift, relief.share, amount)
  }

  @pay_from_spare(links[at].gift, bill, amount)
}

fn Allocation.take_back(edit self, fund: Size, share: Size, amount: Int) {
  claim if (old self).is_solvent() and 0 <= amount <= (old @shares)[fund][share].amount {
    @has_paid(old self, (old @shares)[fund][share].bill, -amount)
  }

  @shares[fund][share].amount -= amount
  @spare[fund] += amount
}

fn Allocation.pay_from_spare(edit self, fund: Size, bill: Size, due: Int) -> Int {
  claim if (old self).is_solvent() and due >= 0 {
    0 <= result <= due and @has_paid(old self, bill, result)
  }

  amount = min(due, @spare[fund])
  if amount > 0 {
    @spare[fund] -= amount
    @shares[fund].push(Share { bill, amount })
  }

  amount
}
