// What holds partway through an allocation.
part of allocation

// The earlier bills are settled, `due` is left of this one, and the later ones have had nothing.
spec fn Allocation.is_paying(self, bills: [Bill], bill: Size, due: Int) -> Bool {
  @unpaid.size == bill and bill < bills.size and due >= 0 and every at: Size {
    if at < bill {
      @unpaid[at] >= 0 and paid_on(@shares, at) + @unpaid[at] == bills[at].amount
    } else {
      paid_on(@shares, at) == if at == bill { bills[at].amount - due } else { 0 }
    }
  }
}

spec fn Link.is_permitted(self, bills: [Bill]) -> Bool {
  @bill < bills.size and bills[@bill].gifts.has(@gift)
}

// Each link leads back to the new bill, and no gift is linked twice.
spec fn lead_to(links: [Link], bill: Size, shares: [List<Share>]) -> Bool {
  (every at, link in links {
    leads_back(links[..at], link.bill, link.relieves, bill, shares)
  })
    and every at, link in links {
      every earlier in 0..at { links[earlier].gift != link.gift }
    }
}

spec fn leads_back(
  links: [Link],
  from: Size,
  relieves: Relief?,
  to: Size,
  shares: [List<Share>],
) -> Bool {
  relief = relieves else return from == to
  relief.link < links.size
    and links[relief.link].gift < shares.size
    and relief.share < shares[links[relief.link].gift].size
    and shares[links[relief.link].gift][relief.share].bill == from
}

// Each share on the way back from this link is at least this large.
spec fn can_pass(links: [Link], at: Int, shares: [List<Share>], amount: Int) -> Bool {
  decreases at

  link = links.get(at) else return false
  relief = link.relieves else return true
  relief.link < at
    and links[relief.link].gift < shares.size
    and relief.share < shares[links[relief.link].gift].size
    and amount <= shares[links[relief.link].gift][relief.share].amount
    and can_pass(links, relief.link, shares, amount)
}

// That much more has gone to one bill. The others have what they had, and so does each fund.
spec fn Allocation.has_paid(self, before: Allocation, bill: Size, amount: Int) -> Bool {
  @is_solvent()
    and (every fund in 0..@shares.size { @money_of(fund) == before.money_of(fund) })
    and every it: Size {
      paid_on(@shares, it) == paid_on(before.shares, it) + if it == bill { amount } else { 0 }
    }
}

// A fund that left a bill short stays out of the later ones. For a gift, that's because no search
// goes through one that's spent out.
spec fn Allocation.keeps_order(self, bills: [Bill], unrestricted: [Size]) -> Bool {
  are_up_to(@shares, @unpaid.size)
    and @unpaid.size <= bills.size
    and @is_spent_out.size == @shares.size
    and (every gift, is_spent_out in @is_spent_out { not is_spent_out or @is_empty(gift) })
    and every at, unpaid in @unpaid {
      if unpaid > 0 and not bills[at].is_for_gifts_only {
        (every gift in bills[at].gifts { @ran_out_by(gift, at) and @is_spent_out[gift] })
          and every fund in unrestricted { @ran_out_by(fund, at) }
      }
    }
}

spec fn are_up_to(shares: [List<Share>], bill: Int) -> Bool {
  every fund in 0..shares.size {
    every share in shares[fund] { share.bill <= bill }
  }
}

// The search has linked each of the new bill's gifts that isn't spent out, and has found no money.
spec fn Allocation.is_searching(self, links: [Link], gifts: [Size]) -> Bool {
  (every link in links {
    @is_spent_out.get(link.gift) == false and @is_empty(link.gift)
  })
    and every gift in gifts {
      @is_spent_out.get(gift) == true or any link in links { link.gift == gift }
    }
}

spec fn Allocation.marks_only(self, links: [Link]) -> Bool {
  every gift, is_linked in @is_linked {
    not is_linked or any link in links { link.gift == gift }
  }
}

// Joining each fund's two parts leaves every bill with what it had.
proof fn joining_keeps_payments(
  free: [List<Share>],
  reserved: [List<Share>],
  joined: [List<Share>],
  bill: Size,
) {
  require free.size == joined.size and reserved.size == joined.size
  require every fund, shares in joined { shares == free[fund] + reserved[fund] }
  claim paid_on(joined, bill) == paid_on(free, bill) + paid_on(reserved, bill)

  if joined.size > 0 {
    last = joined.size - 1
    joining_keeps_payments(free[..last], reserved[..last], joined[..last], bill)
  }
}
