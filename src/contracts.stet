// The book's contracts: signing one, finishing it, what it covers, and when a repair has outgrown
// it. A stage payment is recorded like any other, by add_payment.
part of book

// Records one row of a contract.
pub fn Book.add_commitment(
  edit self,
  fund_name: Str,
  row: Commitment,
  may_replace: Bool,
) -> Outcome {
  // Signing mends nothing.
  claim identical(@defects, old @defects)

  claim if (old @funds).get(fund_name) is some(fund)
      and fund.commitment(row.contract, row.item()) == row {
    identical(self, old self)
  }

  // A contract only takes on an item while it's live, the defect is open, and no live contract
  // covers that item.
  claim if succeeds and row.amount > 0 and not (old self).covers(row.contract, row.item()) {
    (old self).is_open(row.defect)
      and not @finished.has(row.contract)
      and (old self).is_contract_for(row.item(), none)
  }

  // A gift is only promised for what it could pay.
  claim if succeeds and row.amount > 0 and result != :unchanged {
    (old self).allows(fund_name, row.as_payment())
  }

  // What's recorded is the row that was allowed, and only in that fund.
  claim if succeeds {
    @funds.get(fund_name) is some(fund) and fund.commitments.has(row)
  }

  claim every name, fund in @funds {
    (old @funds).get(name) is some(before) and every it in fund.commitments {
      before.commitments.has(it) or (name == fund_name and it == row)
    }
  }

  fund = @funds.get(fund_name) else fail Refusal.unknown_fund(fund_name)
  defect = @defects.get(row.defect) else fail Refusal.unknown_defect(row.defect)
  recorded = fund.commitment(row.contract, row.item())
  if recorded is none and row.amount == 0 { fail Refusal.nothing_paid }
  outcome = outcome_of(recorded, row, may_replace)
  if outcome == :unchanged { return outcome }

  if row.amount > 0 {
    if not fund.covers(row.contract, row.item()) { @expect_may_join(row) }
    payment = row.as_payment()
    @expect_allowed(fund_name, fund, defect, payment)
    if late_bill_refusal(fund_name, fund, defect, payment) is some(refusal) {
      var trial = copy fund
      trial.commit(row)  // An overdraft is reported first.
      fail refusal
    }
  }

  @funds[fund_name].commit(row)
  outcome
}

// The checks on a row that's new, or is brought back after it was withdrawn.
fn Book.expect_may_join(self, row: Commitment) {
  @expect_live(row.contract)
  if not @is_open(row.defect) { fail Refusal.contract_needs_open_defect(row.defect) }
  if @contract_for(row.item()) is some(other) and other != row.contract {
    fail Refusal.already_covered(row.item().id(), other)
  }
}

fn Book.expect_live(self, contract: Str) {
  if @finished.get(contract) is some(date) { fail Refusal.already_finished(contract, date) }
}

// Ends a contract, and returns the defects that this closes. What it still owes stays owed.
pub fn Book.finish(edit self, contract: Str, date: Date) -> List<Text> {
  claim if succeeds {
    not (old @finished).has(contract) and @finished.get(contract) == date
  }

  claim every other: Text {
    other == contract or @finished.get(other) == (old @finished).get(other)
  }

  // It closes just the defects whose repairs it covers, unless they've been found since or
  // have outgrown it.
  claim if succeeds {
    every name, defect in old @defects {
      if (old self).covers(contract, :repair(name))
          and not (old self).has_been_outgrown(contract, name)
          and every it in defect.findings { it.date <= date } {
        not @is_open(name)
      } else {
        @defects.get(name) == defect
      }
    }
  }

  rows = @rows_of(contract)
  latest = rows.max_by(row => row.date) else fail Refusal.unknown_contract(contract)
  @expect_live(contract)
  if date < latest.date { fail Refusal.signed_since(contract, latest.date) }

  covered = rows.filter(it => it.amount > 0 and it.scaffold is none).map(it => it.defect)
  repairs = Set.of(covered.filter(name => not @is_outgrown(contract, name)))
  closure = Closure { date, cause: :by_hand("contract {contract} finished") }
  var closed = List<Text>()
  prove every name: Text {
    repairs.has(name)
      == (@covers(contract, :repair(name)) and not @has_been_outgrown(contract, name))
  }

  for name, edit defect in @defects {
    invariant every it, before in old @defects {
      if repairs.has(it)
          and not _rest.has(it)
          and every found in before.findings { found.date <= date } {
        not @is_open(it)
      } else {
        @defects.get(it) == before
      }
    }

    if repairs.has(name) and defect.close_if_gone(closure) { closed.push(name) }
  }

  @finished[contract] = date
  closed
}

fn Book.rows_of(self, contract: Str) -> List<Commitment> {
  claim every row in result {
    row.contract == contract and any _, fund in @funds { fund.commitments.has(row) }
  }

  claim every _, fund in @funds {
    every row in fund.commitments { row.contract != contract or result.has(row) }
  }

  var rows = List<Commitment>()
  for _, fund in @funds {
    rows.append(fund.commitments.filter(it => it.contract == contract))
  }

  rows
}

// Returns the live contract that covers the item.
pub fn Book.contract_for(self, item: Item<Str>) -> Text? {
  claim @is_contract_for(item, result)

  for _, fund in @funds {
    for row in fund.commitments {
      if row.amount > 0 and row.item() == item and not @finished.has(row.contract) {
        return row.contract
      }
    }
  }

  none
}

// It's a live contract that covers the item, and is none only if there's no such contract.
pub spec fn Book.is_contract_for(self, item: Item<Str>, contract: Text?) -> Bool {
  if contract is some(name) { return @covers(name, item) and not @finished.has(name) }
  every _, fund in @funds {
    every row in fund.commitments { not row.covers(item) or @finished.has(row.contract) }
  }
}

spec fn Book.covers(self, contract: Str, item: Item<Str>) -> Bool {
  any _, fund in @funds {
    any row in fund.commitments { row.contract == contract and row.covers(item) }
  }
}

// Returns the live contract that covers the repair, unless the repair has outgrown it.
pub fn Book.contract_paying_for(self, name: Str) -> Text? {
  claim @is_paying_for(name, result)

  contract = try @contract_for(:repair(name))
  if @is_outgrown(contract, name) { none } else { contract }
}

// The contract is one that a plan may count on for the repair. It's none only if no live contract
// covers that, or the repair has outgrown the one that does.
pub spec fn Book.is_paying_for(self, name: Str, contract: Text?) -> Bool {
  if contract is some(it) {
    return @is_contract_for(:repair(name), contract) and not @has_been_outgrown(it, name)
  }

  @is_contract_for(:repair(name), none) or any _, fund in @funds {
    any row in fund.commitments {
      row.covers(:repair(name))
        and not @finished.has(row.contract)
        and @has_been_outgrown(row.contract, name)
    }
  }
}

fn Book.is_outgrown(self, contract: Str, name: Str) -> Bool {
  claim result == @has_been_outgrown(contract, name)

  defect = @defects.get(name) else return false
  finding = defect.latest()
  if not finding.is_urgent_safety() { return false }
  finding.cost > @agreed_for(contract, name) and not @funds.any((_, fund) => {
    fund.commitments.any(it => it.is_to_repair(contract, name) and it.date >= finding.date)
  })
}

fn Book.agreed_for(self, contract: Str, name: Str) -> Int {
  claim result == @total_agreed(contract, name)

  var total = 0
  for _, fund in @funds {
    for row in fund.commitments {
      if row.is_to_repair(contract, name) { total += row.amount }
    }
  }

  total
}

spec fn Book.total_agreed(self, contract: Str, name: Str) -> Int {
  @funds.values().sum(fund => {
    fund.commitments.sum(it => if it.is_to_repair(contract, name) { it.amount } else { 0 })
  })
}

// The latest finding is a danger that came after all the contract's rows for the repair, and
// estimates more than their total. A withdrawn row covers nothing, so it doesn't count.
spec fn Book.has_been_outgrown(self, contract: Str, name: Str) -> Bool {
  defect = @defects.get(name) else return false
  finding = defect.latest()
  finding.is_danger() and finding.cost > @total_agreed(contract, name) and every _, fund in @funds {
    every it in fund.commitments {
      not it.is_to_repair(contract, name) or it.date < finding.date
    }
  }
}
