// The reasons that the book turns down a request, in the user's words.
import time { Date }
import ./money { pounds }

pub type Refusal =
  | differs
  | unlisted_twin(fund: Text, purchase: Text?)
  | unknown_scaffold(Text)
  | unknown_defect(Text)
  | already_closed(Text)
  | already_open(Text)
  | found_since(name: Text, date: Date)
  | future_date(Date)
  | overdrawn(Int)
  | unknown_fund(Text)
  | not_yet_found(name: Text, date: Date)
  | outside_purpose(fund: Text, purpose: Text)
  | not_cheapest_scaffold(scaffold: Text, defect: Text)
  | closed_too_long(fund: Text, scaffold: Text, defect: Text, date: Date)
  | nothing_paid
  | contract_needs_open_defect(Text)
  | already_covered(item: Text, contract: Text)
  | not_covered(contract: Text, item: Text, fund: Text)
  | unknown_contract(Text)
  | already_finished(contract: Text, date: Date)
  | signed_since(contract: Text, date: Date)
  | too_early_to_adopt(Int)
  | year_is_past(name: Text, date: Date)
  | too_costly(name: Text, year: Int)
  | purpose_is_fixed(fund: Text, purpose: Text?)
  | no_open_defect(Text)
  | cant_leave_out_contract(name: Text, contract: Text)
  | cant_leave_out_danger(Text)

pub fn Refusal.message(self) -> Text {
  match self {
    :differs => "this differs from what's already recorded; use --replace if it's right"
    :unlisted_twin(fund, purchase) =>
      "the book has a row with the same reference, date and amount, in {fund}"
        + (if purchase is some(it) { ", for {it}" } else { "" })
        + "; list that row too, with 0 and --replace to withdraw it, or unchanged to keep both"
    :unknown_scaffold(name) => "no scaffold is called {name}"
    :unknown_defect(name) => "no defect is called {name}"
    :already_closed(name) => "{name} is already closed"
    :already_open(name) => "{name} is already open"
    :found_since(name, date) => "{name} was still there on {date}, so it can't be closed earlier"
    :future_date(date) => "{date} is in the future"
    :overdrawn(excess) => "this would overdraw the fund by {pounds(excess)}"
    :unknown_fund(name) => "no fund is called {name}"
    :not_yet_found(name, date) => "{name} hadn't been found by {date}"
    :outside_purpose(fund, purpose) => "{fund} may only pay for {purpose}"
    :not_cheapest_scaffold(scaffold, defect) =>
      "a gift can't pay for {scaffold}, which isn't the cheapest way to reach {defect}"
    :closed_too_long(fund, scaffold, defect, date) =>
      "{fund} can't pay for {scaffold}, since {defect} was closed on {date}"
    :nothing_paid => "the amount is 0; use close for work that cost nothing"
    :contract_needs_open_defect(name) => "{name} is closed, and a contract needs an open defect"
    :already_covered(item, contract) => "{item} is already covered by contract {contract}"
    :not_covered(contract, item, fund) => "contract {contract} doesn't cover {item} from {fund}"
    :unknown_contract(name) => "no contract is called {name}"
    :already_finished(contract, date) => "contract {contract} was finished on {date}"
    :signed_since(contract, date) =>
      "contract {contract} has a row dated {date}, so it can't be finished earlier"
    :too_early_to_adopt(year) => "it's too early to adopt a plan for {year}"
    :year_is_past(name, date) =>
      "{name} was surveyed on {date}, so an earlier year can't be planned"
    :too_costly(name, year) => "{name} would cost over a billion pounds in {year}"
    :purpose_is_fixed(fund, purpose) =>
      "{fund} is for {purpose else "any work"}, and that can't change; use another fund"
    :no_open_defect(name) => "no open defect is called {name}"
    :cant_leave_out_contract(name, contract) =>
      "{name} can't be left out, since contract {contract} covers its repair"
    :cant_leave_out_danger(name) =>
      "{name} can't be left out, since urgent safety work is always funded or shown as a shortfall"
  }
}
