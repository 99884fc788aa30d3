// Shows what's in the book.
import unicode
import ./book { Book }
import ./fund { Account, Fund }
import ./money { pounds }
import ./refusal { Refusal }
import ./trend { trend_of }

// Lists the open defects, with the gravest first.
pub fn backlog(book: Book, this_year: Int) -> Text {
  var names = book.defects.keys().filter(name => book.is_open(name))
  if names.is_empty() { return "No defects are open.\n" }
  names.sort_by(name => (book.defects[name].latest().gravity(), name[..]))

  var rows: List<List<Text>> = [
    ["Defect", "Priority", "Last seen", "Estimate", "Yearly rise", "Put off", "Description"],
  ]
  for name in names {
    defect = book.defects[name]
    finding = defect.latest()
    rows.push([
      name,
      finding.grade(),
      "{finding.date}",
      pounds(finding.cost),
      trend_of(defect).describe(),
      "{defect.times_put_off_by(this_year)}",
      finding.description,
    ])
  }

  unicode.format_table(rows, [:left, :left, :left, :right, :right, :right])
    + trend.legend(names.map(name => trend_of(book.defects[name])))
}

// Tells one defect's story, in order of date.
pub fn history(book: Book, name: Str) -> Text {
  defect = book.defects.get(name) else fail Refusal.unknown_defect(name)
  latest = defect.latest()
  var facts: List<List<Text>> = [
    ["Defect", "{name} ({if defect.is_open() { "open" } else { "closed" }})"],
    [
      "Reached from",
      if latest.scaffolds.is_empty() { "the ground" } else { latest.scaffolds.join(" or ") },
    ],
    ["Purposes", if latest.purposes.is_empty() { "none" } else { latest.purposes.join(", ") }],
  ]

  var events = List<List<Text>>()
  for finding in defect.findings.sorted_by(finding => finding.rank()) {
    opinion = "{finding.grade()}, {pounds(finding.cost)}: {finding.description}"
    events.push(["{finding.date}", "Found by {finding.survey}: {opinion}"])
  }

  for closure in defect.closures {
    events.push([
      "{closure.date}",
      match closure.cause {
        :by_hand(reason) => "Closed: {reason}"
        :repaired(fund, reference) => "Repaired, and paid for by {fund} ({reference})"
      },
    ])
  }

  for decision in defect.decisions {
    events.push(["{decision.year}", if decision.is_funded { "Planned" } else { "Put off" }])
  }

  unicode.format_table(facts + events.sorted_by(event => event[0][..]), [])
}

// Lists each fund's balance, and the receipts and payments that make it up.
pub fn funds(book: Book) -> Text {
  if book.funds.is_empty() { return "No money has been recorded.\n" }
  book.funds.keys().sorted().map(name => statement(name, book.funds[name])).join("\n")
}

fn statement(name: Str, fund: Fund) -> Text {
  var rows = List<List<Text>>()
  for it in fund.receipts { rows.push(["  {it.date}", it.reference, pounds(it.amount)]) }
  for it in fund.payments {
    if it.amount == 0 { continue }  // It was withdrawn.
    item = if it.scaffold is some(scaffold) {
      "{scaffold}, to reach {it.defect}"
    } else {
      it.defect
    }

    rows.push(["  {it.date}", it.reference, "-{pounds(it.amount)}", item])
  }

  heading = "{name} (for {fund.purpose else "any work"}): {pounds(fund.balance())} left"
    + if fund.owed() > 0 { ", of which {pounds(fund.owed())} is owed" } else { "" }
  unicode.format_table([[heading]], [])
    + unicode.format_table(rows.sorted_by(row => row[0][..]), [:left, :left, :right])
}

// Lists each contract, and how far each of its rows has been paid.
pub fn contracts(book: Book) -> Text {
  var entries = Map<Str, List<(Str, Account)>>()
  for name, fund in book.funds {
    for account in fund.accounts() {
      entries.get_or_insert(account.row.contract, []).push((name, account))
    }
  }

  if entries.is_empty() { return "No contracts have been recorded.\n" }
  entries.keys().sorted().map(name => schedule(book, name, entries[name])).join("\n")
}

// Each entry is one of the contract's rows, with the name of its fund.
fn schedule(book: Book, name: Str, entries: [(Str, Account)]) -> Text {
  sorted = entries.sorted_by(((fund, it)) => (it.row.scaffold is none, it.row.item().id(), fund))
  var rows: List<List<Text>> = [["  Item", "Fund", "Agreed", "Paid", "Owed"]]
  for (fund, it) in sorted {
    rows.push([
      "  {it.row.item().id()}",
      fund,
      pounds(it.row.amount),
      pounds(it.paid),
      pounds(it.owed()),
    ])
  }

  state = if book.finished.get(name) is some(date) { "finished {date}" } else { "live" }
  "{name} ({state}): {pounds(entries.sum(((_, it)) => it.owed()))} owed\n"
    + unicode.format_table(rows, [:left, :left, :right, :right, :right])
}
