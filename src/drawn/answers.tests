// Reads the planner's answers, from its plan or from what it prints.
import /src/backlog { Backlog }
import /src/book { Book }
import /src/money { parse, pounds }
import /src/plan { Plan }
import /src/planner { propose }
import /src/report
import ./model { Work }

pub fn work_of(backlog: Backlog, plan: Plan, is_funded: Bool = true) -> Work {
  plan.picks
    .filter(pick => pick.is_funded == is_funded)
    .map(pick => (pick.job, pick.scaffold.map(at => backlog.scaffolds[at].name)))
}

// What the top of a printed plan says. With no shortfall, the sums are 0.
pub data Printed { sum: Int, table_total: Int, named: List<Text> }

pub fn printed_for(book: Book, left_out: [Text] = []) -> Printed {
  backlog = Backlog.of(book, 2026).without(Set.of(left_out))
  text = report.of(backlog, propose(backlog))
  [heading, ..] = text.cut_text("Work for 2026").0.lines()
    else return Printed { sum: 0, table_total: 0, named: [] }

  lines = text.cut_text("\n\n").0.lines()
  sum = amounts_in(heading)[0]
  table_total = lines.sum(line => {
    if line.starts_with("  job ") or line.starts_with("  s") { amounts_in(line)[1] } else { 0 }
  })

  named = lines
    .filter_map(line => line.strip_prefix("  That takes the gifts that come with: "))
    .flat_map(names => names.trim_suffix(".").split_text(", ").map(name => "{name}"))
  note = "  These rows come to {pounds(table_total)}, but planning again with {pounds(sum)} more"
  expect text.contains(note) == (sum < table_total)
  expect sum < table_total or named.is_empty()
  Printed { sum, table_total, named }
}

// The last two columns of the Money table.
pub data Unspent { held: Int, left: Int }

pub fn unspent_in(printed: Str) -> List<Unspent> {
  (_, some(rows)) = printed.cut_text("\nMoney\n") else panic("every world has funds")
  rows.lines()[1..]
    .filter(row => not row.contains("owed"))
    .map(row => Unspent { held: amounts_in(row)[2], left: amounts_in(row)[3] })
}

pub fn amounts_in(line: Str) -> List<Int> {
  line.words()
    .filter(word => word.starts_with("£"))
    .filter_map(word => parse(word))
    .map(it => Int(it))
}
