// Shows what's in the book.
import unicode
import ./book { Book }
import ./defect { Finding }
import ./money { pounds }

// Lists the open defects, with the gravest first.
pub fn backlog(book: Book) -> Text {
  var names = book.defects.keys().filter(name => book.is_open(name))
  if names.is_empty() { return "No defects are open.\n" }
  names.sort_by(name => (gravity(book.defects[name].latest()), name[..]))

  var rows: List<List<Text>> = [["Defect", "Priority", "Last seen", "Estimate", "Description"]]
  for name in names {
    finding = book.defects[name].latest()
    rows.push([name, finding.grade(), "{finding.date}", pounds(finding.cost), finding.description])
  }

  unicode.format_table(rows, [:left, :left, :left, :right])
}

fn gravity(finding: Finding) -> (Int, Bool) { (Int(finding.priority), not finding.is_safety) }
