// The command line. Only this module and storage use files or the clock.
import cli
import io
import printf
import system
import time { Date, Year }
import ./backlog { Backlog }
import ./book { Book }
import ./defect { Closure }
import ./intake
import ./listings
import ./planner
import ./refusal { Refusal }
import ./report
import ./sheet { Sheet, SheetError, to_name }
import ./storage { StorageError }

// Nothing is written except by the one function that saves a whole book.
claim never uses files except [files.read, storage.update_or_start]

// Keeps a cathedral's repair backlog, and plans each year's work around shared scaffolding.
data Options {
  book: cli.File?,  // where the records are kept (default: fabric.json)
  command: Command,
}

type Command =
  | add(files: Files, Add)  // record CSV files of scaffolds, findings, money, contracts or work
  | plan(year: Year, Planning)  // propose a year's work
  | backlog  // list the open defects
  | show(defect: Text)  // print one defect's history
  | funds  // list the money in each fund
  | contracts  // list the contracts, and what's owed on them
  | close(defect: Text, Close)  // close a defect that needs no paid work
  | reopen(defect: Text)  // take back a closure that was a mistake
  | finish(contract: Text, Finish)  // end a contract, and close the defects that it repaired

type Files = List<cli.File> where it.size > 0

data Add {
  replace: Bool,  // let a row correct one that's already recorded
}

data Planning {
  adopt: Bool,          // remember what this plan puts off
  without: List<Text>,  // put this job off, and plan from the others
}

data Close {
  reason: Reason,  // why it needs no more work
  date: Date?,     // when, as 2026-05-31 (default: today)
}

data Finish {
  date: Date?,  // when, as 2026-05-31 (default: today)
}

type Reason = Text where not it.is_blank(), "can't be blank"

Options is cli.Cli { book as "--book FILE", command as "COMMAND" }
Add is cli.Cli
Planning is cli.Cli { without as "--without DEFECT" }
Close is cli.Cli
Finish is cli.Cli

// Returns what to print.
fn run(command: Command, path: Path) -> Text {
  // Whether it's adopted or not, a plan that has a shortfall begins with it.
  claim if succeeds and command is :plan(_, _) {
    last planner.propose returned proposal
      and (proposal.appeal is none or result.starts_with("SHORTFALL"))
  }

  // No job that's left out is among those that the planner chooses from.
  claim before planner.propose(backlog, _) {
    command is :plan(_, planning)
      and every job in backlog.jobs { not planning.left_out().has(job.name) }
  }

  today = time.date(Clock.now())
  match command {
    :add(files, add) => {
      sheets = files.map(file => Sheet.parse(file.text(), io.read_text(file.path())))
      storage.update_or_start(
        path,
        (edit book) => intake.add_sheets(edit book, sheets, today, add.replace),
      )
    }
    :plan(year, planning) if planning.adopt => {
      if year > today.year + 1 { fail Refusal.too_early_to_adopt(year) }
      storage.update(path, (edit book) => adopt(edit book, year, planning.left_out()))
    }
    :plan(year, planning) => {
      backlog = Backlog.of(storage.load(path), year).without(planning.left_out())
      report.of(backlog, planner.propose(backlog))
    }
    :backlog => listings.backlog(storage.load(path), today.year)
    :show(defect) => listings.history(storage.load(path), to_name(defect))
    :funds => listings.funds(storage.load(path))
    :contracts => listings.contracts(storage.load(path))
    :close(defect, close) => {
      closure = Closure {
        date: close.date else today,
        cause: :by_hand(sheet.one_line(close.reason)),
      }

      if sheet.is_in_future(closure.date, today) { fail Refusal.future_date(closure.date) }
      storage.update(path, (edit book) => {
        book.close(to_name(defect), closure)
        "Closed: {to_name(defect)}\n"
      })
    }
    :reopen(defect) => storage.update(path, (edit book) => {
      book.reopen(to_name(defect))
      "Open again: {to_name(defect)}\n"
    })
    :finish(contract, finish) => {
      date = finish.date else today
      if sheet.is_in_future(date, today) { fail Refusal.future_date(date) }
      storage.update(path, (edit book) => {
        closed = book.finish(to_name(contract), date)
        "Finished: {to_name(contract)}\n" + intake.remark("Closed", closed)
      })
    }
  }
}

fn Planning.left_out(self) -> Set<Text> { Set.of(@without.map(name => to_name(name))) }

fn adopt(edit book: Book, year: Year, left_out: Set<Text>) -> Text {
  // A job that's left out stays open, and is recorded as put off.
  claim if succeeds {
    every name in left_out {
      book.defects.get(name) is some(defect)
        and defect.is_open()
        and any it in defect.decisions { it.year == year and not it.is_funded }
    }
  }

  backlog = Backlog.of(book, year).without(left_out)
  proposal = planner.propose(backlog)
  book.adopt(year, Set.of(proposal.plan.funded_jobs().map(job => backlog.jobs[job].name)))
  report.of(backlog, proposal) + "\nAdopted as the plan for {year}.\n"
}

fn report_error(exit_code: u8, message: Str) -> u8 {
  io.report(exit_code, "scaffold: {system.unquoted_line(message)}")
}

fn main() -> u8 {
  options = cli.read<Options>("scaffold") catch e { return cli.report(e) }
  path: Path = if options.book is some(file) { file.path() } else { "fabric.json" }
  output = run(options.command, path) catch e {
    return match e {
      SheetError(mistake) => report_error(1, mistake.message())
      Refusal(refusal) => report_error(1, refusal.message())
      StorageError(:missing) => report_error(2, "there's no book at {path}; start one with add")
      StorageError(:damaged(why)) => report_error(2, "the book at {path} is damaged: {why}")
      io.Error(reason) => report_error(2, "{reason}")
    }
  }

  // Names come from other people's files, and mustn't be able to redraw the terminal.
  printable = output.lines().map(line => printf.replace_control_chars(line) + "\n").join("")
  io.write_stdout(printable) catch e { return report_error(3, "the output was lost: {e}") }
  0
}
