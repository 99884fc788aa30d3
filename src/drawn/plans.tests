// What every plan keeps to and prints, with and without contracts.
import /src/backlog { Backlog }
import /src/defect { Finding }
import /src/money { pounds }
import /src/planner { propose }
import /src/report
import /src/samples { day }
import ./answers { amounts_in, work_of }
import ./model {
  already_paid, available, can_pay, every_plan, findings_of, is_dangerous, is_hired, is_signed,
  is_up, live_rows, paying_rows, still_due,
}
import ./worlds { Past, gifted_world, small_world }

test "a plan can be paid for, and leaves out nothing that it could add" (seed: u64) {
  book = small_world(seed, past: each(Past.all))
  (jobs, backlog) = (findings_of(book), Backlog.of(book, 2026))
  plan = propose(backlog).plan
  work = work_of(backlog, plan)
  expect can_pay(book, jobs, work)

  for at, job in jobs {
    is_held_back = plan.shortfall() > 0 and not is_dangerous(job)
    if is_held_back or work.any(done => done.0 == at) { continue }
    if job.scaffolds.is_empty() { expect not can_pay(book, jobs, work + [(at, none)]) }
    for way in job.scaffolds {
      if is_up(book, work, way) { expect not can_pay(book, jobs, work + [(at, some(way))]) }
    }
  }
}

test "there's no shortfall if the money covers the urgent safety work" (seed: u64) {
  book = small_world(seed, past: each(Past.all))
  dangers = findings_of(book).filter(job => is_dangerous(job))
  if every_plan(book, dangers).any(work => work.size == dangers.size) {
    expect propose(Backlog.of(book, 2026)).plan.shortfall() == 0
  }
}

test "each urgent safety job is printed in a package, or else first as a shortfall" (seed: u64) {
  book = small_world(seed, past: each(Past.all))
  backlog = Backlog.of(book, 2026)
  printed = report.of(backlog, propose(backlog))
  (top, some(rest)) = printed.cut_text("Work for 2026") else panic("a plan has this heading")
  packages = rest.cut_text("Put off:").0
  expect top.is_empty() or top.starts_with("SHORTFALL")
  for name, defect in book.defects {
    row = "\n  {name} "
    is_danger = defect.is_open() and is_dangerous(defect.findings[0])
    expect top.contains(row) == (is_danger and not packages.contains(row))
  }

  for name, _ in book.scaffolds { expect (top + packages).count("\n  {name} ") <= 1 }
}

test "a scaffold's row asks for just what's still due, and its table says what was paid" (
  seed: u64,
) {
  book = small_world(seed, past: each(Past.events, Past.contracts))
  backlog = Backlog.of(book, 2026)
  for section in report.of(backlog, propose(backlog)).split_text("\n\n") {
    var notes = List<Text>()
    for line in section.lines() {
      [name, ..] = line.words().list() else continue
      if not book.scaffolds.has(name) { continue }
      expect line.words().first_where(word => word.starts_with("£"))
        == pounds(still_due(book, name))
      paid = already_paid(book, name)
      if paid > 0 and not is_hired(book, name) {
        notes.push("  Already paid for {name}: {pounds(paid)}.")
      }
    }

    later: List<Text> = ["  Sharing saves", "  These rows come to", "  That takes the gifts"]
    var lines = section.lines()
    while lines.last() is some(last) and later.any(it => last.starts_with(it)) { _ = lines.pop() }
    expect lines.last_items(notes.size).join("\n") == notes.join("\n")
    expect section.count("Already paid") == notes.size
  }
}

test "what's under contract is free, and a repair that needs no new scaffold is funded" {
  var settled = 0
  for seed in 0..300 {
    book = if seed % 2 == 0 {
      small_world(u64(seed), :contracts)
    } else {
      gifted_world(u64(seed), 20, :contracts)
    }

    backlog = Backlog.of(book, 2026)
    proposal = propose(backlog)
    for at, job in findings_of(book) {
      way = job.scaffolds.first().map(it => "{it}")
      if is_signed(book, backlog.jobs[at].name) and (way is not some(it) or is_hired(book, it)) {
        expect work_of(backlog, proposal.plan).has((at, way))
        settled += 1
      }
    }

    printed = report.of(backlog, proposal)
    tables = printed.cut_text("Put off:").0
    for row in paying_rows(book) {
      for line in tables.lines().filter(it => it.starts_with("  {row.scaffold else row.defect} ")) {
        expect amounts_in(line).sum() == 0 and line.contains(" contract {row.contract} ")
      }
    }

    money = printed.cut_text("\nMoney\n").1 else panic("every world has funds")
    for at, name in book.funds.keys() {
      expect amounts_in(money.lines()[at + 1])[0] == available(book, name)
    }
  }

  expect settled >= 200
}

test "no contract hides or closes a danger that has outgrown it" {
  var outgrown = 0
  for seed in 0..2_000 {
    var book = small_world(u64(seed), :contracts)
    for name in book.defects.keys() {
      again = Finding { ..book.defects[name].findings[0], survey: "storm", date: day("2026-06-01") }
      _ = book.add_finding(name, again, false)
    }

    expect Backlog.of(book, 2026).jobs.map(job => job.due())
      == findings_of(book).map(job => job.cost)

    repairs = live_rows(book).filter(row => row.scaffold is none and book.is_open(row.defect))
    paying = paying_rows(book)
    for contract in Set.of(repairs.map(row => row.contract)) {
      _ = book.finish(contract, day("2026-12-31"))
    }

    for row in repairs { expect book.is_open(row.defect) != paying.has(row) }
    outgrown += repairs.count(row => not paying.has(row))
  }

  expect outgrown >= 20
}
