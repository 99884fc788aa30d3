// Plans that leave jobs out on request. search.tests has how good those plans are.
import /src/backlog { Backlog }
import /src/planner { propose }
import /src/report
import ./answers { Printed, printed_for }
import ./model { least_sum, lesser_jobs }
import ./worlds { Past, drawn_request, gifted_world, needy_world, with_more }

test "a job that's left out is printed once, as put off, and no other is lost" (seed: u64) {
  book = gifted_world(seed, each(6, 20), past: each(Past.all))
  left_out = drawn_request(book, seed)
  backlog = Backlog.of(book, 2026).without(Set.of(left_out))
  printed = report.of(backlog, propose(backlog))
  (above, below) = printed.cut_text("Put off:")
  put_off = (below else "").cut_text("\n\n").0
  for name, defect in book.defects {
    row = "\n  {name} "
    expect (above.contains(row) or put_off.contains(row)) == defect.is_open()
    if left_out.has(name) { expect printed.count(row) == 1 and put_off.contains(row) }
  }

  note = "\n  Left out on request: {left_out.sorted().join(", ")}."
  expect if left_out.is_empty() {
    not printed.contains("Left out")
  } else {
    put_off.ends_with(note)
  }
}

test "with jobs left out, the sum is the least that the others need" {
  past = each(Past.all)
  var raised = 0
  for seed in 0..300 {
    book = needy_world(u64(seed), 6, 3, past)
    left_out = drawn_request(book, u64(seed))
    Printed { sum, named, .. } = printed_for(book, left_out)
    expect sum == least_sum(book, lesser_jobs(book).filter(name => not left_out.has(name)))
    expect not named.any(name => left_out.has(name))
    if sum > 0 {
      expect printed_for(with_more(book, sum - 1), left_out).sum == 1
    }

    if sum > least_sum(book, lesser_jobs(book)) { raised += 1 }
  }

  expect raised >= 5
}

test "that sum is enough, whether or not the next plan leaves the same jobs out" (seed: u64) {
  book = needy_world(seed, each(6, 20), 8, past: each(Past.all))
  left_out = drawn_request(book, seed)
  Printed { sum, table_total, .. } = printed_for(book, left_out)
  richer = with_more(book, sum)
  expect sum <= table_total
  expect printed_for(richer, left_out).sum == 0 and printed_for(richer).sum == 0
}
