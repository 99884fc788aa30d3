import ./defect { Closure, Priority }
import ./samples { day, found }

// Each pair is a survey's date, and its estimate in pounds.
fn surveyed(estimates: [(Str, Int)]) -> Defect {
  found_in(estimates.map(((date, cost)) => found(date, cost * 100)))
}

fn found_in(findings: [Finding]) -> Defect {
  var defect = Defect.new(findings[0])
  for finding in findings[1..] { defect.record(finding) }
  defect
}

fn yearly(estimates: [(Str, Int)]) -> Text { trend_of(surveyed(estimates)).describe() }

test "the rise between two surveys is spread over the years between them" {
  expect yearly([("2021-05-01", 5000), ("2026-05-20", 8000)]) == "£600"
  expect yearly([("2026-05-20", 8000), ("2021-05-01", 5000)]) == "£600"
}

test "decay that speeds up isn't averaged away" {
  expect yearly([("2006-05-01", 1000), ("2024-05-01", 1000), ("2026-05-01", 5000)]) == "£2,000"
}

test "a falling estimate counts as no change" {
  expect yearly([("2021-05-01", 5000), ("2026-05-01", 4000)]) == "£0"
}

test "a defect that's been watched for under a year gets an assumed rate" {
  expect yearly([("2026-05-01", 5000)]) == "£250?"
  expect yearly([("2026-05-01", 5000), ("2026-05-08", 5000)]) == "£250?"
  expect yearly([("2026-05-01", 5000), ("2026-05-08", 6000)]) == "£1,000?"
}

test "the rise so far starts from the graver of the first day's findings" {
  low = found("2026-05-01", 100_000)
  high = Finding { ..low, survey: "engineer", cost: 500_000 }
  (first, second) = each((low, high), (high, low))
  var defect = Defect.new(first)
  defect.record(second)
  defect.record(found("2026-06-01", 500_000))
  expect trend_of(defect).describe() == "£250?"
}

test "a defect that comes back after a repair starts a new trend" {
  var defect = surveyed([("2016-05-01", 9000), ("2026-05-01", 1000)])
  defect.close(Closure { date: day("2018-01-01"), cause: :by_hand("Mended") })
  expect trend_of(defect).describe() == "£50?"
}

test "any history has a trend" (defect: Defect) { _ = trend_of(defect) }

// There are few, so that findings often share a day. Some are a year apart, and some aren't.
const days: List<Text> = ["2025-05-01", "2026-04-01", "2026-05-01", "2026-06-01"]

test "the trend goes by each day's gravest finding, in whatever order they were entered" (
  opinions: List<(u8, Priority, Bool, u8)>,
) {
  findings = opinions.first_items(8).map(((at, priority, is_safety, pounds)) => Finding {
    ..found(days[Int(at) % days.size], Int(pounds) * 100),
    survey: "{at} {priority} {is_safety} {pounds}",
    priority,
    is_safety,
  })

  if findings.is_empty() { return }
  gravest = findings.filter(it => {
    findings.all(other => other.date != it.date or other.rank() <= it.rank())
  })

  expect trend_of(found_in(findings)) == trend_of(found_in(gravest.reversed()))
}
