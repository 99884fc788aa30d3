import ./samples { day, found }

fn closed_on(date: Str) -> Closure { Closure { date: day(date), cause: :by_hand("Mended") } }

test "the latest finding goes by date, in whatever order the surveys were added" {
  var defect = Defect.new(found("2026-05-01", 300))
  defect.record(found("2021-05-01", 100))
  expect defect.latest().cost == 300
}

test "of two findings on one day, the urgent safety one counts" {
  mild = found("2026-05-01", 900)
  grave = Finding { ..found("2026-05-01"), survey: "engineer", priority: :urgent, is_safety: true }
  (first, second) = each((mild, grave), (grave, mild))
  var defect = Defect.new(first)
  defect.record(second)
  expect defect.latest() == grave
}

test "of two findings on one day with the same priority, the safety one counts" {
  dearer = Finding { ..found("2026-05-01", 101), priority: :soon }
  unsafe = Finding { ..dearer, survey: "engineer", is_safety: true, cost: 100 }
  (first, second) = each((dearer, unsafe), (unsafe, dearer))
  var defect = Defect.new(first)
  defect.record(second)
  expect defect.latest() == unsafe
}

test "a survey has one finding for each defect" {
  var defect = Defect.new(found("2026-05-01", 300))
  defect.record(found("2026-05-01", 400))
  expect defect.findings == [found("2026-05-01", 400)]
}

test "a closed defect opens again only if it's found on a later day" {
  var defect = Defect.new(found("2021-05-01"))
  defect.close(closed_on("2023-06-01"))
  defect.record(found("2022-05-01"))
  defect.record(found("2023-06-01"))
  expect not defect.is_open()

  defect.record(found("2023-06-02"))
  expect defect.is_open()
}

test "a defect has stayed open since a day only if it was open then, and wasn't closed after" {
  var defect = Defect.new(found("2021-05-01"))
  expect defect.is_open_since(day("2021-05-01")) and not defect.is_open_since(day("2021-04-30"))

  defect.close(closed_on("2023-06-01"))
  defect.record(found("2024-05-01"))
  expect not defect.is_open_since(day(each("2023-05-31", "2023-06-01", "2024-04-30")))
  expect defect.is_open_since(day("2024-05-01"))
}

test "reopening keeps the closures that are only history" {
  var defect = Defect.new(found("2021-05-01"))
  defect.close(closed_on("2022-06-01"))
  defect.record(found("2024-05-01"))
  defect.close(closed_on("2025-06-01"))
  defect.reopen()
  expect defect.is_open() and defect.closures == [closed_on("2022-06-01")]
}

test "a deferral counts once a year, as does planned work that wasn't done" {
  var defect = Defect.new(found("2021-05-01"))
  for _ in 0..2 { defect.decide(2022, is_funded: false) }
  defect.decide(2023, is_funded: true)
  expect defect.times_put_off_before(2022) == 0 and defect.times_put_off_by(2022) == 1
  expect defect.times_put_off_by(2023) == 1 and defect.times_put_off_by(2024) == 2

  defect.close(closed_on("2023-08-01"))
  defect.record(found("2026-05-01"))
  expect defect.times_put_off_before(2027) == 0
}

test "a decision from an older book counts unless there's a closure in its year or later" {
  (date, count) = each(("2021-12-31", 1), ("2022-01-01", 0))
  defect = Defect {
    findings: [found("2020-05-01"), found("2026-05-01")],
    closures: [closed_on(date)],
    decisions: [Decision { year: 2022, is_funded: false }],
  }

  expect defect.times_put_off_before(2027) == count
}

type Step = surveyed | mended | left_out | planned | year_passes

test "the count of deferrals matches a tally that's cleared at each closure" (
  steps: List<(Step, Bool)>,
) {
  var year = 2000, days = 0, defect = Defect.new(found("2000-01-01")), tally = Map<Int, Bool>()
  for (step, is_for_next_year) in steps.first_items(300) {
    days += 1
    today = day("{year}-01-01").plus_days(days) else panic("it's in the same year")
    match step {
      :surveyed => defect.record(found("{today}"))
      :mended => {
        defect.close(closed_on("{today}"))
        tally.clear()
      }
      :left_out | :planned => if defect.is_open() {
        plan_year = year + Int(is_for_next_year)
        defect.decide(plan_year, is_funded: step == :planned)
        tally[plan_year] = step == :planned
      }
      :year_passes => (year, days) = (year + 1, 0)
    }

    expect defect.times_put_off_before(year) == tally.count((it, _) => it < year)
    expect defect.times_put_off_by(year)
      == tally.count((it, is_funded) => it < year or not is_funded)
  }
}
