// Adopting a plan, and counting how often a job was put off.
import server/scenarios { write_file }
import /src/main { expect_refusal, money_heading, output_of, survey_heading }
import ./books { with_book }

test "adopting a plan remembers what it put off, once for each year" with scenarios {
  with_book(() => {
    proposal = output_of("plan 2017")
    expect not output_of("show gutter").contains("Put off")
    for _ in 0..2 {
      expect output_of("plan 2017 --adopt") == proposal + "\n\nAdopted as the plan for 2017."
    }

    _ = output_of("add money.csv")
    _ = output_of("plan 2018 --adopt")
    expect output_of("show gutter").ends_with("\n2017          Put off\n2018          Planned")
    expect output_of("backlog").contains("£250?        2  Cracked")
    expect output_of("plan 2019").contains("pinnacle  soon safety               2")
    expect output_of("funds").contains("£20,000 left")
  })
}

test "a plan that's adopted after a defect has opened again counts, even in the same year"
    with scenarios {
  with_book(() => {
    _ = output_of("plan 2021 --adopt")
    _ = output_of("close pinnacle --reason Pinned --date 2021-03-01")
    _ = output_of("add 2021.csv")
    expect output_of("backlog").contains("?        0  Loose")

    _ = output_of("plan 2021 --adopt")
    expect output_of("backlog").contains("?        1  Loose")
    expect output_of("plan 2022").contains("pinnacle  urgent safety               1")
  })
}

test "a plan that was adopted before a closure doesn't count, even if it's for a later year"
    with scenarios {
  with_book(() => {
    _ = output_of("plan 2021 --adopt")
    _ = output_of("close pinnacle --reason Pinned --date 2020-12-01")
    _ = output_of("add 2021.csv")
    expect output_of("backlog").contains("?        0  Loose")
    expect output_of("plan 2022").contains("pinnacle  urgent safety               0")
  })
}

test "a job that keeps being put off overtakes a more pressing one" with scenarios {
  with_book(() => {
    for year in 2017..2020 { _ = output_of("plan {year} --adopt") }
    write_file("door.csv", survey_heading + "QI 2020,2020-05-01,door,Rot,soon,no,1200,hoist,")
    write_file("money.csv", money_heading + "budget,2020-01-01,general,3200,")
    _ = output_of("add door.csv money.csv")
    _ = output_of("plan 2020 --adopt")
    expect output_of("show gutter").ends_with("Planned")
  })
}

test "a mistyped year or book can't be adopted" with scenarios {
  with_book(() => {
    expect_refusal("plan 2999 --adopt", "it's too early to adopt a plan for 2999")
    expect_refusal("--book x plan 2020 --adopt", "there's no book at x; start one with add", 2)
  })
}
