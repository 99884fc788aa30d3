// The book's file: missing, old or damaged books, failures, and runs at the same time.
import server/scenarios {
  check_all_or_nothing, check_concurrent, read_file, run_command, write_file,
}
import /src/main { contracts_heading, expect_refusal, output_of, work_heading }
import ./books { with_book, with_contract }

table Concurrent | arguments: Str {
  survey         | "add 2021.csv"
  repeat         | "add 2016.csv"
  close          | "close gutter --reason Cleared --date 2020-01-01"
  adopt          | "plan 2022 --adopt"
  leave_out      | "plan 2022 --adopt --without gutter"
  list           | "backlog"
}

table Rival | arguments: Str {
  sign      | "add sign.csv"
  rival     | "add rival.csv"
  pay       | "add pay.csv"
  finish    | "finish c1 --date 2026-09-30"
}

test "a missing or damaged file is reported, and a damaged book is left alone" with scenarios {
  with_book(() => {
    expect_refusal("add x.csv", `"x.csv": no such file or folder`, 2)
    expect_refusal("--book x backlog", "there's no book at x; start one with add", 2)
    write_file("fabric.json", "[]")
    expect_refusal("add 2021.csv", "the book at fabric.json is damaged: must be an object", 2)
  })
}

test "a book that's been edited to break a rule is refused" with scenarios {
  (was, now) = each((`"hoist": {`, `"lift": {`), (`"amount": 2000000`, `"amount": 1`))
  with_book(() => {
    write_file("work.csv", work_heading + "inv-8,2018-09-30,gutter,,general,1100")
    _ = output_of("add money.csv work.csv")
    saved = read_file("fabric.json") else panic("add saved it")
    write_file("fabric.json", saved.replace(was, now))
    ran = run_command("plan 2022")
    expect ran.exit_code == 2 and ran.stderr.contains("is damaged")
  })
}

test "a book that was saved before there were contracts has none" with scenarios {
  with_book(() => {
    write_file(
      "fabric.json",
      `{"funds": {"general": {"purpose": null, `
        + `"receipts": [{"reference": "a", "date": "2026-01-01", "amount": 900}], `
        + `"payments": [{"reference": "b", "date": "2026-02-01", "defect": "vane", `
        + `"scaffold": null, "amount": 400}]}}}`,
    )
    expect output_of("contracts") == "No contracts have been recorded."
    expect output_of("funds").starts_with("general (for any work): £5 left\n")
  })
}

test "whatever fails, the book is the old one or the new one" with scenarios {
  with_book(() => check_all_or_nothing("add 2021.csv", reads: ["backlog"]))
}

test "two commands at once act as if one ran after the other" with scenarios {
  (first, second) = (each(Concurrent.all), each(Concurrent.all))
  with_book(() => check_concurrent(first.arguments, second.arguments))
}

test "two runs at once can't both take the same money, item or contract" with scenarios {
  (first, second) = (each(Rival.all), each(Rival.all))
  with_contract(() => {
    write_file("sign.csv", contracts_heading + "c1,2026-06-01,drain,,general,2000")
    write_file("rival.csv", contracts_heading + "c2,2026-06-01,drain,,general,100")
    write_file("pay.csv", work_heading + "inv-1,2026-07-01,finial,,general,2000")
    check_concurrent(first.arguments, second.arguments)
  })
}
