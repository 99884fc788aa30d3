// Receipts, and payments for completed work.
import server/scenarios { write_file }
import /src/main { expect_refusal, money_heading, output_of, work_heading }
import ./books { receipts, with_book }

test "money adds up in its fund, and the same receipt counts once" with scenarios {
  with_book(() => {
    write_file("more.csv", money_heading + "fete,2018-07-01,General,120.50,")
    _ = output_of("add money.csv")
    _ = output_of("add money.csv more.csv")
    expect output_of("funds") == """
      general (for any work): £20,120.50 left
        2017-01-01  budget  £20,000
        2018-07-01  fete    £120.50

      smith (for glass): £50,000 left
        2017-02-01  legacy  £50,000
      """
  })
}

test "a gift's restriction can't be lifted" with scenarios {
  with_book(() => {
    _ = output_of("add money.csv")
    write_file("money.csv", receipts.replace("glass", ""))
    expect_refusal(
      "add --replace money.csv",
      "money.csv, line 3: smith is for glass, and that can't change; use another fund",
    )
  })
}

test "a gift that matches no defect is pointed out" with scenarios {
  with_book(() => {
    expect output_of("add money.csv").ends_with("no defect has: smith (glass)")
    expect not output_of("add money.csv 2021.csv").contains("smith")
  })
}

test "completed work spends money and closes its defect" with scenarios {
  with_book(() => {
    write_file(
      "work.csv",
      work_heading + """
        inv-7,2022-09-01,window,tower,smith,40000
        inv-8,2022-09-30,window,,smith,6500
        inv-8,2022-09-30,gutter,,general,1100
        """,
    )
    expect output_of("add work.csv money.csv 2021.csv").ends_with("\nClosed: gutter, window")
    expect output_of("add work.csv") == "work.csv (work): 0 added, 0 replaced, 3 unchanged"
    expect output_of("funds") == """
      general (for any work): £18,900 left
        2017-01-01  budget  £20,000
        2022-09-30  inv-8   -£1,100  gutter

      smith (for glass): £3,500 left
        2017-02-01  legacy   £50,000
        2022-09-01  inv-7   -£40,000  tower, to reach window
        2022-09-30  inv-8    -£6,500  window
      """
    expect output_of("show gutter").ends_with("Repaired, and paid for by general (inv-8)")
  })
}

test "withdrawing a payment returns its money and opens its defect" with scenarios {
  with_book(() => {
    write_file("work.csv", work_heading + "inv-8,2018-09-30,gutter,,general,1100")
    _ = output_of("add money.csv work.csv")
    write_file("work.csv", work_heading + "inv-8,2018-09-30,gutter,,general,0")
    expect output_of("add --replace work.csv").ends_with("\nOpen again: gutter")
    expect output_of("funds").contains("£20,000 left")
  })
}

test "a withdrawal can be added again, and the old sheet doesn't undo it" with scenarios {
  with_book(() => {
    write_file("old.csv", work_heading + "inv-8,2018-09-30,gutter,,general,1100")
    write_file("new.csv", work_heading + "inv-8,2018-09-30,gutter,,general,0")
    _ = output_of("add money.csv")
    funds = output_of("funds")
    _ = output_of("add old.csv")
    _ = output_of("add --replace new.csv")
    expect_refusal(
      "add old.csv",
      "old.csv, line 2: this differs from what's already recorded; use --replace if it's right",
    )
    expect output_of("add new.csv") == "new.csv (work): 0 added, 0 replaced, 1 unchanged"
    expect output_of("funds") == funds
    expect output_of("add --replace old.csv").ends_with("\nClosed: gutter")
  })
}

test "correcting a payment doesn't close a danger that was reopened" with scenarios {
  with_book(() => {
    write_file("work.csv", work_heading + "deposit,2021-09-30,pinnacle,,general,1000")
    _ = output_of("add 2021.csv money.csv work.csv")
    _ = output_of("reopen pinnacle")
    write_file("work.csv", work_heading + "deposit,2021-09-30,pinnacle,,general,1100")
    expect output_of("add --replace work.csv") == """
      work.csv (work): 0 added, 1 replaced, 0 unchanged
      Paid for, but still open: pinnacle
      """
    expect output_of("plan 2022").contains("pinnacle  urgent safety")

    write_file("work.csv", work_heading + "balance,2022-03-01,pinnacle,,general,7000")
    expect output_of("add work.csv").ends_with("\nClosed: pinnacle")
  })
}

test "correcting a repair's date moves its closure" with scenarios {
  with_book(() => {
    write_file("work.csv", work_heading + "inv-8,2018-09-30,pinnacle,,general,1000")
    _ = output_of("add 2021.csv money.csv work.csv")
    write_file("work.csv", work_heading + "inv-8,2021-09-30,pinnacle,,general,1000")
    expect output_of("add --replace work.csv").ends_with("\nClosed: pinnacle")
    expect not output_of("show pinnacle").contains("2018")
  })
}

test "a scaffold's bill, or a late one for a defect found since, closes nothing" with scenarios {
  with_book(() => {
    _ = output_of("add money.csv 2021.csv")
    write_file(
      "work.csv",
      work_heading + """
        inv-1,2018-09-30,gutter,hoist,general,2000
        inv-2,2018-09-30,pinnacle,,general,500
        """,
    )
    expect output_of("add work.csv") == """
      work.csv (work): 2 added, 0 replaced, 0 unchanged
      Paid for, but still open: pinnacle
      """
  })
}

test "work that breaks a rule about money is refused" with scenarios {
  (rows, reason) = each(
    ("a,2022-01-01,pinnacle,,smith,1", "2: smith may only pay for glass"),
    ("a,2022-01-01,pinnacle,tower,smith,1", "2: smith may only pay for glass"),
    (
      "a,2022-01-01,window,hoist,smith,1",
      "2: a gift can't pay for hoist, which isn't the cheapest way to reach window",
    ),
    ("a,2022-01-01,gutter,,general,20001", "2: this would overdraw the fund by £1"),
    ("a,2022-01-01,gutter,,jones,1", "2: no fund is called jones"),
    ("a,2022-01-01,gutter,spire,general,1", "2: no scaffold is called spire"),
    ("a,2020-01-01,window,,general,1", "2: window hadn't been found by 2020-01-01"),
    ("a,2022-01-01,gutter,,general,0", "2: the amount is 0; use close for work that cost nothing"),
    (
      "a,2022-01-01,gutter,tower,general,1\na,2022-01-01,window,tower,general,1",
      "3: general, a, scaffold tower is listed twice",
    ),
  )
  with_book(() => {
    write_file("work.csv", work_heading + rows)
    expect_refusal("add money.csv 2021.csv work.csv", "work.csv, line {reason}")
  })
}
