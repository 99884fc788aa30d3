// A gift's bill for a scaffold, when it comes after the repair.
import server/scenarios { write_file }
import /src/main {
  expect_refusal, in_empty_folder, output_of, work_heading, write_money, write_scaffolds,
  write_survey,
}

// Runs a scene on a machine whose window was mended on 2025-07-01. The gift paid for some of its
// tower 365 days later, and has £4,000 left.
fn with_mended_window(scene: fn()) {
  in_empty_folder(() => {
    write_scaffolds(["tower,Tower,23000"])
    write_survey(["window,Bowed,soon,no,8000,tower,glass"], date: "2025-05-01")
    write_money(["general,5000,", "glass,31000,glass"])
    write_file(
      "work.csv",
      work_heading + """
        inv-1,2025-07-01,window,,glass,7000
        inv-2,2026-07-01,window,tower,glass,20000
        """,
    )
    expect output_of("add scaffolds.csv survey.csv money.csv work.csv")
      .ends_with("work.csv (work): 2 added, 0 replaced, 0 unchanged\nClosed: window")
    scene()
  })
}

const closed_too_long = "glass can't pay for tower, since window was closed on 2025-07-01"

test "a gift can't pay for a scaffold over 365 days after its defect was closed" with scenarios {
  with_mended_window(() => {
    write_file("late.csv", work_heading + "inv-3,2026-07-02,window,tower,glass,3000")
    expect_refusal("add late.csv", "late.csv, line 2: {closed_too_long}")

    write_file(
      "late.csv",
      work_heading + """
        inv-3,2026-07-02,window,tower,general,3000
        inv-4,2026-08-01,window,,glass,1000
        """,
    )
    expect output_of("add late.csv") == "late.csv (work): 2 added, 0 replaced, 0 unchanged"
    expect output_of("funds") == """
      general (for any work): £2,000 left
        2025-01-01  budget   £5,000
        2026-07-02  inv-3   -£3,000  tower, to reach window

      glass (for glass): £3,000 left
        2025-01-01  gift    £31,000
        2025-07-01  inv-1   -£7,000  window
        2026-07-01  inv-2  -£20,000  tower, to reach window
        2026-08-01  inv-4   -£1,000  window
      """
  })
}

test "any other reason to refuse a late bill for a scaffold comes first" with scenarios {
  (row, reason) = each(
    ("inv-3,2026-07-02,window,tower,glass,4001", "this would overdraw the fund by £1"),
    ("inv-3,2026-07-02,window,spire,glass,1", "no scaffold is called spire"),
    (
      "inv-2,2026-07-02,window,tower,glass,20000",
      "this differs from what's already recorded; use --replace if it's right",
    ),
  )
  with_mended_window(() => {
    write_file("late.csv", work_heading + row)
    expect_refusal("add late.csv", "late.csv, line 2: {reason}")
  })
}

test "a late bill that's in the book stays, and can be withdrawn but not corrected" with scenarios {
  with_mended_window(() => {
    write_file("earlier.csv", work_heading + "inv-1,2025-06-30,window,,glass,7000")
    _ = output_of("add --replace earlier.csv")
    refusal = "bill.csv, line 2: " + closed_too_long.replace("07-01", "06-30")
    bill = work_heading + "inv-2,2026-07-01,window,tower,glass,"

    write_file("bill.csv", bill + "20000")
    expect output_of("add bill.csv") == "bill.csv (work): 0 added, 0 replaced, 1 unchanged"
    write_file("bill.csv", bill + "19000")
    expect_refusal("add --replace bill.csv", refusal)
    write_file("bill.csv", bill + "0")
    expect output_of("add --replace bill.csv").ends_with("0 added, 1 replaced, 0 unchanged")
    write_file("bill.csv", bill + "20000")
    expect_refusal("add --replace bill.csv", refusal)
  })
}
