// Correcting a row's fund, defect or scaffold.
import server/scenarios { write_file }
import /src/main {
  contracts_heading, expect_refusal, in_empty_folder, money_heading, output_of, work_heading,
  write_money, write_survey,
}
import ./books { scaffolds }

// Runs a scene on a machine whose book has the gutter's bill against the parapet by mistake. That
// leaves £22,000 of the general fund, of which £1,000 is owed for the gutter.
fn with_misplaced_bill(scene: fn()) {
  in_empty_folder(() => {
    write_file("scaffolds.csv", scaffolds)
    write_survey([
      "parapet,Loose,urgent,yes,9000,,",
      "gutter,Split,soon,no,8000,,",
      "vane,Bent,soon,no,1000,,",
    ])
    write_money(["general,30000,"])
    write_file("contracts.csv", contracts_heading + "c1,2026-06-01,gutter,,general,1000")
    write_file("work.csv", work_heading + "inv-1,2026-07-01,parapet,,general,8000")
    _ = output_of("add scaffolds.csv survey.csv money.csv contracts.csv work.csv")
    scene()
  })
}

fn twin_of(place: Str) -> Text {
  "the book has a row with the same reference, date and amount, {place}; list that row too, "
    + "with 0 and --replace to withdraw it, or unchanged to keep both"
}

test "a row whose fund, defect or scaffold is changed isn't taken for a new one" with scenarios {
  (sheet, place) = each(
    (work_heading + "inv-1,2026-07-01,gutter,,general,8000", "in general, for parapet"),
    (work_heading + "INV-1,2026-07-01,parapet,hoist,general,8000", "in general, for parapet"),
    (money_heading + "budget,2025-01-01,smith,30000,glass", "in general"),
    (contracts_heading + "c1,2026-06-01,vane,,general,1000", "in general, for gutter"),
  )
  replace = each("", " --replace")
  with_misplaced_bill(() => {
    write_file("more.csv", sheet)
    expect_refusal("add more.csv{replace}", "more.csv, line 2: {twin_of(place)}")
  })
}

test "the row that's matched is named, even if the two would overdraw their fund" with scenarios {
  with_misplaced_bill(() => {
    write_file("more.csv", work_heading + "inv-2,2026-07-01,vane,tower,general,20000")
    _ = output_of("add more.csv")
    write_file("more.csv", work_heading + "inv-2,2026-07-01,vane,hoist,general,20000")
    place = "in general, for tower to reach vane"
    expect_refusal("add more.csv", "more.csv, line 2: {twin_of(place)}")
  })
}

test "a bill is moved by listing its old row with 0, and moved back the same way" with scenarios {
  with_misplaced_bill(() => {
    write_file(
      "both.csv",
      work_heading + """
        inv-1,2026-07-01,gutter,,general,8000
        inv-1,2026-07-01,parapet,,general,0
        """,
    )
    expect output_of("add both.csv --replace") == """
      both.csv (work): 1 added, 1 replaced, 0 unchanged
      Closed: gutter
      Open again: parapet
      """
    expect_refusal(
      "add work.csv{each("", " --replace")}",
      "work.csv, line 2: {twin_of("in general, for gutter")}",
    )

    write_file("undo.csv", work_heading + "inv-1,2026-07-01,gutter,,general,0")
    _ = output_of("add work.csv undo.csv --replace")
    expect output_of("funds").starts_with("general (for any work): £22,000 left")
  })
}

test "a row that's moved onto another corrects that one, and the old row stays" with scenarios {
  with_misplaced_bill(() => {
    write_file("more.csv", work_heading + "inv-1,2026-07-01,vane,,general,1000")
    _ = output_of("add more.csv")
    write_file("more.csv", work_heading + "inv-1,2026-07-01,vane,,general,8000")
    expect output_of("add more.csv --replace")
      == "more.csv (work): 0 added, 1 replaced, 0 unchanged"
    expect output_of("funds").starts_with("general (for any work): £14,000 left")
  })
}
