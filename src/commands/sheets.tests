// Adding sheets: what's accepted, what's refused, and what damaged input does.
import server/scenarios { run_command, write_file }
import /src/main { expect_refusal, output_of, survey_heading, work_heading }
import ./books { first_survey, second_survey, with_book }

test "a row counts once, and is corrected only on request" with scenarios {
  with_book(() => {
    expect output_of("add 2016.csv") == "2016.csv (survey): 0 added, 0 replaced, 2 unchanged"
    write_file("2016.csv", first_survey.replace("5000", "5500"))
    expect_refusal(
      "add 2016.csv",
      "2016.csv, line 3: this differs from what's already recorded; use --replace if it's right",
    )
    expect output_of("add --replace 2016.csv")
      == "2016.csv (survey): 0 added, 1 replaced, 1 unchanged"
  })
}

test "one bad row stops the whole run" with scenarios {
  (row, reason) = each(
    ("x,2021-05-01,vane,Bent,high,no,1,,", "priority must be urgent, soon or routine"),
    ("x,2021-05-01,vane,Bent,urgent,,1,,", "safety is blank"),
    ("x,2021-05-01,vane,Bent,urgent,maybe,1,,", "safety must be yes or no"),
    ("x,2021-05-01,vane,Bent,urgent,no,1,spire,", "no scaffold is called spire"),
    ("QI 2021,2021-05-01,window,Bent,urgent,no,1,,", "qi 2021, window is listed twice"),
  )
  with_book(() => {
    write_file("bad.csv", survey_heading + row)
    expect_refusal("add 2021.csv bad.csv", "bad.csv, line 2: {reason}")
  })
}

test "a work sheet with a wrong heading isn't taken for money" with scenarios {
  with_book(() => {
    heading = "reference,date,item,scaffold,fund,amount,purpose\n"
    write_file("work.csv", heading + "inv-1,2018-09-30,gutter,hoist,general,2000,")
    expect_refusal("add money.csv work.csv", "work.csv, line 1: there's no column called defect")
  })
}

test "a work sheet may have a column that names the survey" with scenarios {
  with_book(() => {
    write_file("work.csv", "survey," + work_heading + "QI 2016,a,2018-09-30,gutter,,general,1100")
    expect output_of("add money.csv work.csv").contains("work.csv (work): 1 added")
  })
}

test "a name can't send escape codes to the terminal" with scenarios {
  with_book(() => {
    write_file("odd.csv", survey_heading + "x,2017-05-01,\u{1b}[2J,Bent,urgent,yes,1,,")
    for command in ["add odd.csv", "add 2021.csv", "backlog", "plan 2022"] {
      expect not output_of(command).contains("\u{1b}")
    }
  })
}

test "a damaged sheet is entered or refused, and never crashes the program" (
  position: u16,
  new_byte: u8?,
) with scenarios {
  var damaged = copy second_survey.bytes
  at = Int(position) % damaged.size
  if new_byte is some(byte) { damaged[at] = byte } else { damaged.truncate(at) }
  with_book(() => {
    write_file("2021.csv", damaged)
    ran = run_command("add 2021.csv")
    if damaged.utf8() is none {
      expect ran.exit_code == 2
    } else if ran.exit_code != 0 {
      expect ran.exit_code == 1 and ran.stderr.starts_with("scaffold: 2021.csv, line ")
    }

    _ = output_of("backlog")
  })
}
