// A defect's life: surveys, closures, the backlog and its history.
import server/scenarios { run_command }
import /src/main { expect_refusal, output_of }
import ./books { with_book }

test "the backlog is carried from one survey to the next" with scenarios {
  with_book(() => {
    expect output_of("add 2021.csv") == """
      2021.csv (survey): 2 added, 0 replaced, 0 unchanged
      Not in this survey, and still open: gutter
      """
    expect output_of("backlog") == """
      Defect    Priority       Last seen   Estimate  Yearly rise  Put off  Description
      pinnacle  urgent safety  2021-05-01    £8,000         £600        0  Loose
      window    soon           2021-05-01    £6,000        £300?        0  Bowed glass
      gutter    routine        2016-05-01    £1,000         £50?        0  Split lead
      ? is assumed, since the defect hasn't been watched for a year.
      """
  })
}

test "a defect is left out if the newest survey in the run doesn't list it" with scenarios {
  with_book(() => {
    expect output_of("add 2021.csv 2016.csv").ends_with("and still open: gutter")
    expect not output_of("add 2016.csv").contains("still open")
  })
}

test "a defect is closed by hand, and opens if a later survey finds it" with scenarios {
  with_book(() => {
    expect output_of("close Pinnacle --reason Pinned --date 2018-01-01") == "Closed: pinnacle"
    expect not output_of("backlog").contains("pinnacle")
    expect output_of("add 2016.csv").ends_with("In this survey, but closed since: pinnacle")
    expect output_of("add 2021.csv").contains("\nOpen again: pinnacle\n")
    expect output_of("backlog").contains("pinnacle")
  })
}

test "a closure can be taken back" with scenarios {
  with_book(() => {
    before = output_of("backlog")
    expect_refusal("reopen gutter", "gutter is already open")
    _ = output_of("close gutter --reason Mistake")
    expect_refusal("close gutter --reason Again", "gutter is already closed")
    expect output_of("reopen gutter") == "Open again: gutter"
    expect output_of("backlog") == before
  })
}

test "a closure needs a known defect, a reason and a possible date" with scenarios {
  with_book(() => {
    expect_refusal("close vane --reason Gone", "no defect is called vane")
    expect_refusal("close gutter --reason Gone --date 2999-01-01", "2999-01-01 is in the future")
    expect_refusal(
      "close gutter --reason Gone --date 2016-04-30",
      "gutter was still there on 2016-05-01, so it can't be closed earlier",
    )
    expect run_command("close gutter --reason ' '").exit_code == 2
  })
}

test "a defect's history is shown in order of date" with scenarios {
  with_book(() => {
    _ = output_of("close pinnacle --reason Pinned --date 2018-01-01")
    _ = output_of("add 2021.csv")
    expect output_of("show pinnacle") == """
      Defect        pinnacle (open)
      Reached from  tower
      Purposes      stone
      2016-05-01    Found by qi 2016: soon safety, £5,000: Cracked
      2018-01-01    Closed: Pinned
      2021-05-01    Found by qi 2021: urgent safety, £8,000: Loose
      """
    expect_refusal("show vane", "no defect is called vane")
  })
}
