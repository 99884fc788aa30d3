// How a plan chooses and shares scaffolds.
import server/scenarios { write_file }
import /src/main {
  expect_refusal, in_empty_folder, output_of, survey_heading, with_backlog, write_money,
  write_scaffolds,
}
import ./books { receipts, with_book }

const hoist_and_tower: List<Str> = ["hoist,Hoist,3500", "tower,Tower,20000"]

const parapet_and_leak: List<Str> = [
  "parapet,Loose,urgent,yes,1000,hoist;tower,",
  "leak,Split lead,urgent,no,8000,tower,",
]

test "a plan shares one scaffold, and prices what it puts off" with scenarios {
  with_book(() => {
    write_file("money.csv", receipts.replace("20000", "8600"))
    _ = output_of("add 2021.csv money.csv")
    expect output_of("plan 2022") == """
      Work for 2022: 2 jobs, £54,900

      Package 1, on one scaffold: £54,900
        Item      Priority          Cost  Paid by         Description
        tower     scaffold       £40,000  smith £40,000   North tower
        pinnacle  urgent safety   £8,600  general £8,600  Loose
        window    soon            £6,300  smith £6,300    Bowed glass
        Sharing saves £40,000 against reaching each job alone.

      Put off: 1 job, likely to cost £50 more for each further year
        Defect  Priority  Put off before  Repair now  Each further year  Description
        gutter  routine                0      £1,300               £50?  Split lead
        ? is assumed, since the defect hasn't been watched for a year.
        Left in reach of this year's scaffolding: gutter. Coming back adds £2,000 for hoist.

      Money
        Fund     Purpose   Available  Planned  Held    Left
        general  any work     £8,600   £8,600    £0      £0
        smith    glass       £50,000  £46,300    £0  £3,700
      """
  })
}

test "a danger moves to the tower that an urgent job needs" with scenarios {
  with_backlog(hoist_and_tower, parapet_and_leak, ["general,32000,"], () => {
    expect output_of("plan 2026") == """
      Work for 2026: 2 jobs, £29,000

      Package 1, on one scaffold: £29,000
        Item     Priority          Cost  Paid by          Description
        tower    scaffold       £20,000  general £20,000  Tower
        parapet  urgent safety   £1,000  general £1,000   Loose
        leak     urgent          £8,000  general £8,000   Split lead
        Sharing saves £3,500 against reaching each job alone.

      Nothing is put off.

      Money
        Fund     Purpose   Available  Planned  Held    Left
        general  any work    £32,000  £29,000    £0  £3,000
      """
  })
}

test "that takes just the price of the tower and both jobs" with scenarios {
  (money, work) = each(("29000", "2 jobs, £29,000"), ("28999.99", "1 job, £4,500"))
  with_backlog(hoist_and_tower, parapet_and_leak, ["general,{money},"], () => {
    printed = output_of("plan 2026")
    expect printed.starts_with("Work for 2026: {work}\n")
  })
}

test "no dear scaffold goes up for a job that a cheap one reaches" with scenarios {
  jobs = ["gutter,Split,routine,no,18000,hoist,", "window,Bowed,routine,no,30000,hoist;tower,"]
  with_backlog(hoist_and_tower, jobs, ["general,50000,"], () => {
    expect output_of("plan 2026") == """
      Work for 2026: 1 job, £33,500

      Package 1, on one scaffold: £33,500
        Item    Priority     Cost  Paid by          Description
        hoist   scaffold   £3,500  general £3,500   Hoist
        window  routine   £30,000  general £30,000  Bowed

      Put off: 1 job, likely to cost £900 more for each further year
        Defect  Priority  Put off before  Repair now  Each further year  Description
        gutter  routine                0     £18,000              £900?  Split
        ? is assumed, since the defect hasn't been watched for a year.
        Left in reach of this year's scaffolding: gutter. Coming back adds £3,500 for hoist.

      Money
        Fund     Purpose   Available  Planned  Held     Left
        general  any work    £50,000  £33,500    £0  £16,500
      """
  })
}

test "no dear scaffold stays up once its other jobs have moved to another" with scenarios {
  ways = ["hoist,Hoist,3500", "nave,Nave,20000", "tower,Tower,30000"]
  jobs = [
    "parapet,Loose,urgent,yes,1000,nave;tower,",
    "gutter,Split,soon,no,2000,hoist;nave,",
    "louvres,Rotten,routine,no,7000,tower,",
  ]
  with_backlog(ways, jobs, ["general,500000,"], () => {
    expect output_of("plan 2026") == """
      Work for 2026: 3 jobs, £43,500

      Package 1, on one scaffold: £38,000
        Item     Priority          Cost  Paid by          Description
        tower    scaffold       £30,000  general £30,000  Tower
        parapet  urgent safety   £1,000  general £1,000   Loose
        louvres  routine         £7,000  general £7,000   Rotten
        Sharing saves £20,000 against reaching each job alone.

      Package 2, on one scaffold: £5,500
        Item    Priority    Cost  Paid by         Description
        hoist   scaffold  £3,500  general £3,500  Hoist
        gutter  soon      £2,000  general £2,000  Split

      Nothing is put off.

      Money
        Fund     Purpose   Available  Planned  Held      Left
        general  any work   £500,000  £43,500    £0  £456,500
      """
  })
}

test "from two surveys to a plan, in which a leak shares a danger's tower on its own gift"
    with scenarios {
  in_empty_folder(() => {
    write_scaffolds(["tower,Tower,20000"])
    write_file(
      "survey-2021.csv",
      survey_heading + """
        qi 2021,2021-05-01,vault,Hairline crack,routine,no,40000,,
        qi 2021,2021-05-01,leak,Damp,soon,no,6000,tower,roof
        qi 2021,2021-05-01,drain,Slow drain,routine,no,1200,,
        """,
    )
    write_file(
      "survey-2026.csv",
      survey_heading + """
        qi 2026,2026-05-01,vault,Cracked,urgent,yes,50000,,
        qi 2026,2026-05-01,leak,Split lead,urgent,no,8000,tower,roof
        qi 2026,2026-05-01,parapet,Loose,urgent,yes,1000,tower,
        """,
    )
    write_money(["general,21000,", "roof,8000,roof", "music,3000,organ"])
    expect output_of("add scaffolds.csv survey-2021.csv survey-2026.csv money.csv") == """
      scaffolds.csv (scaffolds): 1 added, 0 replaced, 0 unchanged
      survey-2021.csv (survey): 3 added, 0 replaced, 0 unchanged
      survey-2026.csv (survey): 3 added, 0 replaced, 0 unchanged
      money.csv (money): 3 added, 0 replaced, 0 unchanged
      Not in this survey, and still open: drain
      Given for a purpose that no defect has: music (organ)
      """
    expect output_of(`close Drain --reason "Cleared with rods" --date 2026-06-15`)
      == "Closed: drain"
    expect output_of("backlog") == """
      Defect   Priority       Last seen   Estimate  Yearly rise  Put off  Description
      parapet  urgent safety  2026-05-01    £1,000         £50?        0  Loose
      vault    urgent safety  2026-05-01   £50,000       £2,000        0  Cracked
      leak     urgent         2026-05-01    £8,000         £400        0  Split lead
      ? is assumed, since the defect hasn't been watched for a year.
      """
    expect output_of("plan 2026") == """
      SHORTFALL: urgent safety work needs £50,000 more in 2026
        Item      Cost  Short by  Money held  Description
        vault  £50,000   £50,000  -           Cracked

      Work for 2026: 2 jobs, £29,000

      Package 1, on one scaffold: £29,000
        Item     Priority          Cost  Paid by          Description
        tower    scaffold       £20,000  general £20,000  Tower
        parapet  urgent safety   £1,000  general £1,000   Loose
        leak     urgent          £8,000  roof £8,000      Split lead
        Sharing saves £20,000 against reaching each job alone.

      Put off: 1 job, likely to cost £2,000 more for each further year
        Defect  Priority       Put off before  Repair now  Each further year  Description
        vault   urgent safety               0     £50,000             £2,000  Cracked

      Money
        Fund     Purpose   Available  Planned  Held    Left
        general  any work    £21,000  £21,000    £0      £0
        roof     roof         £8,000   £8,000    £0      £0
        music    organ        £3,000       £0    £0  £3,000
      """
    expect_refusal(
      "plan 2026 --book other.json",
      "there's no book at other.json; start one with add",
      2,
    )
  })
}
