// These tests, and those in commands/, run the real main on a simulated machine.
import server/scenarios { CommandResult, read_file, run_command, write_file }
import ./commands/books { receipts, with_book }

pub fn in_empty_folder(scene: fn()) { scenarios.run(main, autostart: false, scene) }

// Runs a command that has to succeed, and returns what it printed, without the last newline.
pub fn output_of(arguments: Str) -> Text {
  ran = run_command(arguments)
  expect ran.stderr == "" and ran.exit_code == 0
  ran.stdout.trim_suffix("\n")
}

pub fn expect_refusal(arguments: Str, message: Str, exit_code: Int = 1) {
  saved = read_file("fabric.json")
  expect run_command(arguments) == CommandResult { exit_code, stderr: "scaffold: {message}\n" }
  expect read_file("fabric.json") == saved
}

pub const survey_heading =
  "survey,date,defect,description,priority,safety,cost,scaffolds,purposes\n"

pub const money_heading = "reference,date,fund,amount,purpose\n"
pub const contracts_heading = "contract,date,defect,scaffold,fund,amount\n"
pub const work_heading = "reference,date,defect,scaffold,fund,amount\n"
pub const stages_heading = "reference,date,defect,scaffold,fund,amount,contract\n"

// Writes scaffolds.csv. Each is "name,description,cost".
pub fn write_scaffolds(ways: [Str]) {
  write_file("scaffolds.csv", "scaffold,description,cost\n" + ways.join("\n"))
}

// Writes survey.csv. Each job is "defect,description,priority,safety,cost,scaffolds,purposes".
pub fn write_survey(jobs: [Str], date: Str = "2026-05-01") {
  write_file("survey.csv", survey_heading + jobs.map(it => "qi,{date},{it}\n").join(""))
}

// Writes money.csv. Each fund is "name,amount,purpose". Its receipt is called budget or, if it has
// a purpose, gift.
pub fn write_money(funds: [Str]) {
  rows = funds.map(it => "{if it.ends_with(",") { "budget" } else { "gift" }},2025-01-01,{it}\n")
  write_file("money.csv", money_heading + rows.join(""))
}

// Runs a scene on a machine whose book has just those three sheets.
fn with_backlog(ways: [Str], jobs: [Str], funds: [Str], scene: fn()) {
  in_empty_folder(() => {
    write_scaffolds(ways)
    write_survey(jobs)
    write_money(funds)
    _ = output_of("add scaffolds.csv survey.csv money.csv")
    scene()
  })
}

test "a shortfall is shown first, with the money that's held for it" with scenarios {
  with_book(() => {
    write_file("money.csv", money_heading + "budget,2017-01-01,general,20000,")
    _ = output_of("add 2021.csv money.csv")
    expect output_of("plan 2022") == """
      SHORTFALL: urgent safety work needs £28,600 more in 2022
        Item         Cost  Short by  Money held       Description
        tower     £40,000   £20,000  general £20,000  North tower
        pinnacle   £8,600    £8,600  -                Loose

      Work for 2022: 0 jobs, £0

      Put off: 3 jobs, likely to cost £950 more for each further year
        Defect    Priority       Put off before  Repair now  Each further year  Description
        pinnacle  urgent safety               0      £8,600               £600  Loose
        window    soon                        0      £6,300              £300?  Bowed glass
        gutter    routine                     0      £1,300               £50?  Split lead
        ? is assumed, since the defect hasn't been watched for a year.

      Money
        Fund     Purpose   Available  Planned     Held  Left
        general  any work    £20,000       £0  £20,000    £0
      """
  })
}

test "a plan shares one scaffold, and prices what it puts off" with scenarios {
  with_book(() => {
    write_file("money.csv", receipts.replace("20000", "8600"))
    _ = output_of("add 2021.csv money.csv")
    expect output_of("plan 2022") == """
      Work for 2022: 2 jobs, £54,900

      Package 1, on one scaffold: £54,900
        Item      Priority          Cost  Paid by         Description
        tower     scaffold       £40,000  smith £40,000   North tower
        pinnacle  urgent safety   £8,600  general £8,600  Loose
        window    soon            £6,300  smith £6,300    Bowed glass
        Sharing saves £40,000 against reaching each job alone.

      Put off: 1 job, likely to cost £50 more for each further year
        Defect  Priority  Put off before  Repair now  Each further year  Description
        gutter  routine                0      £1,300               £50?  Split lead
        ? is assumed, since the defect hasn't been watched for a year.
        Left in reach of this year's scaffolding: gutter. Coming back adds £2,000 for hoist.

      Money
        Fund     Purpose   Available  Planned  Held    Left
        general  any work     £8,600   £8,600    £0      £0
        smith    glass       £50,000  £46,300    £0  £3,700
      """
  })
}

// Runs a scene on a machine whose book has a tower that was paid for in July 2026.
fn with_paid_tower(scene: fn()) {
  jobs = [
    "pinnacle,Loose,urgent,yes,20000,tower,stone",
    "louvres,Rotten,soon,no,6000,tower,bells",
  ]
  with_backlog(["tower,Tower,40000"], jobs, ["general,70000,"], () => {
    write_file("work.csv", work_heading + "inv-1,2026-07-01,pinnacle,tower,general,40000")
    _ = output_of("add work.csv")
    scene()
  })
}

test "a scaffold that's paid for isn't costed again, that year or the next" with scenarios {
  with_paid_tower(() => {
    expect output_of("plan 2026") == """
      Work for 2026: 2 jobs, £26,000

      Package 1, on one scaffold: £26,000
        Item      Priority          Cost  Paid by          Description
        tower     scaffold            £0  -                Tower
        pinnacle  urgent safety  £20,000  general £20,000  Loose
        louvres   soon            £6,000  general £6,000   Rotten
        Already paid for tower: £40,000.
        Sharing saves £40,000 against reaching each job alone.

      Nothing is put off.

      Money
        Fund     Purpose   Available  Planned  Held    Left
        general  any work    £30,000  £26,000    £0  £4,000
      """
    expect output_of("plan 2027") == """
      Work for 2027: 2 jobs, £27,300

      Package 1, on one scaffold: £27,300
        Item      Priority          Cost  Paid by          Description
        tower     scaffold            £0  -                Tower
        pinnacle  urgent safety  £21,000  general £21,000  Loose
        louvres   soon            £6,300  general £6,300   Rotten
        Already paid for tower: £40,000.
        Sharing saves £40,000 against reaching each job alone.

      Nothing is put off.

      Money
        Fund     Purpose   Available  Planned  Held    Left
        general  any work    £30,000  £27,300    £0  £2,700
      """
  })
}

test "a scaffold that was paid for two years before is costed in full" with scenarios {
  with_paid_tower(() => {
    expect output_of("plan 2028") == """
      SHORTFALL: urgent safety work needs £32,000 more in 2028
        Item         Cost  Short by  Money held       Description
        tower     £40,000   £10,000  general £30,000  Tower
        pinnacle  £22,000   £22,000  -                Loose

      Work for 2028: 0 jobs, £0

      Put off: 2 jobs, likely to cost £1,300 more for each further year
        Defect    Priority       Put off before  Repair now  Each further year  Description
        pinnacle  urgent safety               0     £22,000            £1,000?  Loose
        louvres   soon                        0      £6,600              £300?  Rotten
        ? is assumed, since the defect hasn't been watched for a year.

      Money
        Fund     Purpose   Available  Planned     Held  Left
        general  any work    £30,000       £0  £30,000    £0
      """
  })
}

test "part payments add up, and each counts until its own defect is closed" with scenarios {
  with_paid_tower(() => {
    write_money(["general,50000,"])
    write_file(
      "work.csv",
      work_heading + """
        inv-1,2026-07-01,pinnacle,tower,general,10000
        inv-2,2026-07-15,louvres,tower,general,5000
        """,
    )
    _ = output_of("add money.csv work.csv --replace")
    expect output_of("plan 2026") == """
      SHORTFALL: urgent safety work needs £10,000 more in 2026
        Item         Cost  Short by  Money held       Description
        tower     £25,000        £0  general £25,000  Tower
        pinnacle  £20,000   £10,000  general £10,000  Loose
        Already paid for tower: £15,000.

      Work for 2026: 0 jobs, £0

      Put off: 2 jobs, likely to cost £1,300 more for each further year
        Defect    Priority       Put off before  Repair now  Each further year  Description
        pinnacle  urgent safety               0     £20,000            £1,000?  Loose
        louvres   soon                        0      £6,000              £300?  Rotten
        ? is assumed, since the defect hasn't been watched for a year.

      Money
        Fund     Purpose   Available  Planned     Held  Left
        general  any work    £35,000       £0  £35,000    £0
      """

    write_file("money.csv", money_heading + "appeal,2026-08-01,general,30000,")
    write_file("work.csv", work_heading + "inv-3,2026-09-01,pinnacle,,general,20000")
    expect output_of("add money.csv work.csv").ends_with("\nClosed: pinnacle")
    expect output_of("plan 2026") == """
      Work for 2026: 1 job, £41,000

      Package 1, on one scaffold: £41,000
        Item     Priority     Cost  Paid by          Description
        tower    scaffold  £35,000  general £35,000  Tower
        louvres  soon       £6,000  general £6,000   Rotten
        Already paid for tower: £5,000.

      Nothing is put off.

      Money
        Fund     Purpose   Available  Planned  Held    Left
        general  any work    £45,000  £41,000    £0  £4,000
      """
  })
}

test "a job uses a scaffold that's paid for, though another has a lower price" with scenarios {
  with_book(() => {
    write_file("money.csv", money_heading + "budget,2016-01-01,general,42000,")
    write_file("work.csv", work_heading + "inv-1,2016-07-01,pinnacle,tower,general,41000")
    _ = output_of("add money.csv work.csv")
    expect output_of("plan 2016 --adopt") == """
      Work for 2016: 1 job, £1,000

      Package 1, on one scaffold: £1,000
        Item    Priority    Cost  Paid by         Description
        tower   scaffold      £0  -               North tower
        gutter  routine   £1,000  general £1,000  Split lead
        Already paid for tower: £41,000.

      Put off: 1 job, likely to cost £250 more for each further year
        Defect    Priority     Put off before  Repair now  Each further year  Description
        pinnacle  soon safety               0      £5,000              £250?  Cracked
        ? is assumed, since the defect hasn't been watched for a year.
        Left in reach of this year's scaffolding: pinnacle. Coming back adds £40,000 for tower.

      Money
        Fund     Purpose   Available  Planned  Held  Left
        general  any work     £1,000   £1,000    £0    £0

      Adopted as the plan for 2016.
      """
  })
}

test "a shortfall lists what's been paid from any fund, in the order of its rows" with scenarios {
  with_book(() => {
    write_file("door.csv", survey_heading + "x,2021-05-01,door,Rot,urgent,yes,9000,hoist,")
    write_file("money.csv", receipts.replace("20000", "3000").replace("50,000", "500"))
    write_file(
      "work.csv",
      work_heading + """
        inv-1,2021-07-01,window,tower,smith,500
        inv-1,2021-07-01,window,tower,general,1000
        inv-2,2021-07-02,door,hoist,general,2000
        """,
    )
    _ = output_of("add 2021.csv door.csv money.csv work.csv")
    expect output_of("plan 2021").cut_text("\n\n").0 == """
      SHORTFALL: urgent safety work needs £55,500 more in 2021
        Item         Cost  Short by  Money held  Description
        hoist          £0        £0  -           Mobile hoist
        door       £9,000    £9,000  -           Rot
        tower     £38,500   £38,500  -           North tower
        pinnacle   £8,000    £8,000  -           Loose
        Already paid for hoist: £2,000.
        Already paid for tower: £1,500.
      """
  })
}

test "the shortfall allows for a gift that another job would bring" with scenarios {
  jobs = [
    "parapet,Loose,urgent,yes,4000,tower,",
    "window,Bowed,soon,no,8000,tower,glass",
  ]
  with_backlog(["tower,Tower,23000"], jobs, ["general,5000,", "glass,21000,glass"], () => {
    expect output_of("plan 2026") == """
      SHORTFALL: urgent safety work needs £9,000 more in 2026
        Item        Cost  Short by  Money held      Description
        tower    £23,000   £18,000  general £5,000  Tower
        parapet   £4,000    £4,000  -               Loose
        These rows come to £22,000, but planning again with £9,000 more covers them.
        That takes the gifts that come with: window.

      Work for 2026: 0 jobs, £0

      Put off: 2 jobs, likely to cost £600 more for each further year
        Defect   Priority       Put off before  Repair now  Each further year  Description
        parapet  urgent safety               0      £4,000              £200?  Loose
        window   soon                        0      £8,000              £400?  Bowed
        ? is assumed, since the defect hasn't been watched for a year.

      Money
        Fund     Purpose   Available  Planned     Held  Left
        general  any work     £5,000       £0   £5,000    £0
        glass    glass       £21,000       £0  £21,000    £0
      """

    write_file("appeal.csv", money_heading + "appeal,2026-06-01,general,9000,")
    _ = output_of("add appeal.csv")
    expect output_of("plan 2026") == """
      Work for 2026: 2 jobs, £35,000

      Package 1, on one scaffold: £35,000
        Item     Priority          Cost  Paid by                         Description
        tower    scaffold       £23,000  general £2,000 + glass £21,000  Tower
        parapet  urgent safety   £4,000  general £4,000                  Loose
        window   soon            £8,000  general £8,000                  Bowed
        Sharing saves £23,000 against reaching each job alone.

      Nothing is put off.

      Money
        Fund     Purpose   Available  Planned  Held  Left
        general  any work    £14,000  £14,000    £0    £0
        glass    glass       £21,000  £21,000    £0    £0
      """
  })
}

test "a gift that the sum relies on is held, and the rest goes to other work" with scenarios {
  jobs = [
    "parapet,Loose,urgent,yes,4000,tower,",
    "step,Broken,urgent,yes,1000,,",
    "window,Bowed,soon,no,8000,tower,glass",
    "porch,Cracked,routine,no,21000,,glass",
    "pipes,Dented,routine,no,3000,,organ",
  ]
  funds = ["general,6000,", "glass,21000,glass", "organ,5000,organ"]
  with_backlog(["tower,Tower,23000"], jobs, funds, () => {
    expect output_of("plan 2026") == """
      SHORTFALL: urgent safety work needs £9,000 more in 2026
        Item        Cost  Short by  Money held      Description
        tower    £23,000   £18,000  general £5,000  Tower
        parapet   £4,000    £4,000  -               Loose
        These rows come to £22,000, but planning again with £9,000 more covers them.
        That takes the gifts that come with: window.

      Work for 2026: 2 jobs, £4,000

      Package 1, from the ground: £4,000
        Item   Priority         Cost  Paid by         Description
        step   urgent safety  £1,000  general £1,000  Broken
        pipes  routine        £3,000  organ £3,000    Dented

      Put off: 3 jobs, likely to cost £1,650 more for each further year
        Defect   Priority       Put off before  Repair now  Each further year  Description
        parapet  urgent safety               0      £4,000              £200?  Loose
        window   soon                        0      £8,000              £400?  Bowed
        porch    routine                     0     £21,000            £1,050?  Cracked
        ? is assumed, since the defect hasn't been watched for a year.

      Money
        Fund     Purpose   Available  Planned     Held    Left
        general  any work     £6,000   £1,000   £5,000      £0
        glass    glass       £21,000       £0  £21,000      £0
        organ    organ        £5,000   £3,000       £0  £2,000
      """

    write_money(["general,2000,", "glass,52000,glass"])
    _ = output_of("add money.csv --replace")
    expect output_of("plan 2026") == """
      SHORTFALL: urgent safety work needs £3,000 more in 2026
        Item       Cost  Short by  Money held      Description
        parapet  £4,000    £3,000  general £1,000  Loose

      Work for 2026: 4 jobs, £56,000

      Package 1, from the ground: £25,000
        Item   Priority          Cost  Paid by         Description
        step   urgent safety   £1,000  general £1,000  Broken
        pipes  routine         £3,000  organ £3,000    Dented
        porch  routine        £21,000  glass £21,000   Cracked

      Package 2, on one scaffold: £31,000
        Item    Priority     Cost  Paid by        Description
        tower   scaffold  £23,000  glass £23,000  Tower
        window  soon       £8,000  glass £8,000   Bowed

      Put off: 1 job, likely to cost £200 more for each further year
        Defect   Priority       Put off before  Repair now  Each further year  Description
        parapet  urgent safety               0      £4,000              £200?  Loose
        ? is assumed, since the defect hasn't been watched for a year.
        Left in reach of this year's scaffolding: parapet. Coming back adds £23,000 for tower.

      Money
        Fund     Purpose   Available  Planned    Held    Left
        general  any work     £2,000   £1,000  £1,000      £0
        glass    glass       £52,000  £52,000      £0      £0
        organ    organ        £5,000   £3,000      £0  £2,000
      """
  })
}

test "the shortfall names only the jobs whose gifts lower it" with scenarios {
  jobs = [
    "parapet,Loose,urgent,yes,4000,tower,",
    "window,Bowed,soon,no,8000,tower,glass",
    "lancet,Cracked,routine,no,2000,tower,glass",
    "louvres,Rotten,soon,no,3000,tower,bells",
    "clock,Rusty,routine,no,6000,tower,clock",
  ]
  funds = [
    "general,15000,",
    "glass,12000,glass",
    "bells,10000,bells",
    "clock,6000,clock",
  ]
  with_backlog(["tower,Tower,50000"], jobs, funds, () => {
    write_file("work.csv", work_heading + "inv-1,2026-07-01,parapet,tower,general,10000")
    _ = output_of("add work.csv")
    expect output_of("plan 2026") == """
      SHORTFALL: urgent safety work needs £22,000 more in 2026
        Item        Cost  Short by  Money held      Description
        tower    £40,000   £35,000  general £5,000  Tower
        parapet   £4,000    £4,000  -               Loose
        Already paid for tower: £10,000.
        These rows come to £39,000, but planning again with £22,000 more covers them.
        That takes the gifts that come with: lancet, louvres.

      Work for 2026: 0 jobs, £0

      Put off: 5 jobs, likely to cost £1,150 more for each further year
        Defect   Priority       Put off before  Repair now  Each further year  Description
        parapet  urgent safety               0      £4,000              £200?  Loose
        window   soon                        0      £8,000              £400?  Bowed
        louvres  soon                        0      £3,000              £150?  Rotten
        clock    routine                     0      £6,000              £300?  Rusty
        lancet   routine                     0      £2,000              £100?  Cracked
        ? is assumed, since the defect hasn't been watched for a year.

      Money
        Fund     Purpose   Available  Planned     Held    Left
        general  any work     £5,000       £0   £5,000      £0
        glass    glass       £12,000       £0  £12,000      £0
        bells    bells       £10,000       £0  £10,000      £0
        clock    clock        £6,000       £0       £0  £6,000
      """
  })
}

test "the shortfall allows for a scaffold that the full plan wouldn't need" with scenarios {
  jobs = [
    "parapet,Loose,urgent,yes,4000,tower,",
    "finial,Loose,urgent,yes,1000,hoist;tower,",
  ]
  with_backlog(["tower,Tower,23000", "hoist,Hoist,3000"], jobs, ["general,5000,"], () => {
    expect output_of("plan 2026") == """
      SHORTFALL: urgent safety work needs £23,000 more in 2026
        Item        Cost  Short by  Money held      Description
        tower    £23,000   £22,000  general £1,000  Tower
        parapet   £4,000    £4,000  -               Loose
        These rows come to £26,000, but planning again with £23,000 more covers them.

      Work for 2026: 1 job, £4,000

      Package 1, on one scaffold: £4,000
        Item    Priority         Cost  Paid by         Description
        hoist   scaffold       £3,000  general £3,000  Hoist
        finial  urgent safety  £1,000  general £1,000  Loose

      Put off: 1 job, likely to cost £200 more for each further year
        Defect   Priority       Put off before  Repair now  Each further year  Description
        parapet  urgent safety               0      £4,000              £200?  Loose
        ? is assumed, since the defect hasn't been watched for a year.

      Money
        Fund     Purpose   Available  Planned    Held  Left
        general  any work     £5,000   £4,000  £1,000    £0
      """
  })
}

test "a gift pays for its job and part of a danger's tower, though another danger waits"
    with scenarios {
  jobs = [
    "parapet,Loose,urgent,yes,1000,tower,",
    "window,Bowed,routine,no,8000,tower,glass",
    "vault,Cracked,urgent,yes,50000,,",
  ]
  with_backlog(["tower,Tower,20000"], jobs, ["general,11000,", "glass,18000,glass"], () => {
    expect output_of("plan 2026") == """
      SHORTFALL: urgent safety work needs £50,000 more in 2026
        Item      Cost  Short by  Money held  Description
        vault  £50,000   £50,000  -           Cracked

      Work for 2026: 2 jobs, £29,000

      Package 1, on one scaffold: £29,000
        Item     Priority          Cost  Paid by                          Description
        tower    scaffold       £20,000  general £10,000 + glass £10,000  Tower
        parapet  urgent safety   £1,000  general £1,000                   Loose
        window   routine         £8,000  glass £8,000                     Bowed
        Sharing saves £20,000 against reaching each job alone.

      Put off: 1 job, likely to cost £2,500 more for each further year
        Defect  Priority       Put off before  Repair now  Each further year  Description
        vault   urgent safety               0     £50,000            £2,500?  Cracked
        ? is assumed, since the defect hasn't been watched for a year.

      Money
        Fund     Purpose   Available  Planned  Held  Left
        general  any work    £11,000  £11,000    £0    £0
        glass    glass       £18,000  £18,000    £0    £0
      """
  })
}

test "the cheaper of two dangers is mended from a tower that a gift helps to pay for"
    with scenarios {
  jobs = [
    "coping,Loose,urgent,yes,4000,tower,",
    "finial,Split,urgent,yes,1000,tower,",
    "window,Bowed,routine,no,8000,tower,glass",
  ]
  with_backlog(["tower,Tower,23000"], jobs, ["general,13000,", "glass,21000,glass"], () => {
    printed = output_of("plan 2026")
    expect printed.starts_with("""
      SHORTFALL: urgent safety work needs £2,000 more in 2026
        Item      Cost  Short by  Money held      Description
        coping  £4,000    £2,000  general £2,000  Loose

      Work for 2026: 2 jobs, £32,000
      """)
  })
}

const hoist_and_tower: List<Str> = ["hoist,Hoist,3500", "tower,Tower,20000"]

const parapet_and_leak: List<Str> = [
  "parapet,Loose,urgent,yes,1000,hoist;tower,",
  "leak,Split lead,urgent,no,8000,tower,",
]

test "a danger moves to the tower that an urgent job needs" with scenarios {
  with_backlog(hoist_and_tower, parapet_and_leak, ["general,32000,"], () => {
    expect output_of("plan 2026") == """
      Work for 2026: 2 jobs, £29,000

      Package 1, on one scaffold: £29,000
        Item     Priority          Cost  Paid by          Description
        tower    scaffold       £20,000  general £20,000  Tower
        parapet  urgent safety   £1,000  general £1,000   Loose
        leak     urgent          £8,000  general £8,000   Split lead
        Sharing saves £3,500 against reaching each job alone.

      Nothing is put off.

      Money
        Fund     Purpose   Available  Planned  Held    Left
        general  any work    £32,000  £29,000    £0  £3,000
      """
  })
}

test "that takes just the price of the tower and both jobs" with scenarios {
  (money, work) = each(("29000", "2 jobs, £29,000"), ("28999.99", "1 job, £4,500"))
  with_backlog(hoist_and_tower, parapet_and_leak, ["general,{money},"], () => {
    printed = output_of("plan 2026")
    expect printed.starts_with("Work for 2026: {work}\n")
  })
}

test "no dear scaffold goes up for a job that a cheap one reaches" with scenarios {
  jobs = ["gutter,Split,routine,no,18000,hoist,", "window,Bowed,routine,no,30000,hoist;tower,"]
  with_backlog(hoist_and_tower, jobs, ["general,50000,"], () => {
    expect output_of("plan 2026") == """
      Work for 2026: 1 job, £33,500

      Package 1, on one scaffold: £33,500
        Item    Priority     Cost  Paid by          Description
        hoist   scaffold   £3,500  general £3,500   Hoist
        window  routine   £30,000  general £30,000  Bowed

      Put off: 1 job, likely to cost £900 more for each further year
        Defect  Priority  Put off before  Repair now  Each further year  Description
        gutter  routine                0     £18,000              £900?  Split
        ? is assumed, since the defect hasn't been watched for a year.
        Left in reach of this year's scaffolding: gutter. Coming back adds £3,500 for hoist.

      Money
        Fund     Purpose   Available  Planned  Held     Left
        general  any work    £50,000  £33,500    £0  £16,500
      """
  })
}

test "no dear scaffold stays up once its other jobs have moved to another" with scenarios {
  ways = ["hoist,Hoist,3500", "nave,Nave,20000", "tower,Tower,30000"]
  jobs = [
    "parapet,Loose,urgent,yes,1000,nave;tower,",
    "gutter,Split,soon,no,2000,hoist;nave,",
    "louvres,Rotten,routine,no,7000,tower,",
  ]
  with_backlog(ways, jobs, ["general,500000,"], () => {
    expect output_of("plan 2026") == """
      Work for 2026: 3 jobs, £43,500

      Package 1, on one scaffold: £38,000
        Item     Priority          Cost  Paid by          Description
        tower    scaffold       £30,000  general £30,000  Tower
        parapet  urgent safety   £1,000  general £1,000   Loose
        louvres  routine         £7,000  general £7,000   Rotten
        Sharing saves £20,000 against reaching each job alone.

      Package 2, on one scaffold: £5,500
        Item    Priority    Cost  Paid by         Description
        hoist   scaffold  £3,500  general £3,500  Hoist
        gutter  soon      £2,000  general £2,000  Split

      Nothing is put off.

      Money
        Fund     Purpose   Available  Planned  Held      Left
        general  any work   £500,000  £43,500    £0  £456,500
      """
  })
}

test "adopting a plan remembers what it put off, once for each year" with scenarios {
  with_book(() => {
    proposal = output_of("plan 2017")
    expect not output_of("show gutter").contains("Put off")
    for _ in 0..2 {
      expect output_of("plan 2017 --adopt") == proposal + "\n\nAdopted as the plan for 2017."
    }

    _ = output_of("add money.csv")
    _ = output_of("plan 2018 --adopt")
    expect output_of("show gutter").ends_with("\n2017          Put off\n2018          Planned")
    expect output_of("backlog").contains("£250?        2  Cracked")
    expect output_of("plan 2019").contains("pinnacle  soon safety               2")
    expect output_of("funds").contains("£20,000 left")
  })
}

test "a plan that's adopted after a defect has opened again counts, even in the same year"
    with scenarios {
  with_book(() => {
    _ = output_of("plan 2021 --adopt")
    _ = output_of("close pinnacle --reason Pinned --date 2021-03-01")
    _ = output_of("add 2021.csv")
    expect output_of("backlog").contains("?        0  Loose")

    _ = output_of("plan 2021 --adopt")
    expect output_of("backlog").contains("?        1  Loose")
    expect output_of("plan 2022").contains("pinnacle  urgent safety               1")
  })
}

test "a plan that was adopted before a closure doesn't count, even if it's for a later year"
    with scenarios {
  with_book(() => {
    _ = output_of("plan 2021 --adopt")
    _ = output_of("close pinnacle --reason Pinned --date 2020-12-01")
    _ = output_of("add 2021.csv")
    expect output_of("backlog").contains("?        0  Loose")
    expect output_of("plan 2022").contains("pinnacle  urgent safety               0")
  })
}

test "a job that keeps being put off overtakes a more pressing one" with scenarios {
  with_book(() => {
    for year in 2017..2020 { _ = output_of("plan {year} --adopt") }
    write_file("door.csv", survey_heading + "QI 2020,2020-05-01,door,Rot,soon,no,1200,hoist,")
    write_file("money.csv", money_heading + "budget,2020-01-01,general,3200,")
    _ = output_of("add door.csv money.csv")
    _ = output_of("plan 2020 --adopt")
    expect output_of("show gutter").ends_with("Planned")
  })
}

// Runs a scene on a machine whose book has five jobs, and too little money for them all.
fn with_five_jobs(scene: fn()) {
  jobs = [
    "parapet,Loose coping,urgent,yes,4000,tower,stone",
    "louvres,Rotten louvres,routine,no,3500,tower,bells",
    "window,Bowed panels,soon,no,8000,transept,glass",
    "gable,Open joints,routine,no,2500,transept,stone",
    "drain,Slow drain,routine,no,1200,,",
  ]
  in_empty_folder(() => {
    write_scaffolds(["tower,Tower scaffold,23000", "transept,Transept scaffold,12000"])
    write_survey(jobs, date: "2026-05-18")
    write_money(["general,31000,", "glass,20000,glass"])
    expect output_of("add scaffolds.csv survey.csv money.csv") == """
      scaffolds.csv (scaffolds): 2 added, 0 replaced, 0 unchanged
      survey.csv (survey): 5 added, 0 replaced, 0 unchanged
      money.csv (money): 2 added, 0 replaced, 0 unchanged
      """
    scene()
  })
}

test "a job that's left out is put off, and its money goes to other work" with scenarios {
  with_five_jobs(() => {
    expect output_of("plan 2026 --without louvres") == """
      Work for 2026: 4 jobs, £50,700

      Package 1, on one scaffold: £27,000
        Item     Priority          Cost  Paid by          Description
        tower    scaffold       £23,000  general £23,000  Tower scaffold
        parapet  urgent safety   £4,000  general £4,000   Loose coping

      Package 2, on one scaffold: £22,500
        Item      Priority     Cost  Paid by         Description
        transept  scaffold  £12,000  glass £12,000   Transept scaffold
        window    soon       £8,000  glass £8,000    Bowed panels
        gable     routine    £2,500  general £2,500  Open joints
        Sharing saves £12,000 against reaching each job alone.

      Package 3, from the ground: £1,200
        Item   Priority    Cost  Paid by         Description
        drain  routine   £1,200  general £1,200  Slow drain

      Put off: 1 job, likely to cost £175 more for each further year
        Defect   Priority  Put off before  Repair now  Each further year  Description
        louvres  routine                0      £3,500              £175?  Rotten louvres
        ? is assumed, since the defect hasn't been watched for a year.
        Left in reach of this year's scaffolding: louvres. Coming back adds £23,000 for tower.
        Left out on request: louvres.

      Money
        Fund     Purpose   Available  Planned  Held  Left
        general  any work    £31,000  £30,700    £0  £300
        glass    glass       £20,000  £20,000    £0    £0
      """
  })
}

test "adopting records a job that's left out as put off, and forgets the request" with scenarios {
  with_five_jobs(() => {
    expect output_of("plan 2026 --without WINDOW --without louvres --without window --adopt") == """
      Work for 2026: 2 jobs, £28,200

      Package 1, on one scaffold: £27,000
        Item     Priority          Cost  Paid by          Description
        tower    scaffold       £23,000  general £23,000  Tower scaffold
        parapet  urgent safety   £4,000  general £4,000   Loose coping

      Package 2, from the ground: £1,200
        Item   Priority    Cost  Paid by         Description
        drain  routine   £1,200  general £1,200  Slow drain

      Put off: 3 jobs, likely to cost £700 more for each further year
        Defect   Priority  Put off before  Repair now  Each further year  Description
        window   soon                   0      £8,000              £400?  Bowed panels
        louvres  routine                0      £3,500              £175?  Rotten louvres
        gable    routine                0      £2,500              £125?  Open joints
        ? is assumed, since the defect hasn't been watched for a year.
        Left in reach of this year's scaffolding: louvres. Coming back adds £23,000 for tower.
        Left out on request: louvres, window.

      Money
        Fund     Purpose   Available  Planned  Held     Left
        general  any work    £31,000  £28,200    £0   £2,800
        glass    glass       £20,000       £0    £0  £20,000

      Adopted as the plan for 2026.
      """
    expect_refusal("plan 2026 --without steeple --adopt", "no open defect is called steeple")
    expect output_of("show louvres") == """
      Defect        louvres (open)
      Reached from  tower
      Purposes      bells
      2026          Put off
      2026-05-18    Found by qi: routine, £3,500: Rotten louvres
      """
    expect output_of("plan 2026") == """
      Work for 2026: 3 jobs, £50,500

      Package 1, on one scaffold: £30,500
        Item     Priority          Cost  Paid by          Description
        tower    scaffold       £23,000  general £23,000  Tower scaffold
        parapet  urgent safety   £4,000  general £4,000   Loose coping
        louvres  routine         £3,500  general £3,500   Rotten louvres
        Sharing saves £23,000 against reaching each job alone.

      Package 2, on one scaffold: £20,000
        Item      Priority     Cost  Paid by        Description
        transept  scaffold  £12,000  glass £12,000  Transept scaffold
        window    soon       £8,000  glass £8,000   Bowed panels

      Put off: 2 jobs, likely to cost £185 more for each further year
        Defect  Priority  Put off before  Repair now  Each further year  Description
        gable   routine                0      £2,500              £125?  Open joints
        drain   routine                0      £1,200               £60?  Slow drain
        ? is assumed, since the defect hasn't been watched for a year.
        Left in reach of this year's scaffolding: gable. Coming back adds £12,000 for transept.

      Money
        Fund     Purpose   Available  Planned  Held  Left
        general  any work    £31,000  £30,500    £0  £500
        glass    glass       £20,000  £20,000    £0    £0
      """
  })
}

test "a job that's left out is named, even if it wouldn't have been chosen" with scenarios {
  with_five_jobs(() => {
    expect output_of(`plan 2026 --without "  Gable "`)
      == output_of("plan 2026").replace("\n\nMoney", "\n  Left out on request: gable.\n\nMoney")
  })
}

test "a closed defect, a repair under contract or a danger can't be left out" with scenarios {
  (name, message) = each(
    ("Gable", "no open defect is called gable"),
    ("drain", "drain can't be left out, since contract c1 covers its repair"),
    (
      "parapet",
      "parapet can't be left out, since urgent safety work is always funded or shown as a shortfall",
    ),
  )
  adopt = each("", " --adopt")
  with_five_jobs(() => {
    write_file("contracts.csv", contracts_heading + "c1,2026-06-01,drain,,general,1200")
    expect output_of("add contracts.csv")
      == "contracts.csv (contracts): 1 added, 0 replaced, 0 unchanged"
    _ = output_of("close gable --reason Pointed")
    expect_refusal("plan 2026 --without louvres --without {name}{adopt}", message)
  })
}

test "a job can be left out if its contract is finished, or is only for its scaffold"
    with scenarios {
  with_five_jobs(() => {
    write_file(
      "contracts.csv",
      contracts_heading + "c1,2026-06-01,drain,,general,1\nc2,2026-06-01,window,transept,glass,1",
    )
    _ = output_of("add contracts.csv")
    _ = output_of("finish c1")
    _ = output_of("reopen drain")
    printed = output_of("plan 2026 --without window --without drain")
    expect printed.contains("Left in reach of this year's scaffolding: window, gable.")
    expect printed.contains("\n  Left out on request: drain, window.\n\n")
  })
}

test "the sum to appeal for counts on no gift from a job that's left out" with scenarios {
  with_book(() => {
    write_file("money.csv", money_heading + "legacy,2017-02-01,smith,50000,glass")
    _ = output_of("add 2021.csv money.csv")
    expect output_of("plan 2021").starts_with("SHORTFALL: urgent safety work needs £8,000 more")
    expect output_of("plan 2021 --without window")
      .starts_with("SHORTFALL: urgent safety work needs £48,000 more")
  })
}

test "the help for a plan says how to leave a job out" with scenarios {
  with_book(() => {
    expect output_of("plan --help").contains("--without DEFECT  put this job off")
  })
}

test "a mistyped year or book can't be adopted" with scenarios {
  with_book(() => {
    expect_refusal("plan 2999 --adopt", "it's too early to adopt a plan for 2999")
    expect_refusal("--book x plan 2020 --adopt", "there's no book at x; start one with add", 2)
  })
}
