// Plans with a shortfall: the sum to appeal for, what's held, and what still goes ahead.
import server/scenarios { write_file }
import /src/main { money_heading, output_of, with_backlog, work_heading, write_money }
import ./books { with_book }

test "a shortfall is shown first, with the money that's held for it" with scenarios {
  with_book(() => {
    write_file("money.csv", money_heading + "budget,2017-01-01,general,20000,")
    _ = output_of("add 2021.csv money.csv")
    expect output_of("plan 2022") == """
      SHORTFALL: urgent safety work needs £28,600 more in 2022
        Item         Cost  Short by  Money held       Description
        tower     £40,000   £20,000  general £20,000  North tower
        pinnacle   £8,600    £8,600  -                Loose

      Work for 2022: 0 jobs, £0

      Put off: 3 jobs, likely to cost £950 more for each further year
        Defect    Priority       Put off before  Repair now  Each further year  Description
        pinnacle  urgent safety               0      £8,600               £600  Loose
        window    soon                        0      £6,300              £300?  Bowed glass
        gutter    routine                     0      £1,300               £50?  Split lead
        ? is assumed, since the defect hasn't been watched for a year.

      Money
        Fund     Purpose   Available  Planned     Held  Left
        general  any work    £20,000       £0  £20,000    £0
      """
  })
}

test "the shortfall allows for a gift that another job would bring" with scenarios {
  jobs = [
    "parapet,Loose,urgent,yes,4000,tower,",
    "window,Bowed,soon,no,8000,tower,glass",
  ]
  with_backlog(["tower,Tower,23000"], jobs, ["general,5000,", "glass,21000,glass"], () => {
    expect output_of("plan 2026") == """
      SHORTFALL: urgent safety work needs £9,000 more in 2026
        Item        Cost  Short by  Money held      Description
        tower    £23,000   £18,000  general £5,000  Tower
        parapet   £4,000    £4,000  -               Loose
        These rows come to £22,000, but planning again with £9,000 more covers them.
        That takes the gifts that come with: window.

      Work for 2026: 0 jobs, £0

      Put off: 2 jobs, likely to cost £600 more for each further year
        Defect   Priority       Put off before  Repair now  Each further year  Description
        parapet  urgent safety               0      £4,000              £200?  Loose
        window   soon                        0      £8,000              £400?  Bowed
        ? is assumed, since the defect hasn't been watched for a year.

      Money
        Fund     Purpose   Available  Planned     Held  Left
        general  any work     £5,000       £0   £5,000    £0
        glass    glass       £21,000       £0  £21,000    £0
      """

    write_file("appeal.csv", money_heading + "appeal,2026-06-01,general,9000,")
    _ = output_of("add appeal.csv")
    expect output_of("plan 2026") == """
      Work for 2026: 2 jobs, £35,000

      Package 1, on one scaffold: £35,000
        Item     Priority          Cost  Paid by                         Description
        tower    scaffold       £23,000  general £2,000 + glass £21,000  Tower
        parapet  urgent safety   £4,000  general £4,000                  Loose
        window   soon            £8,000  general £8,000                  Bowed
        Sharing saves £23,000 against reaching each job alone.

      Nothing is put off.

      Money
        Fund     Purpose   Available  Planned  Held  Left
        general  any work    £14,000  £14,000    £0    £0
        glass    glass       £21,000  £21,000    £0    £0
      """
  })
}

test "the shortfall names only the jobs whose gifts lower it" with scenarios {
  jobs = [
    "parapet,Loose,urgent,yes,4000,tower,",
    "window,Bowed,soon,no,8000,tower,glass",
    "lancet,Cracked,routine,no,2000,tower,glass",
    "louvres,Rotten,soon,no,3000,tower,bells",
    "clock,Rusty,routine,no,6000,tower,clock",
  ]
  funds = [
    "general,15000,",
    "glass,12000,glass",
    "bells,10000,bells",
    "clock,6000,clock",
  ]
  with_backlog(["tower,Tower,50000"], jobs, funds, () => {
    write_file("work.csv", work_heading + "inv-1,2026-07-01,parapet,tower,general,10000")
    _ = output_of("add work.csv")
    expect output_of("plan 2026") == """
      SHORTFALL: urgent safety work needs £22,000 more in 2026
        Item        Cost  Short by  Money held      Description
        tower    £40,000   £35,000  general £5,000  Tower
        parapet   £4,000    £4,000  -               Loose
        Already paid for tower: £10,000.
        These rows come to £39,000, but planning again with £22,000 more covers them.
        That takes the gifts that come with: lancet, louvres.

      Work for 2026: 0 jobs, £0

      Put off: 5 jobs, likely to cost £1,150 more for each further year
        Defect   Priority       Put off before  Repair now  Each further year  Description
        parapet  urgent safety               0      £4,000              £200?  Loose
        window   soon                        0      £8,000              £400?  Bowed
        louvres  soon                        0      £3,000              £150?  Rotten
        clock    routine                     0      £6,000              £300?  Rusty
        lancet   routine                     0      £2,000              £100?  Cracked
        ? is assumed, since the defect hasn't been watched for a year.

      Money
        Fund     Purpose   Available  Planned     Held    Left
        general  any work     £5,000       £0   £5,000      £0
        glass    glass       £12,000       £0  £12,000      £0
        bells    bells       £10,000       £0  £10,000      £0
        clock    clock        £6,000       £0       £0  £6,000
      """
  })
}

test "the shortfall allows for a scaffold that the full plan wouldn't need" with scenarios {
  jobs = [
    "parapet,Loose,urgent,yes,4000,tower,",
    "finial,Loose,urgent,yes,1000,hoist;tower,",
  ]
  with_backlog(["tower,Tower,23000", "hoist,Hoist,3000"], jobs, ["general,5000,"], () => {
    expect output_of("plan 2026") == """
      SHORTFALL: urgent safety work needs £23,000 more in 2026
        Item        Cost  Short by  Money held      Description
        tower    £23,000   £22,000  general £1,000  Tower
        parapet   £4,000    £4,000  -               Loose
        These rows come to £26,000, but planning again with £23,000 more covers them.

      Work for 2026: 1 job, £4,000

      Package 1, on one scaffold: £4,000
        Item    Priority         Cost  Paid by         Description
        hoist   scaffold       £3,000  general £3,000  Hoist
        finial  urgent safety  £1,000  general £1,000  Loose

      Put off: 1 job, likely to cost £200 more for each further year
        Defect   Priority       Put off before  Repair now  Each further year  Description
        parapet  urgent safety               0      £4,000              £200?  Loose
        ? is assumed, since the defect hasn't been watched for a year.

      Money
        Fund     Purpose   Available  Planned    Held  Left
        general  any work     £5,000   £4,000  £1,000    £0
      """
  })
}

test "a gift that the sum relies on is held, and the rest goes to other work" with scenarios {
  jobs = [
    "parapet,Loose,urgent,yes,4000,tower,",
    "step,Broken,urgent,yes,1000,,",
    "window,Bowed,soon,no,8000,tower,glass",
    "porch,Cracked,routine,no,21000,,glass",
    "pipes,Dented,routine,no,3000,,organ",
  ]
  funds = ["general,6000,", "glass,21000,glass", "organ,5000,organ"]
  with_backlog(["tower,Tower,23000"], jobs, funds, () => {
    expect output_of("plan 2026") == """
      SHORTFALL: urgent safety work needs £9,000 more in 2026
        Item        Cost  Short by  Money held      Description
        tower    £23,000   £18,000  general £5,000  Tower
        parapet   £4,000    £4,000  -               Loose
        These rows come to £22,000, but planning again with £9,000 more covers them.
        That takes the gifts that come with: window.

      Work for 2026: 2 jobs, £4,000

      Package 1, from the ground: £4,000
        Item   Priority         Cost  Paid by         Description
        step   urgent safety  £1,000  general £1,000  Broken
        pipes  routine        £3,000  organ £3,000    Dented

      Put off: 3 jobs, likely to cost £1,650 more for each further year
        Defect   Priority       Put off before  Repair now  Each further year  Description
        parapet  urgent safety               0      £4,000              £200?  Loose
        window   soon                        0      £8,000              £400?  Bowed
        porch    routine                     0     £21,000            £1,050?  Cracked
        ? is assumed, since the defect hasn't been watched for a year.

      Money
        Fund     Purpose   Available  Planned     Held    Left
        general  any work     £6,000   £1,000   £5,000      £0
        glass    glass       £21,000       £0  £21,000      £0
        organ    organ        £5,000   £3,000       £0  £2,000
      """

    write_money(["general,2000,", "glass,52000,glass"])
    _ = output_of("add money.csv --replace")
    expect output_of("plan 2026") == """
      SHORTFALL: urgent safety work needs £3,000 more in 2026
        Item       Cost  Short by  Money held      Description
        parapet  £4,000    £3,000  general £1,000  Loose

      Work for 2026: 4 jobs, £56,000

      Package 1, from the ground: £25,000
        Item   Priority          Cost  Paid by         Description
        step   urgent safety   £1,000  general £1,000  Broken
        pipes  routine         £3,000  organ £3,000    Dented
        porch  routine        £21,000  glass £21,000   Cracked

      Package 2, on one scaffold: £31,000
        Item    Priority     Cost  Paid by        Description
        tower   scaffold  £23,000  glass £23,000  Tower
        window  soon       £8,000  glass £8,000   Bowed

      Put off: 1 job, likely to cost £200 more for each further year
        Defect   Priority       Put off before  Repair now  Each further year  Description
        parapet  urgent safety               0      £4,000              £200?  Loose
        ? is assumed, since the defect hasn't been watched for a year.
        Left in reach of this year's scaffolding: parapet. Coming back adds £23,000 for tower.

      Money
        Fund     Purpose   Available  Planned    Held    Left
        general  any work     £2,000   £1,000  £1,000      £0
        glass    glass       £52,000  £52,000      £0      £0
        organ    organ        £5,000   £3,000      £0  £2,000
      """
  })
}

test "a gift pays for its job and part of a danger's tower, though another danger waits"
    with scenarios {
  jobs = [
    "parapet,Loose,urgent,yes,1000,tower,",
    "window,Bowed,routine,no,8000,tower,glass",
    "vault,Cracked,urgent,yes,50000,,",
  ]
  with_backlog(["tower,Tower,20000"], jobs, ["general,11000,", "glass,18000,glass"], () => {
    expect output_of("plan 2026") == """
      SHORTFALL: urgent safety work needs £50,000 more in 2026
        Item      Cost  Short by  Money held  Description
        vault  £50,000   £50,000  -           Cracked

      Work for 2026: 2 jobs, £29,000

      Package 1, on one scaffold: £29,000
        Item     Priority          Cost  Paid by                          Description
        tower    scaffold       £20,000  general £10,000 + glass £10,000  Tower
        parapet  urgent safety   £1,000  general £1,000                   Loose
        window   routine         £8,000  glass £8,000                     Bowed
        Sharing saves £20,000 against reaching each job alone.

      Put off: 1 job, likely to cost £2,500 more for each further year
        Defect  Priority       Put off before  Repair now  Each further year  Description
        vault   urgent safety               0     £50,000            £2,500?  Cracked
        ? is assumed, since the defect hasn't been watched for a year.

      Money
        Fund     Purpose   Available  Planned  Held  Left
        general  any work    £11,000  £11,000    £0    £0
        glass    glass       £18,000  £18,000    £0    £0
      """
  })
}

test "the cheaper of two dangers is mended from a tower that a gift helps to pay for"
    with scenarios {
  jobs = [
    "coping,Loose,urgent,yes,4000,tower,",
    "finial,Split,urgent,yes,1000,tower,",
    "window,Bowed,routine,no,8000,tower,glass",
  ]
  with_backlog(["tower,Tower,23000"], jobs, ["general,13000,", "glass,21000,glass"], () => {
    printed = output_of("plan 2026")
    expect printed.starts_with("""
      SHORTFALL: urgent safety work needs £2,000 more in 2026
        Item      Cost  Short by  Money held      Description
        coping  £4,000    £2,000  general £2,000  Loose

      Work for 2026: 2 jobs, £32,000
      """)
  })
}
