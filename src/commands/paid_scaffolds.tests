// Plans with a scaffold that's already paid for, in whole or in part.
import server/scenarios { write_file }
import /src/main {
  money_heading, output_of, survey_heading, with_backlog, work_heading, write_money,
}
import ./books { receipts, with_book }

// Runs a scene on a machine whose book has a tower that was paid for in July 2026.
fn with_paid_tower(scene: fn()) {
  jobs = [
    "pinnacle,Loose,urgent,yes,20000,tower,stone",
    "louvres,Rotten,soon,no,6000,tower,bells",
  ]
  with_backlog(["tower,Tower,40000"], jobs, ["general,70000,"], () => {
    write_file("work.csv", work_heading + "inv-1,2026-07-01,pinnacle,tower,general,40000")
    _ = output_of("add work.csv")
    scene()
  })
}

test "a scaffold that's paid for isn't costed again, that year or the next" with scenarios {
  with_paid_tower(() => {
    expect output_of("plan 2026") == """
      Work for 2026: 2 jobs, £26,000

      Package 1, on one scaffold: £26,000
        Item      Priority          Cost  Paid by          Description
        tower     scaffold            £0  -                Tower
        pinnacle  urgent safety  £20,000  general £20,000  Loose
        louvres   soon            £6,000  general £6,000   Rotten
        Already paid for tower: £40,000.
        Sharing saves £40,000 against reaching each job alone.

      Nothing is put off.

      Money
        Fund     Purpose   Available  Planned  Held    Left
        general  any work    £30,000  £26,000    £0  £4,000
      """
    expect output_of("plan 2027") == """
      Work for 2027: 2 jobs, £27,300

      Package 1, on one scaffold: £27,300
        Item      Priority          Cost  Paid by          Description
        tower     scaffold            £0  -                Tower
        pinnacle  urgent safety  £21,000  general £21,000  Loose
        louvres   soon            £6,300  general £6,300   Rotten
        Already paid for tower: £40,000.
        Sharing saves £40,000 against reaching each job alone.

      Nothing is put off.

      Money
        Fund     Purpose   Available  Planned  Held    Left
        general  any work    £30,000  £27,300    £0  £2,700
      """
  })
}

test "a scaffold that was paid for two years before is costed in full" with scenarios {
  with_paid_tower(() => {
    expect output_of("plan 2028") == """
      SHORTFALL: urgent safety work needs £32,000 more in 2028
        Item         Cost  Short by  Money held       Description
        tower     £40,000   £10,000  general £30,000  Tower
        pinnacle  £22,000   £22,000  -                Loose

      Work for 2028: 0 jobs, £0

      Put off: 2 jobs, likely to cost £1,300 more for each further year
        Defect    Priority       Put off before  Repair now  Each further year  Description
        pinnacle  urgent safety               0     £22,000            £1,000?  Loose
        louvres   soon                        0      £6,600              £300?  Rotten
        ? is assumed, since the defect hasn't been watched for a year.

      Money
        Fund     Purpose   Available  Planned     Held  Left
        general  any work    £30,000       £0  £30,000    £0
      """
  })
}

test "part payments add up, and each counts until its own defect is closed" with scenarios {
  with_paid_tower(() => {
    write_money(["general,50000,"])
    write_file(
      "work.csv",
      work_heading + """
        inv-1,2026-07-01,pinnacle,tower,general,10000
        inv-2,2026-07-15,louvres,tower,general,5000
        """,
    )
    _ = output_of("add money.csv work.csv --replace")
    expect output_of("plan 2026") == """
      SHORTFALL: urgent safety work needs £10,000 more in 2026
        Item         Cost  Short by  Money held       Description
        tower     £25,000        £0  general £25,000  Tower
        pinnacle  £20,000   £10,000  general £10,000  Loose
        Already paid for tower: £15,000.

      Work for 2026: 0 jobs, £0

      Put off: 2 jobs, likely to cost £1,300 more for each further year
        Defect    Priority       Put off before  Repair now  Each further year  Description
        pinnacle  urgent safety               0     £20,000            £1,000?  Loose
        louvres   soon                        0      £6,000              £300?  Rotten
        ? is assumed, since the defect hasn't been watched for a year.

      Money
        Fund     Purpose   Available  Planned     Held  Left
        general  any work    £35,000       £0  £35,000    £0
      """

    write_file("money.csv", money_heading + "appeal,2026-08-01,general,30000,")
    write_file("work.csv", work_heading + "inv-3,2026-09-01,pinnacle,,general,20000")
    expect output_of("add money.csv work.csv").ends_with("\nClosed: pinnacle")
    expect output_of("plan 2026") == """
      Work for 2026: 1 job, £41,000

      Package 1, on one scaffold: £41,000
        Item     Priority     Cost  Paid by          Description
        tower    scaffold  £35,000  general £35,000  Tower
        louvres  soon       £6,000  general £6,000   Rotten
        Already paid for tower: £5,000.

      Nothing is put off.

      Money
        Fund     Purpose   Available  Planned  Held    Left
        general  any work    £45,000  £41,000    £0  £4,000
      """
  })
}

test "a job uses a scaffold that's paid for, though another has a lower price" with scenarios {
  with_book(() => {
    write_file("money.csv", money_heading + "budget,2016-01-01,general,42000,")
    write_file("work.csv", work_heading + "inv-1,2016-07-01,pinnacle,tower,general,41000")
    _ = output_of("add money.csv work.csv")
    expect output_of("plan 2016 --adopt") == """
      Work for 2016: 1 job, £1,000

      Package 1, on one scaffold: £1,000
        Item    Priority    Cost  Paid by         Description
        tower   scaffold      £0  -               North tower
        gutter  routine   £1,000  general £1,000  Split lead
        Already paid for tower: £41,000.

      Put off: 1 job, likely to cost £250 more for each further year
        Defect    Priority     Put off before  Repair now  Each further year  Description
        pinnacle  soon safety               0      £5,000              £250?  Cracked
        ? is assumed, since the defect hasn't been watched for a year.
        Left in reach of this year's scaffolding: pinnacle. Coming back adds £40,000 for tower.

      Money
        Fund     Purpose   Available  Planned  Held  Left
        general  any work     £1,000   £1,000    £0    £0

      Adopted as the plan for 2016.
      """
  })
}

test "a shortfall lists what's been paid from any fund, in the order of its rows" with scenarios {
  with_book(() => {
    write_file("door.csv", survey_heading + "x,2021-05-01,door,Rot,urgent,yes,9000,hoist,")
    write_file("money.csv", receipts.replace("20000", "3000").replace("50,000", "500"))
    write_file(
      "work.csv",
      work_heading + """
        inv-1,2021-07-01,window,tower,smith,500
        inv-1,2021-07-01,window,tower,general,1000
        inv-2,2021-07-02,door,hoist,general,2000
        """,
    )
    _ = output_of("add 2021.csv door.csv money.csv work.csv")
    expect output_of("plan 2021").cut_text("\n\n").0 == """
      SHORTFALL: urgent safety work needs £55,500 more in 2021
        Item         Cost  Short by  Money held  Description
        hoist          £0        £0  -           Mobile hoist
        door       £9,000    £9,000  -           Rot
        tower     £38,500   £38,500  -           North tower
        pinnacle   £8,000    £8,000  -           Loose
        Already paid for hoist: £2,000.
        Already paid for tower: £1,500.
      """
  })
}
