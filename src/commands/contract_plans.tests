// Plans that have work under contract, or a danger that has outgrown its contract.
import server/scenarios { write_file }
import /src/main {
  contracts_heading, expect_refusal, in_empty_folder, output_of, stages_heading, survey_heading,
  work_heading, write_money,
}
import ./books { with_deposits, with_second_contract }

// Runs a scene on a machine whose pinnacle was mended under a contract that's still live for its
// retention, and has since been found again as a far dearer danger.
fn with_outgrown_contract(scene: fn()) {
  in_empty_folder(() => {
    write_file("qi.csv", survey_heading + "qi,2025-03-01,pinnacle,Open joints,soon,no,5000,,")
    write_money(["general,10000,"])
    write_file("contracts.csv", contracts_heading + "c1,2025-04-01,pinnacle,,general,5000")
    write_file("work.csv", stages_heading + "inv-1,2025-08-01,pinnacle,,general,4750,c1")
    write_file("storm.csv", survey_heading + "storm,2026-10-01,pinnacle,Split,urgent,yes,90000,,")
    _ = output_of("add qi.csv money.csv contracts.csv work.csv")
    _ = output_of("add storm.csv")
    scene()
  })
}

test "a plan offers no money that's owed, and counts no stage payment as already paid"
    with scenarios {
  with_deposits(() => {
    _ = output_of("finish c1 --date 2026-09-30")
    _ = output_of("reopen parapet")
    plan = output_of("plan 2026")
    expect plan.contains("\n  tower    £23,000   £20,500  general £2,500  Tower scaffold\n")
    expect not plan.contains("Already paid")
    expect plan.cut_text("\nMoney\n").1 == """
        Fund     Purpose   Available  Planned    Held    Left
        general  any work     £2,500       £0  £2,500      £0
        glass    glass        £8,000       £0      £0  £8,000
        Available leaves out £14,000 that's owed on contracts.
      """
  })
}

test "a scaffold under contract is up in any year, even after its defect is closed" with scenarios {
  with_deposits(() => {
    _ = output_of("close parapet --reason Gone --date 2026-07-01")
    write_file("more.csv", work_heading + "inv-2,2026-07-02,finial,tower,general,100")
    _ = output_of("add more.csv")
    year = each(2026, 2030)
    plan = output_of("plan {year}")
    expect plan.lines().any(line => {
      line.words().list().join(" ") == "tower scaffold £0 contract c1 Tower scaffold"
    })

    expect not plan.contains("Already paid")
  })
}

test "a scaffold under contract leaves jobs in reach, even if none uses it" with scenarios {
  with_deposits(() => {
    for name in ["parapet", "window", "finial"] {
      _ = output_of("close {name} --reason Gone --date 2026-07-01")
    }

    plan = output_of("plan 2026")
    expect plan.starts_with("Work for 2026: 1 job, £1,200\n\nPackage 1, from the ground")
    expect plan.contains(
      "Left in reach of this year's scaffolding: louvres. Coming back adds £23,000 for tower."
    )
  })
}

test "a danger waits on a scaffold under contract, and not on a cheaper one" with scenarios {
  with_deposits(() => {
    _ = output_of("close parapet --reason Gone --date 2026-07-01")
    write_file("hoist.csv", "scaffold,description,cost\nhoist,Hoist,100")
    write_file("vane.csv", survey_heading + "qi,2026-05-18,vane,Loose,urgent,yes,3000,hoist;tower,")
    _ = output_of("add hoist.csv vane.csv")
    _ = output_of("close window --reason Gone --date 2026-07-01")
    expect output_of("plan 2026").cut_text("\n\n").0 == """
      SHORTFALL: urgent safety work needs £500 more in 2026
        Item     Cost  Short by  Money held      Description
        tower      £0        £0  contract c1     Tower scaffold
        vane   £3,000      £500  general £2,500  Loose
      """
  })
}

test "a plan does the work that's under contract, and charges nothing for it" with scenarios {
  with_deposits(() => {
    expect output_of("plan 2026") == """
      Work for 2026: 4 jobs, £10,200

      Package 1, on one scaffold: £9,000
        Item     Priority         Cost  Paid by         Description
        tower    scaffold           £0  contract c1     Tower scaffold
        parapet  urgent safety      £0  contract c1     Loose coping
        window   soon           £8,000  glass £8,000    Bowed panels
        finial   routine        £1,000  general £1,000  Split finial
        Sharing saves £46,000 against reaching each job alone.

      Package 2, from the ground: £1,200
        Item   Priority    Cost  Paid by         Description
        drain  routine   £1,200  general £1,200  Slow drain

      Put off: 1 job, likely to cost £450 more for each further year
        Defect   Priority  Put off before  Repair now  Each further year  Description
        louvres  routine                0      £9,000              £450?  Rotten louvres
        ? is assumed, since the defect hasn't been watched for a year.
        Left in reach of this year's scaffolding: louvres. Coming back adds £23,000 for tower.

      Money
        Fund     Purpose   Available  Planned  Held  Left
        general  any work     £2,500   £2,200    £0  £300
        glass    glass        £8,000   £8,000    £0    £0
        Available leaves out £14,000 that's owed on contracts.
      """
  })
}

test "a repair under contract can be a shortfall, if its scaffold isn't" with scenarios {
  with_second_contract(() => {
    expect output_of("plan 2026") == """
      SHORTFALL: urgent safety work needs £21,950 more in 2026
        Item       Cost  Short by  Money held      Description
        tower   £23,000   £21,950  general £1,050  Tower scaffold
        finial       £0        £0  contract c2     Hanging by its dowel

      Work for 2026: 1 job, £0

      Package 1, from the ground: £0
        Item   Priority  Cost  Paid by      Description
        drain  routine     £0  contract c2  Slow drain

      Put off: 3 jobs, likely to cost £900 more for each further year
        Defect   Priority       Put off before  Repair now  Each further year  Description
        finial   urgent safety               0          £0               £50?  Hanging by its dowel
        window   soon                        0      £8,000              £400?  Bowed panels
        louvres  routine                     0      £9,000              £450?  Rotten louvres
        ? is assumed, since the defect hasn't been watched for a year.

      Money
        Fund     Purpose   Available  Planned    Held    Left
        general  any work     £1,050       £0  £1,050      £0
        glass    glass        £8,000       £0      £0  £8,000
        Available leaves out £2,450 that's owed on contracts.
      """
  })
}

test "a repair under contract is done from the first such scaffold that it lists" with scenarios {
  with_deposits(() => {
    write_file("lifts.csv", "scaffold,description,cost\nhoist,Hoist,100\nlift,Lift,30000")
    write_file(
      "vane.csv",
      survey_heading + """
        qi,2026-05-18,vane,Bent,routine,no,700,hoist;lift;tower,
        qi,2026-05-18,cross,Bent,routine,no,700,lift,
        qi,2026-05-18,door,Rot,urgent,no,10,hoist,
        """,
    )
    write_file(
      "more.csv",
      contracts_heading + """
        c2,2026-06-01,vane,,general,1
        c2,2026-06-01,cross,,general,1
        c3,2026-06-01,vane,lift,general,1
        """,
    )
    _ = output_of("add lifts.csv vane.csv more.csv")
    plan = output_of("plan 2026 --adopt")
    expect plan.contains("\n  hoist  scaffold  £100  general £100  Hoist\n")
    expect plan.contains("""
      on one scaffold: £0
        Item   Priority  Cost  Paid by      Description
        lift   scaffold    £0  contract c3  Lift
        cross  routine     £0  contract c2  Bent
        vane   routine     £0  contract c2  Bent
        Sharing saves £100 against reaching each job alone.
      """)
    expect output_of("show vane").contains("Planned")
  })
}

test "a plan asks for a danger's price once it has outgrown its contract" with scenarios {
  with_outgrown_contract(() => {
    expect output_of("plan 2026") == """
      SHORTFALL: urgent safety work needs £85,000 more in 2026
        Item         Cost  Short by  Money held      Description
        pinnacle  £90,000   £85,000  general £5,000  Split

      Work for 2026: 0 jobs, £0

      Put off: 1 job, likely to cost £53,685 more for each further year
        Defect    Priority       Put off before  Repair now  Each further year  Description
        pinnacle  urgent safety               0     £90,000            £53,685  Split

      Money
        Fund     Purpose   Available  Planned    Held  Left
        general  any work     £5,000       £0  £5,000    £0
        Available leaves out £250 that's owed on contracts.
      """
  })
}

test "an outgrown contract keeps its item until it's finished, which leaves the danger open"
    with scenarios {
  with_outgrown_contract(() => {
    write_file("more.csv", contracts_heading + "c2,2026-11-01,pinnacle,,general,5000")
    expect_refusal("add more.csv", "more.csv, line 2: pinnacle is already covered by contract c1")
    expect output_of("finish c1 --date 2026-11-01") == "Finished: c1"
    expect output_of("show pinnacle").contains("pinnacle (open)")
    expect output_of("contracts").starts_with("c1 (finished 2026-11-01): £250 owed\n")
    expect output_of("add more.csv") == "more.csv (contracts): 1 added, 0 replaced, 0 unchanged"
  })
}
