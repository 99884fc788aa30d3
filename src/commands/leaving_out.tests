// Leaving a job out of a plan, by --without.
import server/scenarios { write_file }
import /src/main {
  contracts_heading, expect_refusal, in_empty_folder, money_heading, output_of, write_money,
  write_scaffolds, write_survey,
}
import ./books { with_book }

// Runs a scene on a machine whose book has five jobs, and too little money for them all.
fn with_five_jobs(scene: fn()) {
  jobs = [
    "parapet,Loose coping,urgent,yes,4000,tower,stone",
    "louvres,Rotten louvres,routine,no,3500,tower,bells",
    "window,Bowed panels,soon,no,8000,transept,glass",
    "gable,Open joints,routine,no,2500,transept,stone",
    "drain,Slow drain,routine,no,1200,,",
  ]
  in_empty_folder(() => {
    write_scaffolds(["tower,Tower scaffold,23000", "transept,Transept scaffold,12000"])
    write_survey(jobs, date: "2026-05-18")
    write_money(["general,31000,", "glass,20000,glass"])
    expect output_of("add scaffolds.csv survey.csv money.csv") == """
      scaffolds.csv (scaffolds): 2 added, 0 replaced, 0 unchanged
      survey.csv (survey): 5 added, 0 replaced, 0 unchanged
      money.csv (money): 2 added, 0 replaced, 0 unchanged
      """
    scene()
  })
}

test "a job that's left out is put off, and its money goes to other work" with scenarios {
  with_five_jobs(() => {
    expect output_of("plan 2026 --without louvres") == """
      Work for 2026: 4 jobs, £50,700

      Package 1, on one scaffold: £27,000
        Item     Priority          Cost  Paid by          Description
        tower    scaffold       £23,000  general £23,000  Tower scaffold
        parapet  urgent safety   £4,000  general £4,000   Loose coping

      Package 2, on one scaffold: £22,500
        Item      Priority     Cost  Paid by         Description
        transept  scaffold  £12,000  glass £12,000   Transept scaffold
        window    soon       £8,000  glass £8,000    Bowed panels
        gable     routine    £2,500  general £2,500  Open joints
        Sharing saves £12,000 against reaching each job alone.

      Package 3, from the ground: £1,200
        Item   Priority    Cost  Paid by         Description
        drain  routine   £1,200  general £1,200  Slow drain

      Put off: 1 job, likely to cost £175 more for each further year
        Defect   Priority  Put off before  Repair now  Each further year  Description
        louvres  routine                0      £3,500              £175?  Rotten louvres
        ? is assumed, since the defect hasn't been watched for a year.
        Left in reach of this year's scaffolding: louvres. Coming back adds £23,000 for tower.
        Left out on request: louvres.

      Money
        Fund     Purpose   Available  Planned  Held  Left
        general  any work    £31,000  £30,700    £0  £300
        glass    glass       £20,000  £20,000    £0    £0
      """
  })
}

test "adopting records a job that's left out as put off, and forgets the request" with scenarios {
  with_five_jobs(() => {
    expect output_of("plan 2026 --without WINDOW --without louvres --without window --adopt") == """
      Work for 2026: 2 jobs, £28,200

      Package 1, on one scaffold: £27,000
        Item     Priority          Cost  Paid by          Description
        tower    scaffold       £23,000  general £23,000  Tower scaffold
        parapet  urgent safety   £4,000  general £4,000   Loose coping

      Package 2, from the ground: £1,200
        Item   Priority    Cost  Paid by         Description
        drain  routine   £1,200  general £1,200  Slow drain

      Put off: 3 jobs, likely to cost £700 more for each further year
        Defect   Priority  Put off before  Repair now  Each further year  Description
        window   soon                   0      £8,000              £400?  Bowed panels
        louvres  routine                0      £3,500              £175?  Rotten louvres
        gable    routine                0      £2,500              £125?  Open joints
        ? is assumed, since the defect hasn't been watched for a year.
        Left in reach of this year's scaffolding: louvres. Coming back adds £23,000 for tower.
        Left out on request: louvres, window.

      Money
        Fund     Purpose   Available  Planned  Held     Left
        general  any work    £31,000  £28,200    £0   £2,800
        glass    glass       £20,000       £0    £0  £20,000

      Adopted as the plan for 2026.
      """
    expect_refusal("plan 2026 --without steeple --adopt", "no open defect is called steeple")
    expect output_of("show louvres") == """
      Defect        louvres (open)
      Reached from  tower
      Purposes      bells
      2026          Put off
      2026-05-18    Found by qi: routine, £3,500: Rotten louvres
      """
    expect output_of("plan 2026") == """
      Work for 2026: 3 jobs, £50,500

      Package 1, on one scaffold: £30,500
        Item     Priority          Cost  Paid by          Description
        tower    scaffold       £23,000  general £23,000  Tower scaffold
        parapet  urgent safety   £4,000  general £4,000   Loose coping
        louvres  routine         £3,500  general £3,500   Rotten louvres
        Sharing saves £23,000 against reaching each job alone.

      Package 2, on one scaffold: £20,000
        Item      Priority     Cost  Paid by        Description
        transept  scaffold  £12,000  glass £12,000  Transept scaffold
        window    soon       £8,000  glass £8,000   Bowed panels

      Put off: 2 jobs, likely to cost £185 more for each further year
        Defect  Priority  Put off before  Repair now  Each further year  Description
        gable   routine                0      £2,500              £125?  Open joints
        drain   routine                0      £1,200               £60?  Slow drain
        ? is assumed, since the defect hasn't been watched for a year.
        Left in reach of this year's scaffolding: gable. Coming back adds £12,000 for transept.

      Money
        Fund     Purpose   Available  Planned  Held  Left
        general  any work    £31,000  £30,500    £0  £500
        glass    glass       £20,000  £20,000    £0    £0
      """
  })
}

test "a job that's left out is named, even if it wouldn't have been chosen" with scenarios {
  with_five_jobs(() => {
    expect output_of(`plan 2026 --without "  Gable "`)
      == output_of("plan 2026").replace("\n\nMoney", "\n  Left out on request: gable.\n\nMoney")
  })
}

test "a closed defect, a repair under contract or a danger can't be left out" with scenarios {
  (name, message) = each(
    ("Gable", "no open defect is called gable"),
    ("drain", "drain can't be left out, since contract c1 covers its repair"),
    (
      "parapet",
      "parapet can't be left out, since urgent safety work is always funded or shown as a shortfall",
    ),
  )
  adopt = each("", " --adopt")
  with_five_jobs(() => {
    write_file("contracts.csv", contracts_heading + "c1,2026-06-01,drain,,general,1200")
    expect output_of("add contracts.csv")
      == "contracts.csv (contracts): 1 added, 0 replaced, 0 unchanged"
    _ = output_of("close gable --reason Pointed")
    expect_refusal("plan 2026 --without louvres --without {name}{adopt}", message)
  })
}

test "a job can be left out if its contract is finished, or is only for its scaffold"
    with scenarios {
  with_five_jobs(() => {
    write_file(
      "contracts.csv",
      contracts_heading + "c1,2026-06-01,drain,,general,1\nc2,2026-06-01,window,transept,glass,1",
    )
    _ = output_of("add contracts.csv")
    _ = output_of("finish c1")
    _ = output_of("reopen drain")
    printed = output_of("plan 2026 --without window --without drain")
    expect printed.contains("Left in reach of this year's scaffolding: window, gable.")
    expect printed.contains("\n  Left out on request: drain, window.\n\n")
  })
}

test "the sum to appeal for counts on no gift from a job that's left out" with scenarios {
  with_book(() => {
    write_file("money.csv", money_heading + "legacy,2017-02-01,smith,50000,glass")
    _ = output_of("add 2021.csv money.csv")
    expect output_of("plan 2021").starts_with("SHORTFALL: urgent safety work needs £8,000 more")
    expect output_of("plan 2021 --without window")
      .starts_with("SHORTFALL: urgent safety work needs £48,000 more")
  })
}

test "the help for a plan says how to leave a job out" with scenarios {
  with_book(() => {
    expect output_of("plan --help").contains("--without DEFECT  put this job off")
  })
}
