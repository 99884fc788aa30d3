// The books that several files' tests start from.
import server/scenarios { write_file }
import /src/main {
  contracts_heading, in_empty_folder, money_heading, output_of, stages_heading, survey_heading,
  write_scaffolds, write_survey,
}

pub const scaffolds = """
  scaffold,description,cost
  tower,North tower,"£40,000"
  hoist,Mobile hoist,2000
  """

pub const first_survey = survey_heading + """
  QI 2016,2016-05-01,gutter,Split lead,routine,no,1000,hoist;tower,roof
  QI 2016,2016-05-01,pinnacle,Cracked,soon,yes,5000,tower,stone
  """

pub const second_survey = survey_heading + """
  QI 2021,2021-05-01,Pinnacle,Loose,Urgent,Yes,8000,Tower,stone
  QI 2021,2021-05-01,window,Bowed glass,soon,no,6000,tower,glass
  """

pub const receipts = money_heading + """
  budget,2017-01-01,general,20000,
  legacy,2017-02-01,smith,"£50,000",glass
  """

// Runs a scene on a machine whose book has the scaffolds and the first survey.
pub fn with_book(scene: fn()) {
  in_empty_folder(() => {
    write_file("scaffolds.csv", scaffolds)
    write_file("2016.csv", first_survey)
    write_file("2021.csv", second_survey)
    write_file("money.csv", receipts)
    _ = output_of("add 2016.csv scaffolds.csv")
    scene()
  })
}

// Runs a scene on a machine whose book has signed for the parapet and its tower. That leaves £2,500
// of the general fund, and a gift of £8,000 for glass.
pub fn with_contract(scene: fn()) {
  jobs = [
    "parapet,Loose coping,urgent,yes,4000,tower,stone",
    "window,Bowed panels,soon,no,8000,tower,glass",
    "finial,Split finial,routine,no,1000,tower,stone",
    "louvres,Rotten louvres,routine,no,9000,tower,bells",
    "drain,Slow drain,routine,no,1200,,",
  ]
  in_empty_folder(() => {
    write_scaffolds(["tower,Tower scaffold,23000"])
    write_survey(jobs, date: "2026-05-18")
    write_file(
      "money.csv",
      money_heading + "budget,2026-01-10,general,28000,\nlegacy,2026-02-01,glass,8000,glass",
    )
    write_file(
      "contracts.csv",
      contracts_heading + """
        c1,2026-06-01,parapet,,general,4500
        c1,2026-06-01,parapet,tower,general,21000
        """,
    )
    expect output_of("add contracts.csv scaffolds.csv survey.csv money.csv") == """
      scaffolds.csv (scaffolds): 1 added, 0 replaced, 0 unchanged
      survey.csv (survey): 5 added, 0 replaced, 0 unchanged
      money.csv (money): 2 added, 0 replaced, 0 unchanged
      contracts.csv (contracts): 2 added, 0 replaced, 0 unchanged
      """
    scene()
  })
}

// The same, once £11,500 has been paid in deposits.
pub fn with_deposits(scene: fn()) {
  with_contract(() => {
    write_file(
      "work.csv",
      stages_heading + """
        inv-1,2026-07-01,parapet,tower,general,10000,c1
        inv-1,2026-07-01,parapet,,general,1500,c1
        """,
    )
    expect output_of("add work.csv") == "work.csv (work): 2 added, 0 replaced, 0 unchanged"
    scene()
  })
}

// The same, once the parapet is finished, and a storm has led to a second contract.
pub fn with_second_contract(scene: fn()) {
  with_deposits(() => {
    _ = output_of("finish c1 --date 2026-09-30")
    write_file(
      "survey2.csv",
      survey_heading + "storm,2026-10-20,finial,Hanging by its dowel,urgent,yes,1000,tower,stone",
    )
    write_file("money2.csv", money_heading + "collection,2026-10-25,general,1300,")
    write_file(
      "contracts2.csv",
      contracts_heading + """
        c2,2026-11-02,finial,,general,1100
        c2,2026-11-02,drain,,general,1150
        """,
    )
    write_file(
      "work2.csv",
      stages_heading + """
        inv-3,2026-11-05,parapet,tower,general,11500,c1
        inv-3,2026-11-05,parapet,,general,2800,c1
        """,
    )
    expect output_of("add survey2.csv money2.csv contracts2.csv work2.csv") == """
      survey2.csv (survey): 1 added, 0 replaced, 0 unchanged
      money2.csv (money): 1 added, 0 replaced, 0 unchanged
      contracts2.csv (contracts): 2 added, 0 replaced, 0 unchanged
      work2.csv (work): 2 added, 0 replaced, 0 unchanged
      Not in this survey, and still open: window, louvres, drain
      """
    scene()
  })
}
