// Signing, paying, finishing and listing contracts.
import server/scenarios { write_file }
import /src/main {
  contracts_heading, expect_refusal, in_empty_folder, money_heading, output_of, stages_heading,
  survey_heading, work_heading, write_money, write_survey,
}
import ./books { with_contract, with_deposits, with_second_contract }

test "a contract counts once, closes nothing, and leaves its fund owing" with scenarios {
  with_contract(() => {
    expect output_of("add contracts.csv")
      == "contracts.csv (contracts): 0 added, 0 replaced, 2 unchanged"
    expect output_of("show parapet").contains("parapet (open)")
    expect output_of("funds") == """
      general (for any work): £28,000 left, of which £25,500 is owed
        2026-01-10  budget  £28,000

      glass (for glass): £8,000 left
        2026-02-01  legacy  £8,000
      """
  })
}

test "a contract's row that breaks a rule is refused" with scenarios {
  (rows, reason) = each(
    ("c2,2026-06-01,drain,,general,2500.01", "2: this would overdraw the fund by £0.01"),
    ("c2,2026-06-01,drain,,glass,1", "2: glass may only pay for glass"),
    ("c2,2026-06-01,drain,,jones,1", "2: no fund is called jones"),
    ("c2,2026-06-01,vane,,general,1", "2: no defect is called vane"),
    ("c2,2026-06-01,drain,spire,general,1", "2: no scaffold is called spire"),
    ("c2,2026-05-17,drain,,general,1", "2: drain hadn't been found by 2026-05-17"),
    ("c2,2026-06-01,drain,,general,0", "2: the amount is 0; use close for work that cost nothing"),
    (",2026-06-01,drain,,general,1", "2: contract is blank"),
    ("c2,2026-06-01,parapet,,general,1", "2: parapet is already covered by contract c1"),
    ("c2,2026-06-01,window,tower,glass,1", "2: tower is already covered by contract c1"),
    (
      "c1,2026-06-01,window,tower,general,21000",
      "2: this differs from what's already recorded; use --replace if it's right",
    ),
    (
      "c1,2026-06-01,window,tower,glass,1\nc1,2026-06-01,finial,tower,glass,1",
      "3: glass, c1, scaffold tower is listed twice",
    ),
  )
  with_contract(() => {
    write_file("more.csv", contracts_heading + rows)
    expect_refusal("add more.csv", "more.csv, line {reason}")
  })
}

test "money that's owed can't be spent on other work, or withdrawn" with scenarios {
  with_contract(() => {
    write_file(
      "more.csv",
      each(
        work_heading + "inv-2,2026-07-15,drain,,general,2500.01",
        money_heading + "budget,2026-01-10,general,25499.99,",
      ),
    )
    expect_refusal(
      "add --replace more.csv",
      "more.csv, line 2: this would overdraw the fund by £0.01",
    )
  })
}

test "a row can be corrected after its defect is closed, but not brought back" with scenarios {
  with_contract(() => {
    _ = output_of("close parapet --reason Gone --date 2026-07-01")
    for amount in [4_000, 0] {
      write_file("more.csv", contracts_heading + "c1,2026-06-01,parapet,,general,{amount}")
      expect output_of("add --replace more.csv").ends_with("0 added, 1 replaced, 0 unchanged")
    }

    expect_refusal(
      "add --replace contracts.csv",
      "contracts.csv, line 2: parapet is closed, and a contract needs an open defect",
    )
  })
}

test "a withdrawn row frees its money and its item" with scenarios {
  with_contract(() => {
    write_file(
      "more.csv",
      contracts_heading + "c1,2026-06-01,parapet,,general,0\nc2,2026-06-02,parapet,,general,7000",
    )
    _ = output_of("add --replace more.csv")
    expect_refusal(
      "add --replace contracts.csv",
      "contracts.csv, line 2: parapet is already covered by contract c2",
    )
  })
}

test "a stage payment lowers what's owed, closes nothing and frees no money" with scenarios {
  with_deposits(() => {
    expect output_of("show parapet").contains("parapet (open)")
    expect output_of("funds").cut_text("\n\n").0 == """
      general (for any work): £16,500 left, of which £14,000 is owed
        2026-01-10  budget   £28,000
        2026-07-01  inv-1   -£10,000  tower, to reach parapet
        2026-07-01  inv-1    -£1,500  parapet
      """
    write_file("drain.csv", stages_heading + "inv-2,2026-07-15,drain,,general,2500.01,")
    expect_refusal("add drain.csv", "drain.csv, line 2: this would overdraw the fund by £0.01")
    write_file("drain.csv", stages_heading + "inv-2,2026-07-15,drain,,general,2500,")
    expect output_of("add drain.csv").ends_with("\nClosed: drain")
  })
}

test "a stage payment that breaks a rule is refused" with scenarios {
  (row, reason) = each(
    ("a,2026-08-01,parapet,,general,1,c2", "contract c2 doesn't cover parapet from general"),
    ("a,2026-08-01,drain,,general,1,c1", "contract c1 doesn't cover drain from general"),
    ("a,2026-08-01,window,tower,glass,1,c1", "contract c1 doesn't cover tower from glass"),
    ("a,2026-05-17,parapet,,general,1,c1", "parapet hadn't been found by 2026-05-17"),
    // This row owes £3,000, and the tower's £11,000 isn't for it to take.
    ("a,2026-08-01,parapet,,general,5501,c1", "this would overdraw the fund by £1"),
  )
  with_deposits(() => {
    write_file("more.csv", stages_heading + row)
    expect_refusal("add more.csv", "more.csv, line 2: {reason}")
  })
}

test "a withdrawn row takes no more stage payments, but they can be withdrawn" with scenarios {
  with_deposits(() => {
    write_file("more.csv", contracts_heading + "c1,2026-06-01,parapet,,general,0")
    expect output_of("add --replace more.csv work.csv").ends_with("0 replaced, 2 unchanged")
    write_file("more.csv", stages_heading + "inv-1,2026-07-01,parapet,,general,1400,c1")
    expect_refusal(
      "add --replace more.csv",
      "more.csv, line 2: contract c1 doesn't cover parapet from general",
    )
    write_file("more.csv", stages_heading + "inv-1,2026-07-01,parapet,,general,0,c1")
    _ = output_of("add --replace more.csv")
    expect output_of("funds").contains("£18,000 left, of which £11,000 is owed")
  })
}

test "a repair's payment closes its defect only while it names no contract" with scenarios {
  with_deposits(() => {
    write_file("more.csv", work_heading + "inv-1,2026-07-01,parapet,,general,1500")
    expect output_of("add --replace more.csv").ends_with("\nClosed: parapet")
    expect output_of("funds").contains("£16,500 left, of which £15,500 is owed")
    expect output_of("add --replace work.csv").ends_with("\nOpen again: parapet")
    expect output_of("funds").contains("£16,500 left, of which £14,000 is owed")
  })
}

test "finishing a contract closes its repairs, and what's unpaid stays owed" with scenarios {
  with_deposits(() => {
    funds = output_of("funds")
    expect output_of("finish C1 --date 2026-09-30") == "Finished: c1\nClosed: parapet"
    expect output_of("show parapet").ends_with("\n2026-09-30    Closed: contract c1 finished")
    expect output_of("funds") == funds

    write_file("more.csv", stages_heading + "inv-2,2026-10-01,parapet,tower,general,11000,c1")
    expect output_of("add more.csv") == "more.csv (work): 1 added, 0 replaced, 0 unchanged"
    write_file("more.csv", contracts_heading + "c1,2026-06-01,parapet,,general,1500")
    _ = output_of("add --replace more.csv")
    expect output_of("funds").starts_with("general (for any work): £5,500 left\n")
  })
}

test "finishing closes no defect that's closed, was found later, or wasn't for it to repair"
    with scenarios {
  with_contract(() => {
    write_file(
      "more.csv",
      contracts_heading + """
        c1,2026-06-01,drain,,general,1
        c1,2026-06-01,window,,general,1
        c1,2026-06-01,window,,glass,1
        c1,2026-06-01,finial,,general,1
        c1,2026-06-01,louvres,,general,1
        """,
    )
    write_file(
      "later.csv",
      survey_heading + """
        storm,2026-10-01,finial,Loose,soon,no,1000,tower,stone
        storm,2026-09-30,drain,Blocked,soon,no,1000,,
        """,
    )
    _ = output_of("add more.csv later.csv")
    _ = output_of("close louvres --reason Gone --date 2026-07-01")
    write_file("more.csv", contracts_heading + "c1,2026-06-01,parapet,,general,0")
    _ = output_of("add --replace more.csv")
    expect output_of("finish c1 --date 2026-09-30") == "Finished: c1\nClosed: window, drain"
    expect output_of("show window").count("finished") == 1
    expect not output_of("show louvres").contains("finished")
  })
}

test "finishing needs a live contract and a possible date" with scenarios {
  with_contract(() => {
    write_file("more.csv", contracts_heading + "c1,2026-07-01,drain,,general,1")
    _ = output_of("add more.csv")
    expect_refusal("finish c2", "no contract is called c2")
    expect_refusal("finish c1 --date 2999-01-01", "2999-01-01 is in the future")
    expect_refusal(
      "finish c1 --date 2026-06-30",
      "contract c1 has a row dated 2026-07-01, so it can't be finished earlier",
    )
    _ = output_of("finish c1 --date 2026-07-01")
    expect_refusal("finish c1", "contract c1 was finished on 2026-07-01")
  })
}

test "a finished contract takes no new row, and leaves its items to another" with scenarios {
  with_contract(() => {
    _ = output_of("finish c1 --date 2026-09-30")
    expect output_of("add contracts.csv").ends_with("2 unchanged")
    write_file("more.csv", contracts_heading + "c1,2026-07-01,drain,,general,1")
    expect_refusal("add more.csv", "more.csv, line 2: contract c1 was finished on 2026-09-30")
    write_file("more.csv", contracts_heading + "c2,2026-10-01,window,tower,glass,1")
    _ = output_of("add more.csv")
    expect output_of("finish c2") == "Finished: c2"
  })
}

test "contracts are listed with what's agreed, paid and owed" with scenarios {
  with_second_contract(() => {
    expect output_of("contracts") == """
      c1 (finished 2026-09-30): £200 owed
        Item     Fund      Agreed     Paid  Owed
        tower    general  £21,000  £21,500    £0
        parapet  general   £4,500   £4,300  £200

      c2 (live): £2,250 owed
        Item    Fund     Agreed  Paid    Owed
        drain   general  £1,150    £0  £1,150
        finial  general  £1,100    £0  £1,100
      """
    write_file("contracts3.csv", contracts_heading + "c3,2026-11-10,finial,,general,500")
    expect_refusal(
      "add contracts3.csv",
      "contracts3.csv, line 2: finial is already covered by contract c2",
    )
  })
}

test "the list is sorted, keeps withdrawn rows, and tells a scaffold from a repair of its name"
    with scenarios {
  with_deposits(() => {
    write_file("tower.csv", survey_heading + "qi,2026-05-18,tower,Leaning,soon,no,1,,")
    write_file("gift.csv", money_heading + "gift,2026-01-01,appeal,50,")
    write_file(
      "more.csv",
      contracts_heading + """
        c1,2026-06-01,parapet,,general,0
        c1,2026-06-01,window,tower,appeal,20
        b,2026-06-01,tower,,general,30
        """,
    )
    _ = output_of("add --replace tower.csv gift.csv more.csv")
    expect output_of("contracts") == """
      b (live): £30 owed
        Item   Fund     Agreed  Paid  Owed
        tower  general     £30    £0   £30

      c1 (live): £11,020 owed
        Item     Fund      Agreed     Paid     Owed
        tower    appeal       £20       £0      £20
        tower    general  £21,000  £10,000  £11,000
        parapet  general       £0   £1,500       £0
      """
  })
}

test "a survey that's entered late doesn't take back a finished contract's closure" with scenarios {
  in_empty_folder(() => {
    write_survey(["pinnacle,Open joints,soon,no,5000,,stone"], date: "2025-03-01")
    write_money(["general,10000,"])
    write_file("contracts.csv", contracts_heading + "c1,2025-04-01,pinnacle,,general,5000")
    write_file("work.csv", stages_heading + "inv-1,2025-08-01,pinnacle,,general,4750,c1")
    _ = output_of("add survey.csv money.csv contracts.csv work.csv")
    _ = output_of("finish c1 --date 2026-11-01")

    write_file(
      "storm.csv",
      survey_heading + "storm,2026-10-01,pinnacle,Split,urgent,yes,90000,,stone",
    )
    expect output_of("add storm.csv") == """
      storm.csv (survey): 1 added, 0 replaced, 0 unchanged
      In this survey, but closed since: pinnacle
      """
    expect output_of("show pinnacle") == """
      Defect        pinnacle (closed)
      Reached from  the ground
      Purposes      stone
      2025-03-01    Found by qi: soon, £5,000: Open joints
      2026-10-01    Found by storm: urgent safety, £90,000: Split
      2026-11-01    Closed: contract c1 finished
      """
    expect output_of("reopen pinnacle") == "Open again: pinnacle"
  })
}
