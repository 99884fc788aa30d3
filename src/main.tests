// Helpers for the tests in commands/, which run the real main on a simulated machine.
import server/scenarios { CommandResult, read_file, run_command, write_file }

pub fn in_empty_folder(scene: fn()) { scenarios.run(main, autostart: false, scene) }

// Runs a command that has to succeed, and returns what it printed, without the last newline.
pub fn output_of(arguments: Str) -> Text {
  ran = run_command(arguments)
  expect ran.stderr == "" and ran.exit_code == 0
  ran.stdout.trim_suffix("\n")
}

pub fn expect_refusal(arguments: Str, message: Str, exit_code: Int = 1) {
  saved = read_file("fabric.json")
  expect run_command(arguments) == CommandResult { exit_code, stderr: "scaffold: {message}\n" }
  expect read_file("fabric.json") == saved
}

pub const survey_heading =
  "survey,date,defect,description,priority,safety,cost,scaffolds,purposes\n"

pub const money_heading = "reference,date,fund,amount,purpose\n"
pub const contracts_heading = "contract,date,defect,scaffold,fund,amount\n"
pub const work_heading = "reference,date,defect,scaffold,fund,amount\n"
pub const stages_heading = "reference,date,defect,scaffold,fund,amount,contract\n"

// Writes scaffolds.csv. Each is "name,description,cost".
pub fn write_scaffolds(ways: [Str]) {
  write_file("scaffolds.csv", "scaffold,description,cost\n" + ways.join("\n"))
}

// Writes survey.csv. Each job is "defect,description,priority,safety,cost,scaffolds,purposes".
pub fn write_survey(jobs: [Str], date: Str = "2026-05-01") {
  write_file("survey.csv", survey_heading + jobs.map(it => "qi,{date},{it}\n").join(""))
}

// Writes money.csv. Each fund is "name,amount,purpose". Its receipt is called budget or, if it has
// a purpose, gift.
pub fn write_money(funds: [Str]) {
  rows = funds.map(it => "{if it.ends_with(",") { "budget" } else { "gift" }},2025-01-01,{it}\n")
  write_file("money.csv", money_heading + rows.join(""))
}

// Runs a scene on a machine whose book has just those three sheets.
pub fn with_backlog(ways: [Str], jobs: [Str], funds: [Str], scene: fn()) {
  in_empty_folder(() => {
    write_scaffolds(ways)
    write_survey(jobs)
    write_money(funds)
    _ = output_of("add scaffolds.csv survey.csv money.csv")
    scene()
  })
}
