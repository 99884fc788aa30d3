#!/bin/sh
# Plans backlogs that have 200 copies of one awkward choice, among 2,000 routine jobs that would take
# any money that's left. The search can't reorder that many, so each has to be got right as it comes.
set -e

# Takes the scaffolds, the jobs and the gifts of one copy, with # for its number, and then the
# unrestricted money for each copy. It prints the plan.
plan_copies() {
  rm -f fabric.json
  awk -v ways="$1" -v jobs="$2" -v gifts="$3" -v money="$4" '
    function copies(rows, prefix, file,   c, r, row, count) {
      count = split(rows, row, " ")
      for (c = 0; c < 200; c++) for (r = 1; r <= count; r++) {
        line = row[r]
        gsub("#", c, line)
        print prefix line > file
      }
    }

    BEGIN {
      print "description,scaffold,cost" > "scaffolds.csv"
      copies(ways, "Scaffold,", "scaffolds.csv")

      print "survey,date,description,defect,priority,safety,cost,scaffolds,purposes" > "survey.csv"
      for (d = 0; d < 2000; d++) print "qi,2026-05-01,Worn,d" d ",routine,no,900,," > "survey.csv"
      copies(jobs, "qi,2026-05-01,Worn,", "survey.csv")

      print "reference,date,fund,amount,purpose" > "money.csv"
      print "budget,2026-01-01,general," 200 * money "," > "money.csv"
      copies(gifts, "gift,2026-01-01,", "money.csv")
    }'
  "$PROGRAM" add scaffolds.csv survey.csv money.csv > /dev/null
  "$PROGRAM" plan 2026 > plan
}

expect_line() { grep -qxF -- "$1" plan || { echo "expected '$1' in:"; grep '^[SW]' plan; exit 1; }; }

# Each gift pays for its window and half a tower, though the vaults wait.
plan_copies 'tower#,20000' \
  'parapet#,urgent,yes,1000,tower#, window#,routine,no,8000,tower#,glass# vault#,urgent,yes,50000,,' \
  'glass#,18000,glass#' 11000
expect_line 'SHORTFALL: urgent safety work needs £10,000,000 more in 2026'
expect_line 'Work for 2026: 400 jobs, £5,800,000'

# Each parapet moves to its leak's tower.
plan_copies 'hoist#,3500 tower#,20000' \
  'parapet#,urgent,yes,1000,hoist#;tower#, leak#,urgent,no,8000,tower#,' '' 29000
expect_line 'Work for 2026: 400 jobs, £5,800,000'
test "$(grep -c '^  tower' plan)" = 200

# Each nave gives way to a hoist, whether the money is to spare or is only just enough.
ways='hoist#,3500 nave#,20000 tower#,30000'
jobs='parapet#,urgent,yes,1000,nave#;tower#, gutter#,urgent,no,2000,hoist#;nave#,'
jobs="$jobs louvres#,urgent,no,7000,tower#,"
plan_copies "$ways" "$jobs" '' 500000
expect_line 'Work for 2026: 2,600 jobs, £10,500,000'
plan_copies "$ways" "$jobs" '' 43500
expect_line 'Work for 2026: 600 jobs, £8,700,000'
