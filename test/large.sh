#!/bin/sh
# Plans a backlog far larger than a cathedral's: 10,000 defects, 300 scaffolds, 50 gifts and
# 3,000 part payments for scaffolds. Then it does so again, short of money, and with contracts.
set -e

awk 'BEGIN {
  print "scaffold,description,cost" > "scaffolds.csv"
  for (s = 0; s < 300; s++) print "s" s ",Scaffold," 2000 + s * 7919 % 78000 > "scaffolds.csv"

  print "reference,date,fund,amount,purpose" > "money.csv"
  print "budget,2026-01-01,general,15000000," > "money.csv"
  for (g = 0; g < 50; g++) print "gift,2026-01-01,g" g "," g * 6007 ",p" g > "money.csv"

  print "survey,date,defect,description,priority,safety,cost,scaffolds,purposes" > "survey.csv"
  for (d = 0; d < 10000; d++) for (year = 2016; year <= 2026; year += 5) {
    priority = d % 37 == 0 ? "urgent" : d % 3 == 0 ? "soon" : "routine"
    cost = 200 + d * 104729 % 20000 + (year - 2016) * (d % 400)
    ways = d % 5 == 0 ? "" : "s" d % 299 ";s" d * 7 % 300
    printf "qi %d,%d-05-01,d%d,Worn,%s,%s,%d,%s,p%d;p%d\n",
      year, year, d, priority, d % 2 ? "yes" : "no", cost, ways, d % 83, d % 97 > "survey.csv"
  }

  print "reference,date,defect,scaffold,fund,amount" > "work.csv"
  for (w = 0; w < 3000; w++) print "inv " w ",2026-07-01,d" w ",s" w % 300 ",general,100" > "work.csv"
}'

"$PROGRAM" add scaffolds.csv survey.csv money.csv work.csv
"$PROGRAM" plan 2027 --adopt > plan
head -n 1 plan | grep -q '^Work for 2027'

# Every scaffold that's used has had ten payments.
test "$(grep -c '^  Already paid for s[0-9]*: £1,000\.$' plan)" = "$(grep -c '^  s[0-9]' plan)"

# Every defect is listed once, as funded or as put off.
test "$(grep -c '^  d[0-9]' plan)" = 10000
test "$("$PROGRAM" backlog | grep -c '^d[0-9]')" = 10000
"$PROGRAM" show d9999 > /dev/null
"$PROGRAM" funds > /dev/null

# Leave out every job that can be, which is all but the 135 urgent safety ones.
requests=$(awk 'BEGIN { for (d = 0; d < 10000; d++) if (d % 74 != 37) print "--without d" d }')
"$PROGRAM" plan 2027 $requests > plan
grep -q '^Put off: 9,865 jobs' plan
test "$(grep -c '^  d[0-9]' plan)" = 10000
test "$(grep '^  Left out on request: d0, d1, d10, ' plan | tr -cd , | wc -c)" = 9864

# With most of the budget withdrawn, there's a shortfall that other jobs' gifts can lower.
heading=reference,date,fund,amount,purpose
printf '%s\n' $heading budget,2026-01-01,general,400000, > money.csv
"$PROGRAM" add --replace money.csv
"$PROGRAM" plan 2027 > plan
grep -q '^  That takes the gifts that come with: d[0-9]' plan

# Adding the sum that it asks for clears it.
sum=$(sed -n '1s/^SHORTFALL: urgent safety work needs £\(.*\) more in 2027$/\1/p' plan | tr -d ,)
printf '%s\n' $heading "appeal,2026-08-01,appeal,$sum," > money.csv
"$PROGRAM" add money.csv
"$PROGRAM" plan 2027 > plan
head -n 1 plan | grep -q '^Work for 2027'

# Sign 100 contracts for 2,000 repairs and 100 scaffolds, and pay a deposit on each row.
awk 'BEGIN {
  print "contract,date,defect,scaffold,fund,amount" > "contracts.csv"
  print "reference,date,defect,scaffold,fund,amount,contract" > "work.csv"
  for (r = 0; r < 2100; r++) {
    item = "2026-09-01,d" r "," (r < 2000 ? "" : "s" r - 2000) ",general"
    print "c" r % 100 "," item ",30" > "contracts.csv"
    print "deposit " r "," item ",10,c" r % 100 > "work.csv"
  }
}'

"$PROGRAM" add contracts.csv work.csv
test "$("$PROGRAM" contracts | grep -c '^c[0-9]* (live): £420 owed$')" = 100
"$PROGRAM" finish c0 | grep -q '^Closed: d0, d100, '
"$PROGRAM" plan 2027 > plan
grep -q "^  Available leaves out £42,000 that's owed on contracts" plan

# Every fifth defect is reached from the ground, and all of those that are signed for go ahead.
test "$(grep -cE '^  d[0-9]*[05] .* £0  contract c' plan)" = 380
