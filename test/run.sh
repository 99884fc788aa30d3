#!/bin/sh
# Takes the built program, $PROGRAM, through README.md's example. It runs in an empty folder.
set -e

example="$(dirname "$0")/../example"
expect_text() { grep -qF -- "$1" out || { echo "expected '$1' in:"; cat out; exit 1; }; }

"$PROGRAM" add "$example"/*.csv > out
expect_text 'Not in this survey, and still open: crypt-drain'

# The plan is printed just as README.md shows it.
sed -n '/^    Work for 2027/,/^If there/p' "$example/../README.md" | sed -n 's/^    //p' > shown
"$PROGRAM" plan 2027 > out
grep . out | diff shown -

"$PROGRAM" plan 2027 --adopt > out
expect_text 'Work for 2027: 5 jobs, £118,025'
expect_text 'Coming back adds £48,000 for north-tower.'

"$PROGRAM" show louvres > out
expect_text 'Put off'

"$PROGRAM" close crypt-drain --reason "Cleared by the vergers"
"$PROGRAM" backlog > out
if grep -q crypt-drain out; then echo "crypt-drain is still open"; exit 1; fi

# Another book, which has no money.
mkdir records
"$PROGRAM" --book records/book.json add "$example"/s*.csv
"$PROGRAM" plan 2027 --book records/book.json > out
test "$(head -n 1 out)" = 'SHORTFALL: urgent safety work needs £65,400 more in 2027'
