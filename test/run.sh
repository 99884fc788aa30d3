#!/bin/sh
# Runs the built program, $PROGRAM, in an empty folder.
set -e

printf 'scaffold,description,cost\ntower,North tower,40000\n' > scaffolds.csv
"$PROGRAM" add scaffolds.csv
test -f fabric.json

mkdir records
"$PROGRAM" --book records/book.json add scaffolds.csv
"$PROGRAM" backlog --book records/book.json | grep -qF 'No defects are open.'
