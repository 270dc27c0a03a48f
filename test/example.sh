#!/bin/sh
# Checks that README.md's first example shows the sample files, and what the program makes of them.
set -eu

top=$(dirname "$0")/..
"$PROGRAM" "$top/samples/machines.csv" "$top/samples/demand.csv" > log
{ cat "$top/samples/machines.csv" "$top/samples/demand.csv"; head -n 10 log; tail -n 6 log; } > expected
sed -n '/^## Running a day/,/^## The input files/s/^    //p' "$top/README.md" > example
grep -v 'tmp/instep' example | diff expected -
