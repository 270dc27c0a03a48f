#!/bin/sh
# Runs README.md's worked drill through the built program, and then a day that's full of orders.
set -eu

top=$(dirname "$0")/..
day() { "$PROGRAM" "$top/samples/machines.csv" "$top/samples/demand.csv" --orders "$1"; }

day "$top/samples/orders.csv" > log
{ cat "$top/samples/orders.csv"; grep -e '^02:' -e '^debrief' log; } > expected
sed -n '/^### A worked drill/,/^## /s/^    //p' "$top/README.md" | grep -v '^tmp/instep' > shown
diff expected shown

# Only the black start sheds load.
[ "$(grep -c '  shed  ' log)" -eq 1 ]

# Every second, each machine gets an order, and they go round all eight kinds.
awk 'BEGIN {
  split("Lister Perkins Cummins", names, " ")
  split("start, speed,0.001 volts,-0.1 look, close, auto, stop, test,", kinds, " ")
  print "time,machine,order,amount"
  for (second = 0; second < 86400; second++) for (at = 1; at <= 3; at++) {
    kind = kinds[1 + int(second / (13 * at)) % 8]
    printf "%02d:%02d:%02d,%s,%s\n", second / 3600, second / 60 % 60, second % 60, names[at], kind
  }
}' > many.csv

started=$(date +%s)
day many.csv > log
[ $(($(date +%s) - started)) -lt 60 ]
[ "$(grep -c '^[0-9:.]*  order  ' log)" -eq 259200 ]
[ "$(grep -c '^debrief .* orders 86400,' log)" -eq 3 ]
