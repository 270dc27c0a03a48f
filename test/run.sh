#!/bin/sh
# Runs a whole day through the built program, and checks the rules against the log alone.
set -eu

cat > machines.csv <<END
name,kw,volts,hertz,breaker_ms,droop_percent
small,1,400,50,20,8
middling,250,428,51.5,500,2
large,4000,380,47,180,6
largest,10000,430,54,500,2
END
printf 'time,kw\n00:00,0.5\n06:00,9000\n09:00,100\n13:00,14251\n20:00,50\n24:00,5000\n' > demand.csv

started=$(date +%s)
"$PROGRAM" machines.csv demand.csv > log

# A minute for the day's 4,320,000 cycles is 14 microseconds for each, out of 20,000.
[ $(($(date +%s) - started)) -lt 60 ]

LC_ALL=C awk '
  function size(text) { return text + 0 < 0 ? -text : text + 0 }
  function check(holds) { if (!holds) { print "broken rule: " $0; broken = 1 } }
  $2 == "close" && $4 == "ordered" { check(size($10) <= 20 && size($12) <= 0.2 && size($14) <= 5) }
  $2 == "close" && $4 == "claims" { check(++claims == 1) }
  $2 == "join" && $6 == "at" { check(size($7) <= 10); joinings++ }
  $2 == "transfer" && $4 == "unloading" { unloading[$3] = 1 }
  $2 == "open" { check(unloading[$3]); unloading[$3] = 0; openings++ }
  /crossings/ { check($(NF - 2) <= 20) }
  END { check(claims == 1 && joinings == 6 && openings == 7); exit broken }
' log
