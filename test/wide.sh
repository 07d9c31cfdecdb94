#!/bin/sh
# One name is as long as 2,000 rows. It has to be printed once, and mustn't widen the rows of the
# 2,000 anomalies after it.
set -eu

echo "date,change,seat,holder,into" > history
awk 'BEGIN {
  print "division,date,seat,member,vote"
  printf "1,2026-01-20,Seat 0,"
  for (n = 0; n < 2000; n++) printf "A name that is pasted again and again. "
  print ",aye"
  for (n = 1; n <= 2000; n++) print "1,2026-01-20,Seat " n ",Member " n ",aye"
}' > divisions

"$PROGRAM" history divisions > out
grep -qx '2,001 anomalies:' out
grep -qx "1         2002  Seat 2000  Member 2000  aye   not counted: the seat wasn't on the roll" out
[ "$(wc -c < out)" -lt $((2 * $(wc -c < divisions))) ]
