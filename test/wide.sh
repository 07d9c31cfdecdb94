#!/bin/sh
# Two stray quotes make one name out of the 2,000 rows between them. That name has to be printed
# once, and mustn't widen the rows of the 2,000 anomalies after it.
set -eu

echo "date,change,seat,holder,into" > history
awk 'BEGIN {
  print "division,date,seat,member,vote"
  for (n = 0; n <= 4000; n++) {
    print "1,2026-01-20,Seat " n "," (n == 0 ? "\"" : "") "Member " n (n == 2000 ? "\"" : "") ",aye"
  }
}' > divisions

"$PROGRAM" history divisions > out
grep -qx '2,001 anomalies:' out
grep -qx "1         4002  Seat 4000  Member 4000  aye   not counted: the seat wasn't on the roll" out
[ "$(wc -c < out)" -lt $((2 * $(wc -c < divisions))) ]
