#!/bin/sh
# 200,000 anomalies in a Hebrew division, by a member whose breve is typed apart. One more member
# has 200,000 accents on one letter, in an order that composing would change.
set -eu

echo "date,change,seat,holder,into" > history
awk -v votes="${1:-200000}" 'BEGIN {
  mark = "\342\200\216"
  division = "\327\252\327\247\327\246\327\231\327\221"
  breve = "\314\206"
  overline = "\314\205"
  underline = "\314\262"
  problem = "aye not counted: the seat wasn\047t on the roll"

  print "division,date,seat,member,vote" > "divisions"
  for (n = 0; n < votes; n++) {
    print division ",2026-01-20,Harbour,Андреи" breve " " n ",aye" > "divisions"
    print mark division mark, n + 2, "Harbour Андреи<U+0306>", n, problem
  }

  printf "%s,2026-01-20,Harbour,a", division > "divisions"
  printf "%s %d Harbour a", mark division mark, votes + 2
  for (n = 0; n < votes / 2; n++) {
    printf "%s", overline underline > "divisions"
    printf "%s<U+0332>", overline
  }
  print ",aye" > "divisions"
  print "", problem
}' > expected

"$PROGRAM" history divisions > out
sed 1,5d out | tr -s ' ' | cmp expected -
