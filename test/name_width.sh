#!/bin/sh
# Shortens the names of 20,000 divisions, each of which has an anomaly. Every tenth differs from the
# others of its kind only in the middle, so those stay whole. One more name is a megabyte long.
set -eu

echo "date,change,seat,holder,into" > history
awk -v divisions="${1:-20000}" 'BEGIN {
  print "division,date,seat,member,vote" > "divisions"
  for (n = 0; n < divisions; n++) {
    if (n % 10 == 0) {
      name = sprintf("Finance Bill: Day %07d: Third Reading", n)
      print name
    } else {
      name = sprintf("Finance Bill: Report Stage: No. %07d", n)
      printf "Finance Bil...o. %07d\n", n
    }
    print name ",2026-01-20,Harbour,Ben,aye" > "divisions"
  }

  for (n = 0; n < 50000; n++) printf "Pasted once again: " > "divisions"
  print "Clause 1,2026-01-20,Harbour,Ben,aye" > "divisions"
  print "Pasted once...: Clause 1"
}' > names

"$PROGRAM" history divisions --name-width 24 > out
cat names names > expected
sed -n '/^Division /d; s/  .*//p' out | diff expected -
