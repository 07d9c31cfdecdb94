#!/bin/sh
# A ruling on nearly every vote, in the reverse of the lists' order. In 200 divisions of 650 seats
# every name is misspelled and amended. In one more, a holder is recorded 100,000 times, and all
# but the last of those are struck.
set -eu

awk -v divisions="${1:-200}" -v repeats="${2:-100000}" '
function commas(n) { return n < 1000 ? n : commas(int(n / 1000)) sprintf(",%03d", n % 1000) }

BEGIN {
  seats = 650
  line = 1
  print "date,change,seat,holder,into" > "history"
  for (seat = 0; seat < seats; seat++) print "2020-01-01,create,S" seat ",M" seat "," > "history"

  print "division,date,seat,member,vote" > "divisions"
  print "Division Date Ayes Noes Abstentions Absences Vacancies Seats"
  for (n = 0; n < divisions; n++) {
    ayes = n % seats
    for (seat = 0; seat < seats; seat++) {
      way = seat < ayes ? "aye" : "no"
      print n ",2026-01-20,S" seat ",m" seat "," way > "divisions"
      ruling[++line] = n "," line ",amend,,M" seat ",Misspelled"
      row[line] = n " " line " S" seat " m" seat " " way " read as M" seat " for S" seat " Misspelled"
    }
    print n, "2026-01-20", ayes, seats - ayes, 0, 0, 0, seats
  }

  for (n = 1; n < repeats; n++) {
    print "Last,2026-01-20,S0,M0,aye" > "divisions"
    ruling[++line] = "Last," line ",strike,,,Pasted"
    row[line] = "Last " line " S0 M0 aye struck Pasted"
  }
  print "Last,2026-01-20,S0,M0,no" > "divisions"
  print "Last 2026-01-20", 0, 1, 0, seats - 1, 0, seats

  print "division,line,ruling,seat,member,reason" > "rulings"
  for (n = line; n > 1; n--) print ruling[n] > "rulings"

  print "\nNo anomalies.\n\n" commas(line - 1) " rulings:"
  print "Division Line Seat Member Vote Ruling Reason"
  for (n = 2; n <= line; n++) print row[n]
}' > expected

"$PROGRAM" history divisions --rulings rulings > out
tr -s ' ' < out | diff expected -

# Striking the last one too is refused.
echo "Last,$(($(wc -l < divisions))),strike,,,Pasted" >> rulings
code=0
"$PROGRAM" history divisions --rulings rulings > out 2> err || code=$?
[ "$code" = 1 ]
[ ! -s out ]
grep -q "^tally: rulings: line $(($(wc -l < rulings))): this strikes the last" err
