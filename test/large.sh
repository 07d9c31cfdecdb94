#!/bin/sh
# Tallies more than a busy parliament votes in a term: 2,000 divisions of 650 seats, with a vacancy
# and a by-election every day. awk notes what each column should hold as it writes the votes.
set -eu

awk 'BEGIN {
  seats = 650
  split("aye no aye abstain absent no aye", ways, " ")
  print "date,change,seat,holder,into" > "history"
  print "division,date,seat,member,vote" > "divisions"
  for (seat = 0; seat < seats; seat++) {
    holder[seat] = "Member " seat
    print "2020-01-01,create,Seat " seat "," holder[seat] "," > "history"
  }

  for (n = 0; n < 2000; n++) {
    date = sprintf("%d-%02d-%02d", 2021 + int(n / 336), 1 + int(n / 28) % 12, 1 + n % 28)
    if (n > 0) {
      holder[vacant] = "Successor " n
      print date ",fill,Seat " vacant "," holder[vacant] "," > "history"
    }
    vacant = n % seats
    print date ",vacate,Seat " vacant ",," > "history"

    # The member who has just left may still be in the list, as an anomaly.
    split("", count)
    for (seat = 0; seat < seats; seat++) {
      way = ways[1 + (seat * n + int(seat / 3)) % 7]
      if (way != "absent") print n "," date ",Seat " seat "," holder[seat] "," way > "divisions"
      if (seat != vacant) count[way]++
      else if (way != "absent") anomalies++
    }
    print n, date, count["aye"] + 0, count["no"] + 0, count["abstain"] + 0, count["absent"] + 0, 1, seats
  }
  print ""
  printf "%d,%03d anomalies:\n", anomalies / 1000, anomalies % 1000
}' > expected

"$PROGRAM" history divisions > out
sed -n '2,2003p' out | tr -s ' ' | diff expected -
