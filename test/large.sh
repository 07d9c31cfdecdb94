#!/bin/sh
# Tallies more than a busy parliament votes in a term: 2,000 divisions of 650 seats, with a vacancy
# and a by-election every day. awk notes what each column should hold as it writes the votes, and
# what each anomaly should say.
set -eu

awk 'BEGIN {
  seats = 650
  line = 1
  split("aye no aye abstain absent no aye", ways, " ")
  print "date,change,seat,holder,into" > "history"
  print "division,date,seat,member,vote" > "divisions"
  for (seat = 0; seat < seats; seat++) {
    holder[seat] = "Member " seat
    print "2020-01-01,create,Seat " seat "," holder[seat] "," > "history"
  }

  print "Division Date Ayes Noes Abstentions Absences Vacancies Seats"
  for (n = 0; n < 2000; n++) {
    date = sprintf("%d-%02d-%02d", 2021 + int(n / 336), 1 + int(n / 28) % 12, 1 + n % 28)
    if (n > 0) {
      holder[vacant] = "Successor " n
      print date ",fill,Seat " vacant "," holder[vacant] "," > "history"
    }
    vacant = n % seats
    print date ",vacate,Seat " vacant ",," > "history"

    # The member who has just left may still be in the list, as an anomaly.
    split("", count)
    for (seat = 0; seat < seats; seat++) {
      way = ways[1 + (seat * n + int(seat / 3)) % 7]
      if (seat != vacant) count[way]++
      if (way == "absent") continue
      print n "," date ",Seat " seat "," holder[seat] "," way > "divisions"
      line++
      if (seat == vacant) anomaly[++anomalies] = n " " line " Seat " seat " " holder[seat] " " way
    }
    print n, date, count["aye"] + 0, count["no"] + 0, count["abstain"] + 0, count["absent"] + 0, 1, seats
  }
  print ""
  printf "%d,%03d anomalies:\n", anomalies / 1000, anomalies % 1000
  print "Division Line Seat Member Vote Problem"
  for (n = 1; n <= anomalies; n++) print anomaly[n], "not counted: the seat was vacant"
}' > expected

"$PROGRAM" history divisions > out
tr -s ' ' < out | diff expected -
