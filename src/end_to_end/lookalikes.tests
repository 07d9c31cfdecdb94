// Divisions and seats whose names look the same.
import ./command { printed, refused, tally }
import ./files { four_seats, island_created_twice, lists_header, opening_seats }

test "a division that's spelled in two ways refuses the lists" {
  votes = """
    Clause 1,2026-01-20,North,Ada,aye
    Clause 1,2026-01-20,South,Ben,aye
    Clause\u{a0}1,2026-01-20,East,Cy,no
    Clause\u{a0}1,2026-01-20,West,Dev,no

    """

  expect tally(four_seats, lists_header + votes) == refused(
    1,
    `divisions: line 4: a division is spelled in two ways, as "Clause 1" and as "Clause<U+00A0>1"`,
  )
}

test "a roll with a seat that's spelled in two ways is rejected" {
  votes = "1,2026-01-05,North,Ada,aye\n2,2026-01-20,North,Ada,no\n"
  expect tally(island_created_twice, lists_header + votes) == refused(
    4,
    `the roll for 2026-01-20 is rejected: it lists a seat twice, as "Ynys Môn" and as "Ynys Mo<U+0302>n"`,
  )
}

test "only the divisions' rolls matter, and a vote is matched by its exact spelling" {
  history = island_created_twice + "2026-01-15,merge,Ynys Mo\u{302}n,,Ynys Môn\n"
  votes = """
    Clause 1,2026-01-20,North,Ada,aye
    Clause 1,2026-01-20,Ynys Mo\u{302}n,Ben,no
    clause 1,2026-01-20,Ynys Môn,Ben,no
    Clause1,2026-01-20,North,Ada\u{200e},aye

    """

  expect tally(history, lists_header + votes) == printed("""
    Division  Date        Ayes  Noes  Abstentions  Absences  Vacancies  Seats
    Clause 1  2026-01-20     1     0            0         1          0      2
    clause 1  2026-01-20     0     1            0         1          0      2
    Clause1   2026-01-20     0     0            0         2          0      2

    2 anomalies:
    Division  Line  Seat              Member       Vote  Problem
    Clause 1     3  Ynys Mo<U+0302>n  Ben          no    not counted: the seat wasn't on the roll
    Clause1      5  North             Ada<U+200E>  aye   not counted: the seat was held by Ada

    """)
}

test "any other mistake in the lists comes before a division that's spelled in two ways" {
  votes = """
    Clause 1,2026-01-20,Harbour,Ben Okoro,aye
    Clause\u{a0}1,2026-01-20,Northgate,Ada Quill,aye
    2,2026-02-24,Harbour,Ben Okoro,no
    2,2026-02-25,Northgate,Ada Quill,no

    """

  expect tally(opening_seats, lists_header + votes)
    == refused(1, "divisions: line 5: division 2 is dated both 2026-02-24 and 2026-02-25")
}
