// Shortening divisions' names with --name-width.
import ./command { printed, refused, tally }
import ./files { lists_header, opening_seats, rulings_header, three_seats }

const long_named_votes = """
  Finance Bill: Report Stage: New Clause 12,2026-01-20,Northgate,Ada Quill,aye
  Finance Bill: Report Stage: New Clause 12,2026-01-20,Harbour,Ben Okoro,no
  Finance Bill: Report Stage: New Clause 12,2026-01-20,Eastmoor and the Isles,Cerys Vane-Tempest,aye
  Railways Bill: Programme: Third Reading,2026-02-24,Northgate,Ada Quill,no
  Railways Bill: Programme: Third Reading,2026-02-24,Harbour,Ben Okoro,abstain
  Closure,2026-02-24,Eastmoor and the Isles,Cerys Vane-Tempest,aye

  """

const long_named_anomalies = """
  Finance Bill: Report Stage: New Clause 12,2026-01-20,Northgate,Ada Quill,aye
  Finance Bill: Report Stage: New Clause 12,2026-01-20,Northgate,Ada Quill,no
  Finance Bill: Report Stage: New Clause 12,2026-01-20,Eastmoor and the Isles,Cerys Vane Tempest,aye
  Railways Bill: Programme: Third Reading,2026-02-24,Harbour,Elin Marsh,no
  Railways Bill: Programme: Third Reading,2026-02-24,Eastmoor and the Isles,Cerys Vane-Tempest,aye

  """

test "a division's name that's too wide is printed as its beginning and its end" {
  expect tally(three_seats, lists_header + long_named_votes, name_width: "24") == printed("""
    Division                  Date        Ayes  Noes  Abstentions  Absences  Vacancies  Seats
    Finance Bil... Clause 12  2026-01-20     2     1            0         0          0      3
    Railways Bi...rd Reading  2026-02-24     0     1            1         1          0      3
    Closure                   2026-02-24     1     0            0         2          0      3

    No anomalies.

    """)
}

test "without a width, long names are printed whole" {
  expect tally(three_seats, lists_header + long_named_votes) == printed("""
    Division                                   Date        Ayes  Noes  Abstentions  Absences  Vacancies  Seats
    Finance Bill: Report Stage: New Clause 12  2026-01-20     2     1            0         0          0      3
    Railways Bill: Programme: Third Reading    2026-02-24     0     1            1         1          0      3
    Closure                                    2026-02-24     1     0            0         2          0      3

    No anomalies.

    """)
}

test "a name that's just as wide as allowed stays whole" {
  votes = """
    Ways and Means No. 1,2026-01-20,Northgate,Ada Quill,aye
    Business of the House,2026-01-20,Harbour,Ben Okoro,no
    """

  expect tally(three_seats, lists_header + votes, name_width: "20") == printed("""
    Division              Date        Ayes  Noes  Abstentions  Absences  Vacancies  Seats
    Ways and Means No. 1  2026-01-20     1     0            0         2          0      3
    Business ...he House  2026-01-20     0     1            0         2          0      3

    No anomalies.

    """)
}

test "a division has its short name in all three tables, and the other cells stay whole" {
  decisions = """
    Finance Bill: Report Stage: New Clause 12,2,strike,,,Ticked in error on the aye sheet
    Finance Bill: Report Stage: New Clause 12,4,amend,,Cerys Vane-Tempest,The hyphen was left out
    """

  run = tally(
    three_seats,
    lists_header + long_named_anomalies,
    rulings_header + decisions,
    name_width: "15",
  )
  expect run == printed("""
    Division         Date        Ayes  Noes  Abstentions  Absences  Vacancies  Seats
    Financ...use 12  2026-01-20     1     1            0         1          0      3
    Railwa...eading  2026-02-24     1     0            0         2          0      3

    1 anomaly:
    Division         Line  Seat     Member      Vote  Problem
    Railwa...eading     5  Harbour  Elin Marsh  no    not counted: the seat was held by Ben Okoro

    2 rulings:
    Division         Line  Seat                    Member              Vote  Ruling                                                 Reason
    Financ...use 12     2  Northgate               Ada Quill           aye   struck                                                 Ticked in error on the aye sheet
    Financ...use 12     4  Eastmoor and the Isles  Cerys Vane Tempest  aye   read as Cerys Vane-Tempest for Eastmoor and the Isles  The hyphen was left out

    """)
}

test "divisions that would share a short name stay whole, even in a table that has only one" {
  votes = """
    Finance Bill: Report Stage: New Clause 12,2026-01-20,Harbour,Ben Okoro,aye
    Finance Bill: Report Stage: New Clause 12,2026-01-20,Harbour,Elin Marsh,no
    Railways Bill: Programme: Third Reading,2026-01-20,Harbour,Ben Okoro,no
    Finance Bill: Committee: New Clause 12,2026-02-24,Harbour,Elin Marsh,no
    """

  decisions = "Finance Bill: Committee: New Clause 12,5,strike,,,Not a member"
  run = tally(three_seats, lists_header + votes, rulings_header + decisions, name_width: "24")
  expect run == printed("""
    Division                                   Date        Ayes  Noes  Abstentions  Absences  Vacancies  Seats
    Finance Bill: Report Stage: New Clause 12  2026-01-20     1     0            0         2          0      3
    Railways Bi...rd Reading                   2026-01-20     0     1            0         2          0      3
    Finance Bill: Committee: New Clause 12     2026-02-24     0     0            0         3          0      3

    1 anomaly:
    Division                                   Line  Seat     Member      Vote  Problem
    Finance Bill: Report Stage: New Clause 12     3  Harbour  Elin Marsh  no    not counted: the seat was held by Ben Okoro

    1 ruling:
    Division                                Line  Seat     Member      Vote  Ruling  Reason
    Finance Bill: Committee: New Clause 12     5  Harbour  Elin Marsh  no    struck  Not a member

    """)
}

test "a shortened name's codes aren't split" {
  votes = """
    Bill\u{a0}7: Report Stage: Clause\u{a0}12,2026-01-20,Northgate,Ada Quill,aye
    Ynys Môn Harbour Bill: Clause\u{a0}3,2026-01-20,Harbour,Ben Okoro,no
    """

  expect tally(three_seats, lists_header + votes, name_width: "21") == printed("""
    Division               Date        Ayes  Noes  Abstentions  Absences  Vacancies  Seats
    Bill...12              2026-01-20     1     0            0         2          0      3
    Ynys Môn ...<U+00A0>3  2026-01-20     0     1            0         2          0      3

    No anomalies.

    """)
}

test "a shortened name's wide characters aren't split" {
  votes = """
    予算案第二読会修正案,2026-01-20,Northgate,Ada Quill,aye
    Adjournment,2026-01-20,Harbour,Ben Okoro,no
    """

  expect tally(three_seats, lists_header + votes, name_width: "9") == printed("""
    Division   Date        Ayes  Noes  Abstentions  Absences  Vacancies  Seats
    予...案    2026-01-20     1     0            0         2          0      3
    Adj...ent  2026-01-20     0     1            0         2          0      3

    No anomalies.

    """)
}

test "a width has to be a whole number from 9 to 200" {
  width =
    each("8", "201", "0", "-24", "24.5", "24.0", "2e1", "0x18", "2_4", "wide", "", "9".repeat(30))
  lists = lists_header + long_named_votes
  expect tally(three_seats, lists, name_width: width).is_refused(2)
  expect tally(three_seats, lists, name_width: each("9", "200", "024", "+24")).exit_code == 0
}

test "a ruling can't give its division's short name" {
  decisions = "Finance Bil... Clause 12,2,strike,,,Ticked in error"
  lists = lists_header + long_named_anomalies
  expect tally(three_seats, lists, rulings_header + decisions, name_width: "24")
    .is_refused(1, "rulings: line 2: ")
}

test "a message gives a division's whole name" {
  name = "Railways Bill: Programme: Third Reading"
  votes = "{long_named_votes}{name},2026-02-25,Harbour,Ben Okoro,no"
  expect tally(three_seats, lists_header + votes, name_width: "9")
    == refused(1, "divisions: line 8: division {name} is dated both 2026-02-24 and 2026-02-25")
}

test "a name that stays whole doesn't widen a table that it isn't in" {
  votes = """
    Finance Bill: Report Stage: New Clause 12,2026-01-20,Harbour,Ben Okoro,aye
    Railways Bill: Programme: Third Reading,2026-01-20,Harbour,Elin Marsh,no
    Finance Bill: Committee: New Clause 12,2026-02-24,Northgate,Ada Quill,no

    """

  run = tally(opening_seats, lists_header + votes, name_width: "24")
  expect run == printed("""
    Division                                   Date        Ayes  Noes  Abstentions  Absences  Vacancies  Seats
    Finance Bill: Report Stage: New Clause 12  2026-01-20     1     0            0         2          0      3
    Railways Bi...rd Reading                   2026-01-20     0     0            0         3          0      3
    Finance Bill: Committee: New Clause 12     2026-02-24     0     1            0         2          0      3

    1 anomaly:
    Division                  Line  Seat     Member      Vote  Problem
    Railways Bi...rd Reading     3  Harbour  Elin Marsh  no    not counted: the seat was held by Ben Okoro

    """)
}
