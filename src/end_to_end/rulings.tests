// The clerks' rulings, as they're applied, printed and refused.
import sim
import roll/keeper { Keeper, Seat }
import ./command { printed, refused, tally }
import ./files { example_history, example_lists, lists_header, opening_seats, rulings_header }

test "an amended vote is counted as the holder's own, and rulings are printed in the lists' order" {
  votes = """
    1,2026-01-20,Northgate,Ada Quil,aye
    1,2026-01-20,Harbor,Ben Okoro,aye
    1,2026-01-20,Eastmoor,Cerys Vane,no
    1,2026-01-20,Westmoor,Dev Rao,abstain
    2,2026-04-14,Harbour,Ben Okoro,no
    2,2026-04-14,Westmoor,C. Vane,aye
    2,2026-04-14,Westmoor,Dev Rao,aye
    """

  decisions = """
    2,7,amend,Eastmoor,Cerys Vane,"Merged seat, confirmed by the tellers"
    1,3,amend,Harbour,,Misspelled
    2,6,amend,,Elin Marsh,The sheet had the old member's name
    1,2,amend,,Ada Quill,Misspelled
    """

  expect tally(example_history, lists_header + votes, rulings_header + decisions) == printed("""
    Division  Date        Ayes  Noes  Abstentions  Absences  Vacancies  Seats
    1         2026-01-20     2     1            1         0          0      4
    2         2026-04-14     1     1            0         1          0      3

    1 anomaly:
    Division  Line  Seat      Member   Vote  Problem
    2            8  Westmoor  Dev Rao  aye   not counted: the seat wasn't on the roll

    4 rulings:
    Division  Line  Seat       Member     Vote  Ruling                           Reason
    1            2  Northgate  Ada Quil   aye   read as Ada Quill for Northgate  Misspelled
    1            3  Harbor     Ben Okoro  aye   read as Ben Okoro for Harbour    Misspelled
    2            6  Harbour    Ben Okoro  no    read as Elin Marsh for Harbour   The sheet had the old member's name
    2            7  Westmoor   C. Vane    aye   read as Cerys Vane for Eastmoor  Merged seat, confirmed by the tellers

    """)
}

test "a struck vote lets the next one count, and an upheld one counts as it did" {
  votes = """
    1,2026-01-20,Northgate,Ada Quill,aye
    1,2026-01-20,Northgate,Ada Quill,no
    1,2026-01-20,Northgate,Ada Quill,no
    1,2026-01-20,Harbour,Ben Okoro,aye
    1,2026-01-20,Harbour,Ben Okoro,no
    1,2026-01-20,Eastmoor,Cerys Vane,aye
    1,2026-01-20,Eastmoor,Cerys Vane,no
    1,2026-01-20,Westmoor,Dev Roa,no
    """

  decisions = """
    1,2,strike,,,Ticked in error
    1,6,uphold,,,Went through both lobbies
    1,8,strike,,,Ticked in error
    1,9,uphold,,,No teller saw him
    """

  expect tally(example_history, lists_header + votes, rulings_header + decisions) == printed("""
    Division  Date        Ayes  Noes  Abstentions  Absences  Vacancies  Seats
    1         2026-01-20     1     1            1         1          0      4

    1 anomaly:
    Division  Line  Seat       Member     Vote  Problem
    1            4  Northgate  Ada Quill  no    not counted again: repeats line 3

    4 rulings:
    Division  Line  Seat       Member      Vote  Ruling                                                   Reason
    1            2  Northgate  Ada Quill   aye   struck                                                   Ticked in error
    1            6  Harbour    Ben Okoro   no    upheld (seat counted as abstaining: contradicts line 5)  Went through both lobbies
    1            8  Eastmoor   Cerys Vane  no    struck                                                   Ticked in error
    1            9  Westmoor   Dev Roa     no    upheld (not counted: the seat was held by Dev Rao)       No teller saw him

    """)
}

test "an upheld vote is printed with the problem that it has after the other rulings" {
  decisions = """
    3,14,uphold,,,The no is right
    3,13,uphold,,,So is the aye
    2,7,uphold,,,Had resigned
    2,8,strike,,,Entered twice
    2,9,uphold,,,The second entry stands
    3,12,uphold,,,Seat abolished
    """

  expect tally(example_history, example_lists, rulings_header + decisions) == printed("""
    Division  Date        Ayes  Noes  Abstentions  Absences  Vacancies  Seats
    1         2026-01-20     2     1            1         0          0      4
    2         2026-02-24     0     2            0         1          1      4
    3         2026-04-14     1     0            1         1          0      3

    1 anomaly:
    Division  Line  Seat     Member     Vote  Problem
    3           10  Harbour  Ben Okoro  no    not counted: the seat was held by Elin Marsh

    6 rulings:
    Division  Line  Seat       Member     Vote  Ruling                                                    Reason
    2            7  Harbour    Ben Okoro  aye   upheld (not counted: the seat was vacant)                 Had resigned
    2            8  Westmoor   Dev Rao    no    struck                                                    Entered twice
    2            9  Westmoor   Dev Rao    no    upheld                                                    The second entry stands
    3           12  Westmoor   Dev Rao    aye   upheld (not counted: the seat wasn't on the roll)         Seat abolished
    3           13  Northgate  Ada Quill  aye   upheld                                                    So is the aye
    3           14  Northgate  Ada Quill  no    upheld (seat counted as abstaining: contradicts line 13)  The no is right

    """)
}

test "a division keeps its row and its place when every vote is struck" {
  votes = """
    B,2026-02-24,Harbour,Ben Okoro,aye
    A,2026-01-20,Harbour,Ben Okoro,aye
    """

  decisions = "B,2,strike,,,Had resigned\n"
  expect tally(example_history, lists_header + votes, rulings_header + decisions) == printed("""
    Division  Date        Ayes  Noes  Abstentions  Absences  Vacancies  Seats
    B         2026-02-24     0     0            0         3          1      4
    A         2026-01-20     1     0            0         3          0      4

    No anomalies.

    1 ruling:
    Division  Line  Seat     Member     Vote  Ruling  Reason
    B            2  Harbour  Ben Okoro  aye   struck  Had resigned

    """)
}

test "a file with only its header has no rulings" {
  votes = "1,2026-01-20,Northgate,Ada Quil,aye\n"
  expect tally(example_history, lists_header + votes, rulings_header) == printed("""
    Division  Date        Ayes  Noes  Abstentions  Absences  Vacancies  Seats
    1         2026-01-20     0     0            0         4          0      4

    1 anomaly:
    Division  Line  Seat       Member    Vote  Problem
    1            2  Northgate  Ada Quil  aye   not counted: the seat was held by Ada Quill

    No rulings.

    """)
}

test "striking all of a holder's own votes refuses the rulings" {
  votes = """
    1,2026-01-20,Eastmoor,Cerys Vane,no
    1,2026-01-20,Harbour,Ben Okoro,no
    1,2026-01-20,Northgate,Ada Quill,aye
    1,2026-01-20,Northgate,Ada Quill,no
    """

  decisions = """
    1,5,strike,,,Ticked in error
    1,4,strike,,,Ticked in error
    """

  expect tally(example_history, lists_header + votes, rulings_header + decisions)
    == refused(1, "rulings: line 3: this strikes the last of the holder's own votes")
}

test "an amendment to a holder who has an own vote refuses the rulings" {
  votes = """
    3,2026-04-14,Harbour,Elin Marsh,aye
    3,2026-04-14,Northgate,Ada Quill,aye
    3,2026-04-14,Harbour,Ben Okoro,no
    """

  decisions = "3,4,amend,,Elin Marsh,The sheet had the old member's name\n"
  expect tally(example_history, lists_header + votes, rulings_header + decisions)
    == refused(1, "rulings: line 2: the holder of Harbour has an own vote in this division")
}

test "an amendment to a member who was seated later refuses the rulings" {
  votes = """
    2,2026-02-24,Northgate,Ada Quill,no
    2,2026-02-24,Harbour,Ben Okoro,aye
    """

  decisions = "2,3,amend,,Elin Marsh,The sheet had the old member's name\n"
  expect tally(example_history, lists_header + votes, rulings_header + decisions)
    == refused(1, "rulings: line 2: Harbour was vacant on 2026-02-24")
}

test "a roll that's only rejected when it's asked for again still stops the tally" {
  sim.allow_panics(1)
  seat = Seat { name: "Harbour", holder: "Ben Okoro" }
  Keeper.seats_on.answer_next([seat])
  Keeper.seats_on.answer_next([seat, seat])
  lists = lists_header + "1,2026-01-20,Harbor,Ben Okoro,aye"
  expect tally(example_history, lists, rulings_header + "1,2,strike,,,Why").is_refused(4)
}

test "a namesake's vote doesn't stop an amendment, and an upheld vote can still be repeated" {
  history = """
    date,change,seat,holder,into
    2026-01-05,create,Northgate,Dev Rao,
    2026-01-05,create,Harbour,Dev Rao,
    2026-01-05,create,Eastmoor,Cerys Vane,

    """

  votes = """
    1,2026-01-20,Northgate,Dev Rao,aye
    1,2026-01-20,Harbor,Dev Rao,no
    1,2026-01-20,Eastmoor,Cerys Vane,no
    1,2026-01-20,Eastmoor,Cerys Vane,no

    """

  rulings = "\u{feff}reason,clerk,line,division,ruling,member,seat\r\n"
    + "The first entry stands,EM,04,1,uphold,,\r\n\r\n"
    + " Misspelled ,EM,3.0,1,amend,,Harbour\r\n"
  run = tally(history, lists_header + votes, rulings)
  expect run == printed("""
    Division  Date        Ayes  Noes  Abstentions  Absences  Vacancies  Seats
    1         2026-01-20     1     2            0         0          0      3

    1 anomaly:
    Division  Line  Seat      Member      Vote  Problem
    1            5  Eastmoor  Cerys Vane  no    not counted again: repeats line 4

    2 rulings:
    Division  Line  Seat      Member      Vote  Ruling                       Reason
    1            3  Harbor    Dev Rao     no    read as Dev Rao for Harbour  Misspelled
    1            4  Eastmoor  Cerys Vane  no    upheld                       The first entry stands

    """)
}

test "a second amendment to one holder refuses the rulings" {
  votes = """
    1,2026-01-20,Harbor,Ben Okoro,aye
    1,2026-01-20,Harbour,B. Okoro,no

    """

  decisions = "1,3,amend,,Ben Okoro,Initial only\n1,2,amend,Harbour,,Misspelled\n"
  expect tally(opening_seats, lists_header + votes, rulings_header + decisions)
    == refused(1, "rulings: line 3: the holder of Harbour already gets a vote from line 2")
}
