// Cells that look blank, and holders that only stand for a vacancy.
import ./command { printed, refused, tally }
import ./files { example_history, example_lists, lists_header }

test "a seat whose holder's cell looks blank is vacant, and not absent" {
  history = example_history + "2026-01-05,create,Isles,\u{a0},\n"
  votes = "1,2026-01-20,Harbour,Ben Okoro,aye\n"
  expect tally(history, lists_header + votes) == printed("""
    Division  Date        Ayes  Noes  Abstentions  Absences  Vacancies  Seats
    1         2026-01-20     1     0            0         3          1      5

    No anomalies.

    """)
}

test "a holder that only stands for a vacancy refuses the history" {
  (rows, line, holder) = each(
    ("2026-01-05,create,Isles,Vacant,\n", 9, "Vacant"),
    ("2026-01-05,create,Isles,(Vacant),\n", 9, "(Vacant)"),
    ("2026-01-05,create,Isles,,\n2026-03-19,fill,Isles,-,\n", 10, "-"),
    ("2026-05-01,vacate,Harbour,VACANT,\n", 9, "VACANT"),
  )

  expect tally(example_history + rows, example_lists) == refused(
    1,
    "history: line {line}: the holder can't be \"{holder}\": "
      + "a vacancy is written as create or vacate, with the holder left blank",
  )
}

test "a seat or a voter may be called Vacant, and a holder may be a number or Ann Vacant" {
  history = """
    date,change,seat,holder,into
    2026-01-05,create,Vacant,Ann Vacant,
    2026-01-05,create,Harbour,,
    2026-01-05,create,Eastmoor,17,
    """

  votes = """
    1,2026-01-20,Vacant,Ann Vacant,aye
    1,2026-01-20,Harbour,Vacant,no
    """

  expect tally(history, lists_header + votes) == printed("""
    Division  Date        Ayes  Noes  Abstentions  Absences  Vacancies  Seats
    1         2026-01-20     1     0            0         1          1      3

    1 anomaly:
    Division  Line  Seat     Member  Vote  Problem
    1            3  Harbour  Vacant  no    not counted: the seat was vacant

    """)
}

test "a seat or a division whose name looks blank refuses its file" {
  (name, row, message) = each(
    ("history", "2026-01-05,create,\u{a0},,\n", "line 9: the seat can't be blank"),
    ("history", "2026-02-11,fill,Harbour,\u{200b},\n", "line 9: fill needs a holder"),
    ("divisions", "\u{a0},2026-01-20,A,Ada,aye\n", "division: can't be blank, on line 15"),
  )

  run = if name == "history" {
    tally(example_history + row, example_lists)
  } else {
    tally(example_history, example_lists + row)
  }

  expect run == refused(1, "{name}: {message}")
}
