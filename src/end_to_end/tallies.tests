// A session's tally and anomalies, and the mistakes that stop them from being printed.
import sim
import roll/keeper { Keeper, Seat }
import ./command { printed, refused, tally }
import ./files { example_history, example_lists, lists_header, opening_seats }

const example_tally: Str = embed "../../example/tally.txt"

test "the example's tally is printed" {
  expect tally(example_history, example_lists) == printed(example_tally)
}

test "a division without anomalies says so" {
  votes = "Budget,2026-03-19,Harbour,Elin Marsh,aye\n"
  expect tally(example_history, lists_header + votes) == printed("""
    Division  Date        Ayes  Noes  Abstentions  Absences  Vacancies  Seats
    Budget    2026-03-19     1     0            0         3          0      4

    No anomalies.

    """)
}

test "before the history begins, the roll is empty, and a name can't forge a line" {
  votes = "1,2026-01-04,Harbour,B\u{2028}Okoro,aye\n"
  expect tally(example_history, lists_header + votes) == printed("""
    Division  Date        Ayes  Noes  Abstentions  Absences  Vacancies  Seats
    1         2026-01-04     0     0            0         0          0      0

    1 anomaly:
    Division  Line  Seat     Member          Vote  Problem
    1            2  Harbour  B<U+2028>Okoro  aye   not counted: the seat wasn't on the roll

    """)
}

test "every anomaly of a long list is printed" {
  var votes = "", rows = ""
  for line in 2..=1200 {
    votes += "1,2026-01-20,Nowhere,M{line.zero_pad(5)},aye\n"
    rows += "1         {"{line}".pad_start(4)}  Nowhere  M{line.zero_pad(5)}  aye   "
    rows += "not counted: the seat wasn't on the roll\n"
  }

  expect tally(example_history, lists_header + votes) == printed("""
    Division  Date        Ayes  Noes  Abstentions  Absences  Vacancies  Seats
    1         2026-01-20     0     0            0         4          0      4

    1,199 anomalies:
    Division  Line  Seat     Member  Vote  Problem
    {rows}
    """)
}

type NameSize = Int where 1 <= it <= 5000

test "names of any size are printed whole, and the report only grows as the file does" (
  sizes: [[NameSize; 3]; 4],
) {
  var rows = sizes.map(size => ["d".repeat(size[0]), "s".repeat(size[1]), "m".repeat(size[2])])
  for number in 0..50 { rows.push(["{number}", "Nowhere", "Ada"]) }

  file = lists_header + rows.map(row => "{row[0]},2026-01-20,{row[1]},{row[2]},aye\n").join("")
  run = tally(example_history, file)
  expect run.exit_code == 0

  // A division's name is in both tables, and each row may have some padding.
  expect run.output.size <= 2 * file.size + 1000 * rows.size
  lines = run.output.lines().map(line => line.words().list())
  for at, row in rows {
    expect lines.any(words => words.first_items(2) == [row[0], "2026-01-20"])
    expect lines.any(words => words.first_items(4) == [row[0], "{at + 2}", row[1], row[2]])
  }
}

test "a mistake in the history is reported with its file and line" {
  history = example_history + "2026-05-01,vacate,Westmoor,,\n"
  expect tally(history, example_lists)
    == refused(1, "history: line 9: can't vacate Westmoor on 2026-05-01: it isn't on the roll")
}

test "a mistake in the division lists is reported with its file and line" {
  lists = example_lists + "3,2026-04-15,Eastmoor,Cerys Vane,no\n"
  expect tally(example_history, lists)
    == refused(1, "divisions: line 15: division 3 is dated both 2026-04-14 and 2026-04-15")
}

test "a roll that lists a seat twice stops the whole tally" {
  sim.allow_panics(1)
  seat = Seat { name: "Harbour", holder: "Ben Okoro" }
  (accepted, date) = each((0, "2026-01-20"), (1, "2026-02-24"), (2, "2026-04-14"))
  for _ in 0..accepted { Keeper.seats_on.answer_next([seat]) }
  Keeper.seats_on.answer_next([seat, seat])
  expect tally(example_history, example_lists) == refused(
    4,
    "the roll for {date} is rejected: it lists a seat twice, or the roll module failed",
  )
}

test "the files needn't be in date order, and a change applies from the start of its date" {
  history = """
    date,change,seat,holder,into
    2026-05-01,create,Harbour,,
    2026-03-19,vacate,Northgate,,
    2026-03-19,fill,Northgate,Elin Marsh,
    2026-01-05,create,Northgate,Ada Quill,
    2026-01-05,create,Harbour,Ben Okoro,
    2026-01-05,create,Eastmoor,Cerys Vane,
    2026-04-01,merge,Harbour,,Eastmoor

    """

  votes = """
    4,2026-05-01,Harbour,Ben Okoro,aye
    2,2026-03-19,Northgate,Ada Quill,no
    1,2026-01-04,Northgate,Ada Quill,aye
    2,2026-03-19,Northgate,Elin Marsh,aye
    3,2026-04-01,Harbour,Ben Okoro,no
    4,2026-05-01,Eastmoor,Cerys Vane,no
    2,2026-03-19,Harbour,Ben Okoro,abstain

    """

  run = tally(history, lists_header + votes)
  expect run == printed("""
    Division  Date        Ayes  Noes  Abstentions  Absences  Vacancies  Seats
    4         2026-05-01     0     1            0         1          1      3
    2         2026-03-19     1     0            1         1          0      3
    1         2026-01-04     0     0            0         0          0      0
    3         2026-04-01     0     0            0         2          0      2

    4 anomalies:
    Division  Line  Seat       Member     Vote  Problem
    4            2  Harbour    Ben Okoro  aye   not counted: the seat was vacant
    2            3  Northgate  Ada Quill  no    not counted: the seat was held by Elin Marsh
    1            4  Northgate  Ada Quill  aye   not counted: the seat wasn't on the roll
    3            6  Harbour    Ben Okoro  no    not counted: the seat wasn't on the roll

    """)
}

test "a change that's impossible refuses the history, even after the last division" {
  history = opening_seats + "2026-06-01,fill,Harbour,Elin Marsh,\n"
  expect tally(history, lists_header + "1,2026-01-20,Harbour,Ben Okoro,aye\n")
    == refused(1, "history: line 5: can't fill Harbour on 2026-06-01: it's held by Ben Okoro")
}
