// The ways that a date may be written, which are the same in the history and in the lists.
import ./command { printed, refused, tally }
import ./files { four_seats, lists_header, tied_tally, tied_votes }

test "a history's date may have midnight after it, which doesn't reorder its changes" {
  history = """
    date,change,seat,holder,into
    2026-01-01 00:00:00,create,North,Ada,
    2026-01-01,create,South,Ben,
    2026-01-20T00:00:00.000,vacate,South,,
    2026-01-20,fill,South,Cy,

    """

  votes = """
    1,2026-01-19 00:00:00,South,Ben,no
    2,2026-01-20 00:00:00,North,Ada,aye
    2,2026-01-20,South,Cy,aye

    """

  expect tally(history, lists_header + votes) == printed("""
    Division  Date        Ayes  Noes  Abstentions  Absences  Vacancies  Seats
    1         2026-01-19     0     1            0         1          0      2
    2         2026-01-20     2     0            0         0          0      2

    No anomalies.

    """)
}

test "any other time refuses the history, with its line" {
  history = """
    date,change,seat,holder,into
    2026-01-01 00:00:00,create,North,Ada,
    2026-01-20 14:30:00,vacate,North,,

    """

  expect tally(history, lists_header + "1,2026-01-20,North,Ada,aye\n")
    == refused(1, "history: line 3: the date must be a real one, written as YYYY-MM-DD")
}

fn expect_both_files_to_agree_on(date: Str) {
  cell = "\"{date}\""
  in_lists = tally(four_seats, tied_votes.replace("2026-01-20", cell))
  in_history = tally(four_seats.replace("2026-01-01", cell), tied_votes)
  expect (in_lists == printed(tied_tally) and in_history == printed(tied_tally))
    or (in_lists.is_refused(1, "divisions: ") and in_history.is_refused(1, "history: "))
}

test "a history's date may be written in just the ways that a division's may" {
  clock = each("00:00:00", "00:00", "0:00:00", "00:00:01", "24:00:00")
  fraction = each("", ".", ".0", ".000000000000", ".0000000001", ",0", "0")
  zone = each("", "Z", "+00:00")
  expect_both_files_to_agree_on("2026-01-20{each(" ", "T", "t", "  ", "")}{clock}{fraction}{zone}")
}

test "both files agree on a date that's cut short, padded or not a real one" {
  date = each("2026-01-20", "2026-02-30", "2026-1-20", "2026/01/20", "+2026-01-20", "")
  full = "{each("", " \t", "\u{a0}")}{date}T00:00:00.0 "
  expect_both_files_to_agree_on(full.first_bytes(each(0..=full.size)))
}

test "a time zone straight after a date refuses either file, with its line" {
  zone = each("Z", "+00:00", "-05:00")
  expect tally(four_seats.replace("01-01", "01-01{zone}"), tied_votes)
    .is_refused(1, "history: line 2: ")
  expect tally(four_seats, tied_votes.replace("01-20,South", "01-20{zone},South"))
    == refused(1, "divisions: date: must be a date, such as 2026-01-02, on line 3")
}
