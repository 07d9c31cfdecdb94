// Characters that are printed as codes, such as <U+00A0>, in the report and in messages.
import unicode
import ./command { printed, refused, tally }
import ./files {
  example_history, example_lists, lists_header, opening_seats, rulings_header, runs_over,
}

test "a difference between two names that can't be seen is spelled out" {
  history = example_history + "2026-01-05,create,Ynys Môn,Ada Rao\u{a0},\n"
  votes = """
    1,2026-01-20,Northgate,Ada Quill\u{200e},aye
    1,2026-01-20,Ynys Mo\u{302}n,Ada Rao,aye
    2\u{200e},2026-01-20,Ynys Môn,Ada Rao,no

    """

  expect tally(history, lists_header + votes) == printed("""
    Division   Date        Ayes  Noes  Abstentions  Absences  Vacancies  Seats
    1          2026-01-20     0     0            0         5          0      5
    2<U+200E>  2026-01-20     0     0            0         5          0      5

    3 anomalies:
    Division   Line  Seat              Member             Vote  Problem
    1             2  Northgate         Ada Quill<U+200E>  aye   not counted: the seat was held by Ada Quill
    1             3  Ynys Mo<U+0302>n  Ada Rao            aye   not counted: the seat wasn't on the roll
    2<U+200E>     4  Ynys Môn          Ada Rao            no    not counted: the seat was held by Ada Rao<U+00A0>

    """)
}

test "it's spelled out in a message too" {
  history = example_history + "2026-05-01,vacate,Harbour\u{200b},,\n"
  expect tally(history, example_lists) == refused(
    1,
    "history: line 9: can't vacate Harbour<U+200B> on 2026-05-01: it isn't on the roll",
  )
}

test "only the characters that composing would change are codes, and not the rest of their names" {
  history = """
    date,change,seat,holder,into
    2026-01-05,create,Север,Андрей Ким,
    2026-01-05,create,Harbour,Ben Okoro,
    """

  votes = """
    জাতী\u{9df} বাজেট,2026-01-20,Harbour,Ben Okoro,aye
    Re\u{301}forme générale,2026-01-20,Север,Андреи\u{306} Ким,no
    \u{fa19}社法案,2026-01-20,Север,Андрей Ким,aye
    """

  expect tally(history, lists_header + votes) == printed("""
    Division                  Date        Ayes  Noes  Abstentions  Absences  Vacancies  Seats
    জাতী<U+09DF> বাজেট        2026-01-20     1     0            0         1          0      2
    Re<U+0301>forme générale  2026-01-20     0     0            0         2          0      2
    <U+FA19>社法案            2026-01-20     1     0            0         1          0      2

    1 anomaly:
    Division                  Line  Seat   Member              Vote  Problem
    Re<U+0301>forme générale     3  Север  Андреи<U+0306> Ким  no    not counted: the seat was held by Андрей Ким

    """)
}

test "in a message, one name doesn't put another in codes" {
  history = example_history + "2026-01-05,create,Север,Андрей Ким,\n"
  votes = "1,2026-01-20,Север,Ким,aye"
  decisions = "1,2,amend,,Андреи\u{306} Ким,Why"
  expect tally(history, lists_header + votes, rulings_header + decisions) == refused(
    1,
    "rulings: line 2: Север was held by Андрей Ким on 2026-01-20, and not by Андреи<U+0306> Ким",
  )
}

test "a ruling's names are each spelled out by themselves, and its reason can't forge a line" {
  history = example_history + "2026-01-05,create,Ynys Môn,Sio\u{302}n,\n"
  votes = "1,2026-01-20,Ynys Môn,Siôn\u{200e},no"
  decisions = "1,2,amend,,Sio\u{302}n,Why\u{2028}not"
  run = tally(history, lists_header + votes, rulings_header + decisions)
  expect run.exit_code == 0
  expect run.output.ends_with("""
    Division  Line  Seat      Member        Vote  Ruling                             Reason
    1            2  Ynys Môn  Siôn<U+200E>  no    read as Sio<U+0302>n for Ynys Môn  Why<U+2028>not

    """)
}

type Piece = char(Char) | odd(OddPiece)

table OddPiece   | text: Str {
  letter         | "o"
  accent         | "\u{302}"
  no_break_space | "\u{a0}"
  direction_mark | "\u{200e}"
  hangul_filler  | "\u{3164}"
  tag            | "\u{e0041}"
  tab            | "\t"
  start_of_code  | "<U+"
  end_of_code    | "0041>"
}

// Returns what a clerk can tell from the page, taking each code for its character.
fn read_by_eye(page: Str) -> Text {
  var seen = ""
  for char in unicode.nfc(page).chars {
    if unicode.is_default_ignorable(char) { continue }
    seen.push_char(if unicode.is_printable(char) { char } else { ' ' })
  }

  parts = seen.split_text("<U+")
  var text = copy parts[0]
  for part in parts[1..] {
    (digits, some(rest)) = part.cut('>') else panic("a code isn't closed")
    code = digits.parse_digits(16) else panic("a code isn't hexadecimal")
    text.push_char(Char.of(u32(code)) else panic("a code isn't a character"))
    text += rest
  }

  text
}

test "every name's exact spelling can be read from the report" (pieces: List<Piece>) {
  spelling = pieces
    .map(piece => match piece {
      :char(char) => "{char}"
      :odd(odd) => "{odd.text}"
    })
    .join("")

  cell = spelling.replace("\"", "\"\"")
  history = example_history + "2026-01-05,create,Isles,\"holder[{cell}]\",\n"
  votes = """
    "division[{cell}]",2026-01-20,"seat[{cell}]",Ada,aye
    "division[{cell}]",2026-01-20,Isles,"member[{cell}]",aye

    """

  run = tally(history, lists_header + votes)
  if spelling.has('\n') or spelling.has('\r') {
    expect run == refused(1, "history: line 9: {runs_over}")
    return
  }

  expect run.exit_code == 0
  page = read_by_eye(run.output)
  for (kind, times) in [("division", 3), ("seat", 1), ("member", 1), ("holder", 1)] {
    expect page.count("{kind}[{spelling}]") == times
  }
}

test "a code that was typed isn't taken for one, and a very long name shifts just its own row" {
  long_name = "x".repeat(201)
  votes = """
    1,2026-01-20,Harbour,Ben<U+00A0>Okoro,aye
    1,2026-01-20,Harbour,Ben\u{a0}Okoro,aye
    1,2026-01-20,Harbour,{long_name},no

    """

  run = tally(opening_seats, lists_header + votes)
  expect run == printed("""
    Division  Date        Ayes  Noes  Abstentions  Absences  Vacancies  Seats
    1         2026-01-20     0     0            0         3          0      3

    3 anomalies:
    Division  Line  Seat     Member                   Vote  Problem
    1            2  Harbour  Ben<U+003C>U+00A0>Okoro  aye   not counted: the seat was held by Ben Okoro
    1            3  Harbour  Ben<U+00A0>Okoro         aye   not counted: the seat was held by Ben Okoro
    1            4  Harbour  {long_name}  no    not counted: the seat was held by Ben Okoro

    """)
}
