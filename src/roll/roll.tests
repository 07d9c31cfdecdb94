// These tests call the real Go module, except where they set its next answer.
import glue
import names
import sim
import unicode

const history = """
  date,change,seat,holder,into
  2026-01-05,create,North,Ada,
  2026-01-05,create,South,Ben,
  2026-02-01,vacate,North,,
  2026-03-01,fill,North,Cy,
  2026-04-01,merge,South,,North
  """

fn day(text: Str) -> time.Date { time.Date.parse(text) else panic("that's a date") }

fn held(name: Str, holder: Str) -> Seat { Seat { name, holder } }

test "one loaded history answers for any date, in any order" {
  book = Book.load(history)
  expect Roll.on(book, day("9999-12-31")).seats == [held("North", "Cy")]
  expect Roll.on(book, day("0000-01-01")).seats.is_empty()
  expect Roll.on(book, day("2026-01-04")).seats.is_empty()
  expect Roll.on(book, day("2026-01-31")).seats == [held("North", "Ada"), held("South", "Ben")]
  expect Roll.on(book, day("2026-03-31")).seats == [held("North", "Cy"), held("South", "Ben")]
  expect Roll.on(book, day("2026-02-01")).seats
    == [Seat { name: "North", holder: none }, held("South", "Ben")]
}

test "a seat is found by its exact name" {
  roll = Roll.on(Book.load(history), day("2026-01-05"))
  expect roll.find("South") == held("South", "Ben")
  expect roll.find("south") is none
}

test "an impossible history is refused, with the keeper's reason" {
  expect Book.load(history + "\n2026-01-06,fill,South,Di,") fails glue.LibraryError {
    message: "line 7: can't fill South on 2026-01-06: it's held by Ben",
  }
}

test "an answer that lists a seat twice is rejected" {
  book = Book.load(history)
  sim.allow_panics(1)
  again = each(held("North", "Ada"), held("North", "Cy"), Seat { name: "North", holder: none })
  Keeper.seats_on.answer_next([held("North", "Ada"), held("South", "Ben"), again])
  expect Roll.on(book, day("2026-01-05")) fails Rejected {
    date: day("2026-01-05"),
    reason: :repeat_or_breakdown,
  }
}

test "a roll is rejected just while two of its seats look the same, whoever holds them" {
  book = Book.load(history + "\n2026-03-15,create,South\u{a0},,\n2026-01-05,create,East,Ben\u{a0},")
  expect Roll.on(book, day("2026-03-14")).seats.size == 3
  expect Roll.on(book, day("2026-03-15")) fails Rejected {
    date: day("2026-03-15"),
    reason: :lookalike_seats("South", "South\u{a0}"),
  }

  expect Roll.on(book, day("2026-04-01")).seats.size == 3
}

const header = "date,change,seat,holder,into\n"

fn creation(seat: Str, holder: Str) -> Text {
  "2026-01-05,create,{seat},\"{holder.replace("\"", "\"\"")}\",\n"
}

fn expect_no_name(rows: Str, line: Int, holder: Str) {
  expect Book.load(header + rows) fails glue.LibraryError {
    message: "line {line}: the holder can't be \"{holder}\": "
      + "a vacancy is written as create or vacate, with the holder left blank",
  }
}

// Go's tables may be from an older Unicode than these, and have to agree with them all the same.
test "every character, as a holder, is a vacancy if it looks blank, and else a name or refused" {
  set_time_limit(120s)
  plane = each(0..=16)
  var seats = List<Seat>(), rows = copy header, unassigned = "-"
  for code in (plane << 16)..((plane + 1) << 16) {
    char = Char.of(u32(code)) else continue
    cell = "{char}"
    row = creation("{code}", cell)
    if char is '\n' | '\r' {
      expect Book.load(rows + row) fails glue.LibraryError { .. }
    } else if names.looks_blank(cell) {
      rows += row
      seats.push(Seat { name: "{code}", holder: none })
    } else if unicode.is_letter(char) or unicode.is_digit(char) {
      rows += row
      seats.push(held("{code}", cell))
    } else if unicode.is_printable(char) {
      expect_no_name(row, 2, cell)
    } else {
      // These are too many to load one at a time. Each can name a seat, so it isn't blank, and all
      // of them together are refused as a holder, so none is a letter.
      rows += creation(cell, "")
      seats.push(Seat { name: cell, holder: none })
      unassigned += cell
    }
  }

  expect_no_name(creation("North", unassigned), 2, unassigned)
  expect Book.load(rows).seats_on(day("2026-01-05")) == seats
}

// What may stand between the letters of a holder's cell, and whether it's a letter or a digit that
// can be seen.
table Filler    | text: Str   | is_part_of_a_name: Bool {
  nothing       | ""          | false
  space         | " "         | false
  dash          | "\u{2014}"  | false
  bracket       | "("         | false
  quote         | "\""        | false
  soft_hyphen   | "\u{ad}"    | false
  hangul_filler | "\u{3164}"  | false
  braille_blank | "\u{2800}"  | false
  underline     | "\u{332}"   | false
  latin         | "e"         | true
  han           | "\u{7a7a}"  | true
  digit         | "\u{667}"   | true
  garay         | "\u{10d70}" | true
}

test "a holder is refused just if it has no letters or digits, or they spell vacant" (
  fillers: [Filler; 7],
  is_capital: [Bool; 6],
) {
  word = each("vacant", "vacan", "")
  var holder = "[{fillers[6].text}", has_more = fillers[6].is_part_of_a_name
  for at, letter in word.char_list() {
    holder += if is_capital[at] { "{letter}".upper_ascii() } else { "{letter}" }
    holder += fillers[at].text
    has_more = has_more or fillers[at].is_part_of_a_name
  }

  holder += "]"
  row = creation("-", holder)
  rows = if each(true, false) {
    "\n" + row
  } else {
    creation("-", "") + row.replace("create", "fill")
  }

  if word == "vacan" or has_more {
    expect Book.load(header + rows).seats_on(day("2026-01-05")) == [held("-", holder)]
  } else {
    expect_no_name(rows, 3, holder)
  }
}
