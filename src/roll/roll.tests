// These tests call the real Go module, except where they set its next answer.
import glue
import names
import sim

const history = """
  date,change,seat,holder,into
  2026-01-05,create,North,Ada,
  2026-01-05,create,South,Ben,
  2026-02-01,vacate,North,,
  2026-03-01,fill,North,Cy,
  2026-04-01,merge,South,,North
  """

fn day(text: Str) -> time.Date { time.Date.parse(text) else panic("that's a date") }

fn held(name: Str, holder: Str) -> Seat { Seat { name, holder } }

test "one loaded history answers for any date, in any order" {
  book = Book.load(history)
  expect Roll.on(book, day("9999-12-31")).seats == [held("North", "Cy")]
  expect Roll.on(book, day("0000-01-01")).seats.is_empty()
  expect Roll.on(book, day("2026-01-04")).seats.is_empty()
  expect Roll.on(book, day("2026-01-31")).seats == [held("North", "Ada"), held("South", "Ben")]
  expect Roll.on(book, day("2026-03-31")).seats == [held("North", "Cy"), held("South", "Ben")]
  expect Roll.on(book, day("2026-02-01")).seats
    == [Seat { name: "North", holder: none }, held("South", "Ben")]
}

test "a seat is found by its exact name" {
  roll = Roll.on(Book.load(history), day("2026-01-05"))
  expect roll.find("South") == held("South", "Ben")
  expect roll.find("south") is none
}

test "an impossible history is refused, with the keeper's reason" {
  expect Book.load(history + "\n2026-01-06,fill,South,Di,") fails glue.LibraryError {
    message: "line 7: can't fill South on 2026-01-06: it's held by Ben",
  }
}

test "an answer that lists a seat twice is rejected" {
  book = Book.load(history)
  sim.allow_panics(1)
  again = each(held("North", "Ada"), held("North", "Cy"), Seat { name: "North", holder: none })
  Keeper.seats_on.answer_next([held("North", "Ada"), held("South", "Ben"), again])
  expect Roll.on(book, day("2026-01-05")) fails Rejected {
    date: day("2026-01-05"),
    spellings: none,
  }
}

test "a roll is rejected just while two of its seats look the same, whoever holds them" {
  book = Book.load(history + "\n2026-03-15,create,South\u{a0},,\n2026-01-05,create,East,Ben\u{a0},")
  expect Roll.on(book, day("2026-03-14")).seats.size == 3
  expect Roll.on(book, day("2026-03-15")) fails Rejected {
    date: day("2026-03-15"),
    spellings: ("South", "South\u{a0}"),
  }

  expect Roll.on(book, day("2026-04-01")).seats.size == 3
}

test "the keeper leaves a seat vacant just when its holder looks blank, for every character" {
  set_time_limit(120s)
  plane = each(0..=16)
  var holders = List<Text>(), rows = "date,change,seat,holder,into\n"
  for code in (plane << 16)..((plane + 1) << 16) {
    char = Char.of(u32(code)) else continue
    holder = "{char}"
    row = "2026-01-05,create,{code},\"{holder.replace("\"", "\"\"")}\",\n"
    if char is '\n' | '\r' {
      expect Book.load(rows + row) fails glue.LibraryError { .. }
      continue
    }

    rows += row
    holders.push(holder)
  }

  seats = Book.load(rows).seats_on(day("2026-01-05"))
  expect seats.size == holders.size
  for at, holder in holders {
    expect seats[at].holder == if names.looks_blank(holder) { none } else { some(holder) }
  }
}
