// Reads a session's division lists. It knows nothing of the roll, so a vote is only what the
// tellers wrote down.
pub module

import csv
import time

pub type Choice = aye | no | abstain

// `line` is where the vote is in the file, so that a clerk can find it.
pub data Vote { line: Size, seat: Text, member: Text, choice: Choice }

pub data Division { name: Text, date: time.Date, votes: List<Vote> }

pub data InvalidList { message: Text }

type Name = Text where not it.is_empty(), "can't be blank"

data Row { division: Name, date: time.Date, seat: Name, member: Name, vote: Choice }

Row is csv.Csv

// Returns the divisions in the order of their first rows. A division's rows needn't be together.
pub fn parse(text: Str) -> List<Division> fails InvalidList {
  group_rows(text) catch e {
    fail match e {
      csv.ParseError(problem) => InvalidList { message: "{problem}" }
      csv.RecordError(problem) => InvalidList { message: "{problem}" }
      InvalidList(problem) => problem
    }
  }
}

fn group_rows(text: Str) -> List<Division> {
  // Every row ends up in a division of its own name and date, so none meets another day's roll.
  claim if succeeds {
    every Session.add(_, row, line) returned _ {
      any division in result { holds(division, row, line) }
    }
  }

  claim if succeeds { Session.add never failed }

  var reader = csv.named_reader(text, ',')
  reader.rename_columns(name => name.trim())
  check_header(reader.names)

  var session = Session { by_name: Map() }
  while reader.next() {
    invariant every Session.add(_, row, line) returned _ {
      session.by_name.get(row.division) is some(division) and holds(division, row, line)
    }

    session.add(reader.decode<Row>(csv.RecordOptions { trim_cells: true }), reader.line)
  }

  session.by_name.values()
}

spec fn vote_in(row: Row, line: Size) -> Vote {
  Vote { line, seat: row.seat, member: row.member, choice: row.vote }
}

spec fn holds(division: Division, row: Row, line: Size) -> Bool {
  division.name == row.division
    and division.date == row.date
    and division.votes.has(vote_in(row, line))
}

// The divisions that have been read so far.
type Session { by_name: Map<Text, Division> }
  claim every name, division in @by_name { division.name == name }

spec fn Session.votes_of(self, name: Text) -> [Vote] {
  if @by_name.get(name) is some(division) { division.votes } else { [] }
}

fn Session.add(edit self, take row: Row, line: Size) {
  claim fails
    == ((old @by_name).get(old row.division) is some(known) and known.date != old row.date)
  claim if succeeds {
    @by_name.get(old row.division) is some(division)
      and division.date == old row.date
      and division.votes == (old self).votes_of(old row.division) + [vote_in(old row, line)]
  }

  claim every other: Text {
    if other != old row.division { @by_name.get(other) == (old @by_name).get(other) }
  }

  edit division =
    @by_name.get_or_insert(row.division, Division { name: row.division, date: row.date, votes: [] })

  // There's no telling which date is the mistake, and so which roll applies.
  if row.date != division.date {
    fail InvalidList {
      message: "line {line}: division {row.division} is dated both {division.date} and {row.date}",
    }
  }

  division.votes.push(Vote { line, seat: row.seat, member: row.member, choice: row.vote })
}

// Decoding only notices a missing column when there's a row, so an empty file would pass for a
// session with no divisions.
fn check_header(names: [Text]) {
  for column in csv.column_names<Row>() {
    if not names.has(column) {
      fail InvalidList { message: "the header has no {column} column" }
    }
  }
}
