// Reads a session's division lists. It knows nothing of the roll, so a vote is only what the
// tellers wrote down.
pub module

import csv
import time

pub type Choice = aye | no | abstain

// `line` is where the vote is in the file, so that a clerk can find it.
pub data Vote { line: Size, seat: Text, member: Text, choice: Choice }

pub data Division { name: Text, date: time.Date, votes: List<Vote> }

pub data InvalidList { message: Text }

type Name = Text where not it.is_empty(), "can't be blank"

data Row { division: Name, date: time.Date, seat: Name, member: Name, vote: Choice }

Row is csv.Csv

// Returns the divisions in the order of their first rows. A division's rows needn't be together.
pub fn parse(text: Str) -> List<Division> fails InvalidList {
  group_rows(text) catch e {
    fail match e {
      csv.ParseError(problem) => InvalidList { message: "{problem}" }
      csv.RecordError(problem) => InvalidList { message: "{problem}" }
      InvalidList(problem) => problem
    }
  }
}

fn group_rows(text: Str) -> List<Division> {
  var reader = csv.named_reader(text, ',')
  reader.rename_columns(name => name.trim())
  check_header(reader.names)

  var by_name = Map<Text, Division>()
  while reader.next() {
    row = reader.decode<Row>(csv.RecordOptions { trim_cells: true })
    line = reader.line
    edit division = by_name.get_or_insert(row.division, Division {
      name: row.division,
      date: row.date,
      votes: [],
    })

    // There's no telling which date is the mistake, and so which roll applies.
    if row.date != division.date {
      fail InvalidList {
        message: "line {line}: division {row.division} is dated both {division.date} and {row.date}",
      }
    }

    division.votes.push(Vote { line, seat: row.seat, member: row.member, choice: row.vote })
  }

  by_name.values()
}

// Decoding only notices a missing column when there's a row, so an empty file would pass for a
// session with no divisions.
fn check_header(names: [Text]) {
  for column in csv.column_names<Row>() {
    if not names.has(column) {
      fail InvalidList { message: "the header has no {column} column" }
    }
  }
}
