// Reads a session's division lists. It knows nothing of the roll, so a vote is only what the
// tellers wrote down.
pub module

import csv
import csv_file { InvalidFile, mistake }
import names { Name, appearance }
import time

pub type Choice = aye | no | abstain

// `line` is where the vote is in the file, so that a clerk can find it.
pub data Vote { line: Size, seat: Text, member: Text, choice: Choice }

pub data Division { name: Text, date: time.Date, votes: List<Vote> }

data Row { division: Name, date: DateCell, seat: Name, member: Name, vote: Choice }

Row is csv.Csv

// The CSV library would read a time.Date with a zone after it, and ignore the zone.
data DateCell { value: time.Date }

DateCell is Shown {
  fn text(self) -> Text { "{@value}" }
}

DateCell is FromText {
  misfit = "must be a date, such as 2026-01-02"

  fn read(text: Str) -> DateCell? {
    date = text.first_bytes(10)
    rest = text[date.size..]
    if not rest.is_empty() and not is_midnight(rest) { return none }
    DateCell { value: try time.Date.parse(date) }
  }
}

// The Go module has the same rule for what may follow a date in the history.
fn is_midnight(text: Str) -> Bool {
  (clock, fraction) = text.cut('.')
  (clock == " 00:00:00" or clock == "T00:00:00") and (fraction else "").bytes.all(b => b == '0')
}

// Returns the divisions in the order of their first rows. A division's rows needn't be together.
pub fn parse(text: Str) -> List<Division> fails InvalidFile {
  claim if succeeds { group_rows(text) returned result }

  // No two divisions look the same.
  claim if succeeds {
    every later in 0..result.size {
      every earlier in 0..later {
        appearance(result[earlier].name) != appearance(result[later].name)
      }
    }
  }

  session = group_rows(text)
  if names.first_lookalike_pair(session.map(division => division.name[..]))
      is some((earlier, later)) {
    both = names.both_spellings(session[earlier].name, session[later].name)
    fail mistake(session[later].votes[0].line, "a division is spelled in two ways, {both}")
  }

  session
}

fn group_rows(text: Str) -> List<Division> {
  // Every row ends up in a division of its own name and date, so none meets another day's roll.
  claim if succeeds {
    every csv.LineReader.decode<Row>(source, _) returned row {
      any division in result { holds(division, row, source.line) }
    }
  }

  // No division is split in two, which would give each part a tally of its own.
  claim if succeeds {
    every later in 0..result.size {
      every earlier in 0..later { result[earlier].name != result[later].name }
    }
  }

  // No line is altered or passed over, and each row that's found is decoded.
  claim before csv.LineReader.add_line(_, given) {
    text.lines().get(csv.LineReader.add_line.calls.size) is some(next) and given == next.bytes
  }

  claim if succeeds { csv.LineReader.add_line.calls.size == text.lines().size }
  claim if succeeds {
    csv.LineReader.add_line.calls.count(call => call.result is :row)
      == csv.LineReader.decode.calls.size
  }

  // No row takes in more than one line, whichever way its lines end.
  claim if succeeds {
    every csv.LineReader.add_line(source, line) returned _ {
      not source.is_mid_row() and not line.has('\r')
    }
  }

  // No vote is added or doubled.
  claim if succeeds {
    result.sum(division => division.votes.size) == csv.LineReader.decode.calls.size
  }

  var reader = csv_file.reader(text), grouping = Grouping { by_name: Map() }
  for at, line in text.lines() {
    invariant csv.LineReader.add_line.calls.size == at
    invariant csv.LineReader.add_line.calls.count(call => call.result is :row)
      == csv.LineReader.decode.calls.size
    invariant every csv.LineReader.decode<Row>(source, _) returned row {
      grouping.by_name.get(row.division) is some(division) and holds(division, row, source.line)
    }

    invariant grouping.by_name.values().sum(division => division.votes.size)
      == csv.LineReader.decode.calls.size

    row = csv_file.read_row<Row>(edit reader, line, at + 1) else continue
    grouping.add(row, reader.line)
  }

  csv_file.finish<Row>(reader)
  grouping.by_name.values()
}

spec fn vote_in(row: Row, line: Size) -> Vote {
  Vote { line, seat: row.seat, member: row.member, choice: row.vote }
}

spec fn holds(division: Division, row: Row, line: Int) -> Bool {
  division.name == row.division and division.date == row.date.value and any vote in division.votes {
    vote.line == line
      and vote.seat == row.seat
      and vote.member == row.member
      and vote.choice == row.vote
  }
}

// The rows that have been read so far, grouped into divisions.
type Grouping { by_name: Map<Text, Division> }
  claim every name, division in @by_name { division.name == name }

spec fn Grouping.votes_of(self, name: Text) -> [Vote] {
  if @by_name.get(name) is some(division) { division.votes } else { [] }
}

fn Grouping.add(edit self, take row: Row, line: Size) {
  claim fails
    == ((old @by_name).get(old row.division) is some(known) and known.date != old row.date.value)
  claim if succeeds {
    @by_name.get(old row.division) is some(division)
      and division.date == old row.date.value
      and division.votes == (old self).votes_of(old row.division) + [vote_in(old row, line)]
  }

  claim every other: Text {
    if other != old row.division { @by_name.get(other) == (old @by_name).get(other) }
  }

  date = row.date.value
  edit division =
    @by_name.get_or_insert(row.division, Division { name: row.division, date, votes: [] })

  // There's no telling which date is the mistake, and so which roll applies.
  if date != division.date {
    fail mistake(line, "division {row.division} is dated both {division.date} and {date}")
  }

  division.votes.push(Vote { line, seat: row.seat, member: row.member, choice: row.vote })
}
