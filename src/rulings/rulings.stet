// Reads the clerks' rulings, and finds the vote that each is on. It knows nothing of the roll, so
// whether a ruling is allowed is decided later.
pub module

import csv
import csv_file { InvalidFile, mistake }
import divisions { Division, Vote }
import names { Name, looks_blank }

// An amendment has both names, even if the clerks gave just one.
pub type Decision = strike | amend(seat: Text, member: Text) | uphold

// `line` is where the ruling is in its own file.
pub data Ruling { line: Size, decision: Decision, reason: Text }

// One division's rulings, by the vote as the tellers wrote it, in the order of their file.
pub type Rulings = Map<Vote, Ruling>

type Verb = strike | amend | uphold

data Row { division: Name, line: Int, ruling: Verb, seat: Text, member: Text, reason: Name }

Row is csv.Csv

// Returns the rulings for each division of the session, at that division's position.
pub fn parse(text: Str, session: [Division]) -> List<Rulings> fails InvalidFile {
  claim if succeeds { result.size == session.size }

  // Each row becomes one ruling, on the vote at its line of its division.
  claim if succeeds {
    every csv.LineReader.decode<Row>(_, _) returned row {
      any at, division in session { holds(result[at], division, row) }
    }
  }

  claim if succeeds {
    result.sum(rulings => rulings.size) == csv.LineReader.decode.calls.size
  }

  // No line is altered or passed over, each row that's found is decoded, and none runs over a line.
  claim before csv.LineReader.add_line(_, given) {
    text.lines().get(csv.LineReader.add_line.calls.size) is some(next) and given == next.bytes
  }

  claim if succeeds {
    csv.LineReader.add_line.calls.size == text.lines().size
      and csv.LineReader.add_line.calls.count(call => call.result is :row)
        == csv.LineReader.decode.calls.size
      and every csv.LineReader.add_line(source, line) returned _ {
        not source.is_mid_row() and not line.has('\r')
      }
  }

  var positions = Map<Text, Size>()
  for position, division in session { positions[division.name] = position }

  var reader = csv_file.reader(text), found = List.filled(session.size, Rulings())
  for at, line in text.lines() {
    invariant csv.LineReader.add_line.calls.size == at
    invariant csv.LineReader.add_line.calls.count(call => call.result is :row)
      == csv.LineReader.decode.calls.size
    invariant found.size == session.size
    invariant found.sum(rulings => rulings.size) == csv.LineReader.decode.calls.size
    invariant every csv.LineReader.decode<Row>(_, _) returned row {
      positions.get(row.division) is some(position)
        and position < session.size
        and holds(found[position], session[position], row)
    }

    row = csv_file.read_row<Row>(edit reader, line, at + 1) else continue
    position = positions.get(row.division)
      else fail mistake(at + 1, "the lists have no division {row.division}")
    add(edit found[position], session[position], row, at + 1)
  }

  csv_file.finish<Row>(reader)
  found
}

spec fn holds(rulings: Rulings, division: Division, row: Row) -> Bool {
  division.name == row.division and any vote, ruling in rulings {
    division.votes.has(vote) and vote.line == row.line and says(row, vote, ruling)
  }
}

spec fn says(row: Row, vote: Vote, ruling: Ruling) -> Bool {
  ruling.reason == row.reason and match ruling.decision {
    :strike => row.ruling == :strike
    :uphold => row.ruling == :uphold
    :amend(seat, member) => row.ruling == :amend
      and seat == (if looks_blank(row.seat) { vote.seat } else { row.seat })
      and member == (if looks_blank(row.member) { vote.member } else { row.member })
  }
}

fn add(edit rulings: Rulings, division: Division, row: Row, line: Size) fails InvalidFile {
  proved require division.name == row.division
  claim if succeeds {
    holds(rulings, division, row) and rulings.size == (old rulings).size + 1
  }

  claim every vote, ruling in old rulings { rulings.get(vote) == ruling }

  if row.ruling != :amend and not (looks_blank(row.seat) and looks_blank(row.member)) {
    fail mistake(line, "only amend may fill in the seat or the member")
  }

  vote = vote_on(row.line, division.votes)
    else fail mistake(line, "line {row.line} of the lists isn't a vote in division {row.division}")
  if rulings.get(vote) is some(first) {
    fail mistake(line, "this vote already has a ruling, on line {first.line}")
  }

  decision: Decision = match row.ruling {
    :strike => :strike
    :amend => :amend(unless_blank(row.seat, vote.seat), unless_blank(row.member, vote.member))
    :uphold => :uphold
  }

  rulings[vote] = Ruling { line, decision, reason: row.reason }
}

// A division's votes are in the order of their lines.
fn vote_on(line: Int, votes: [Vote]) -> read Vote? {
  vote = try votes.get(votes.partition_point(vote => vote.line < line))
  if vote.line == line { vote } else { none }
}

fn unless_blank(given: Str, written: Str) -> Text {
  if looks_blank(given) { written } else { given }
}
