// Checks the clerks' rulings on one division against its roll, and applies them.
pub module

import csv_file { InvalidFile }
import divisions { Division, Vote }
import roll { Roll }
import rulings { Rulings, mistake }

// Returns the division as it's to be counted.
pub fn apply(division: Division, ruled: Rulings, roll: Roll) -> Division fails InvalidFile {
  proved require roll.date == division.date

  check(division.votes, ruled, roll)
  Division {
    name: division.name,
    date: division.date,
    votes: division.votes.filter_map(vote => as_ruled(vote, ruled)),
  }
}

fn as_ruled(vote: Vote, ruled: Rulings) -> Vote? {
  ruling = ruled.get(vote) else return vote
  match ruling.decision {
    :strike => none
    :amend(seat, member) => Vote { ..vote, seat, member }
    :uphold => vote
  }
}

// What may be ruled on goes by the votes as they were written.
fn check(votes: [Vote], ruled: Rulings, roll: Roll) fails InvalidFile {
  // These go by the seat, since two holders may share a name.
  var own_counts = Map<Text, Int>(), keeps_a_vote = Set<Text>()
  for vote in votes {
    if not is_own(vote, roll) { continue }
    own_counts.increment(vote.seat)
    if ruled.get(vote)?.decision != :strike { _ = keeps_a_vote.add(vote.seat) }
  }

  var amended_on = Map<Text, Size>()
  for vote, ruling in ruled {
    if is_own(vote, roll) {
      if own_counts[vote.seat] == 1 {
        fail mistake(ruling.line, "a holder's only own vote can't be ruled on")
      }

      if ruling.decision is :amend(_, _) {
        fail mistake(ruling.line, "a holder's own vote can't be amended")
      }

      if not keeps_a_vote.has(vote.seat) {
        fail mistake(last_line_on(vote, ruled), "this strikes the last of the holder's own votes")
      }
    } else if ruling.decision is :amend(seat, member) {
      check_holder(seat, member, roll, ruling.line)
      if own_counts.has(seat) {
        fail mistake(ruling.line, "the holder of {seat} has an own vote in this division")
      }

      if amended_on.put(seat, ruling.line) is some(earlier) {
        fail mistake(ruling.line, "the holder of {seat} already gets a vote from line {earlier}")
      }
    }
  }
}

fn is_own(vote: Vote, roll: Roll) -> Bool {
  roll.find(vote.seat) is some(seat) and seat.holder == vote.member
}

fn check_holder(name: Str, member: Str, roll: Roll, line: Size) fails InvalidFile {
  seat = roll.find(name) else fail mistake(line, "{name} wasn't on the roll on {roll.date}")
  holder = seat.holder else fail mistake(line, "{name} was vacant on {roll.date}")
  if holder != member {
    fail mistake(line, "{name} was held by {holder} on {roll.date}, and not by {member}")
  }
}

// Returns the line of the last ruling on any vote under the same seat and member as this one.
fn last_line_on(vote: Vote, ruled: Rulings) -> Size {
  var last = ruled[vote].line
  for other, ruling in ruled {
    if other.seat == vote.seat and other.member == vote.member { last = ruling.line }
  }

  last
}
