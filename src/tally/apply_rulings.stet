// Checks the clerks' rulings on one division against its roll, and applies them.
pub module

import csv_file { InvalidFile, mistake }
import divisions { Choice, Division, Vote }
import roll { Roll }
import rulings { Ruling, Rulings }
import roll/keeper { Seat }
import ./anomalies { is_holders_own, is_same_voter }
import ./tally { Column, belongs_in, chose, has_holders_vote }

internal spec fn is_struck(vote: Vote, ruled: Rulings) -> Bool {
  ruled.get(vote) is some(ruling) and ruling.decision is :strike
}

spec fn amends_to(ruling: Ruling, seat: Text, member: Text) -> Bool {
  ruling.decision is :amend(to_seat, to_member) and to_seat == seat and to_member == member
}

// Whether this is a seat and its holder, who has no own vote.
spec fn is_open_to_amendment(name: Text, member: Text, votes: [Vote], roll: Roll) -> Bool {
  (any seat in roll.seats { seat.name == name and seat.holder == member })
    and every vote in votes { vote.seat != name or vote.member != member }
}

spec fn is_allowed(vote: Vote, ruling: Ruling, votes: [Vote], ruled: Rulings, roll: Roll) -> Bool {
  if is_holders_own(vote, roll) {
    ruling.decision is not :amend(_, _)
      and votes.count(other => is_same_voter(other, vote)) > 1
      and any other in votes { is_same_voter(other, vote) and not is_struck(other, ruled) }
  } else if ruling.decision is :amend(name, member) {
    is_open_to_amendment(name, member, votes, roll)
      and every other, its in ruled { other == vote or not amends_to(its, name, member) }
  } else {
    true
  }
}

internal spec fn counted_as(vote: Vote, ruled: Rulings) -> Vote? {
  if is_struck(vote, ruled) { return none }
  if ruled.get(vote) is some(ruling) and ruling.decision is :amend(seat, member) {
    Vote { line: vote.line, seat, member, choice: vote.choice }
  } else {
    vote
  }
}

// Returns the division as it's to be counted.
pub fn apply(division: Division, ruled: Rulings, roll: Roll) -> Division fails InvalidFile {
  proved require roll.date == division.date
  claim succeeds
    == every vote, ruling in ruled { is_allowed(vote, ruling, division.votes, ruled, roll) }
  claim if succeeds {
    result.name == division.name
      and result.date == division.date
      and result.votes == division.votes.filter_map(vote => counted_as(vote, ruled))
  }

  check(division.votes, ruled, roll)
  Division {
    name: division.name,
    date: division.date,
    votes: division.votes.filter_map(vote => as_ruled(vote, ruled)),
  }
}

fn as_ruled(vote: Vote, ruled: Rulings) -> Vote? {
  claim result == counted_as(vote, ruled)

  ruling = ruled.get(vote) else return vote
  match ruling.decision {
    :strike => none
    :amend(seat, member) => Vote { ..vote, seat, member }
    :uphold => vote
  }
}

// What may be ruled on goes by the votes as they were written.
fn check(votes: [Vote], ruled: Rulings, roll: Roll) fails InvalidFile {
  claim succeeds == every vote, ruling in ruled { is_allowed(vote, ruling, votes, ruled, roll) }

  // These go by the seat, since two holders may share a name.
  var own_counts = Map<Text, Int>(), keeps_a_vote = Set<Text>()
  for at, vote in votes {
    invariant every name: Text {
      (own_counts.get(name) else 0)
        == votes[..at].count(done => done.seat == name and is_holders_own(done, roll))
    }

    invariant every name: Text {
      own_counts.has(name)
        == any done in votes[..at] { done.seat == name and is_holders_own(done, roll) }
    }

    invariant every name: Text {
      keeps_a_vote.has(name) == any done in votes[..at] {
        done.seat == name and is_holders_own(done, roll) and not is_struck(done, ruled)
      }
    }

    if not is_own(vote, roll) { continue }
    own_counts.increment(vote.seat)
    if ruled.get(vote)?.decision != :strike { _ = keeps_a_vote.add(vote.seat) }
  }

  var amended_on = Map<Text, Size>()
  for vote, ruling in ruled {
    invariant every done, its in ruled {
      if not _rest.has(done) {
        if is_holders_own(done, roll) {
          is_allowed(done, its, votes, ruled, roll)
        } else if its.decision is :amend(name, member) {
          is_open_to_amendment(name, member, votes, roll)
            and amended_on.has(name)
            and every other, others in ruled {
              other == done or _rest.has(other) or not amends_to(others, name, member)
            }
        }
      }
    }

    invariant every name, _ in amended_on {
      any done, its in ruled {
        not _rest.has(done)
          and its.decision is :amend(to_seat, member)
          and to_seat == name
          and is_open_to_amendment(name, member, votes, roll)
      }
    }

    if is_own(vote, roll) {
      proof count_same(
        votes,
        other => is_same_voter(other, vote),
        other => other.seat == vote.seat and is_holders_own(other, roll),
      )
      if own_counts[vote.seat] == 1 {
        fail mistake(ruling.line, "a holder's only own vote can't be ruled on")
      }

      if ruling.decision is :amend(_, _) {
        fail mistake(ruling.line, "a holder's own vote can't be amended")
      }

      if not keeps_a_vote.has(vote.seat) {
        fail mistake(last_line_on(vote, ruled), "this strikes the last of the holder's own votes")
      }
    } else if ruling.decision is :amend(seat, member) {
      check_holder(seat, member, roll, ruling.line)
      if own_counts.has(seat) {
        fail mistake(ruling.line, "the holder of {seat} has an own vote in this division")
      }

      if amended_on.put(seat, ruling.line) is some(earlier) {
        fail mistake(ruling.line, "the holder of {seat} already gets a vote from line {earlier}")
      }
    }
  }
}

fn is_own(vote: Vote, roll: Roll) -> Bool {
  claim result == is_holders_own(vote, roll)

  roll.find(vote.seat) is some(seat) and seat.holder == vote.member
}

fn check_holder(name: Str, member: Str, roll: Roll, line: Size) fails InvalidFile {
  seat = roll.find(name) else fail mistake(line, "{name} wasn't on the roll on {roll.date}")
  holder = seat.holder else fail mistake(line, "{name} was vacant on {roll.date}")
  if holder != member {
    fail mistake(line, "{name} was held by {holder} on {roll.date}, and not by {member}")
  }
}

// Returns the line of the last ruling on any vote under the same seat and member as this one.
fn last_line_on(vote: Vote, ruled: Rulings) -> Size {
  var last = ruled[vote].line
  for other, ruling in ruled {
    if other.seat == vote.seat and other.member == vote.member { last = ruling.line }
  }

  last
}

spec fn is_recorded_one_way(votes: [Vote], seat: Seat) -> Bool {
  any choice: Choice {
    chose(votes, seat, choice)
      and every other: Choice { other == choice or not chose(votes, seat, other) }
  }
}

// The clerks can't overrule a member: rulings make nobody absent, and don't change the column of a
// holder whom the tellers recorded in just one way.
pub proof fn no_member_is_overruled(
  written: Division,
  counted: Division,
  ruled: Rulings,
  roll: Roll,
  seat: Seat,
) {
  require roll.date == written.date, roll.seats.has(seat)
  require apply(written, ruled, roll) returns after and after == counted
  claim if belongs_in(counted.votes, seat, :absence) { belongs_in(written.votes, seat, :absence) }
  claim if is_recorded_one_way(written.votes, seat) {
    every column: Column {
      belongs_in(counted.votes, seat, column) == belongs_in(written.votes, seat, column)
    }
  }

  if has_holders_vote(written.votes, seat) {
    prove has_holders_vote(counted.votes, seat)
    prove every choice: Choice {
      if chose(counted.votes, seat, choice) { chose(written.votes, seat, choice) }
    }
  }
}
