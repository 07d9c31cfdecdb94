// Applies the clerks' rulings to one division's votes, if they're all allowed.
pub module

import csv_file { InvalidFile }
import divisions { Choice, Division, Vote }
import roll { Roll }
import rulings { Rulings }
import roll/keeper { Seat }
import ./check_rulings { check, is_allowed, is_struck }
import ./tally { Column, belongs_in, chose, has_holders_vote }

internal spec fn counted_as(vote: Vote, ruled: Rulings) -> Vote? {
  if is_struck(vote, ruled) { return none }
  if ruled.get(vote) is some(ruling) and ruling.decision is :amend(seat, member) {
    Vote { line: vote.line, seat, member, choice: vote.choice }
  } else {
    vote
  }
}

// Returns the division as it's to be counted.
pub fn apply(division: Division, ruled: Rulings, roll: Roll) -> Division fails InvalidFile {
  proved require roll.date == division.date
  claim succeeds
    == every vote, ruling in ruled { is_allowed(vote, ruling, division.votes, ruled, roll) }
  claim if succeeds {
    result.name == division.name
      and result.date == division.date
      and result.votes == division.votes.filter_map(vote => counted_as(vote, ruled))
  }

  check(division.votes, ruled, roll)
  Division {
    name: division.name,
    date: division.date,
    votes: division.votes.filter_map(vote => as_ruled(vote, ruled)),
  }
}

fn as_ruled(vote: Vote, ruled: Rulings) -> Vote? {
  claim result == counted_as(vote, ruled)

  ruling = ruled.get(vote) else return vote
  match ruling.decision {
    :strike => none
    :amend(seat, member) => Vote { ..vote, seat, member }
    :uphold => vote
  }
}

spec fn is_recorded_one_way(votes: [Vote], seat: Seat) -> Bool {
  any choice: Choice {
    chose(votes, seat, choice)
      and every other: Choice { other == choice or not chose(votes, seat, other) }
  }
}

// The clerks can't overrule a member: rulings make nobody absent, and don't change the column of a
// holder whom the tellers recorded in just one way.
pub proof fn no_member_is_overruled(
  written: Division,
  counted: Division,
  ruled: Rulings,
  roll: Roll,
  seat: Seat,
) {
  require roll.date == written.date, roll.seats.has(seat)
  require apply(written, ruled, roll) returns after and after == counted
  claim if belongs_in(counted.votes, seat, :absence) { belongs_in(written.votes, seat, :absence) }
  claim if is_recorded_one_way(written.votes, seat) {
    every column: Column {
      belongs_in(counted.votes, seat, column) == belongs_in(written.votes, seat, column)
    }
  }

  if has_holders_vote(written.votes, seat) {
    prove has_holders_vote(counted.votes, seat)
    prove every choice: Choice {
      if chose(counted.votes, seat, choice) { chose(written.votes, seat, choice) }
    }
  }
}
