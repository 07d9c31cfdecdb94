// Tallies a whole session, each division against the roll of its own date.
pub module

import csv_file { InvalidFile }
import divisions { Division, Vote }
import roll { Roll }
import rulings { Ruling, Rulings }
import time
import roll/keeper { Book }
import ./anomalies { Anomaly, Fault, is_holders_own, is_irregular, is_same_voter }
import ./apply_rulings { apply, counted_as }
import ./check_rulings { is_struck }
import ./tally { Tally }

pub data Outcome {
  division: Text,
  date: time.Date,
  tally: Tally,
  anomalies: List<Anomaly>,
  ruled_votes: List<RuledVote> = [],  // These are left out of `anomalies`.
}

// `vote` is as the tellers wrote it. It has a fault if it's upheld, and would otherwise be listed
// as an anomaly.
pub data RuledVote { vote: Vote, ruling: Ruling, fault: Fault? }

// One rejected roll fails the session, so that it can't be published with a division missing.
pub fn outcomes(session: [Division], book: Book) -> List<Outcome> fails roll.Rejected {
  claim if succeeds {
    result.size == session.size and every at, division in session {
      result[at].division == division.name and result[at].date == division.date
    }
  }

  // Each outcome is that of all the division's votes, against the roll of its own date.
  claim if succeeds {
    every at, division in session {
      any Roll.on(_, date) returned in_force {
        date == division.date
          and in_force.date == date
          and result[at].tally == Tally.of(division, in_force)
          and result[at].anomalies == anomalies.find(division, in_force)
      }
    }
  }

  // The session fails just when a roll is rejected.
  claim fails == (Roll.on failed _)

  var outcomes = List<Outcome>()
  for division in session {
    in_force = Roll.on(book, division.date)
    outcomes.push(Outcome {
      division: division.name,
      date: division.date,
      tally: Tally.of(division, in_force),
      anomalies: anomalies.find(division, in_force),
    })
  }

  outcomes
}

// Tallies again each division that has rulings. `as_written` has the session's outcomes without
// them, and the three lists are in the same order.
pub fn after_rulings(
  session: [Division],
  as_written: [Outcome],
  ruled: [Rulings],
  book: Book,
) -> List<Outcome> fails roll.Rejected | InvalidFile {
  require as_written.size == session.size, ruled.size == session.size

  // A division without rulings stays as it was, and any other meets the roll of its own date.
  claim if succeeds {
    result.size == session.size and every at, division in session {
      if ruled[at].is_empty() {
        identical(result[at], as_written[at])
      } else {
        any Roll.on(_, date) returned in_force {
          date == division.date
            and in_force.date == date
            and ruled_outcome(division, ruled[at], in_force) returns outcome
            and identical(result[at], outcome)
        }
      }
    }
  }

  claim if succeeds { Roll.on never failed }

  var revised = List<Outcome>()
  for at, division in session {
    revised.push(
      if ruled[at].is_empty() {
        as_written[at]
      } else {
        ruled_outcome(division, ruled[at], Roll.on(book, division.date))
      }
    )
  }

  revised
}

// Whether this is a holder's own vote, and each of their earlier ones is struck.
spec fn is_left_first(votes: [Vote], at: Size, ruled: Rulings, roll: Roll) -> Bool {
  at < votes.size and is_holders_own(votes[at], roll) and every earlier in 0..at {
    if is_same_voter(votes[earlier], votes[at]) { is_struck(votes[earlier], ruled) }
  }
}

fn ruled_outcome(division: Division, ruled: Rulings, roll: Roll) -> Outcome fails InvalidFile {
  proved require roll.date == division.date
  claim if apply(division, ruled, roll) returns after {
    succeeds
      and result.division == division.name
      and result.date == division.date
      and result.tally == Tally.of(after, roll)
      and result.anomalies
        == anomalies.find(after, roll).filter(anomaly => not ruled.has(anomaly.vote))
      and lists_each_ruling(result.ruled_votes, ruled, anomalies.find(after, roll))
  } else {
    fails
  }

  // No anomaly drops out unless it has a ruling, or strikes have made it its holder's first vote.
  claim if succeeds {
    every at, vote in division.votes {
      if is_irregular(division.votes, at, roll) {
        ruled.has(vote)
          or is_left_first(division.votes, at, ruled, roll)
          or any anomaly in result.anomalies { anomaly.vote == vote }
      }
    }
  }

  counted = apply(division, ruled, roll)
  prove every at, vote in division.votes {
    if is_irregular(division.votes, at, roll)
        and not ruled.has(vote)
        and not is_left_first(division.votes, at, ruled, roll) {
      any position, kept in counted.votes {
        kept == vote and is_irregular(counted.votes, position, roll)
      }
    }
  } by {
    stays_irregular(division.votes, counted.votes, at, ruled, roll)
  }

  found = anomalies.find(counted, roll)
  Outcome {
    division: division.name,
    date: division.date,
    tally: Tally.of(counted, roll),
    anomalies: found.filter(anomaly => not ruled.has(anomaly.vote)),
    ruled_votes: list_rulings(ruled, found),
  }
}

// Each ruling is there just once. A vote among the anomalies in `found` keeps its fault, and no
// other vote is given one.
spec fn lists_each_ruling(listed: [RuledVote], ruled: Rulings, found: [Anomaly]) -> Bool {
  is_permutation(listed.map(item => item.vote), ruled.keys()) and every item in listed {
    ruled.get(item.vote) == item.ruling
      and if item.fault is some(fault) {
        found.has(Anomaly { vote: item.vote, fault })
      } else {
        every anomaly in found { anomaly.vote != item.vote }
      }
  }
}

// Returns the ruled votes in the order of their lines.
fn list_rulings(ruled: Rulings, found: [Anomaly]) -> List<RuledVote> {
  claim lists_each_ruling(result, ruled, found)

  var faults = Map<Vote, Fault>()
  for at, anomaly in found {
    invariant every vote, fault in faults { found.has(Anomaly { vote, fault }) }
    invariant every done in found[..at] {
      if ruled.has(done.vote) { faults.has(done.vote) }
    }

    if ruled.has(anomaly.vote) { faults[anomaly.vote] = anomaly.fault }
  }

  votes = ruled.keys().sorted_by(vote => vote.line)
  listed = votes.map(vote => RuledVote { vote, ruling: ruled[vote], fault: faults.get(vote) })
  prove listed.map(item => item.vote) == votes
  listed
}

// Taking out and amending other votes leaves this one irregular, at its new position.
proof fn stays_irregular(written: [Vote], counted: [Vote], at: Size, ruled: Rulings, roll: Roll) {
  require counted == written.filter_map(vote => counted_as(vote, ruled))
  require every vote, ruling in ruled {
    if is_holders_own(vote, roll) { ruling.decision is not :amend(_, _) }
  }

  require is_irregular(written, at, roll), not ruled.has(written[at])
  require not is_left_first(written, at, ruled, roll)
  claim any position, kept in counted {
    kept == written[at] and is_irregular(counted, position, roll)
  }

  spec before = written[..at].filter_map(vote => counted_as(vote, ruled))
  spec after = written[at + 1..].filter_map(vote => counted_as(vote, ruled))
  prove counted == before + [written[at]] + after
}
