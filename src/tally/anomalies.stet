// Finds the votes that the clerks have to look into.
pub module

import divisions { Division, Vote }
import roll { Roll }

pub type Fault =
  | not_on_roll
  | seat_vacant
  | held_by(Text)
  | repeats(Vote)      // The holder's first vote in this division made the same choice.
  | contradicts(Vote)  // It made a different one.

pub data Anomaly { vote: Vote, fault: Fault }

internal spec fn is_holders_own(vote: Vote, roll: Roll) -> Bool {
  any seat in roll.seats { seat.name == vote.seat and seat.holder == vote.member }
}

internal spec fn is_same_voter(a: Vote, b: Vote) -> Bool {
  a.seat == b.seat and a.member == b.member
}

// Whether `fault` is the truth about a vote that came after the votes in `earlier`.
spec fn is_true_of(fault: Fault, vote: Vote, earlier: [Vote], roll: Roll) -> Bool {
  match fault {
    :not_on_roll => every seat in roll.seats { seat.name != vote.seat }
    :seat_vacant => any seat in roll.seats { seat.name == vote.seat and seat.holder is none }
    :held_by(holder) => holder != vote.member
      and any seat in roll.seats { seat.name == vote.seat and seat.holder == holder }
    :repeats(first) => is_holders_own(vote, roll)
      and earlier.has(first)
      and is_same_voter(first, vote)
      and first.choice == vote.choice
    :contradicts(first) => is_holders_own(vote, roll)
      and earlier.has(first)
      and is_same_voter(first, vote)
      and first.choice != vote.choice
  }
}

// Every vote is owed a report unless it's the holder's own, and their first.
internal spec fn is_irregular(votes: [Vote], at: Int, roll: Roll) -> Bool {
  0 <= at < votes.size
    and (not is_holders_own(votes[at], roll)
      or any earlier in 0..at { is_same_voter(votes[earlier], votes[at]) })
}

// The irregular ones among the first `count` votes, in their order.
spec fn irregular_votes(votes: [Vote], count: Int, roll: Roll) -> [Vote] {
  if count <= 0 { return [] }
  before = irregular_votes(votes, count - 1, roll)
  if is_irregular(votes, count - 1, roll) { before + [votes[count - 1]] } else { before }
}

spec fn is_justified(anomaly: Anomaly, votes: [Vote], roll: Roll) -> Bool {
  any at, vote in votes {
    vote == anomaly.vote and is_true_of(anomaly.fault, vote, votes[..at], roll)
  }
}

pub fn find(division: Division, roll: Roll) -> List<Anomaly> {
  proved require roll.date == division.date
  claim every at, vote in division.votes {
    if is_irregular(division.votes, at, roll) {
      any anomaly in result { anomaly.vote == vote }
    }
  }

  // Each is listed just once, in the order of the votes.
  claim result.map(anomaly => anomaly.vote)
    == irregular_votes(division.votes, division.votes.size, roll)

  // Nobody is wrongly accused.
  claim every anomaly in result { is_justified(anomaly, division.votes, roll) }

  votes = division.votes
  var anomalies = List<Anomaly>(), first_by_seat = Map<Text, Vote>()
  for at, vote in votes {
    invariant anomalies.map(anomaly => anomaly.vote) == irregular_votes(votes, at, roll)
    invariant every seat, first in first_by_seat {
      first.seat == seat and is_holders_own(first, roll) and votes[..at].has(first)
    }

    invariant every done in 0..at {
      if is_holders_own(votes[done], roll) { first_by_seat.has(votes[done].seat) }
    }

    if fault_of(vote, roll, first_by_seat.get(vote.seat)) is some(fault) {
      anomalies.push(Anomaly { vote, fault })
    } else {
      first_by_seat[vote.seat] = vote
    }
  }

  anomalies
}

// `holders_first` is the earlier vote for this seat by its holder, if there is one.
fn fault_of(vote: Vote, roll: Roll, holders_first: Vote?) -> Fault? {
  seat = roll.find(vote.seat) else return :not_on_roll
  holder = seat.holder else return :seat_vacant
  if vote.member != holder { return :held_by(holder) }
  first = try holders_first
  if vote.choice == first.choice { :repeats(first) } else { :contradicts(first) }
}
