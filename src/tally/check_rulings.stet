// Decides whether the clerks' rulings on one division are allowed. That goes by the votes as they
// were written.
import csv_file { InvalidFile, mistake }
import divisions { Vote }
import roll { Roll }
import rulings { Ruling, Rulings }
import ./anomalies { is_holders_own, is_same_voter }

internal spec fn is_struck(vote: Vote, ruled: Rulings) -> Bool {
  ruled.get(vote) is some(ruling) and ruling.decision is :strike
}

spec fn amends_to(ruling: Ruling, seat: Text, member: Text) -> Bool {
  ruling.decision is :amend(to_seat, to_member) and to_seat == seat and to_member == member
}

// Whether this is a seat and its holder, who has no own vote.
spec fn is_open_to_amendment(name: Text, member: Text, votes: [Vote], roll: Roll) -> Bool {
  (any seat in roll.seats { seat.name == name and seat.holder == member })
    and every vote in votes { vote.seat != name or vote.member != member }
}

internal spec fn is_allowed(
  vote: Vote,
  ruling: Ruling,
  votes: [Vote],
  ruled: Rulings,
  roll: Roll,
) -> Bool {
  if is_holders_own(vote, roll) {
    ruling.decision is not :amend(_, _)
      and votes.count(other => is_same_voter(other, vote)) > 1
      and any other in votes { is_same_voter(other, vote) and not is_struck(other, ruled) }
  } else if ruling.decision is :amend(name, member) {
    is_open_to_amendment(name, member, votes, roll)
      and every other, its in ruled { other == vote or not amends_to(its, name, member) }
  } else {
    true
  }
}

// The rulings are judged in the order of their file, which decides the one that's blamed.
internal fn check(votes: [Vote], ruled: Rulings, roll: Roll) fails InvalidFile {
  claim succeeds == every vote, ruling in ruled { is_allowed(vote, ruling, votes, ruled, roll) }

  own = count_own_votes(votes, ruled, roll)
  var amended_on = Map<Text, Size>()
  for vote, ruling in ruled {
    // The rulings so far are allowed, as far as those that have been judged can tell.
    invariant every done, its in ruled {
      if not _rest.has(done) {
        if is_holders_own(done, roll) {
          is_allowed(done, its, votes, ruled, roll)
        } else if its.decision is :amend(name, member) {
          is_open_to_amendment(name, member, votes, roll)
            and amended_on.has(name)
            and every other, others in ruled {
              other == done or _rest.has(other) or not amends_to(others, name, member)
            }
        }
      }
    }

    // Each seat in `amended_on` has had an amendment.
    invariant every name, _ in amended_on {
      any done, its in ruled {
        not _rest.has(done)
          and its.decision is :amend(to_seat, member)
          and to_seat == name
          and is_open_to_amendment(name, member, votes, roll)
      }
    }

    if is_own(vote, roll) {
      proof count_same(
        votes,
        other => is_same_voter(other, vote),
        other => other.seat == vote.seat and is_holders_own(other, roll),
      )
      check_ruling_on_own_vote(vote, ruling, ruled, own)
    } else if ruling.decision is :amend(seat, member) {
      check_amendment(seat, member, ruling.line, roll, own, edit amended_on)
    }
  }
}

fn check_ruling_on_own_vote(vote: Vote, ruling: Ruling, ruled: Rulings, own: OwnVotes)
    fails InvalidFile {
  if own.counts[vote.seat] == 1 {
    fail mistake(ruling.line, "a holder's only own vote can't be ruled on")
  }

  if ruling.decision is :amend(_, _) {
    fail mistake(ruling.line, "a holder's own vote can't be amended")
  }

  if not own.keeps_one.has(vote.seat) {
    fail mistake(last_line_on(vote, ruled), "this strikes the last of the holder's own votes")
  }
}

// Returns the highest line of a ruling on any vote under the same seat and member as this one.
fn last_line_on(vote: Vote, ruled: Rulings) -> Size {
  var last = ruled[vote].line
  for other, ruling in ruled {
    if other.seat == vote.seat and other.member == vote.member { last = max(last, ruling.line) }
  }

  last
}

// `amended_on` has the line of each earlier amendment, by the seat that it came to.
fn check_amendment(
  name: Str,
  member: Str,
  line: Size,
  roll: Roll,
  own: OwnVotes,
  edit amended_on: Map<Text, Size>,
) fails InvalidFile {
  seat = roll.find(name) else fail mistake(line, "{name} wasn't on the roll on {roll.date}")
  holder = seat.holder else fail mistake(line, "{name} was vacant on {roll.date}")
  if holder != member {
    fail mistake(line, "{name} was held by {holder} on {roll.date}, and not by {member}")
  }

  if own.counts.has(name) {
    fail mistake(line, "the holder of {name} has an own vote in this division")
  }

  if amended_on.put(name, line) is some(earlier) {
    fail mistake(line, "the holder of {name} already gets a vote from line {earlier}")
  }
}

// How many own votes each holder has, and which holders have one that isn't struck. These go by the
// seat, since two holders may share a name.
type OwnVotes { counts: Map<Text, Int>, keeps_one: Set<Text> }

spec fn describes(own: OwnVotes, votes: [Vote], ruled: Rulings, roll: Roll) -> Bool {
  every name: Text {
    (own.counts.get(name) else 0)
        == votes.count(vote => vote.seat == name and is_holders_own(vote, roll))
      and own.counts.has(name)
        == (any vote in votes { vote.seat == name and is_holders_own(vote, roll) })
      and own.keeps_one.has(name) == any vote in votes {
        vote.seat == name and is_holders_own(vote, roll) and not is_struck(vote, ruled)
      }
  }
}

fn count_own_votes(votes: [Vote], ruled: Rulings, roll: Roll) -> OwnVotes {
  claim describes(result, votes, ruled, roll)

  var own = OwnVotes { counts: Map(), keeps_one: Set() }
  for at, vote in votes {
    invariant describes(own, votes[..at], ruled, roll)

    if not is_own(vote, roll) { continue }
    own.counts.increment(vote.seat)
    if ruled.get(vote)?.decision != :strike { _ = own.keeps_one.add(vote.seat) }
  }

  own
}

fn is_own(vote: Vote, roll: Roll) -> Bool {
  claim result == is_holders_own(vote, roll)

  roll.find(vote.seat) is some(seat) and seat.holder == vote.member
}
