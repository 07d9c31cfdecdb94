// Counts one division against the roll of its date.
pub module

import divisions { Choice, Division, Vote }
import roll { Roll }
import roll/keeper { Seat }

pub type Tally {
  pub readonly ayes: Size,
  pub readonly noes: Size,
  pub readonly abstentions: Size,
  pub readonly absences: Size,
  pub readonly vacancies: Size,
  pub readonly seats: Size,
}
  claim @ayes + @noes + @abstentions + @absences + @vacancies == @seats

internal type Column = aye | no | abstention | absence | vacancy

// Whether the seat's own holder is recorded as making this choice for it.
internal spec fn chose(votes: [Vote], seat: Seat, choice: Choice) -> Bool {
  any vote in votes {
    vote.seat == seat.name and seat.holder == vote.member and vote.choice == choice
  }
}

internal spec fn belongs_in(votes: [Vote], seat: Seat, column: Column) -> Bool {
  aye = chose(votes, seat, :aye)
  no = chose(votes, seat, :no)
  abstained = chose(votes, seat, :abstain)
  match column {
    :aye => aye and not no and not abstained
    :no => no and not aye and not abstained
    :abstention => abstained or (aye and no)
    :absence => seat.holder is not none and not aye and not no and not abstained
    :vacancy => seat.holder is none
  }
}

// This goes by the seats and not by the votes, so a vote that matches no holder is never looked at.
pub fn Tally.of(division: Division, roll: Roll) -> Tally {
  proved require roll.date == division.date
  claim result.seats == roll.seats.size
  claim result.ayes == roll.seats.count(seat => belongs_in(division.votes, seat, :aye))
  claim result.noes == roll.seats.count(seat => belongs_in(division.votes, seat, :no))
  claim result.abstentions
    == roll.seats.count(seat => belongs_in(division.votes, seat, :abstention))
  claim result.absences == roll.seats.count(seat => belongs_in(division.votes, seat, :absence))
  claim result.vacancies == roll.seats.count(seat => seat.holder is none)

  recorded = Set.of(division.votes.map(vote => (vote.seat, vote.member, vote.choice)))
  var ayes = 0, noes = 0, abstentions = 0, absences = 0, vacancies = 0
  for seat in roll.seats {
    match column_of(seat, recorded) {
      :aye => ayes += 1
      :no => noes += 1
      :abstention => abstentions += 1
      :absence => absences += 1
      :vacancy => vacancies += 1
    }
  }

  Tally { ayes, noes, abstentions, absences, vacancies, seats: roll.seats.size }
}

fn column_of(seat: Seat, recorded: Set<(Text, Text, Choice)>) -> Column {
  holder = seat.holder else return :vacancy
  column_for(
    recorded.has((seat.name, holder, :aye)),
    recorded.has((seat.name, holder, :no)),
    recorded.has((seat.name, holder, :abstain)),
  )
}

// A holder who is recorded in more than one way helps neither side.
table column_for(aye: Bool, no: Bool, abstained: Bool) -> Column {
  false | false | false => :absence
  true  | false | false => :aye
  false | true  | false => :no
  _     | _     | _     => :abstention
}

// Nobody can sway a division from outside: slipping in a vote that isn't a holder's own, anywhere
// in the list, changes no column.
pub proof fn a_stray_vote_changes_nothing(
  honest: Division,
  tampered: Division,
  stray: Vote,
  at: Size,
  roll: Roll,
) {
  require honest.date == roll.date, tampered.date == roll.date, at <= honest.votes.size
  require tampered.votes == honest.votes[..at] + [stray] + honest.votes[at..]
  require every seat in roll.seats { seat.name != stray.seat or seat.holder != stray.member }
  claim Tally.of(tampered, roll) == Tally.of(honest, roll)
}

internal spec fn has_holders_vote(votes: [Vote], seat: Seat) -> Bool {
  any vote in votes { vote.seat == seat.name and seat.holder == vote.member }
}

// Whatever else is in the list, each holder who voted is counted as taking part, and only those
// who didn't are absent.
pub proof fn no_holders_vote_is_lost(division: Division, roll: Roll) {
  require division.date == roll.date

  spec tally = Tally.of(division, roll)
  claim tally.ayes + tally.noes + tally.abstentions
    == roll.seats.count(seat => has_holders_vote(division.votes, seat))
  claim tally.absences == roll.seats.count(
    seat => seat.holder is not none and not has_holders_vote(division.votes, seat)
  )
}
