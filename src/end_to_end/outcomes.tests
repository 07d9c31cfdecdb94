// Compares the counting with the model, below the files and the report. Each division has all of a
// generated session's votes, so a holder's votes meet more often than they do in generated.tests,
// and a division can have none.
import divisions { Choice, Division, Vote }
import time
import roll/keeper { Book }
import tally/session { outcomes }
import ./model { Day, Session }
import ./sheets { Layout }

// A vote's line is its position.
fn budget_division(session: Session) -> Division {
  var votes = List<Vote>()
  for line, row in session.vote_rows() {
    choice = Choice.from_name(row[4]) else panic("that's a vote")
    votes.push(Vote { line, seat: row[2], member: row[3], choice })
  }

  date = time.Date.parse(session.date(:budget)) else panic("that's a date")
  Division { name: "{date}", date, votes }
}

test "a session matches the model" (drawn: Session, layout: Layout) {
  // No two seats look the same, and the history is written with its latest day first.
  session = Session { ..drawn, seat_twist: :capitals }
  events = session.possible_events().sorted_by(event => -event.day)
  changes = events.map(event => session.history_row(event))
  history = layout.write(["date", "change", "seat", "holder", "into"], changes)

  days: List<Day> = [3, 1, 5, 4, 0, 2]
  sittings = days.map(day => session.as_one_division(day))
  found = outcomes(sittings.map(budget_division), Book.load(history.text))

  lines = List.filled_by(session.marks.size, at => Int(at))
  for at, sitting in sittings {
    tally = found[at].tally
    expect sitting.counts(:budget)
      == [tally.ayes, tally.noes, tally.abstentions, tally.absences, tally.vacancies, tally.seats]
    expect found[at].anomalies.map(anomaly => Int(anomaly.vote.line))
      == lines.filter(line => sitting.problem(line, lines) is not none)
  }
}
