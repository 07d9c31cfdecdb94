// Tallies a whole session, each division against the roll of its own date.
pub module

import csv_file { InvalidFile }
import divisions { Division }
import roll { Roll }
import rulings { Rulings }
import time
import roll/keeper { Book }
import ./anomalies { Anomaly }
import ./review
import ./tally { Tally }

pub data Outcome {
  division: Text,
  date: time.Date,
  tally: Tally,
  anomalies: List<Anomaly>,
  rulings: Rulings = Map(),
}

// One rejected roll fails the session, so that it can't be published with a division missing.
pub fn outcomes(session: [Division], book: Book) -> List<Outcome> fails roll.Rejected {
  claim if succeeds {
    result.size == session.size and every at, division in session {
      result[at].division == division.name and result[at].date == division.date
    }
  }

  // Each outcome is that of all the division's votes, against the roll of its own date.
  claim if succeeds {
    every at, division in session {
      any Roll.on(_, date) returned in_force {
        date == division.date
          and in_force.date == date
          and result[at].tally == Tally.of(division, in_force)
          and result[at].anomalies == anomalies.find(division, in_force)
      }
    }
  }

  // The session fails just when a roll is rejected.
  claim fails == (Roll.on failed _)

  var outcomes = List<Outcome>()
  for division in session {
    in_force = Roll.on(book, division.date)
    outcomes.push(Outcome {
      division: division.name,
      date: division.date,
      tally: Tally.of(division, in_force),
      anomalies: anomalies.find(division, in_force),
    })
  }

  outcomes
}

// Tallies again each division that has rulings. `as_written` has the session's outcomes without
// them, and the three lists are in the same order.
pub fn after_rulings(
  session: [Division],
  as_written: [Outcome],
  ruled: [Rulings],
  book: Book,
) -> List<Outcome> fails roll.Rejected | InvalidFile {
  require as_written.size == session.size, ruled.size == session.size

  var revised = List<Outcome>()
  for at, division in session {
    revised.push(
      if ruled[at].is_empty() {
        as_written[at]
      } else {
        ruled_outcome(division, ruled[at], Roll.on(book, division.date))
      }
    )
  }

  revised
}

fn ruled_outcome(division: Division, ruled: Rulings, roll: Roll) -> Outcome fails InvalidFile {
  proved require roll.date == division.date

  counted = review.apply(division, ruled, roll)
  Outcome {
    division: division.name,
    date: division.date,
    tally: Tally.of(counted, roll),
    anomalies: anomalies.find(counted, roll).filter(anomaly => not ruled.has(anomaly.vote)),
    rulings: ruled,
  }
}
