// Tallies a whole session, each division against the roll of its own date.
pub module

import divisions { Division }
import roll { Roll }
import time
import roll/keeper { Book }
import ./anomalies { Anomaly }
import ./tally { Tally }

pub data Outcome { division: Text, date: time.Date, tally: Tally, anomalies: List<Anomaly> }

// One rejected roll fails the session, so that it can't be published with a division missing.
pub fn outcomes(session: [Division], book: Book) -> List<Outcome> fails roll.Rejected {
  claim if succeeds {
    result.size == session.size and every at, division in session {
      result[at].division == division.name and result[at].date == division.date
    }
  }

  // Each outcome is that of all the division's votes, against the roll of its own date.
  claim if succeeds {
    every at, division in session {
      any Roll.on(_, date) returned in_force {
        date == division.date
          and in_force.date == date
          and result[at].tally == Tally.of(division, in_force)
          and result[at].anomalies == anomalies.find(division, in_force)
      }
    }
  }

  // The session fails just when a roll is rejected.
  claim fails == (Roll.on failed _)

  var outcomes = List<Outcome>()
  for division in session {
    in_force = Roll.on(book, division.date)
    outcomes.push(Outcome {
      division: division.name,
      date: division.date,
      tally: Tally.of(division, in_force),
      anomalies: anomalies.find(division, in_force),
    })
  }

  outcomes
}
