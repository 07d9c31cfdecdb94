// Lays out the official tally, and the anomalies below it.
import unicode
import tally/anomalies { Fault }
import tally/session { Outcome }

pub fn format(outcomes: [Outcome]) -> Text { "{tally_table(outcomes)}\n{anomaly_table(outcomes)}" }

fn tally_table(outcomes: [Outcome]) -> Text {
  var rows: List<List<Text>> = [
    ["Division", "Date", "Ayes", "Noes", "Abstentions", "Absences", "Vacancies", "Seats"],
  ]

  for outcome in outcomes {
    tally = outcome.tally
    rows.push([
      outcome.division,
      "{outcome.date}",
      "{tally.ayes}",
      "{tally.noes}",
      "{tally.abstentions}",
      "{tally.absences}",
      "{tally.vacancies}",
      "{tally.seats}",
    ])
  }

  unicode.format_table(rows, [:left, :left, :right, :right, :right, :right, :right, :right])
}

fn anomaly_table(outcomes: [Outcome]) -> Text {
  count = outcomes.sum(outcome => outcome.anomalies.size)
  if count == 0 { return "No anomalies.\n" }

  var rows: List<List<Text>> = [["Division", "Line", "Seat", "Member", "Vote", "Problem"]]
  for outcome in outcomes {
    for anomaly in outcome.anomalies {
      vote = anomaly.vote
      problem = describe(anomaly.fault)
      rows.push([
        outcome.division,
        "{vote.line}",
        vote.seat,
        vote.member,
        vote.choice.name,
        problem,
      ])
    }
  }

  "{count.with_noun("anomaly", "anomalies")}:\n{unicode.format_table(rows, [:left, :right])}"
}

fn describe(fault: Fault) -> Text {
  match fault {
    :not_on_roll => "not counted: the seat wasn't on the roll"
    :seat_vacant => "not counted: the seat was vacant"
    :held_by(holder) => "not counted: the seat was held by {holder}"
    :repeats(first) => "not counted again: repeats line {first.line}"
    :contradicts(first) => "seat counted as abstaining: contradicts line {first.line}"
  }
}
