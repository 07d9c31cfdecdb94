// Lays out the official tally, and the anomalies and the rulings below it.
import divisions { Vote }
import names { spell_out }
import rulings { Decision, Ruling }
import unicode
import tally/anomalies { Anomaly, Fault }
import tally/session { Outcome }

const anomaly_heading: List<Text> = ["Division", "Line", "Seat", "Member", "Vote", "Problem"]

const ruling_heading: List<Text> = [
  "Division", "Line", "Seat", "Member", "Vote", "Ruling", "Reason",
]

// A wider cell pushes the rest of its own row along. Otherwise one very long name would be paid for
// in every row.
const max_column_width = 200

pub fn format(outcomes: [Outcome]) -> Text {
  claim result.starts_with(tally_table(outcomes)) and result.ends_with(anomaly_table(outcomes))
  claim result.size == tally_table(outcomes).size + 1 + anomaly_table(outcomes).size

  "{tally_table(outcomes)}\n{anomaly_table(outcomes)}"
}

pub fn format_with_rulings(outcomes: [Outcome]) -> Text {
  claim result.starts_with(format(outcomes)) and result.ends_with(ruling_table(outcomes))
  claim result.size == format(outcomes).size + 1 + ruling_table(outcomes).size

  "{format(outcomes)}\n{ruling_table(outcomes)}"
}

fn tally_table(outcomes: [Outcome]) -> Text {
  // The table that's returned has a row for each division, in order, below its heading.
  claim any lay_out(rows, _) returned table {
    result == table
      and rows.size == 1 + outcomes.size
      and every at, outcome in outcomes { rows[1 + at] == tally_row(outcome) }
  }

  var rows: List<List<Text>> = [
    ["Division", "Date", "Ayes", "Noes", "Abstentions", "Absences", "Vacancies", "Seats"],
  ]

  for outcome in outcomes { rows.push(tally_row(outcome)) }
  lay_out(rows, [:left, :left, :right, :right, :right, :right, :right, :right])
}

fn tally_row(outcome: Outcome) -> List<Text> {
  tally = outcome.tally
  [
    spell_out(outcome.division),
    "{outcome.date}",
    "{tally.ayes}",
    "{tally.noes}",
    "{tally.abstentions}",
    "{tally.absences}",
    "{tally.vacancies}",
    "{tally.seats}",
  ]
}

fn anomaly_table(outcomes: [Outcome]) -> Text {
  // Unless there are no anomalies, the text ends with a table of all their rows, below its heading.
  claim if outcomes.any(outcome => not outcome.anomalies.is_empty()) {
    any lay_out(rows, _) returned table {
      result.ends_with(table) and rows == [anomaly_heading] + outcomes.flat_map(anomaly_rows)
    }
  }

  count = outcomes.sum(outcome => outcome.anomalies.size)
  if count == 0 { return "No anomalies.\n" }

  var rows: List<List<Text>> = [anomaly_heading]
  rows.append(outcomes.flat_map(anomaly_rows))
  "{count.with_noun("anomaly", "anomalies")}:\n{lay_out(rows, [:left, :right])}"
}

fn anomaly_rows(outcome: Outcome) -> List<List<Text>> {
  claim result.size == outcome.anomalies.size
  claim every at, anomaly in outcome.anomalies {
    result[at] == anomaly_row(outcome.division, anomaly)
  }

  outcome.anomalies.map(anomaly => anomaly_row(outcome.division, anomaly))
}

fn anomaly_row(division: Str, anomaly: Anomaly) -> List<Text> {
  vote_cells(division, anomaly.vote) + [describe(anomaly.fault)]
}

fn vote_cells(division: Str, vote: Vote) -> List<Text> {
  [
    spell_out(division),
    "{vote.line}",
    spell_out(vote.seat),
    spell_out(vote.member),
    vote.choice.name,
  ]
}

fn describe(fault: Fault) -> Text {
  match fault {
    :not_on_roll => "not counted: the seat wasn't on the roll"
    :seat_vacant => "not counted: the seat was vacant"
    :held_by(holder) => "not counted: the seat was held by {spell_out(holder)}"
    :repeats(first) => "not counted again: repeats line {first.line}"
    :contradicts(first) => "seat counted as abstaining: contradicts line {first.line}"
  }
}

fn ruling_table(outcomes: [Outcome]) -> Text {
  // Unless there are no rulings, the text ends with a table of all their rows, below its heading.
  claim if outcomes.any(outcome => not outcome.rulings.is_empty()) {
    any lay_out(rows, _) returned table {
      result.ends_with(table) and rows == [ruling_heading] + outcomes.flat_map(ruling_rows)
    }
  }

  count = outcomes.sum(outcome => outcome.rulings.size)
  if count == 0 { return "No rulings.\n" }

  var rows: List<List<Text>> = [ruling_heading]
  rows.append(outcomes.flat_map(ruling_rows))
  "{count.with_noun("ruling", "rulings")}:\n{lay_out(rows, [:left, :right])}"
}

fn ruling_rows(outcome: Outcome) -> List<List<Text>> {
  // Each ruling has just one row.
  claim is_permutation(
    result,
    outcome.rulings.keys().map(vote => ruling_row(outcome.division, vote, outcome.rulings[vote])),
  )

  votes = outcome.rulings.keys().sorted_by(vote => vote.line)
  votes.map(vote => ruling_row(outcome.division, vote, outcome.rulings[vote]))
}

fn ruling_row(division: Str, vote: Vote, ruling: Ruling) -> List<Text> {
  vote_cells(division, vote) + [describe_decision(ruling.decision), spell_out(ruling.reason)]
}

fn describe_decision(decision: Decision) -> Text {
  match decision {
    :strike => "struck"
    :amend(seat, member) => "read as {spell_out(member)} for {spell_out(seat)}"
    :uphold => "upheld"
  }
}

// Columns past the end of `alignments` are aligned left. The cells' names have to be spelled out
// already, each by itself, so that an accent typed apart in one doesn't put another in codes.
fn lay_out(rows: [List<Text>], alignments: [unicode.Align]) -> Text {
  widths = List.filled_by(rows[0].size, column => column_width(rows, column))

  var text = ""
  for row in rows {
    cells = List.filled_by(row.size, column => match alignments.get(column) else :left {
      :left => unicode.pad_end(row[column], widths[column])
      :right => unicode.pad_start(row[column], widths[column])
    })

    text += "{cells.join("  ").trim_end()}\n"
  }

  text
}

fn column_width(rows: [List<Text>], column: Size) -> Int {
  var widest = 0
  for row in rows {
    width = unicode.display_width(row[column])
    if widest < width <= max_column_width { widest = width }
  }

  widest
}
