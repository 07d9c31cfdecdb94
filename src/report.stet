// Words the official tally, and the anomalies and the rulings below it.
import divisions { Vote }
import names { appearance }
import rulings { Decision }
import printing/layout { Row, lay_out }
import printing/shortening
import printing/spelling { Spelled, spell_out }
import tally/anomalies { Anomaly, Fault }
import tally/session { Outcome, RuledVote }

// A division's outcome, and the name that it's printed under in every table.
pub type Entry { name: Spelled, outcome: read Outcome }

pub fn name_divisions(outcomes: [Outcome], name_width: shortening.Width?) -> List<Entry> {
  // The width changes nothing but names, and no division is added, dropped or moved.
  claim result.size == outcomes.size
  claim every at, outcome in outcomes { identical(result[at].outcome, outcome) }

  // A name is whole if there's no width, or if it looks the same as another division's.
  claim every at, entry in result {
    if name_width is none or any other, rival in result {
      other != at and appearance(rival.name.text) == appearance(entry.name.text)
    } {
      entry.name == spell_out(outcomes[at].division)
    }
  }

  claim if name_width is some(width) {
    every at, name in shortening.fit(outcomes.map(outcome => outcome.division[..]), width) {
      result[at].name == name
    }
  }

  printed = if name_width is some(width) {
    shortening.fit(outcomes.map(outcome => outcome.division[..]), width)
  } else {
    outcomes.map(outcome => spell_out(outcome.division))
  }

  List.filled_by(outcomes.size, at => Entry { name: printed[at], outcome: outcomes[at] })
}

// The rulings are shown if they were asked for, even if there are none.
pub fn format(entries: [Entry], shows_rulings: Bool) -> Text {
  // The report is its tables and nothing else, with an empty line between them.
  spec above = tally_table(entries).bytes
    + "\n".bytes
    + vote_table(:anomalies, entries.flat_map(anomaly_rows)).bytes
  claim result.bytes
    == if shows_rulings {
      above + "\n".bytes + vote_table(:rulings, entries.flat_map(ruling_rows)).bytes
    } else {
      above
    }

  var text = "{tally_table(entries)}\n{vote_table(:anomalies, entries.flat_map(anomaly_rows))}"
  if shows_rulings {
    text += "\n{vote_table(:rulings, entries.flat_map(ruling_rows))}"
  }

  text
}

fn tally_table(entries: [Entry]) -> Text {
  // The table that's returned has a row for each division, in order, below its heading.
  claim any lay_out(rows, _) returned table {
    result == table
      and rows.size == 1 + entries.size
      and every at, entry in entries { rows[1 + at] == tally_row(entry) }
  }

  heading = ["Division", "Date", "Ayes", "Noes", "Abstentions", "Absences", "Vacancies", "Seats"]
  var rows: List<Row> = [heading.map(spell_out)]
  for entry in entries { rows.push(tally_row(entry)) }
  lay_out(rows, [:left, :left, :right, :right, :right, :right, :right, :right])
}

fn tally_row(entry: Entry) -> Row {
  claim result.first() == entry.name

  tally = entry.outcome.tally
  [
    entry.name,
    spell_out("{entry.outcome.date}"),
    spell_out("{tally.ayes}"),
    spell_out("{tally.noes}"),
    spell_out("{tally.abstentions}"),
    spell_out("{tally.absences}"),
    spell_out("{tally.vacancies}"),
    spell_out("{tally.seats}"),
  ]
}

// The two tables below the tally, each of which has a row for a vote.
table Listing | singular: Str | plural: Str | last_columns: [Str] {
  anomalies   | "anomaly"     | "anomalies" | ["Problem"]
  rulings     | "ruling"      | "rulings"   | ["Ruling", "Reason"]
}

fn Listing.heading(self) -> Row {
  (["Division", "Line", "Seat", "Member", "Vote"] + @last_columns).map(spell_out)
}

fn vote_table(listing: Listing, take rows: List<Row>) -> Text {
  // Unless there are no rows, the text ends with a table of them all, below its heading.
  claim if not (old rows).is_empty() {
    any lay_out(given, _) returned table {
      result.ends_with(table) and given == [listing.heading()] + old rows
    }
  }

  if rows.is_empty() { return "No {listing.plural}.\n" }

  count = rows.size.with_noun(listing.singular, listing.plural)
  rows.insert(0, listing.heading())
  "{count}:\n{lay_out(rows, [:left, :right])}"
}

fn anomaly_rows(entry: Entry) -> List<Row> {
  claim every row in result { row.first() == entry.name }
  claim result.size == entry.outcome.anomalies.size
  claim every at, anomaly in entry.outcome.anomalies {
    result[at] == anomaly_row(entry.name, anomaly)
  }

  entry.outcome.anomalies.map(anomaly => anomaly_row(entry.name, anomaly))
}

fn anomaly_row(division: Spelled, anomaly: Anomaly) -> Row {
  vote_cells(division, anomaly.vote) + [spell_out(describe(anomaly.fault))]
}

fn vote_cells(division: Spelled, vote: Vote) -> Row {
  [
    division,
    spell_out("{vote.line}"),
    spell_out(vote.seat),
    spell_out(vote.member),
    spell_out(vote.choice.name),
  ]
}

fn describe(fault: Fault) -> Text {
  match fault {
    :not_on_roll => "not counted: the seat wasn't on the roll"
    :seat_vacant => "not counted: the seat was vacant"
    :held_by(holder) => "not counted: the seat was held by {holder}"
    :repeats(first) => "not counted again: repeats line {first.line}"
    :contradicts(first) => "seat counted as abstaining: contradicts line {first.line}"
  }
}

fn ruling_rows(entry: Entry) -> List<Row> {
  claim every row in result { row.first() == entry.name }
  claim result.size == entry.outcome.ruled_votes.size
  claim every at, ruled in entry.outcome.ruled_votes { result[at] == ruling_row(entry.name, ruled) }

  entry.outcome.ruled_votes.map(ruled => ruling_row(entry.name, ruled))
}

fn ruling_row(division: Spelled, ruled: RuledVote) -> Row {
  decision = describe_decision(ruled.ruling.decision, ruled.fault)
  vote_cells(division, ruled.vote) + [spell_out(decision), spell_out(ruled.ruling.reason)]
}

fn describe_decision(decision: Decision, fault: Fault?) -> Text {
  match decision {
    :strike => "struck"
    :amend(seat, member) => "read as {member} for {seat}"
    :uphold => if fault is some(problem) { "upheld ({describe(problem)})" } else { "upheld" }
  }
}
