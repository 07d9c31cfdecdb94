// tally HISTORY DIVISIONS [--rulings FILE] [--name-width N]
//
// Prints each division's official tally, the anomalies for the clerks to resolve, and any rulings
// that they have made.
import cli
import csv_file { InvalidFile }
import divisions { Division }
import io
import names
import roll
import rulings
import system
import printing/shortening
import printing/spelling { spell_out }
import roll/keeper { Book, Keeper }
import tally/session { Outcome }
import ./report

// Tallies each division against the roll of seats in force on its date.
data Options {
  history: cli.File,  // a CSV file of seat changes: date,change,seat,holder,into
  divisions: cli.File,  // a CSV file of votes: division,date,seat,member,vote
  rulings: cli.File?,  // a CSV file of the clerks' rulings: division,line,ruling,seat,member,reason
  name_width: shortening.Width?,  // shorten each division's name to N columns
}

Options is cli.Cli {
  history as "HISTORY",
  divisions as "DIVISIONS",
  rulings as "--rulings FILE",
  name_width as "--name-width N"
}

table Cause       | exit_code: u8 {
  invalid_input   | 1
  unreadable_file | 2
  lost_output     | 3
  rejected_roll   | 4
}

type Failure { cause: Cause, message: Text }

fn refusal(file: cli.File, problem: Str) -> Failure {
  Failure { cause: :invalid_input, message: "{file}: {problem}" }
}

fn rejection(rejected: roll.Rejected) -> Failure {
  detail: Text = match rejected.reason {
    :lookalike_seats(earlier, later) => names.both_spellings(earlier, later)
    :repeat_or_breakdown => "or the roll module failed"
  }

  Failure {
    cause: :rejected_roll,
    message: "the roll for {rejected.date} is rejected: it lists a seat twice, {detail}",
  }
}

fn read_text(file: cli.File) -> Text {
  claim if succeeds { io.read_text returned result }

  io.read_text(file.path()) catch e {
    fail Failure { cause: :unreadable_file, message: e.unquoted() }
  }
}

// Nothing is printed but the report on a whole session, as it was read and tallied.
claim before io.write_stdout(output) {
  any report.name_divisions(tallied, _) returned entries {
    output == report.format(entries, rulings.parse called).bytes
      and if rulings.parse called {
        session.after_rulings returned tallied
      } else {
        session.outcomes returned tallied
      }
  }
}

// The lists that are tallied, and the rulings that are applied to them, are the ones that were
// read.
claim before session.outcomes(lists, _) { divisions.parse returned lists }

claim before session.after_rulings(lists, as_written, ruled, _) {
  session.outcomes(lists, _) returned as_written and rulings.parse(session: lists) returned ruled
}

// One rejected roll is enough to stop it.
claim before io.write_stdout(_) { roll.Roll.on never failed }

claim never uses Stdout except [io.write_stdout, cli.read, cli.report]

fn run(options: Options) {
  // Each reader is given the whole of its own file.
  claim before Keeper.load(given) { read_text(options.history) returned given }
  claim before divisions.parse(given) { read_text(options.divisions) returned given }
  claim before rulings.parse(given, _) {
    options.rulings is some(file) and read_text(file) returned given
  }

  // Rulings that were asked for are never passed over, and other mistakes are found first.
  claim before io.write_stdout(_) { options.rulings is none or rulings.parse returned _ }
  claim before apply_rulings(_, _, _, _) { session.outcomes returned _ }

  // Names are shortened just as was asked.
  claim before report.name_divisions(_, width) { width == options.name_width }

  claim if succeeds {
    io.write_stdout.calls.size == 1 and io.write_stdout never failed
  }

  history = read_text(options.history)
  book = Book.load(history) catch e { fail refusal(options.history, e.message) }

  text = read_text(options.divisions)
  lists = divisions.parse(text) catch e { fail refusal(options.divisions, e.message) }

  // The rulings aren't read until every roll has been accepted, since that mistake comes first.
  var outcomes = session.outcomes(lists, book) catch e { fail rejection(e) }
  if options.rulings is some(file) { outcomes = apply_rulings(file, lists, outcomes, book) }

  entries = report.name_divisions(outcomes, options.name_width)
  output = report.format(entries, shows_rulings: options.rulings is not none)
  io.write_stdout(output) catch e {
    fail Failure { cause: :lost_output, message: "the output is incomplete: {e.text()}" }
  }
}

fn apply_rulings(
  file: cli.File,
  lists: [Division],
  outcomes: [Outcome],
  book: Book,
) -> List<Outcome> {
  text = read_text(file)
  session.after_rulings(lists, outcomes, rulings.parse(text, lists), book) catch e {
    fail match e {
      InvalidFile(problem) => refusal(file, problem.message)
      roll.Rejected(rejected) => rejection(rejected)
    }
  }
}

fn main() -> u8 {
  options = cli.read<Options>("tally", reject_repeats: true) catch e { return cli.report(e) }
  run(options) catch failure {
    message = spell_out(failure.message).text
    return io.report(failure.cause.exit_code, "tally: {system.unquoted_line(message)}")
  }

  0
}
