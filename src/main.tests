// These tests run main on a fake disk, with the real Go module.
import sim
import system { FakeDisk, FakeEnv, FakeLog, FakeStdout }
import ./end_to_end/files { four_seats, island_created_twice, three_seats }
import ./model { Event, Ruling, Session }
import ./sheets { Layout }

const example_history: [u8] = embed "../example/history.csv"
const example_divisions: [u8] = embed "../example/divisions.csv"

const header = "division,date,seat,member,vote\n"

fn example_files() -> FakeDisk {
  var disk = FakeDisk.new()
  disk.files["history"] = copy example_history
  disk.files["divisions"] = copy example_divisions
  disk
}

with Env = FakeEnv.new(),
  Fs, Disk = example_files(),
  Log = FakeLog.new(),
  Stdout, Console = FakeStdout.new()

test "a file that's missing, or isn't UTF-8, can't be read" {
  Fs.files["latin-1"] = concat([header, "1,2026-01-20,Ynys M", [0xf4], "n,Ada,aye\n"])
  name = each("missing", "latin-1")
  Env.arguments = if each(true, false) { ["history", name] } else { [name, "divisions"] }
  expect main() == 2 and Stdout.out.is_empty() and Log.lines[0].starts_with("tally: {name}: ")
}

test "the command needs just its two files" {
  Env.arguments =
    ["history", "divisions", "divisions"].first_items(each(0, 1, 3)).map(name => "{name}")
  expect main() == 2 and Stdout.out.is_empty() and not Log.lines.is_empty()
}

test "the two files can't be swapped" {
  Env.arguments = ["divisions", "history"]
  expect main() == 1 and Stdout.out.is_empty()
  expect Log.lines == ["tally: divisions: the header has no change column"]
}

fn run_on(history: Str, lists: Str) -> u8 {
  Env.arguments = ["history", "divisions"]
  Fs.files["history"] = copy history.bytes
  Fs.files["divisions"] = copy lists.bytes
  main()
}

const rulings_header = "division,line,ruling,seat,member,reason\n"

test "a rulings file that's missing, or isn't UTF-8, can't be read" {
  Fs.files["latin-1"] = concat([rulings_header, "2,7,strike,,,Ynys M", [0xf4], "n\n"])
  name = each("missing", "latin-1")
  Env.arguments = ["history", "divisions", "--rulings", name]
  expect main() == 2 and Stdout.out.is_empty() and Log.lines[0].starts_with("tally: {name}: ")
}

test "a mistake in another file, or a later division's rejected roll, comes before the rulings" {
  (history, vote, exit_code, message) = each(
    (four_seats + "2026-01-02,fill,North,Eve,", "", 1, "tally: history: line 6: "),
    (four_seats, "1,2026-01-06,North,Ada,aye", 1, "tally: divisions: line 3: "),
    (island_created_twice, "2,2026-01-20,North,Ada,no", 4, "tally: the roll for 2026-01-20 "),
  )

  Fs.files["history"] = copy history.bytes
  Fs.files["divisions"] = concat([header, "1,2026-01-05,North,Ada,aye\n", vote])
  Fs.files["malformed"] = concat([rulings_header, "1,2,strike,,,\n"])
  Fs.files["not-allowed"] = concat([rulings_header, "1,2,strike,,,Why\n"])
  Env.arguments = ["history", "divisions", "--rulings", each("missing", "malformed", "not-allowed")]
  expect main() == exit_code and Stdout.out.is_empty()
  expect Log.lines.size == 1 and Log.lines[0].starts_with(message)
}

const long_named_votes = """
  Finance Bill: Report Stage: New Clause 12,2026-01-20,Northgate,Ada Quill,aye
  Finance Bill: Report Stage: New Clause 12,2026-01-20,Harbour,Ben Okoro,no
  Finance Bill: Report Stage: New Clause 12,2026-01-20,Eastmoor and the Isles,Cerys Vane-Tempest,aye
  Railways Bill: Programme: Third Reading,2026-02-24,Northgate,Ada Quill,no
  Railways Bill: Programme: Third Reading,2026-02-24,Harbour,Ben Okoro,abstain
  Closure,2026-02-24,Eastmoor and the Isles,Cerys Vane-Tempest,aye

  """

const long_named_anomalies = """
  Finance Bill: Report Stage: New Clause 12,2026-01-20,Northgate,Ada Quill,aye
  Finance Bill: Report Stage: New Clause 12,2026-01-20,Northgate,Ada Quill,no
  Finance Bill: Report Stage: New Clause 12,2026-01-20,Eastmoor and the Isles,Cerys Vane Tempest,aye
  Railways Bill: Programme: Third Reading,2026-02-24,Harbour,Elin Marsh,no
  Railways Bill: Programme: Third Reading,2026-02-24,Eastmoor and the Isles,Cerys Vane-Tempest,aye

  """

// Both texts are the rows below a header.
fn run_with_width(width: Str, votes: Str, decisions: Str? = none) -> u8 {
  Env.arguments = ["history", "divisions", "--name-width", width]
  Fs.files["history"] = copy three_seats.bytes
  Fs.files["divisions"] = concat([header, votes])
  if decisions is some(rows) {
    Env.arguments.append(["--rulings", "rulings"])
    Fs.files["rulings"] = concat([rulings_header, rows])
  }

  main()
}

test "a division's name that's too wide is printed as its beginning and its end" {
  expect run_with_width("24", long_named_votes) == 0
  expect Stdout.out == """
    Division                  Date        Ayes  Noes  Abstentions  Absences  Vacancies  Seats
    Finance Bil... Clause 12  2026-01-20     2     1            0         0          0      3
    Railways Bi...rd Reading  2026-02-24     0     1            1         1          0      3
    Closure                   2026-02-24     1     0            0         2          0      3

    No anomalies.

    """
}

test "without a width, long names are printed whole" {
  expect run_on(three_seats, header + long_named_votes) == 0
  expect Stdout.out == """
    Division                                   Date        Ayes  Noes  Abstentions  Absences  Vacancies  Seats
    Finance Bill: Report Stage: New Clause 12  2026-01-20     2     1            0         0          0      3
    Railways Bill: Programme: Third Reading    2026-02-24     0     1            1         1          0      3
    Closure                                    2026-02-24     1     0            0         2          0      3

    No anomalies.

    """
}

test "a name that's just as wide as allowed stays whole" {
  votes = """
    Ways and Means No. 1,2026-01-20,Northgate,Ada Quill,aye
    Business of the House,2026-01-20,Harbour,Ben Okoro,no
    """

  expect run_with_width("20", votes) == 0
  expect Stdout.out == """
    Division              Date        Ayes  Noes  Abstentions  Absences  Vacancies  Seats
    Ways and Means No. 1  2026-01-20     1     0            0         2          0      3
    Business ...he House  2026-01-20     0     1            0         2          0      3

    No anomalies.

    """
}

test "a division has its short name in all three tables, and the other cells stay whole" {
  decisions = """
    Finance Bill: Report Stage: New Clause 12,2,strike,,,Ticked in error on the aye sheet
    Finance Bill: Report Stage: New Clause 12,4,amend,,Cerys Vane-Tempest,The hyphen was left out
    """

  expect run_with_width("15", long_named_anomalies, decisions) == 0
  expect Stdout.out == """
    Division         Date        Ayes  Noes  Abstentions  Absences  Vacancies  Seats
    Financ...use 12  2026-01-20     1     1            0         1          0      3
    Railwa...eading  2026-02-24     1     0            0         2          0      3

    1 anomaly:
    Division         Line  Seat     Member      Vote  Problem
    Railwa...eading     5  Harbour  Elin Marsh  no    not counted: the seat was held by Ben Okoro

    2 rulings:
    Division         Line  Seat                    Member              Vote  Ruling                                                 Reason
    Financ...use 12     2  Northgate               Ada Quill           aye   struck                                                 Ticked in error on the aye sheet
    Financ...use 12     4  Eastmoor and the Isles  Cerys Vane Tempest  aye   read as Cerys Vane-Tempest for Eastmoor and the Isles  The hyphen was left out

    """
}

test "a shortened name's codes aren't split" {
  votes = """
    Bill\u{a0}7: Report Stage: Clause\u{a0}12,2026-01-20,Northgate,Ada Quill,aye
    Ynys Môn Harbour Bill: Clause\u{a0}3,2026-01-20,Harbour,Ben Okoro,no
    """

  expect run_with_width("21", votes) == 0
  expect Stdout.out == """
    Division               Date        Ayes  Noes  Abstentions  Absences  Vacancies  Seats
    Bill...12              2026-01-20     1     0            0         2          0      3
    Ynys Môn ...<U+00A0>3  2026-01-20     0     1            0         2          0      3

    No anomalies.

    """
}

test "a shortened name's wide characters aren't split" {
  votes = """
    予算案第二読会修正案,2026-01-20,Northgate,Ada Quill,aye
    Adjournment,2026-01-20,Harbour,Ben Okoro,no
    """

  expect run_with_width("9", votes) == 0
  expect Stdout.out == """
    Division   Date        Ayes  Noes  Abstentions  Absences  Vacancies  Seats
    予...案    2026-01-20     1     0            0         2          0      3
    Adj...ent  2026-01-20     0     1            0         2          0      3

    No anomalies.

    """
}

test "a width has to be a whole number from 9 to 200" {
  width =
    each("8", "201", "0", "-24", "24.5", "24.0", "2e1", "0x18", "2_4", "wide", "", "9".repeat(30))
  expect run_with_width(width, long_named_votes) == 2 and Stdout.out.is_empty()
  expect run_with_width(each("9", "200", "024", "+24"), long_named_votes) == 0
}

test "a ruling can't give its division's short name" {
  decisions = "Finance Bil... Clause 12,2,strike,,,Ticked in error"
  expect run_with_width("24", long_named_anomalies, decisions) == 1 and Stdout.out.is_empty()
  expect Log.lines[0].starts_with("tally: rulings: line 2: ")
}

test "a message gives a division's whole name" {
  name = "Railways Bill: Programme: Third Reading"
  expect run_with_width("9", "{long_named_votes}{name},2026-02-25,Harbour,Ben Okoro,no") == 1
  expect Log.lines
    == ["tally: divisions: line 8: division {name} is dated both 2026-02-24 and 2026-02-25"]
}

test "divisions that would share a short name stay whole, even in a table that has only one" {
  votes = """
    Finance Bill: Report Stage: New Clause 12,2026-01-20,Harbour,Ben Okoro,aye
    Finance Bill: Report Stage: New Clause 12,2026-01-20,Harbour,Elin Marsh,no
    Railways Bill: Programme: Third Reading,2026-01-20,Harbour,Ben Okoro,no
    Finance Bill: Committee: New Clause 12,2026-02-24,Harbour,Elin Marsh,no
    """

  decisions = "Finance Bill: Committee: New Clause 12,5,strike,,,Not a member"
  expect run_with_width("24", votes, decisions) == 0
  expect Stdout.out == """
    Division                                   Date        Ayes  Noes  Abstentions  Absences  Vacancies  Seats
    Finance Bill: Report Stage: New Clause 12  2026-01-20     1     0            0         2          0      3
    Railways Bi...rd Reading                   2026-01-20     0     1            0         2          0      3
    Finance Bill: Committee: New Clause 12     2026-02-24     0     0            0         3          0      3

    1 anomaly:
    Division                                   Line  Seat     Member      Vote  Problem
    Finance Bill: Report Stage: New Clause 12     3  Harbour  Elin Marsh  no    not counted: the seat was held by Ben Okoro

    1 ruling:
    Division                                Line  Seat     Member      Vote  Ruling  Reason
    Finance Bill: Committee: New Clause 12     5  Harbour  Elin Marsh  no    struck  Not a member

    """
}

test "an option that's given twice is refused, in any form and anywhere on the command line" {
  Fs.files["first"] = concat([
    rulings_header,
    "3,14,strike,,,Ticked in error\n",
    "3,12,amend,Eastmoor,Cerys Vane,The sheet had the old seat\n",
  ])

  Fs.files["second"] = concat([rulings_header, "2,7,uphold,,,Had resigned\n"])
  (option, earlier, later) = each(
    ("--rulings", "first", "second"),
    ("--rulings", "first", "first"),
    ("--rulings", "missing", "second"),
    ("--name-width", "20", "24"),
    ("--name-width", "20", "20"),
    ("--name-width", "abc", "20"),
  )

  once = "{option}{each(" ", "=")}{earlier}"
  again = "{option}{each(" ", "=")}{later}"
  command = each("history divisions {once} {again}", "{once} history {again} divisions")
  Env.arguments = command.words().map(word => "{word}")
  expect main() == 2 and Stdout.out.is_empty()
  expect Log.lines.size == 1 and Log.lines[0].contains(option)
}

// Writes both files, and returns the line of each event and of each vote.
fn write_files(session: Session, events: [Event], layouts: [Layout; 2]) -> (List<Int>, List<Int>) {
  changes = events.map(event => session.history_row(event))
  history = layouts[0].write(["date", "change", "seat", "holder", "into"], changes)
  votes = layouts[1].write(["division", "date", "seat", "member", "vote"], session.vote_rows())
  Env.arguments = session.arguments()
  Fs.files["history"] = copy history.text.bytes
  Fs.files["divisions"] = copy votes.text.bytes
  (history.lines, votes.lines)
}

test "a session prints what the model says, however its files are written" (
  drawn: Session,
  layouts: [Layout; 2],
) {
  // Each refusal is mended, so that every session ends in a tally.
  var session = copy drawn, messages = List<Text>()
  (_, lines) = write_files(session, session.possible_events(), layouts)
  while session.refusal(lines) is some((exit_code, message)) {
    messages.push(message)
    expect main() == exit_code and Stdout.out.is_empty()
    if exit_code == 1 { session.division_twist = :capitals } else { session.seat_twist = :capitals }
    _ = write_files(session, session.possible_events(), layouts)
  }

  expect main() == 0 and Log.lines == messages
  expect Stdout.out.utf8() == session.report(lines)
}

// Writes the rulings, and returns the line of each.
fn write_rulings(session: Session, given: [Ruling], lines: [Int], layout: Layout) -> List<Int> {
  rows = given.map(ruling => session.ruling_row(ruling, lines))
  sheet = layout.write(["division", "line", "ruling", "seat", "member", "reason"], rows)
  Env.arguments = session.arguments() + ["--rulings", "rulings"]
  Fs.files["rulings"] = copy sheet.text.bytes
  sheet.lines
}

test "rulings are refused or applied as the model says, however their file is written" (
  drawn: Session,
  proposed: List<Ruling>,
  layouts: [Layout; 2],
  layout: Layout,
) {
  var session = copy drawn
  (_, lines) = write_files(session, session.possible_events(), layouts)
  while session.refusal(lines) is some((exit_code, message)) {
    _ = write_rulings(session, session.aim(proposed), lines, layout)
    expect main() == exit_code and Stdout.out.is_empty() and Log.lines.last() == message
    if exit_code == 1 { session.division_twist = :capitals } else { session.seat_twist = :capitals }
    _ = write_files(session, session.possible_events(), layouts)
  }

  // Each ruling that's at fault is withdrawn, so that every session ends in a tally.
  var given = List<Ruling>()
  for ruling in session.aim(proposed) {
    given.push(ruling)
    if not session.is_last_at_fault(given) { continue }

    ruling_lines = write_rulings(session, given, lines, layout)
    expect main() == 1 and Stdout.out.is_empty()
    expect Log.lines.last() is some(message)
      and message.starts_with("tally: rulings: line {ruling_lines[given.size - 1]}: ")
    _ = given.pop()
  }

  _ = write_rulings(session, given, lines, layout)
  expect main() == 0
  expect Stdout.out.utf8() == session.ruled_report(lines, given)
}

test "a history is refused at its earliest impossible change" (
  session: Session,
  layouts: [Layout; 2],
) {
  events = session.all_events()
  (lines, vote_lines) = write_files(session, events, layouts)
  (_, impossible) = model.replay(events, 5)
  if impossible.first() is some(at) {
    expect main() == 1 and Stdout.out.is_empty()
    expect Log.lines[0].starts_with("tally: history: line {lines[at]}: can't ")
  } else if session.refusal(vote_lines) is some((exit_code, _)) {
    expect main() == exit_code
  } else {
    expect main() == 0
  }
}
