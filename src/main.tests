// These tests run main on a fake disk, with the real Go module.
import system { FakeDisk, FakeEnv, FakeLog, FakeStdout }
import ./end_to_end/files { four_seats, island_created_twice }

const example_history: [u8] = embed "../example/history.csv"
const example_divisions: [u8] = embed "../example/divisions.csv"

const header = "division,date,seat,member,vote\n"

fn example_files() -> FakeDisk {
  var disk = FakeDisk.new()
  disk.files["history"] = copy example_history
  disk.files["divisions"] = copy example_divisions
  disk
}

with Env = FakeEnv.new(),
  Fs, Disk = example_files(),
  Log = FakeLog.new(),
  Stdout, Console = FakeStdout.new()

test "a file that's missing, or isn't UTF-8, can't be read" {
  Fs.files["latin-1"] = concat([header, "1,2026-01-20,Ynys M", [0xf4], "n,Ada,aye\n"])
  name = each("missing", "latin-1")
  Env.arguments = if each(true, false) { ["history", name] } else { [name, "divisions"] }
  expect main() == 2 and Stdout.out.is_empty() and Log.lines[0].starts_with("tally: {name}: ")
}

test "the command needs just its two files" {
  Env.arguments =
    ["history", "divisions", "divisions"].first_items(each(0, 1, 3)).map(name => "{name}")
  expect main() == 2 and Stdout.out.is_empty() and not Log.lines.is_empty()
}

test "the two files can't be swapped" {
  Env.arguments = ["divisions", "history"]
  expect main() == 1 and Stdout.out.is_empty()
  expect Log.lines == ["tally: divisions: the header has no change column"]
}

const rulings_header = "division,line,ruling,seat,member,reason\n"

test "a rulings file that's missing, or isn't UTF-8, can't be read" {
  Fs.files["latin-1"] = concat([rulings_header, "2,7,strike,,,Ynys M", [0xf4], "n\n"])
  name = each("missing", "latin-1")
  Env.arguments = ["history", "divisions", "--rulings", name]
  expect main() == 2 and Stdout.out.is_empty() and Log.lines[0].starts_with("tally: {name}: ")
}

test "a mistake in another file, or a later division's rejected roll, comes before the rulings" {
  (history, vote, exit_code, message) = each(
    (four_seats + "2026-01-02,fill,North,Eve,", "", 1, "tally: history: line 6: "),
    (four_seats, "1,2026-01-06,North,Ada,aye", 1, "tally: divisions: line 3: "),
    (island_created_twice, "2,2026-01-20,North,Ada,no", 4, "tally: the roll for 2026-01-20 "),
  )

  Fs.files["history"] = copy history.bytes
  Fs.files["divisions"] = concat([header, "1,2026-01-05,North,Ada,aye\n", vote])
  Fs.files["malformed"] = concat([rulings_header, "1,2,strike,,,\n"])
  Fs.files["not-allowed"] = concat([rulings_header, "1,2,strike,,,Why\n"])
  Env.arguments = ["history", "divisions", "--rulings", each("missing", "malformed", "not-allowed")]
  expect main() == exit_code and Stdout.out.is_empty()
  expect Log.lines.size == 1 and Log.lines[0].starts_with(message)
}

test "an option that's given twice is refused, in any form and anywhere on the command line" {
  Fs.files["first"] = concat([
    rulings_header,
    "3,14,strike,,,Ticked in error\n",
    "3,12,amend,Eastmoor,Cerys Vane,The sheet had the old seat\n",
  ])

  Fs.files["second"] = concat([rulings_header, "2,7,uphold,,,Had resigned\n"])
  (option, earlier, later) = each(
    ("--rulings", "first", "second"),
    ("--rulings", "first", "first"),
    ("--rulings", "missing", "second"),
    ("--name-width", "20", "24"),
    ("--name-width", "20", "20"),
    ("--name-width", "abc", "20"),
  )

  once = "{option}{each(" ", "=")}{earlier}"
  again = "{option}{each(" ", "=")}{later}"
  command = each("history divisions {once} {again}", "{once} history {again} divisions")
  Env.arguments = command.words().map(word => "{word}")
  expect main() == 2 and Stdout.out.is_empty()
  expect Log.lines.size == 1 and Log.lines[0].contains(option)
}
