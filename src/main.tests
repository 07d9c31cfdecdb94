// The command line, and the files that it names. end_to_end/ tests what's in those files, a subject
// at a time.
import ./end_to_end/command { refused, run_command }
import ./end_to_end/files {
  example_history, example_lists, four_seats, island_created_twice, lists_header, opening_seats,
  rulings_header,
}

const example_files: List<(Str, [u8])> = [
  ("history", example_history.bytes),
  ("divisions", example_lists.bytes),
]

test "the command needs just its two files" {
  arguments = ["history", "divisions", "divisions"].first_items(each(0, 1, 3))
  expect run_command(arguments, example_files).is_refused(2)
}

test "the two files can't be swapped" {
  expect run_command(["divisions", "history"], example_files)
    == refused(1, "divisions: the header has no change column")
}

test "an option that's given twice is refused, in any form and anywhere on the command line" {
  first = rulings_header
    + "3,14,strike,,,Ticked in error\n"
    + "3,12,amend,Eastmoor,Cerys Vane,The sheet had the old seat\n"
  second = rulings_header + "2,7,uphold,,,Had resigned\n"
  (option, earlier, later) = each(
    ("--rulings", "first", "second"),
    ("--rulings", "first", "first"),
    ("--rulings", "missing", "second"),
    ("--name-width", "20", "24"),
    ("--name-width", "20", "20"),
    ("--name-width", "abc", "20"),
  )

  once = "{option}{each(" ", "=")}{earlier}"
  again = "{option}{each(" ", "=")}{later}"
  line = each("history divisions {once} {again}", "{once} history {again} divisions")
  run = run_command(
    line.words().list(),
    example_files + [("first", first.bytes), ("second", second.bytes)],
  )
  expect run.is_refused(2) and run.messages[0].contains(option)
}

test "a file that's missing, or isn't UTF-8, can't be read" {
  latin_1 = concat([lists_header, "1,2026-01-20,Ynys M", [0xf4], "n,Ada,aye\n"])
  name = each("missing", "latin-1")
  arguments: List<Str> = each(["history", name], [name, "divisions"])
  expect run_command(arguments, example_files + [("latin-1", latin_1)]).is_refused(2, "{name}: ")
}

test "a rulings file that's missing, or isn't UTF-8, can't be read" {
  latin_1 = concat([rulings_header, "2,7,strike,,,Ynys M", [0xf4], "n\n"])
  name = each("missing", "latin-1")
  arguments: List<Str> = ["history", "divisions", "--rulings", name]
  expect run_command(arguments, example_files + [("latin-1", latin_1)]).is_refused(2, "{name}: ")
}

test "a mistake in another file, or a later division's rejected roll, comes before the rulings" {
  (history, vote, exit_code, message) = each(
    (four_seats + "2026-01-02,fill,North,Eve,", "", 1, "history: line 6: "),
    (four_seats, "1,2026-01-06,North,Ada,aye", 1, "divisions: line 3: "),
    (island_created_twice, "2,2026-01-20,North,Ada,no", 4, "the roll for 2026-01-20 "),
  )

  rulings = each("missing", "malformed", "not-allowed")
  expect run_command(
    ["history", "divisions", "--rulings", rulings],
    [
      ("history", history.bytes),
      ("divisions", concat([lists_header, "1,2026-01-05,North,Ada,aye\n", vote])),
      ("malformed", concat([rulings_header, "1,2,strike,,,\n"])),
      ("not-allowed", concat([rulings_header, "1,2,strike,,,Why\n"])),
    ],
  ).is_refused(u8(exit_code), message)
}

test "a rejected roll's message gives both spellings, even if the rulings are missing" {
  history = opening_seats + "2026-02-01,create,Harbour\u{a0},Elin Marsh,\n"
  lists = lists_header + "1,2026-01-20,Harbour,Ben Okoro,aye\n2,2026-02-24,Northgate,Ada Quill,no\n"
  files: List<(Str, [u8])> = [("history", history.bytes), ("divisions", lists.bytes)]
  expect run_command(["history", "divisions", "--rulings", "missing"], files) == refused(
    4,
    `the roll for 2026-02-24 is rejected: it lists a seat twice, as "Harbour" and as "Harbour<U+00A0>"`,
  )
}
