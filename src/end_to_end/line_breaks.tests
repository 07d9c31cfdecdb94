// A row is one line, so a cell that runs over a line refuses its file.
import sim
import ./command { printed, refused, tally }
import ./files {
  example_history, example_lists, four_seats, lists_header, runs_over, tied_tally, tied_votes,
}
import ./sheets { Layout }

test "ditto marks refuse the division lists" {
  lists = """
    division,date,seat,member,vote,teller
    1,2026-01-20,North,Ada,aye,Marsh
    1,2026-01-20,South,Ben,aye,"
    1,2026-01-20,East,Cy,no,"
    1,2026-01-20,West,Dev,no,Rao

    """

  expect tally(four_seats, lists) == refused(1, "divisions: line 3: {runs_over}")
}

test "ditto marks refuse the history" {
  history = "date,change,seat,holder,into,source\r\n"
    + "2026-01-01,create,North,Ada,,Writ\r\n"
    + "2026-01-01,create,South,Ben,,\"\r\n"
    + "2026-01-01,create,East,Cy,,\"\r\n"
    + "2026-01-01,create,West,Dev,,Gazette\r\n"
  expect tally(history, lists_header + "1,2026-01-20,North,Ada,aye\n")
    == refused(1, "history: line 3: {runs_over}")
}

test "quoted cells within one line are read, even if they hold a ditto mark" {
  lists = "division,date,seat,member,vote,teller\n"
    + "1,2026-01-20,North,Ada,aye,\"Marsh, Elin\"\n"
    + "1,2026-01-20,South,Ben,aye,\"\"\"\"\n"
    + "1,2026-01-20,East,Cy,no,\"\"\"\"\n"
    + "1,2026-01-20,\"West\",Dev,no,Rao\n"
  expect tally(four_seats, lists) == printed(tied_tally)
}

// What a clerk might type in a column that's ignored, and whether it's a CSV cell of one line.
table Note     | text: Str         | is_whole: Bool {
  blank        | ""                | true
  quoted       | "\"Marsh, Elin\"" | true
  quoted_ditto | "\"\"\"\""        | true
  ditto        | "\""              | false
  padded_ditto | " \""             | false
  opening      | "\"Marsh,\"\""    | false
  closing      | "Marsh\""         | false
}

test "whatever is noted beside the rows, a tally is only printed if every line counts" (
  notes: [Note; 5],
) {
  var texts: List<Text> = [four_seats, tied_votes], noted = ""
  which = each(0, 1)
  for at, line in texts[which].lines() { noted += "{line},{notes[at].text}\n" }
  texts[which] = noted

  run = tally(texts[0], texts[1])
  if notes.all(note => note.is_whole) {
    expect run == printed(tied_tally)
  } else {
    expect run.is_refused(1)
  }
}

test "a line break in any cell refuses its file, at the line where the cell begins" (
  layout: Layout,
) {
  var texts: List<Text> = [example_history, example_lists]
  (which, name) = each((0, "history"), (1, "divisions"))
  var rows = texts[which].lines().map(line => "{line},note".split(',').map(cell => "{cell}"))
  row = Sim.below(rows.size)
  edit cell = rows[row][Sim.below(6)]
  cell.insert(Sim.below(cell.size + 1), each("\n", "\r\n", "\r"))

  sheet = layout.write(rows[0], rows[1..])
  line = if row == 0 { 1 } else { sheet.lines[row - 1] }
  texts[which] = sheet.text
  expect tally(texts[0], texts[1]) == refused(1, "{name}: line {line}: {runs_over}")
}
