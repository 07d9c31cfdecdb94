const header = "division,line,ruling,seat,member,reason\n"

// Line 4 is empty.
const lists = """
  division,date,seat,member,vote
  B,2026-01-05,North,Ada,aye
  A,2026-01-05,North,Ada,no

  B,2026-01-05,South,Ben,no
  B,2026-01-05,East,Cy,no
  """

// Returns each division's rulings, with the line of the vote that each is on.
fn read_rulings(text: Str) -> List<List<(Size, Ruling)>> {
  session = divisions.parse(lists) catch _ { panic("the lists are good") }
  parse(text, session).map(rulings => rulings.map((vote, ruling) => (vote.line, ruling)))
}

fn refusal(text: Str) -> Text {
  _ = read_rulings(text) catch e { return e.message }
  "accepted"
}

test "each ruling goes to its vote's division, in the order of the file" {
  rows = "B,6,strike,,,Why\nA,3,uphold,,,\"Well, why\"\n\nB,2,amend,West,Di,Why not\n"
  expect read_rulings(header + rows) == [
    [
      (6, Ruling { line: 2, decision: :strike, reason: "Why" }),
      (2, Ruling { line: 5, decision: :amend("West", "Di"), reason: "Why not" }),
    ],
    [(3, Ruling { line: 3, decision: :uphold, reason: "Well, why" })],
  ]
}

expect read_rulings(header) == [[], []]

test "a blank in an amendment keeps what the tellers wrote" {
  blank = each("", " ", "\u{a0}\u{200e}")
  rows = "B,2,amend,{blank},Di,Why\nB,5,amend,West,{blank},Why\nB,6,strike,{blank},{blank},Why\n"
  expect read_rulings(header + rows)[0].map(((_, ruling)) => ruling.decision)
    == [:amend("North", "Di"), :amend("West", "Ben"), :strike]
}

test "a spreadsheet's export is read, with its columns in any order" {
  text = "\u{feff}reason, member,clerk,seat,ruling,line,division\r\n\r\n"
    + " Why\t,\"Quill, Ada\",Cy, Ynys Môn,amend , 3 ,A \r\n"
  expect read_rulings(text)[1]
    == [(3, Ruling { line: 3, decision: :amend("Ynys Môn", "Quill, Ada"), reason: "Why" })]
}

test "a line may be written as a spreadsheet might write it" {
  expect read_rulings(header + "B,{each("05", "+5", "5.0")},strike,,,Why")[0][0].0 == 5
}

test "the header needs each column just once" {
  expect refusal("") == "the header has no division column"
  expect refusal("division,line,ruling,reason\n") == "the header has no seat column"
  expect refusal("reason,{header}") == "the header has more than one reason column"
}

test "a ditto mark refuses the file" {
  expect refusal(header + "B,2,strike,,,Why\nB,5,strike,,,\"\nB,6,strike,,,\"\n")
    == "line 3: {csv_file.runs_over}"
}

test "a malformed row is refused, with its line" {
  row = each(
    "B,5,strike,,,",
    "B,5,strike,,,\u{a0}",
    "B,5,Strike,,,Why",
    "B,5,,,,Why",
    "B,,strike,,,Why",
    "B,five,strike,,,Why",
    "B,5.5,strike,,,Why",
    "B,99999999999999999999,strike,,,Why",
    ",5,strike,,,Why",
    "B,5,strike,,Why",
    "B,5,strike,,,Well, why",
  )

  expect refusal(header + row).contains("on line 2")
}

test "only an amendment may give a seat or a member, even the ones that were written" {
  expect refusal(header + "B,2,{each("strike", "uphold")},{each("North,", ",Ada", "West,Di")},Why")
    == "line 2: only amend may fill in the seat or the member"
}

test "the line has to be a vote of that division" {
  line = each(-2, 0, 1, 3, 4, 7, Int.max_value())
  expect refusal(header + "B,{line},strike,,,Why")
    == "line 2: line {line} of the lists isn't a vote in division B"
}

test "the division is matched by its exact spelling" {
  name = each("C", "b", "B\u{200e}")
  expect refusal(header + "{name},2,strike,,,Why") == "line 2: the lists have no division {name}"
}

test "a second ruling on one line is refused, even if it's the same" {
  second = each("B,5,strike,,,Why", "B,05,uphold,,,Why", "B,5,amend,West,,Why")
  expect refusal(header + "B,5,strike,,,Why\nB,2,strike,,,Why\n{second}")
    == "line 4: this vote already has a ruling, on line 2"
}
