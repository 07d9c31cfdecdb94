const header = "division,date,seat,member,vote\n"

fn day(text: Str) -> time.Date { time.Date.parse(text) else panic("that's a date") }

fn refusal(text: Str) -> Text {
  _ = parse(text) catch e { return e.message }
  "accepted"
}

test "rows are grouped by division, in the order of each one's first row" {
  rows = """
    9,2026-03-02,Northgate,Ada,aye
    2,2026-01-05,Northgate,Ada,abstain
    9,2026-03-02,Harbour,Ben,no
    """

  expect parse(header + rows) == [
    Division {
      name: "9",
      date: day("2026-03-02"),
      votes: [
        Vote { line: 2, seat: "Northgate", member: "Ada", choice: :aye },
        Vote { line: 4, seat: "Harbour", member: "Ben", choice: :no },
      ],
    },
    Division {
      name: "2",
      date: day("2026-01-05"),
      votes: [Vote { line: 3, seat: "Northgate", member: "Ada", choice: :abstain }],
    },
  ]
}

test "a spreadsheet's export is read, with its columns in any order" {
  text = "\u{feff}vote, member,teller,seat,date,division\r\n\r\n"
    + "no,\"Quill, Ada\",Cy, Ynys Môn\t,2026-01-05,1\r\n"
  expect parse(text)[0].votes
    == [Vote { line: 3, seat: "Ynys Môn", member: "Quill, Ada", choice: :no }]
}

expect parse(header).is_empty()

test "a line break inside a name is refused, as it is in the history" {
  rows = "1,2026-01-05,\"A{each("\n", "\r\n")}\r\nB\",Ada,aye\r\n1,2026-01-05,C,Cy,no"
  expect refusal(header + rows) == "line 2: {csv_file.runs_over}"
}

test "a quote that opens no cell isn't taken for a line break" {
  (cell, reason) = each(
    ("O\"Neil", "an unquoted cell contains a quote, on line 2"),
    ("\"O\"Neil\"", "there's text after a cell's closing quote, on line 2"),
  )

  expect refusal(header + "1,2026-01-05,A,{cell},aye\n1,2026-01-05,C,Cy,no\n").starts_with(reason)
}

test "other columns are ignored, even if they share a name or are very long" {
  text =
    "note,division,date,seat,member,vote,note\nx,1,2026-01-05,A,Ada,aye,{"y".repeat(2_000_000)}"
  expect parse(text)[0].votes == [Vote { line: 2, seat: "A", member: "Ada", choice: :aye }]
}

test "one of the five columns can't be there twice" {
  expect refusal("division,date,seat,member,vote,{each("vote", " vote\t")}\n")
    == "the header has more than one vote column"
}

test "a file without the columns is refused, even if it has no rows" {
  expect refusal("") == "the header has no division column"
  expect refusal("division,date,seat,vote\n") == "the header has no member column"
}

test "a date may have midnight after it, but no other time or zone that could move its day" {
  expect parse(header + "1,2026-01-05 00:00:00,A,Ada,aye")[0].date == day("2026-01-05")
  moment = each("2026-01-05 23:00:00", "2026-01-05T23:00:00-05:00", "2026-01-05T00:00:00+05:00")
  expect refusal(header + "1,{moment},A,Ada,aye")
    == "date: must be a date, such as 2026-01-02, on line 2"
}

test "a division with two dates is refused" {
  expect refusal(header + "1,2026-01-05,A,Ada,aye\n1,2026-01-06,B,Ben,no\n")
    == "line 3: division 1 is dated both 2026-01-05 and 2026-01-06"
}

test "a second date is refused, whether it's earlier or later, and wherever its row is" {
  other = each("2026-06-14", "2026-06-16", "2026-05-15", "2026-07-15", "2025-06-15", "9999-06-15")
  between = each("1,2026-06-15,B,Ben,no\n", "2,{other},B,Ben,no\n")
  expect refusal(header + "1,2026-06-15,A,Ada,aye\n{between} 1 ,{other},C,Cy,no\n")
    == "line 4: division 1 is dated both 2026-06-15 and {other}"
}

test "names that look the same are refused at the later one's first line, whatever their dates" {
  date = each("2026-01-05", "2025-01-05")
  rows = """
    A  B,2026-01-05,A,Ada,aye
    C,2026-01-05,A,Ada,aye
    A B,{date},A,Ada,aye
    A  B,2026-01-05,B,Ben,no
    A B,{date},B,Ben,no
    """

  expect refusal(header + rows)
    == `line 4: a division is spelled in two ways, as "A  B" and as "A B"`
}

test "a row that can't be read is refused, with its line" {
  row = each(
    "1,2026-02-30,A,Ada,aye",
    "1,2026-01-05,A,Ada,maybe",
    "1,2026-01-05,A,Ada,",
    "1,2026-01-05,A, ,aye",
    "1,2026-01-05,,Ada,aye",
    ",2026-01-05,A,Ada,aye",
    "1,2026-01-05,A,\u{a0} \u{200e},aye",
    "1,2026-01-05,\"\n\",Ada,aye",
    "1,2026-01-05,A,Ada",
    "1,2026-01-05,A,Quill, Ada,aye",
    "1,2026-01-05,A,\"Ada,aye",
    "1,2026-01-05,A,Ada\r,aye",
    "1,2026-01-05,A,Ada,aye\r\r\n",
    ",,,,",
  )

  expect refusal(header + row).contains("line 2")
}

test "a second byte-order mark doesn't hide a column that's there twice" {
  text = "\u{feff}\u{feff}vote,division,date,seat,member,vote\nno,1,2026-01-05,A,Ada,aye\n"
  expect refusal(text) == "the header has more than one vote column"
}

table Noise       | text: Str {
  byte_order_mark | "\u{feff}"
  space           | " "
  tab             | "\t"
  no_break_space  | "\u{a0}"
  line_break      | "\r\n"
  quote           | "\""
}

fn choice_under(first: Str, last: Str) -> Choice? {
  text = "{first},division,date,seat,member,{last}\nno,1,2026-01-05,A,Ada,aye\n"
  found = parse(text) catch _ { return none }
  found[0].votes[0].choice
}

test "however a heading is written, a file isn't read if there's a choice of columns" {
  noises = Noise.all.map(noise => "{noise.text}") + [""]
  heading = "{each(noises)}{each(noises)}{each(noises)}vote{each("", " ", "\"")}"

  // Either the heading names the vote column, which is then there twice, or its column is ignored.
  match choice_under(heading, "note") {
    some(choice) => expect choice == :no and choice_under(heading, "vote") is none
    none => expect choice_under(heading, "vote") is none | some(:aye)
  }
}
