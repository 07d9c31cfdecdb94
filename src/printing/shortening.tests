import names { first_lookalike_pair }
import ./spelling { taken_as_spelled }

fn short_form(name: Str, width: Width) -> Text { shorten(spell_out(name), width).text }

fn fitted_forms(names: [Str], width: Width) -> List<Text> {
  fit(names, width).map(name => name.text)
}

test "a name that's too wide keeps its beginning and its end, and the beginning gets an odd column" {
  expect short_form("Finance Bill: Report Stage: New Clause 12", 24) == "Finance Bil... Clause 12"
  expect short_form("Finance Bill: Report Stage: New Clause 12", 15) == "Financ...use 12"
  expect short_form("Business of the House", 20) == "Business ...he House"
  expect short_form("Business of the House", 21) == "Business of the House"
  expect short_form("a".repeat(200), 200) == "a".repeat(200)
  expect short_form("a".repeat(201), 200) == "{"a".repeat(99)}...{"a".repeat(98)}"
}

test "a code is measured as it's printed, and is kept or left out whole" {
  (name, width, short) = each(
    ("Bill\u{a0}7: Report Stage: Clause\u{a0}12", 21, "Bill...12"),
    ("Ynys Môn Harbour Bill: Clause\u{a0}3", 21, "Ynys Môn ...<U+00A0>3"),
    ("No\u{a0}1", 10, "No...1"),
    ("\u{200e}1\u{200e}", 9, "..."),
    ("Môn Bill: Sio\u{302}n's amendment", 21, "Môn Bill:...amendment"),
    ("Ynys Mo\u{302}n Harbour Bill", 17, "Ynys Mo...ur Bill"),
    ("<U+00A0> is in the title", 21, "<U+003C>U...the title"),
  )

  expect short_form(name, Width(width)) == short
}

test "a code that's never closed runs to the end of the text" {
  expect shorten(taken_as_spelled(" Stage: No 1<U+00Bill "), 9).text == " St..."
}

// What may not be split, as it's written and as it's printed.
table Piece   | written: Str         | printed: Str         | columns: Int {
  letter      | "a"                  | "a"                  | 1
  space       | " "                  | " "                  | 1
  less        | "<"                  | "<"                  | 1
  greater     | ">"                  | ">"                  | 1
  composed    | "ô"                  | "ô"                  | 1
  marked      | "q\u{323}\u{302}"    | "q\u{323}\u{302}"    | 1
  thai        | "ที่"                  | "ที่"                  | 1
  wide        | "案"                 | "案"                 | 2
  flag        | "\u{1f1ee}\u{1f1f2}" | "\u{1f1ee}\u{1f1f2}" | 2
  skin_tone   | "\u{1f44d}\u{1f3fd}" | "\u{1f44d}\u{1f3fd}" | 2
  code        | "\u{a0}"             | "<U+00A0>"           | 8
  long_code   | "\u{10ffff}"         | "<U+10FFFF>"         | 10
  marked_code | "\u{a0}\u{302}"      | "<U+00A0>\u{302}"    | 8
}

test "each end has as many whole pieces as fit in its half" (pieces: List<Piece>) {
  width = Width(each(9..=40))
  short = short_form(pieces.map(piece => piece.written).join(""), width)
  expect unicode.display_width(short) <= width

  var beginning = copy pieces, end = copy pieces
  if pieces.sum(piece => piece.columns) <= width {
    expect short == pieces.map(piece => piece.printed).join("")
    return
  }

  while 2 * beginning.sum(piece => piece.columns) > width - 2 { _ = beginning.pop() }
  while 2 * end.sum(piece => piece.columns) > width - 3 { _ = end.remove(0) }
  expect short
    == [beginning, end].map(kept => kept.map(piece => piece.printed).join("")).join("...")
}

test "whatever its characters, a shortened name fits" (name: Text) {
  width = Width(each(9, 10, 24, 200))
  expect unicode.display_width(short_form(name, width)) <= width
}

const report_stage = "Finance Bill: Report Stage: New Clause 12"

test "names stay whole if they'd look the same once shortened, and the others are shortened" {
  other = each(
    "Finance Bill: Committee: New Clause 12",
    "Finance Bil... Clause 12",
    "Finance Bil...   Clause 12",
  )

  expect fitted_forms([report_stage, "Railways Bill: Programme: Third Reading", other], 24)
    == [report_stage, "Railways Bi...rd Reading", other]
}

test "short forms look the same if they differ in spacing, but not if they differ in a code" {
  expect fitted_forms(["A  B is the first", "A B...irst"], 11)
    == ["A  B is the first", "A B...irst"]
  expect fitted_forms(["A  B C is the first", "A B  C was first"], 15)
    == ["A  B C is the first", "A B  C was first"]
  expect fitted_forms(["Finance Bill: Report\u{a0}1", "Finance Bill: Committee\u{2009}1"], 21)
    == ["Finance B...<U+00A0>1", "Finance B...<U+2009>1"]
}

test "a name that has to stay whole can keep another whole, but one that's shortened can't" {
  spaced = "A     B...end"
  expect fitted_forms([spaced, "A B and the end"], 9) == ["A  ...end", "A B...end"]
  expect fitted_forms([spaced, "A B and the end", "A ...end"], 9)
    == [spaced, "A B and the end", "A ...end"]
}

table Word | text: Str {
  letter   | "a"
  other    | "bbb"
  space    | " "
  spaces   | "    "
  dots     | "..."
}

test "names that looked different still do, and only stay too wide if they must" (
  drawn: List<[Word; 5]>,
) {
  var whole = drawn.map(words => "a{words.map(word => word.text).join("")}a")
  whole.sort_by(name => appearance(name))
  whole.dedup_by(name => appearance(name))

  width = Width(each(9..=12))
  fitted = fitted_forms(whole.map(name => name[..]), width)
  expect first_lookalike_pair(fitted.map(name => name[..])) is none
  for at, name in whole {
    short = short_form(name, width)
    is_taken = whole.count(other => appearance(short_form(other, width)) == appearance(short)) > 1
      or fitted.any(other => other != fitted[at] and appearance(other) == appearance(short))
    expect fitted[at] == if is_taken { name } else { short }
  }
}
