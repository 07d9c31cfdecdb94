import random

test "names look the same if they differ in invisible characters, spacing or how accents are typed" {
  name = each(
    "Ynys Môn",
    "Ynys  Môn",
    " Ynys Môn",
    "Ynys Môn\u{3000}",
    "Ynys\u{a0}\t\u{2028}Môn",
    "Ynys Mo\u{302}n",
    "Yn\u{ad}ys Môn\u{1f}",
    // What's invisible goes first, so it can't break up a run, shield an end or hold off an accent.
    "Ynys \u{200b} Môn",
    "\u{feff} Ynys Môn \u{200e}",
    "Ynys Mo\u{34f}\u{302}n",
  )

  expect appearance(name) == "Ynys Môn"
}

test "capitals, accents, a missing space and letters that only resemble others make another name" {
  name =
    each("ynys Môn", "Ynys Mon", "YnysMôn", "Ynys\u{200b}Môn", "Ynys \u{41c}ôn", "Ynys \u{ff2d}ôn")
  expect appearance(name) != "Ynys Môn"
}

test "every character is a space, is dropped or is kept" {
  set_time_limit(120s)
  plane = each(0..=16)
  for code in (plane << 16)..((plane + 1) << 16) {
    char = Char.of(u32(code)) else continue
    expect appearance("{char}a{char}{char}b{char}")
      == if char.is_space() {
        "a b"
      } else if looks_blank("{char}") {
        "ab"
      } else {
        unicode.nfc("{char}a{char}{char}b{char}")
      }
  }
}

test spell_out {
  "Бюджетныи\u{306} кодекс"      => "Бюджетныи<U+0306> кодекс"
  "Vie\u{323}\u{302}t Hà"        => "Vie<U+0323><U+0302>t Hà"
  "Viê\u{323}t"                  => "Viê<U+0323>t"
  "e\u{316}\u{301}"              => "e\u{316}<U+0301>"
  "e\u{301}\u{316}\u{301}"       => "e<U+0301>\u{316}\u{301}"
  "\u{1112}\u{1161}\u{11ab}국"   => "\u{1112}<U+1161><U+11AB>국"
  "\u{995}\u{9c7}\u{9be}"        => "\u{995}\u{9c7}<U+09BE>"
  "\u{628}\u{651}\u{64e}\u{627}" => "\u{628}\u{651}<U+064E>\u{627}"
  "\u{628}\u{64e}\u{651}\u{627}" => "\u{628}\u{64e}\u{651}\u{627}"
  "\u{95b}\u{93f}\u{932}\u{93e}" => "<U+095B>\u{93f}\u{932}\u{93e}"
  "ô\u{200e}<U+\u{212b}\u{e000}" => "ô<U+200E><U+003C>U+<U+212B><U+E000>"
}

// A slow, plain version, which composes the whole name again for each character.
fn plainly_spelled(name: Str) -> Text {
  var spelled = ""
  for (at, char) in unicode.char_indices(name) {
    is_seen = char == ' ' or (unicode.is_printable(char) and not looks_blank("{char}"))
    is_left_alone = unicode.nfc("{name[..at]}{char}") == "{unicode.nfc(name[..at])}{char}"
    spelled += if is_seen and is_left_alone and not name[at..].starts_with("<U+") {
      "{char}"
    } else {
      "<U+{Int(char).hex(4).upper_ascii()}>"
    }
  }

  spelled
}

// Letters that take marks, marks of several classes, what composing rewrites, and what's invisible.
const letters = "aelouéǖệ<α\u{1100}\u{1161}\u{11a8}가\u{9c7}\u{9be}\u{9df}\u{212b}\u{fb2a}\u{a0}"
const marks = "\u{301}\u{302}\u{304}\u{305}\u{313}\u{316}\u{323}\u{31b}\u{327}\u{345}\u{5b8}"
const odd_marks = "\u{341}\u{344}\u{f73}\u{34f}\u{1611e}\u{16121}"

test "a character is a code just if it can't be seen, or composing wouldn't leave it alone" (
  seed: u64,
) {
  var rng = random.new(seed)
  for _ in 0..50 {
    // A name is drawn from just a few characters, so that they meet and repeat.
    var few = List<Char>(), name = ""
    for kind in [letters, letters, marks, marks, marks, marks, odd_marks] {
      few.push(kind.char_list()[rng.below(kind.char_count())])
    }

    for _ in 0..rng.below(20) { name.push_char(few[rng.below(few.size)]) }
    spelled = spell_out(name)
    expect spelled == plainly_spelled(name)

    // Nothing's left that could look like another spelling.
    expect unicode.nfc(spelled) == spelled
  }
}

test "no character changes how the letters around it are printed, in any script" {
  set_time_limit(120s)
  plane = each(0, 1, 2, 3, 14)
  for code in (plane << 16)..((plane + 1) << 16) {
    char = Char.of(u32(code)) else continue
    name = "я{char}\u{323}\u{301} и\u{306}"
    expect spell_out(name) == plainly_spelled(name)
  }
}

test "a name that's too wide keeps its beginning and its end, and the beginning gets an odd column" {
  expect shorten("Finance Bill: Report Stage: New Clause 12", 24) == "Finance Bil... Clause 12"
  expect shorten("Finance Bill: Report Stage: New Clause 12", 15) == "Financ...use 12"
  expect shorten("Business of the House", 20) == "Business ...he House"
  expect shorten("Business of the House", 21) == "Business of the House"
  expect shorten("a".repeat(200), 200) == "a".repeat(200)
  expect shorten("a".repeat(201), 200) == "{"a".repeat(99)}...{"a".repeat(98)}"
}

test "a code is measured as it's printed, and is kept or left out whole" {
  (name, width, short) = each(
    ("Bill\u{a0}7: Report Stage: Clause\u{a0}12", 21, "Bill...12"),
    ("Ynys Môn Harbour Bill: Clause\u{a0}3", 21, "Ynys Môn ...<U+00A0>3"),
    ("No\u{a0}1", 10, "No...1"),
    ("\u{200e}1\u{200e}", 9, "..."),
    ("Môn Bill: Sio\u{302}n's amendment", 21, "Môn Bill:...amendment"),
    ("Ynys Mo\u{302}n Harbour Bill", 17, "Ynys Mo...ur Bill"),
    ("<U+00A0> is in the title", 21, "<U+003C>U...the title"),
  )

  expect shorten(spell_out(name), Width(width)) == short
}

test "a code that's never closed runs to the end of the text" {
  expect shorten(" Stage: No 1<U+00Bill ", 9) == " St..."
}

// What may not be split, as it's written and as it's printed.
table Piece   | written: Str         | printed: Str         | columns: Int {
  letter      | "a"                  | "a"                  | 1
  space       | " "                  | " "                  | 1
  less        | "<"                  | "<"                  | 1
  greater     | ">"                  | ">"                  | 1
  composed    | "ô"                  | "ô"                  | 1
  marked      | "q\u{323}\u{302}"    | "q\u{323}\u{302}"    | 1
  thai        | "ที่"                  | "ที่"                  | 1
  wide        | "案"                 | "案"                 | 2
  flag        | "\u{1f1ee}\u{1f1f2}" | "\u{1f1ee}\u{1f1f2}" | 2
  skin_tone   | "\u{1f44d}\u{1f3fd}" | "\u{1f44d}\u{1f3fd}" | 2
  code        | "\u{a0}"             | "<U+00A0>"           | 8
  long_code   | "\u{10ffff}"         | "<U+10FFFF>"         | 10
  marked_code | "\u{a0}\u{302}"      | "<U+00A0>\u{302}"    | 8
}

test "each end has as many whole pieces as fit in its half" (pieces: List<Piece>) {
  width = Width(each(9..=40))
  short = shorten(spell_out(pieces.map(piece => piece.written).join("")), width)
  expect unicode.display_width(short) <= width

  var beginning = copy pieces, end = copy pieces
  if pieces.sum(piece => piece.columns) <= width {
    expect short == pieces.map(piece => piece.printed).join("")
    return
  }

  while 2 * beginning.sum(piece => piece.columns) > width - 2 { _ = beginning.pop() }
  while 2 * end.sum(piece => piece.columns) > width - 3 { _ = end.remove(0) }
  expect short
    == [beginning, end].map(kept => kept.map(piece => piece.printed).join("")).join("...")
}

test "whatever its characters, a shortened name fits" (name: Text) {
  width = Width(each(9, 10, 24, 200))
  expect unicode.display_width(shorten(spell_out(name), width)) <= width
}

const report_stage = "Finance Bill: Report Stage: New Clause 12"

test "names stay whole if they'd look the same once shortened, and the others are shortened" {
  other = each(
    "Finance Bill: Committee: New Clause 12",
    "Finance Bil... Clause 12",
    "Finance Bil...   Clause 12",
  )

  expect fit([report_stage, "Railways Bill: Programme: Third Reading", other], 24)
    == [report_stage, "Railways Bi...rd Reading", other]
}

test "short forms look the same if they differ in spacing, but not if they differ in a code" {
  expect fit(["A  B is the first", "A B...irst"], 11) == ["A  B is the first", "A B...irst"]
  expect fit(["A  B C is the first", "A B  C was first"], 15)
    == ["A  B C is the first", "A B  C was first"]
  expect fit(["Finance Bill: Report\u{a0}1", "Finance Bill: Committee\u{2009}1"], 21)
    == ["Finance B...<U+00A0>1", "Finance B...<U+2009>1"]
}

test "a name that has to stay whole can keep another whole, but one that's shortened can't" {
  spaced = "A     B...end"
  expect fit([spaced, "A B and the end"], 9) == ["A  ...end", "A B...end"]
  expect fit([spaced, "A B and the end", "A ...end"], 9) == [spaced, "A B and the end", "A ...end"]
}

table Word | text: Str {
  letter   | "a"
  other    | "bbb"
  space    | " "
  spaces   | "    "
  dots     | "..."
}

test "names that looked different still do, and only stay too wide if they must" (
  drawn: List<[Word; 5]>,
) {
  var whole = drawn.map(words => "a{words.map(word => word.text).join("")}a")
  whole.sort_by(name => appearance(name))
  whole.dedup_by(name => appearance(name))

  width = Width(each(9..=12))
  fitted = fit(whole.map(name => name[..]), width)
  expect find_lookalikes(fitted.map(name => name[..])) is none
  for at, name in whole {
    short = shorten(name, width)
    is_taken = whole.count(other => appearance(shorten(other, width)) == appearance(short)) > 1
      or fitted.any(other => other != fitted[at] and appearance(other) == appearance(short))
    expect fitted[at] == if is_taken { name } else { short }
  }
}
