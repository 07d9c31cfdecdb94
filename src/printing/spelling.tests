import names { looks_blank }
import random

// Lets a test give a later step text that spelling out would have changed.
pub fn taken_as_spelled(text: Str) -> Spelled { Spelled { text } }

fn spelling_of(name: Str) -> Text { spell_out(name).text }

test spelling_of {
  "Бюджетныи\u{306} кодекс"      => "Бюджетныи<U+0306> кодекс"
  "Vie\u{323}\u{302}t Hà"        => "Vie<U+0323><U+0302>t Hà"
  "Viê\u{323}t"                  => "Viê<U+0323>t"
  "e\u{316}\u{301}"              => "e\u{316}<U+0301>"
  "e\u{301}\u{316}\u{301}"       => "e<U+0301>\u{316}\u{301}"
  "\u{1112}\u{1161}\u{11ab}국"   => "\u{1112}<U+1161><U+11AB>국"
  "\u{995}\u{9c7}\u{9be}"        => "\u{995}\u{9c7}<U+09BE>"
  "\u{628}\u{651}\u{64e}\u{627}" => "\u{628}\u{651}<U+064E>\u{627}"
  "\u{628}\u{64e}\u{651}\u{627}" => "\u{628}\u{64e}\u{651}\u{627}"
  "\u{95b}\u{93f}\u{932}\u{93e}" => "<U+095B>\u{93f}\u{932}\u{93e}"
  "ô\u{200e}<U+\u{212b}\u{e000}" => "ô<U+200E><U+003C>U+<U+212B><U+E000>"
}

// A slow, plain version, which composes the whole name again for each character.
fn plainly_spelled(name: Str) -> Text {
  var spelled = ""
  for (at, char) in unicode.char_indices(name) {
    is_seen = char == ' ' or (unicode.is_printable(char) and not looks_blank("{char}"))
    is_left_alone = unicode.nfc("{name[..at]}{char}") == "{unicode.nfc(name[..at])}{char}"
    spelled += if is_seen and is_left_alone and not name[at..].starts_with("<U+") {
      "{char}"
    } else {
      "<U+{Int(char).hex(4).upper_ascii()}>"
    }
  }

  spelled
}

// Letters that take marks, marks of several classes, what composing rewrites, and what's invisible.
const letters = "aelouéǖệ<α\u{1100}\u{1161}\u{11a8}가\u{9c7}\u{9be}\u{9df}\u{212b}\u{fb2a}\u{a0}"
const marks = "\u{301}\u{302}\u{304}\u{305}\u{313}\u{316}\u{323}\u{31b}\u{327}\u{345}\u{5b8}"
const odd_marks = "\u{341}\u{344}\u{f73}\u{34f}\u{1611e}\u{16121}"

test "a character is a code just if it can't be seen, or composing wouldn't leave it alone" (
  seed: u64,
) {
  var rng = random.new(seed)
  for _ in 0..50 {
    // A name is drawn from just a few characters, so that they meet and repeat.
    var few = List<Char>(), name = ""
    for kind in [letters, letters, marks, marks, marks, marks, odd_marks] {
      few.push(kind.char_list()[rng.below(kind.char_count())])
    }

    for _ in 0..rng.below(20) { name.push_char(few[rng.below(few.size)]) }
    spelled = spelling_of(name)
    expect spelled == plainly_spelled(name)

    // Nothing's left that could look like another spelling.
    expect unicode.nfc(spelled) == spelled
  }
}

test "no character changes how the letters around it are printed, in any script" {
  set_time_limit(120s)
  plane = each(0, 1, 2, 3, 14)
  for code in (plane << 16)..((plane + 1) << 16) {
    char = Char.of(u32(code)) else continue
    name = "я{char}\u{323}\u{301} и\u{306}"
    expect spelling_of(name) == plainly_spelled(name)
  }
}
