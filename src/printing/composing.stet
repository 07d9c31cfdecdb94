// Finds which of a text's characters composing (NFC) would change, one at a time.
import unicode

// `letter` has the text's last base character and its marks, composed. Nothing before that can be
// affected by what follows.
pub type Composer { letter: Text }

pub fn Composer.new() -> Composer { Composer { letter: "" } }

// Takes the text's next character, and returns whether composing would rewrite it, move it in front
// of an earlier one or join it to one.
pub fn Composer.add(edit self, next: Char) -> Bool {
  if Int(next) < 0x80 {
    @letter.clear()
    @letter.push_char(next)
    return false
  }

  @letter.push_char(next)
  composed = unicode.nfc(@letter)
  is_changed = composed != @letter
  keep_last_letter(edit @letter, composed)
  is_changed
}

// Of the marks that composing has left apart from their letter, only the first of each combining
// class can still join it. A second stands for all the rest, since keeping them would take
// quadratic time.
const marks_kept_per_class = 2

// Sets `letter` to the last base character of `composed`, and the first marks of each class after
// it. Composing has sorted the marks, so those of one class are together.
fn keep_last_letter(edit letter: Text, composed: Str) {
  letter.clear()
  var previous_class: Int? = none, place_in_class = 0
  for char in composed.chars {
    class = mark_classes.get(char)
    if class is none {
      // A base character begins a new letter.
      letter.clear()
      letter.push_char(char)
    } else {
      place_in_class = if class == previous_class { place_in_class + 1 } else { 1 }
      if place_in_class <= marks_kept_per_class { letter.push_char(char) }
    }

    previous_class = class
  }
}

// A number for the combining class of each mark that composing may move or join. Base characters
// have none.
const mark_classes: Map<Char, Int> = number_classes()

// The library doesn't give the classes, but it sorts marks by them.
fn number_classes() -> Map<Char, Int> {
  var marks = ""
  for range in (unicode.category_ranges("M") else panic("that's a category")).chunks(2) {
    for code in range[0]..=range[1] {
      mark = Char.of(u32(code)) else panic("a mark is a character")

      // U+0345 has the highest class and U+0334 the lowest, so only a base keeps them in this
      // order.
      if not unicode.nfd("\u{345}{mark}\u{334}").starts_with("\u{345}") { marks.push_char(mark) }
    }
  }

  var classes = Map<Char, Int>(), class = 0, previous = ""
  for mark in unicode.nfd(marks).chars {
    if unicode.nfd("{mark}{previous}") != "{mark}{previous}" { class += 1 }
    classes[mark] = class
    previous = "{mark}"
  }

  classes
}
