// Finds which of a text's characters composing (NFC) would change, one at a time.
import unicode

// `letter` has the text's last base character and its marks, composed. Nothing before that can be
// affected by what follows.
pub type Composer { letter: Text }

pub fn Composer.new() -> Composer { Composer { letter: "" } }

// Takes the text's next character, and returns whether composing would rewrite it, move it in front
// of an earlier one or join it to one.
pub fn Composer.add(edit self, next: Char) -> Bool {
  if Int(next) < 0x80 {
    @letter.clear()
    @letter.push_char(next)
    return false
  }

  @letter.push_char(next)
  composed = unicode.nfc(@letter)
  is_changed = composed != @letter

  // No more than the first of a class's loose marks can still join the letter, so a third makes no
  // difference. Keeping them all would take quadratic time.
  var class: Int? = none, run = 0
  for char in composed.chars {
    own_class = mark_classes.get(char)
    if run == 0 or own_class is none { @letter.clear() }
    run = if own_class is not none and own_class == class { run + 1 } else { 1 }
    class = own_class
    if run <= 2 { @letter.push_char(char) }
  }

  is_changed
}

// A number for the combining class of each mark that composing may move or join. Base characters
// have none.
const mark_classes: Map<Char, Int> = number_classes()

// The library doesn't give the classes, but it sorts marks by them.
fn number_classes() -> Map<Char, Int> {
  var marks = ""
  for range in (unicode.category_ranges("M") else panic("that's a category")).chunks(2) {
    for code in range[0]..=range[1] {
      mark = Char.of(u32(code)) else panic("a mark is a character")

      // U+0345 has the highest class and U+0334 the lowest, so only a base keeps them in this
      // order.
      if not unicode.nfd("\u{345}{mark}\u{334}").starts_with("\u{345}") { marks.push_char(mark) }
    }
  }

  var classes = Map<Char, Int>(), class = 0, previous = ""
  for mark in unicode.nfd(marks).chars {
    if unicode.nfd("{mark}{previous}") != "{mark}{previous}" { class += 1 }
    classes[mark] = class
    previous = "{mark}"
  }

  classes
}
