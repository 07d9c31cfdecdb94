// The names of seats, members and divisions.
pub module

import unicode

pub type Name = Text where not looks_blank(it), "can't be blank"

// The Go module has the same rule for the history's cells.
pub fn looks_blank(text: Str) -> Bool {
  for char in text.chars {
    if not is_invisible(char) { return false }
  }

  true
}

fn is_invisible(char: Char) -> Bool {
  char.is_space()
    or unicode.is_default_ignorable(char)
    or unicode.category(char) is :control | :format
}
