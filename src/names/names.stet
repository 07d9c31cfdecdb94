// Says which names of seats, members and divisions are blank, and which look the same.
pub module

import unicode

pub type Name = Text where not looks_blank(it), "can't be blank"

// The Go module has the same rule for the history's cells.
pub fn looks_blank(text: Str) -> Bool {
  for char in text.chars {
    if not is_invisible(char) { return false }
  }

  true
}

pub fn is_invisible(char: Char) -> Bool {
  char.is_space()
    or unicode.is_default_ignorable(char)
    or unicode.category(char) is :control | :format
}

// Two names look the same if they have the same appearance.
pub fn appearance(name: Str) -> Text {
  var seen = ""
  for char in name.chars {
    if char.is_space() or not is_invisible(char) { seen.push_char(char) }
  }

  unicode.nfc(unicode.words(seen).join(" "))
}

// Returns the positions of the first two names that look the same, the earlier one first.
pub fn find_lookalikes(names: [Str]) -> (Size, Size)? {
  claim if result is some((earlier, later)) {
    earlier < later < names.size and appearance(names[earlier]) == appearance(names[later])
  } else {
    every later in 0..names.size {
      every earlier in 0..later { appearance(names[earlier]) != appearance(names[later]) }
    }
  }

  var positions = Map<Text, Size>()
  for at, name in names {
    invariant every done in 0..at { positions.get(appearance(names[done])) == done }
    invariant every seen, done in positions { done < at and appearance(names[done]) == seen }

    first = positions.get_or_insert(appearance(name), at)
    if first != at { return (first, at) }
  }

  none
}

// How a message gives two names that look the same.
pub fn both_spellings(earlier: Str, later: Str) -> Text { "as \"{earlier}\" and as \"{later}\"" }
