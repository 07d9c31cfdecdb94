// Says which names of seats, members and divisions are blank, and which look the same.
pub module

import unicode

pub type Name = Text where not looks_blank(it), "can't be blank"

// The Go module has the same rule for the history's cells.
pub fn looks_blank(text: Str) -> Bool {
  for char in text.chars {
    if not is_invisible(char) { return false }
  }

  true
}

pub fn is_invisible(char: Char) -> Bool {
  char.is_space()
    or unicode.is_default_ignorable(char)
    or unicode.category(char) is :control | :format
}

// Two names look the same if they have the same appearance.
pub fn appearance(name: Str) -> Text {
  var seen = ""
  for char in name.chars {
    if char.is_space() or not is_invisible(char) { seen.push_char(char) }
  }

  unicode.nfc(unicode.words(seen).join(" "))
}

// For each name, returns the position of the earliest one that looks the same, which may be itself.
pub fn earliest_alike(names: [Str]) -> List<Size> {
  claim result.size == names.size
  claim every at, first in result {
    first <= at and appearance(names[first]) == appearance(names[at])
  }

  claim every later in 0..names.size {
    every earlier in 0..later {
      if appearance(names[earlier]) == appearance(names[later]) { result[earlier] == result[later] }
    }
  }

  var earliest = List<Size>(), positions = Map<Text, Size>()
  for at, name in names {
    invariant earliest.size == at
    invariant every done, first in earliest {
      first <= done and positions.get(appearance(names[done])) == first
    }

    invariant every seen, done in positions { done < at and appearance(names[done]) == seen }

    earliest.push(positions.get_or_insert(appearance(name), at))
  }

  earliest
}

// Returns the positions of the first two names that look the same, the earlier one first.
pub fn first_lookalike_pair(names: [Str]) -> (Size, Size)? {
  claim if result is some((earlier, later)) {
    earlier < later < names.size and appearance(names[earlier]) == appearance(names[later])
  } else {
    every later in 0..names.size {
      every earlier in 0..later { appearance(names[earlier]) != appearance(names[later]) }
    }
  }

  earliest = earliest_alike(names)
  for at, first in earliest {
    invariant every done in 0..at { earliest[done] == done }

    if first != at { return (first, at) }
  }

  none
}

// How a message gives two names that look the same.
pub fn both_spellings(earlier: Str, later: Str) -> Text { "as \"{earlier}\" and as \"{later}\"" }
