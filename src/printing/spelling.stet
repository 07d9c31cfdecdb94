// Writes text so that its exact spelling can be read from the page.
pub module

import names { is_invisible }
import unicode
import ./composing { Composer }

// Writes each character that a reader couldn't make out as a code, such as <U+00A0>, since names
// are matched by their exact spelling. That includes one that composing (NFC) would change, such as
// an accent that's typed apart from its letter, which looks no different from the composed form.
pub fn spell_out(text: Str) -> Text {
  is_composed = unicode.nfc(text) == text

  // Someone may have typed what reads as a code, which would then be printed just as the character
  // that it stands for is. So its "<" gets a code, and every "<U+" in the result begins a real one.
  escaped = text.replace("<U+", "<U+003C>U+")

  var spelled = "", composer = Composer.new()
  for char in escaped.chars {
    is_changed = not is_composed and composer.add(char)
    if char is ' '..='~'
        or (not is_changed and unicode.is_printable(char) and not is_invisible(char)) {
      spelled.push_char(char)
    } else {
      spelled += "<U+{Int(char).hex(4).upper_ascii()}>"
    }
  }

  spelled
}
