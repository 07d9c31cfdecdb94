// Writes text so that its exact spelling can be read from the page.
pub module

import names { is_invisible }
import unicode
import ./composing { Composer }

// Text that's been through `spell_out`. It has nothing that can't be seen, so no line break or
// direction mark, and every "<U+" in it begins a code. Only this module can make one.
pub type Spelled { pub readonly text: Text }

const plain = ascii_set_where(byte => byte is ' '..='~' and byte != '<')

// Writes each character that a reader couldn't make out as a code, such as <U+00A0>, since names
// are matched by their exact spelling. That includes one that composing (NFC) would change, such as
// an accent that's typed apart from its letter, which looks no different from the composed form.
pub fn spell_out(text: Str) -> Spelled {
  // Every cell of the report comes through here, and most have nothing to spell out.
  if text.bytes.skip(0, plain) == text.size { return Spelled { text } }

  // Someone may have typed what reads as a code, which would then be printed just as the character
  // that it stands for is. So its "<" gets a code, and every "<U+" in the result begins a real one.
  escaped = text.replace("<U+", "<U+003C>U+")

  is_composed = unicode.nfc(text) == text
  var spelled = "", composer = Composer.new()
  spelled.reserve(escaped.size)
  for char in escaped.chars {
    is_changed = not is_composed and composer.add(char)
    if char is ' '..='~'
        or (not is_changed and unicode.is_printable(char) and not is_invisible(char)) {
      spelled.push_char(char)
    } else {
      spelled += "<U+{Int(char).hex(4).upper_ascii()}>"
    }
  }

  Spelled { text: spelled }
}

// Returns the offsets, from 0 to the size, that are inside neither a code nor what a reader sees as
// one character.
internal fn Spelled.cut_points(self) -> List<Size> {
  var cuts: List<Size> = [0], at = 0, is_in_code = false
  for character in unicode.graphemes(@text) {
    for byte in character.bytes {
      if @text.bytes[at..].starts_with("<U+") { is_in_code = true }
      if byte == '>' { is_in_code = false }
      at += 1
    }

    if not is_in_code or at == @text.size { cuts.push(at) }
  }

  cuts
}

internal const ellipsis = "..."

// Puts an ellipsis in place of what's between two of the cut points.
internal fn Spelled.elide(self, from: Size, to: Size) -> Spelled {
  Spelled { text: "{@text[..from]}{ellipsis}{@text[to..]}" }
}
