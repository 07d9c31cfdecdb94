// Keeps a table's cells in order in a viewer that handles right-to-left text.
import unicode
import ./spelling { Spelled }

const left_to_right_mark = "\u{200e}"

// Adds a cell to a row's line, between marks if it needs them. Without those, the numbers and the
// right-to-left cells that follow it would be mirrored along with it.
pub fn hold_in_place(edit line: Text, cell: Spelled) {
  needs_marks = not cell.text.is_ascii() and cell.text.chars.any(can_reorder)
  if needs_marks { line += left_to_right_mark }
  line += cell.text
  if needs_marks { line += left_to_right_mark }
}

// Whether a character that can be seen is right-to-left or an Arabic number: Unicode's
// bidirectional classes R, AL and AN, which the library doesn't give.
fn can_reorder(char: Char) -> Bool {
  match Int(char) {
    // These signs, and the Persian digits, take their direction from the text around them.
    0x606..=0x607 | 0x609..=0x60a | 0x60c | 0x60e..=0x60f | 0x66a | 0x6de | 0x6e9 => false
    0x6f0..=0x6f9 | 0x7f6..=0x7f9 | 0xfb29 | 0xfd3e..=0xfd4f | 0xfdcf | 0xfdfd..=0xfdff => false
    0x1091f | 0x10b39..=0x10b3f | 0x1eef0..=0x1eef1 => false

    // Unicode sets these blocks aside for right-to-left scripts.
    0x590..=0x8ff | 0xfb1d..=0xfdff | 0xfe70..=0xfeff | 0x10800..=0x10fff | 0x1e800..=0x1efff =>
      unicode.category(char) != :nonspacing_mark
    else => false
  }
}
