// Keeps a table's cells in order in a viewer that handles right-to-left text.
import unicode

const left_to_right_mark = "\u{200e}"

// Without the marks, the numbers and the right-to-left cells that follow this one would be mirrored
// along with it. The cell has to be spelled out already, so that it has no direction marks of its
// own.
pub fn hold_in_place(cell: Str) -> Text {
  if cell.is_ascii() or not cell.chars.any(can_reorder) { return cell }
  "{left_to_right_mark}{cell}{left_to_right_mark}"
}

// Whether a character that can be seen is right-to-left or an Arabic number: Unicode's
// bidirectional classes R, AL and AN, which the library doesn't give.
fn can_reorder(char: Char) -> Bool {
  match Int(char) {
    // These signs, and the Persian digits, take their direction from the text around them.
    0x606..=0x607 | 0x609..=0x60a | 0x60c | 0x60e..=0x60f | 0x66a | 0x6de | 0x6e9 => false
    0x6f0..=0x6f9 | 0x7f6..=0x7f9 | 0xfb29 | 0xfd3e..=0xfd4f | 0xfdcf | 0xfdfd..=0xfdff => false
    0x1091f | 0x10b39..=0x10b3f | 0x1eef0..=0x1eef1 => false

    // Unicode sets these blocks aside for right-to-left scripts.
    0x590..=0x8ff | 0xfb1d..=0xfdff | 0xfe70..=0xfeff | 0x10800..=0x10fff | 0x1e800..=0x1efff =>
      unicode.category(char) != :nonspacing_mark
    else => false
  }
}
