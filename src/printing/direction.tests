import names
import ./layout { lay_out }
import ./spelling { spell_out, taken_as_spelled }

// The first and last of each run of bidirectional class R, AL or AN, as ICU gives them for Unicode
// 15. Only those classes can take the cells beside them out of order. A code that wasn't assigned
// then has the class that a viewer would assume.
const reordering: [(Int, Int)] = [
  (0x590, 0x590),
  (0x5be, 0x5be),
  (0x5c0, 0x5c0),
  (0x5c3, 0x5c3),
  (0x5c6, 0x5c6),
  (0x5c8, 0x605),
  (0x608, 0x608),
  (0x60b, 0x60b),
  (0x60d, 0x60d),
  (0x61b, 0x64a),
  (0x660, 0x669),
  (0x66b, 0x66f),
  (0x671, 0x6d5),
  (0x6dd, 0x6dd),
  (0x6e5, 0x6e6),
  (0x6ee, 0x6ef),
  (0x6fa, 0x710),
  (0x712, 0x72f),
  (0x74b, 0x7a5),
  (0x7b1, 0x7ea),
  (0x7f4, 0x7f5),
  (0x7fa, 0x7fc),
  (0x7fe, 0x815),
  (0x81a, 0x81a),
  (0x824, 0x824),
  (0x828, 0x828),
  (0x82e, 0x858),
  (0x85c, 0x897),
  (0x8a0, 0x8c9),
  (0x8e2, 0x8e2),
  (0x200f, 0x200f),
  (0xfb1d, 0xfb1d),
  (0xfb1f, 0xfb28),
  (0xfb2a, 0xfd3d),
  (0xfd50, 0xfdce),
  (0xfdf0, 0xfdfc),
  (0xfe70, 0xfefe),
  (0x10800, 0x1091e),
  (0x10920, 0x10a00),
  (0x10a04, 0x10a04),
  (0x10a07, 0x10a0b),
  (0x10a10, 0x10a37),
  (0x10a3b, 0x10a3e),
  (0x10a40, 0x10ae4),
  (0x10ae7, 0x10b38),
  (0x10b40, 0x10d23),
  (0x10d28, 0x10eaa),
  (0x10ead, 0x10efc),
  (0x10f00, 0x10f45),
  (0x10f51, 0x10f81),
  (0x10f86, 0x10fff),
  (0x1e800, 0x1e8cf),
  (0x1e8d7, 0x1e943),
  (0x1e94b, 0x1eeef),
  (0x1eef2, 0x1efff),
]

test "a cell is marked just if it could reorder its row, whatever its character" {
  set_time_limit(120s)
  plane = each(0..=16)
  for code in (plane << 16)..((plane + 1) << 16) {
    char = Char.of(u32(code)) else continue
    if not unicode.is_printable(char) or names.looks_blank("{char}") { continue }

    // A nonspacing mark takes its letter's direction, and some are newer than the list.
    needs_marks = reordering.any(((first, last)) => first <= code <= last)
      and unicode.category(char) != :nonspacing_mark
    mark = if needs_marks { "\u{200e}" } else { "" }
    cell = "{mark}{char}{mark}"
    padding = " ".repeat(3 - unicode.char_width(char))
    row = List.filled(3, taken_as_spelled("{char}"))
    expect lay_out([["One", "Two", "End"].map(spell_out), row], [:left, :right])
      == "One  Two  End\n{cell}{padding}  {padding}{cell}  {cell}\n"
  }
}
