// Writes rows as CSV in any of the ways that a clerk's file might have them, none of which may
// change what's read.

pub table Padding | text: Str {
  bare            | ""
  space           | " "
  tab             | "\t"
  both            | " \t "
}

pub data Style { before: Padding, after: Padding, is_quoted: Bool }

type Rotation = Int where 0 <= it <= 6

pub data Layout {
  styles: List<Style>,  // The cells take these in turn.
  rotation: Rotation,   // This many columns move from the front to the back.
  has_notes: Bool,
  has_crlf: Bool,
  has_byte_order_mark: Bool,
  has_blank_lines: Bool,
  has_last_line_ending: Bool,
}

// `lines` has the line that each row below the header starts on.
pub data Sheet { text: Text, lines: List<Int> }

fn write_cell(value: Str, style: Style) -> Text {
  padded = "{style.before.text}{value}{style.after.text}"
  if style.is_quoted or value.bytes.any(byte => byte is ',' | '"' | '\n' | '\r') {
    "\"{padded.replace("\"", "\"\"")}\""
  } else {
    padded
  }
}

pub fn Layout.write(self, header: List<Text>, rows: [List<Text>]) -> Sheet {
  styles = @styles + [Style { before: :bare, after: :bare, is_quoted: false }]
  var text = "", lines = List<Int>(), written = 0
  if @has_byte_order_mark { text += "\u{feff}" }

  var all = [header].map(row => row)
  all.extend(rows)
  for at, row in all {
    if at > 0 {
      text += if @has_blank_lines { "\n\n" } else { "\n" }
      lines.push(text.count("\n") + 1)
    }

    var cells = copy row
    if @has_notes { cells.append(["note", "note"]) }
    for column in 0..cells.size {
      if column > 0 { text += "," }
      text += write_cell(cells[(column + @rotation) % cells.size], styles[written % styles.size])
      written += 1
    }
  }

  if @has_last_line_ending { text += "\n" }
  Sheet { text: if @has_crlf { text.replace("\n", "\r\n") } else { text }, lines }
}
