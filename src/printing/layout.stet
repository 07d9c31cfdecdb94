// Lines up a table's cells in columns.
pub module

import unicode
import ./direction { hold_in_place }
import ./spelling { Spelled }

pub type Row = List<Spelled>

// A wider cell pushes the rest of its own row along. Otherwise one very long name would be paid for
// in every row.
const max_column_width = 200
const spaces: Text = " ".repeat(max_column_width)

// Columns past the end of `alignments` are aligned left.
pub fn lay_out(rows: [Row], alignments: [unicode.Align]) -> Text {
  widths = List.filled_by(rows[0].size, column => column_width(rows, column))

  var text = "", line = ""
  for row in rows {
    line.clear()
    for column, cell in row {
      is_right_aligned = alignments.get(column) == :right
      padding = spaces[..max(widths[column] - unicode.display_width(cell.text), 0)]
      if is_right_aligned { line += padding }
      hold_in_place(edit line, cell)
      if not is_right_aligned { line += padding }
      line += "  "
    }

    text += line.trim_end()
    text += "\n"
  }

  text
}

fn column_width(rows: [Row], column: Size) -> Int {
  var widest = 0
  for row in rows {
    width = unicode.display_width(row[column].text)
    if widest < width <= max_column_width { widest = width }
  }

  widest
}
