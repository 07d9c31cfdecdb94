// Lines up a table's cells in columns.
pub module

import unicode
import ./direction { hold_in_place }

// A wider cell pushes the rest of its own row along. Otherwise one very long name would be paid for
// in every row.
const max_column_width = 200

// Columns past the end of `alignments` are aligned left. The cells' names have to be spelled out
// already.
pub fn lay_out(rows: [List<Text>], alignments: [unicode.Align]) -> Text {
  widths = List.filled_by(rows[0].size, column => column_width(rows, column))

  var text = ""
  for row in rows {
    cells = List.filled_by(row.size, column => match alignments.get(column) else :left {
      :left => unicode.pad_end(hold_in_place(row[column]), widths[column])
      :right => unicode.pad_start(hold_in_place(row[column]), widths[column])
    })

    text += "{cells.join("  ").trim_end()}\n"
  }

  text
}

fn column_width(rows: [List<Text>], column: Size) -> Int {
  var widest = 0
  for row in rows {
    width = unicode.display_width(row[column])
    if widest < width <= max_column_width { widest = width }
  }

  widest
}
