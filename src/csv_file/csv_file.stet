// The rules for reading a CSV file, which the division lists and the rulings share. Make a
// `reader`, pass each line to `read_row`, and then call `finish`.
pub module

import csv

// Why a file is refused. The message doesn't name the file.
pub data InvalidFile { message: Text }

pub fn mistake(line: Int, problem: Str) -> InvalidFile {
  InvalidFile { message: "line {line}: {problem}" }
}

const padding = ascii_set(" \t")  // This is what `trim_cells` removes.

// The Go module says the same of the history.
pub const runs_over =
  "a cell can't run over a line (a ditto mark may be the cause, or a CR with no LF after it)"

pub fn reader(text: Str) -> csv.LineReader {
  csv.named_line_reader_with(csv.Options {
    header_rules: csv.HeaderRules { duplicate_names: :first },
    max_row_bytes: text.size + 1,
  })
}

// Returns none for the header, and for an empty line.
pub fn read_row<Row: csv.Csv + Owned>(edit source: csv.LineReader, line: Str, number: Int) -> Row?
    fails InvalidFile {
  is_in_header = source.names.is_empty()
  found = source.add_line(line)
  if source.is_mid_row() or line.has('\r') { fail mistake(number, runs_over) }

  match found {
    :row => source.decode<Row>(csv.RecordOptions { trim_cells: true }) catch problem {
      fail InvalidFile { message: "{problem}" }
    }
    :need_input => {
      if is_in_header and not source.names.is_empty() { check_header<Row>(source.names) }
      none
    }
    :invalid(kind) => {
      problem = csv.ParseError { line: source.error_line(), kind }
      fail InvalidFile { message: "{problem}" }
    }
  }
}

// Refuses a file that has no header.
pub fn finish<Row: csv.Csv>(source: csv.LineReader) fails InvalidFile {
  if source.names.is_empty() { check_header<Row>([]) }
}

// Decoding only notices a missing column when there's a row, so a file without rows would pass with
// any header. It also takes the first of two columns with one name.
fn check_header<Row: csv.Csv>(headings: [Text]) {
  for column in csv.column_names<Row>() {
    match headings.count(heading => heading.trim_chars(padding) == column) {
      0 => fail InvalidFile { message: "the header has no {column} column" }
      1 => {}
      else => fail InvalidFile { message: "the header has more than one {column} column" }
    }
  }
}
