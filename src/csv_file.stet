// What the parts file and the kits file share with any CSV file that people edit.
import csv
import unicode

pub data MissingColumn { column: Text }

pub MissingColumn is Shown {
  fn text(self) -> LogLine {
    "the first row must name the columns, and none is named {@column}"
  }
}

pub data InvalidRow<Problem> { line: Int, problem: Problem }

pub InvalidRow<Problem: Shown> is Shown {
  fn text(self) -> LogLine { "line {@line}: {@problem}" }
}

// Passes `add` each row that isn't cleared. The header has to name the `required` columns even if
// there are no rows, and may lack the `optional` ones.
pub fn each_row<Row: csv.Csv + Owned, Problem>(
  text: Str,
  required: [Text],
  optional: [Str],
  add: fn(Row) fails Problem,
) {
  var reader = csv.named_reader(text, ',')

  // Unlike `column_name`, this lets a line break around a heading pass. Decoding then refuses the
  // first row, with a message that shows the line break.
  for column in required {
    if not reader.names.any(name => name.trim() == column) { fail MissingColumn { column } }
  }

  while reader.next() {
    if is_cleared(reader.row) { continue }
    row = reader.decode<Row>(csv.RecordOptions { allow_missing: optional, trim_cells: true })
    add(row) catch problem { fail InvalidRow { line: reader.line, problem } }
  }
}

const cell_padding = ascii_set(" \t")

// The column that `each_row` reads from under this heading. Decoding trims only spaces and tabs, so
// a heading of "serial" and a line break isn't the column `serial`.
pub fn column_name(heading: Str) -> Str { heading.trim_chars(cell_padding) }

// Whether a row has nothing in it, like the one that a spreadsheet writes for a row that's cleared.
fn is_cleared(cells: [Text]) -> Bool { cells.all(cell => has_only_spaces(cell)) }

pub fn has_only_spaces(cell: Str) -> Bool { unicode.trim(cell) == "" }
