// Reads the CSV files that people type, without losing any of their rows.
import csv

// `line` is the one on which the cell's row begins.
pub data LineBreak { line: Size }

LineBreak is Shown {
  fn text(self) -> LogLine { "a cell has a line break, on line {@line}" }
}

// Of several faults, this fails with the first in reading down.
pub fn read<T: csv.Csv + Owned>(source: Str) -> List<T> {
  claim if succeeds {
    csv.decode<T>(source, ',') returns rows and identical(result, rows)
  }

  check_line_breaks(source, csv.column_names<T>())
  csv.decode<T>(source, ',')
}

// Two stray quotes, such as ditto marks, make one cell of all the rows between them. A district's
// name can't hide rows in that way, since it has to match one on the map.
fn check_line_breaks(source: Str, needed: [Text]) {
  var reader = csv.named_reader(source, ',')
  for name in reader.names { check_cell(name, reader.line) }

  // A missing column is the earlier fault, which `csv.decode` reports.
  if not needed.all(name => reader.names.has(name)) { return }
  while reader.next() {
    for column, cell in reader.row {
      if reader.names[column] != "district" { check_cell(cell, reader.line) }
    }
  }
}

fn check_cell(cell: Str, line: Size) {
  if cell.has('\n') or cell.has('\r') { fail LineBreak { line } }
}
