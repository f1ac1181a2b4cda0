// What the groups file and the colors file have in common. Each is CSV that a person may have
// typed, and each of its rows names a district.
import csv
import ./outlines { District }

const district_column = "district"

// Why a file is refused, in words for the user.
pub data BadFile { reason: Text }

// `line` is the one on which the cell's row begins.
pub data LineBreak { line: Size }

LineBreak is Shown {
  fn text(self) -> LogLine { "a cell has a line break, on line {@line}" }
}

// Returns at least one row. `plural` is what the refusal of a file with none calls them.
pub fn read<T: csv.Csv + Owned>(source: Str, plural: Str) -> List<T> fails BadFile {
  rows = decode<T>(source) catch e { fail BadFile { reason: "{e}" } }
  if rows.is_empty() { fail BadFile { reason: "there are no {plural}" } }
  rows
}

// Reads CSV without losing any row. Of several faults, this fails with the first in reading down.
pub fn decode<T: csv.Csv + Owned>(source: Str) -> List<T> {
  claim if succeeds {
    csv.decode<T>(source, ',') returns rows and identical(result, rows)
  }

  check_line_breaks(source, csv.column_names<T>())
  csv.decode<T>(source, ',')
}

// Two stray quotes, such as ditto marks, make one cell of all the rows between them. A district's
// name can't hide rows in that way, since it has to match one on the map.
fn check_line_breaks(source: Str, needed: [Text]) {
  var reader = csv.named_reader(source, ',')
  for name in reader.names { check_cell(name, reader.line) }

  // A missing column is the earlier fault, which `csv.decode` reports.
  if not needed.all(name => reader.names.has(name)) { return }
  while reader.next() {
    for column, cell in reader.row {
      if reader.names[column] != district_column { check_cell(cell, reader.line) }
    }
  }
}

fn check_cell(cell: Str, line: Size) {
  if cell.has('\n') or cell.has('\r') { fail LineBreak { line } }
}

// Finds the district that a row names.
pub type Directory { pub readonly by_name: Map<Text, District> }

pub fn Directory.of(names: [Text]) -> Directory {
  claim every name: Text { result.by_name.has(name) == names.has(name) }

  var by_name = Map<Text, District>()
  for district, name in names { by_name[name] = district }

  Directory { by_name }
}

pub fn Directory.find(self, name: Str) -> District fails BadFile {
  @by_name.get(name) else fail BadFile { reason: "the map has no district named \"{name}\"" }
}
