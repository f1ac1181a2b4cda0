// Reads the file that lists districts with the colors that they're to keep.
import csv
import ./coloring { Color }
import ./district_file { BadFile, Directory }

// The color is text, since the CSV reader would also take " 7", "07" and "7.0" for a number.
data Row { district: Text, color: Text }
Row is csv.Csv

const highest_number = 99

// Takes CSV with the columns `district` and `color`. Returns each district's color, if it's listed.
pub fn read(source: Str, names: [Text]) -> List<Color?> fails BadFile {
  // A file is refused for these faults and no others.
  claim if district_file.decode<Row>(source) returns rows {
    succeeds
      == (not rows.is_empty()
        and (every row in rows {
          names.has(row.district) and parse_color(row.color) is not none
        })
        and every j in 0..rows.size, i in 0..j { rows[i].district != rows[j].district })
  }

  // A district is listed exactly when a row names it, and with that row's color.
  claim if succeeds and district_file.decode<Row>(source) returns rows {
    result.size == names.size and every district, name in names {
      (result[district] is not none) == rows.any(row => row.district == name)
        and every row in rows {
          if row.district == name { result[district] == parse_color(row.color) }
        }
    }
  }

  rows = district_file.read<Row>(source, "rows")
  districts = Directory.of(names)
  var by_name = Map<Text, Color>()
  for row in rows {
    _ = districts.find(row.district)  // This refuses one that isn't on the map.
    if by_name.has(row.district) { fail BadFile { reason: "{row.district} is listed twice" } }

    by_name[row.district] = parse_color(row.color) else fail BadFile {
      reason: "the color of {row.district} is \"{row.color}\", but must be a whole number "
        + "from 1 to {highest_number}, in digits alone, with no leading zero",
    }
  }

  names.map(name => by_name.get(name))
}

// The file has the numbers that the report shows, which start from 1.
fn parse_color(text: Str) -> Color? {
  number = try text.parse_digits(10)
  if text.starts_with("0") or not (1 <= number <= highest_number) { return none }
  Color(number - 1)
}
