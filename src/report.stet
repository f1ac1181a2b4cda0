// Writes what was found, for people to read.
import printf
import unicode
import ./atlas { Atlas }

pub fn text(found: Atlas) -> Text {
  sections: List<Text> = [
    summary(found),
    section("Neighbors, with the length of each shared border", neighbor_rows(found)),
    section("Touching only at corners", corner_rows(found)),
  ]
  sections.join("\n")
}

fn summary(found: Atlas) -> Text {
  districts = found.map.names.size.with_noun("district", "districts")
  pairs = found.neighbors.size.with_noun("pair", "pairs")
  colors = Set.of(found.colors).size.with_noun("color", "colors")
  "{districts}, {pairs} of neighbors, {colors}\n"
}

// `format_table` also replaces any control character in a name.
fn section(title: Str, rows: [List<Text>]) -> Text {
  if rows.is_empty() { return "{title}: none\n" }
  lines = unicode.format_table(rows, []).lines().map(line => "  {line}\n")
  "{title}:\n{lines.join("")}"
}

fn neighbor_rows(found: Atlas) -> List<List<Text>> {
  names = found.map.names
  var lists = List.filled(names.size, List<Text>())
  for (first, second) in found.neighbors.keys().sorted() {
    length = amount(found.neighbors[(first, second)])
    lists[first].push("{names[second]} ({length})")
    lists[second].push("{names[first]} ({length})")
  }

  List.filled_by(names.size, district => {
    neighbors = if lists[district].is_empty() { "none" } else { lists[district].join(", ") }
    [copy names[district], "color {found.colors[district] + 1}", neighbors]
  })
}

fn corner_rows(found: Atlas) -> List<List<Text>> {
  map = found.map
  found.corner_contacts.keys().sorted().map(pair => {
    place = map.scale.place(map.points[found.corner_contacts[pair]])
    ["{map.names[pair.0]} and {map.names[pair.1]}", "at {place}"]
  })
}

// Keeps six digits, or all of those before the point, so a tiny amount never shows as 0.
fn amount(value: F64) -> Text {
  if value >= 100_000.0 { value.to_fixed(0) } else { printf.format_double(value, 'g', 6) }
}

expect [2.5, 1.0 / 3.0, 12_345_678.9, 1e-30].map(amount) == ["2.5", "0.333333", "12345679", "1e-30"]
