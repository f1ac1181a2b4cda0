// Writes what was found, for people to read.
import csv
import printf
import unicode
import ./atlas { Atlas }
import ./groups { Verdict }
import ./layout { RegionId }
import ./tolerance { Shift }

pub fn text(found: Atlas, verdicts: [Verdict]) -> Text {
  var sections: List<Text> = [
    summary(found),
    section("Neighbors, with the length of each shared border", neighbor_rows(found)),
    section("Touching only at corners", corner_rows(found)),
    section("Surrounded by another district", enclave_rows(found)),
    section("Districts with detached pieces", piece_rows(found)),
    section("Gaps that no district covers", gap_rows(found)),
  ]
  if found.adjustment is some(made) {
    sections.push(section("Adjusted within the tolerance", shift_rows(found, made.shifts)))
  }

  if not verdicts.is_empty() {
    sections.push(section("Groups", group_rows(found, verdicts)))
  }

  sections.join("\n")
}

fn summary(found: Atlas) -> Text {
  districts = found.map.names.size.with_noun("district", "districts")
  pairs = found.neighbors.size.with_noun("pair", "pairs")
  colors = Set.of(found.colors).size.with_noun("color", "colors")
  "{districts}, {pairs} of neighbors, {colors}\n"
}

// `format_table` also replaces any control character in a name.
fn section(title: Str, rows: [List<Text>]) -> Text {
  if rows.is_empty() { return "{title}: none\n" }
  lines = unicode.format_table(rows, []).lines().map(line => "  {line}\n")
  "{title}:\n{lines.join("")}"
}

// Returns each district's neighbors in order, with the length of the border that they share.
fn borders_by_district(found: Atlas) -> List<List<(Text, Text)>> {
  names = found.map.names
  var lists = List.filled(names.size, List<(Text, Text)>())
  for (first, second) in found.neighbors.keys().sorted() {
    length = amount(found.neighbors[(first, second)])
    lists[first].push((names[second], length))
    lists[second].push((names[first], length))
  }

  lists
}

fn neighbor_rows(found: Atlas) -> List<List<Text>> {
  var rows = List<List<Text>>()
  for district, borders in borders_by_district(found) {
    neighbors = borders.map(((name, length)) => "{name} ({length})").join(", ")
    color = "color {found.colors[district] + 1}"
    rows.push([
      found.map.names[district],
      color,
      if borders.is_empty() { "none" } else { neighbors },
    ])
  }

  rows
}

// Writes each pair both ways round, so that a filter on the first column finds all of a district's.
pub fn neighbor_csv(found: Atlas) -> Text {
  var writer = csv.Writer.for_people(',', line_ending: :lf)
  writer.write_row(["district", "neighbor", "shared_length"])
  for district, borders in borders_by_district(found) {
    for (neighbor, length) in borders {
      writer.write_row([found.map.names[district], neighbor, length])
    }
  }

  writer.take_text()
}

fn corner_rows(found: Atlas) -> List<List<Text>> {
  map = found.map
  found.corner_contacts.keys().sorted().map(pair => {
    place = map.scale.position(map.points[found.corner_contacts[pair]].place())
    ["{map.names[pair.0]} and {map.names[pair.1]}", "at {place}"]
  })
}

fn enclave_rows(found: Atlas) -> List<List<Text>> {
  var rows = List<List<Text>>()
  for district, name in found.map.names {
    wall = found.surrounders.of_district[district] else continue
    rows.push([name, "inside {found.map.names[wall]}"])
  }

  rows
}

fn piece_rows(found: Atlas) -> List<List<Text>> {
  var rows = List<List<Text>>()
  for district, pieces in found.pieces {
    if pieces.size == 1 { continue }
    for i, piece in pieces {
      var row: List<Text> = [found.map.names[district], if i == 0 { "main" } else { "detached" }]
      row.append(area_and_place(found, piece))
      if found.surrounders.of_region[piece] is some(wall) {
        row.push("inside {found.map.names[wall]}")
      }

      rows.push(row)
    }
  }

  rows
}

fn gap_rows(found: Atlas) -> List<List<Text>> {
  regions = found.plan.regions
  var rows = List<List<Text>>()
  for id, beside in layout.regions_beside(found.plan) {
    if not found.plan.is_gap(id) { continue }
    districts = Set.of(beside.filter_map(other => regions[other].district)).keys().sorted()
    names = districts.map(district => copy found.map.names[district])
    var row = area_and_place(found, id) + ["beside {names.join(", ")}"]
    if found.thin_gaps.has(id) { row.push("thin, so it may hide a border") }
    rows.push(row)
  }

  rows
}

fn shift_rows(found: Atlas, shifts: [Shift?]) -> List<List<Text>> {
  map = found.map
  var rows = List<List<Text>>()
  for district, name in map.names {
    shift = shifts[district] else continue
    place = map.scale.position(map.points[shift.to].place())
    rows.push([name, "by up to {amount(map.scale.distance(shift.distance))}", "at {place}"])
  }

  rows
}

fn group_rows(found: Atlas, verdicts: [Verdict]) -> List<List<Text>> {
  verdicts.map(verdict => [copy verdict.group, describe(verdict, found.map.names)])
}

fn describe(verdict: Verdict, names: [Text]) -> Text {
  if not verdict.hangs_together() {
    parts = verdict.parts.map(part => part.map(district => copy names[district]).join(", "))
    "falls into {parts.size} parts: {parts.join(" | ")}"
  } else if verdict.pieces_of_land > 1 {
    "hangs together, but its land is in {verdict.pieces_of_land} pieces"
  } else {
    "hangs together"
  }
}

fn area_and_place(found: Atlas, id: RegionId) -> List<Text> {
  (map, region) = (found.map, found.plan.regions[id])
  area = map.scale.area(region.doubled_area)
  ["area {amount(area)}", "at {map.scale.position(map.points[region.corner].place())}"]
}

// Keeps six digits, or all of those before the point, so a tiny amount never shows as 0.
fn amount(value: F64) -> Text {
  if value >= 100_000.0 { value.to_fixed(0) } else { printf.format_double(value, 'g', 6) }
}

expect [2.5, 1.0 / 3.0, 12_345_678.9, 1e-30].map(amount) == ["2.5", "0.333333", "12345679", "1e-30"]
