// Compares the report and the table with what a mosaic's tiles say, row by row.
import ./mosaic { Mosaic, nested_mosaic, random_mosaic }
import ./samples { atlas_of }
import ./spots { Spot }

fn either_mosaic(seed: u64) -> Mosaic {
  if seed % 4 == 0 { nested_mosaic(seed) } else { random_mosaic(seed) }
}

// Returns a section's rows, with single spaces between their words.
fn rows_under(title: Str, report: Str) -> List<Text> {
  (_, some(rest)) = report.cut_text("\n{title}") else panic("the report has every section")
  rest.cut_text("\n\n").0.lines()[1..].map(line => line.words().list().join(" "))
}

fn shared_length(model: Mosaic, name: Str, other: Str) -> F64 {
  var length = 0.0
  for tile in model.tiles.filter(tile => tile.owner == name) {
    for next in tile.beside.filter(next => model.tiles[next].owner == other) {
      length += model.edge_length(tile, model.tiles[next]) else panic("they're side by side")
    }
  }

  length
}

fn spots_of(model: Mosaic, name: Str) -> Set<Spot> {
  tiles = model.tiles.filter(tile => tile.owner == name)
  Set.of(tiles.flat_map(tile => tile.corners).map(spot => model.slanted(spot)))
}

fn located(model: Mosaic, piece: Set<Size>) -> Text {
  "area {model.area(piece)} at {model.first_spot(piece)}"
}

test "the report and the table list a mosaic's neighbors, in different colors" (seed: u64) {
  model = either_mosaic(seed)
  found = atlas_of(model.drawn(1))
  report = text(found, [])
  rows = rows_under("Neighbors", report)
  colors = rows.filter_map(row => row.words().get(2)?.to_int())
  expect rows.size == model.names().size and colors.size == rows.size

  var table = "district,neighbor,shared_length\n", pairs = 0
  for i, name in model.names() {
    var listed = List<Text>()
    for j, other in model.names() {
      length = shared_length(model, name, other)
      if i == j or length == 0.0 { continue }
      expect colors[i] != colors[j]
      listed.push("{other} ({amount(length)})")
      table.add("{name},{other},{amount(length)}\n")
      if i < j { pairs += 1 }
    }

    expect rows[i]
      == "{name} color {colors[i]} {if listed.is_empty() { "none" } else { listed.join(", ") }}"
  }

  expect neighbor_csv(found) == table
  expect report.lines()[0].words().filter_map(word => word.to_int())
    == [rows.size, pairs, colors.max() else 0]
}

test "the report lists a mosaic's corner contacts, each at its first point" (seed: u64) {
  model = either_mosaic(seed)
  var expected = List<Text>()
  for i, name in model.names() {
    for other in model.names()[i + 1..] {
      first = spots_of(model, name).intersection(spots_of(model, other)).keys().min() else continue
      if shared_length(model, name, other) == 0.0 { expected.push("{name} and {other} at {first}") }
    }
  }

  expect rows_under("Touching", text(atlas_of(model.drawn(1)), [])) == expected
}

test "the report lists a mosaic's enclaves and detached pieces" (seed: u64) {
  model = either_mosaic(seed)
  regions = model.regions()
  var enclaves = List<Text>(), ranked = List<Text>(), walled = List<Text>()
  for name in model.names() {
    pieces = model
      .pieces(tile => tile.owner == name)
      .sorted_by(piece => (-piece.size, model.first_spot(piece)))
    if model.tightest_wall(name, pieces, regions) is some(wall) {
      enclaves.push("{name} inside {wall}")
    }

    if pieces.size == 1 { continue }
    for i, piece in pieces {
      ranked.push("{name} {if i == 0 { "main" } else { "detached" }} {located(model, piece)}")
      wall = model.tightest_wall(name, [copy piece], regions) else continue
      walled.push("{name} {located(model, piece)} inside {wall}")
    }
  }

  report = text(atlas_of(model.drawn(1)), [])
  expect rows_under("Surrounded", report) == enclaves

  // Two pieces may have the same area and first corner, so their walls are compared in any order.
  rows = rows_under("Districts with", report)
  expect rows.map(row => copy row.cut_text(" inside").0) == ranked
  unranked = rows.map(row => row.replace(" main", "").replace(" detached", ""))
  expect unranked.filter(row => row.contains("inside")).sorted() == walled.sorted()
}

test "the report lists a mosaic's gaps, with the districts beside each" (seed: u64) {
  model = either_mosaic(seed)
  expected = model.pieces(tile => tile.owner is none)[1..].map(gap => {
    owners = gap.keys()
      .flat_map(tile => model.tiles[tile].beside)
      .filter_map(next => model.tiles[next].owner)
    "{located(model, gap)} beside {Set.of(owners).keys().sorted().join(", ")}"
  })

  expect rows_under("Gaps", text(atlas_of(model.drawn(1)), [])).sorted() == expected.sorted()
}
