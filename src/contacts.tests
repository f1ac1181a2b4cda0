import ./geometry { Point }
import ./mosaic { random_mosaic }
import ./samples { box, outlines_of }

data Found { lengths: Map<Text, F64>, corners: Map<Text, Point> }

fn find(shapes: [Text]) -> Found {
  map = outlines_of(shapes)
  plan = layout.of(map)
  lengths = neighbors(map, plan)
  Found {
    lengths: Map.of_pairs(lengths.map(((a, b), size) => (map.names[a] + map.names[b], size))),
    corners: Map.of_pairs(
      corner_contacts(plan, lengths)
        .map(((a, b), at) => (map.names[a] + map.names[b], copy map.points[at]))
    ),
  }
}

test "where four squares meet, the opposite ones aren't neighbors" {
  found = find([
    "A: {box(0, 0, 1, 1)}",
    "B: {box(1, 0, 3, 1)}",
    "C: {box(0, 1, 1, 4)}",
    "D: {box(1, 1, 3, 4)}",
  ])
  expect found.lengths == Map.of_pairs([("AB", 1.0), ("AC", 1.0), ("BD", 2.0), ("CD", 3.0)])
  expect found.corners == Map.of_pairs([("AD", Point.of(1, 1)), ("BC", Point.of(1, 1))])
}

test "a tip on the middle of an edge is a corner contact" {
  found = find(["A: 0,0 6,0 6,2", "B: 3,1 4,5 2,5"])
  expect found.lengths.is_empty() and found.corners == Map.of_pairs([("AB", Point.of(3, 1))])
}

test "the shortest border makes neighbors" {
  found = find(["A: {box(-1, -1, 0, 0)}", "B: 0,-1e-100 1,0 0,1"])
  expect found.lengths == Map.of_pairs([("AB", 1e-100)]) and found.corners.is_empty()
}

test "a mosaic's contacts are those of the model's tiles" (seed: u64, drawing: u64) {
  model = random_mosaic(seed)
  var lengths = Map<Text, F64>(), touching = Set<Text>()
  for tile in model.tiles {
    first = tile.owner else continue
    for other in model.tiles {
      second = other.owner else continue
      if first >= second { continue }
      if tile.corners.any(spot => other.corners.has(spot)) { touching.add(first + second) }
      if model.edge_length(tile, other) is some(length) {
        lengths.get_or_insert(first + second, 0.0) += length
      }
    }
  }

  found = find(model.drawn(drawing))
  expect found.lengths.keys().sorted() == lengths.keys().sorted()
  for pair, expected in lengths { expect found.lengths[pair].is_near(expected, 1e-9) }
  expect found.corners.keys().sorted()
    == touching.keys().filter(pair => not lengths.has(pair)).sorted()
}
