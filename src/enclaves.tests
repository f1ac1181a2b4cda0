import random
import ./mosaic { Mosaic, nested_mosaic, random_mosaic }
import ./samples { box, outlines_of }

// Sorted lines such as "B in A" for the districts, and "B 4 in A" for the pieces, with their areas.
data Found { districts: List<Text> = [], pieces: List<Text> = [] }

fn surrounded(shapes: [Text]) -> Found {
  map = outlines_of(shapes)
  plan = layout.of(map)
  surrounders = find(plan, layout.pieces(plan, map.names.size))
  var found = Found {}
  for district, wall in surrounders.of_district {
    found.districts.push("{map.names[district]} in {map.names[wall else continue]}")
  }

  for id, region in plan.regions {
    name = map.names[region.district else continue]
    wall = map.names[surrounders.of_region[id] else continue]
    found.pieces.push("{name} {map.scale.area(region.doubled_area)} in {wall}")
  }

  found.pieces.sort()
  found
}

// A square ring, which is 1 thick.
fn frame(low: Int, high: Int) -> Text {
  "{box(low, low, high, high)} / {box(low + 1, low + 1, high - 1, high - 1)}"
}

test "two districts that share a hole are both surrounded, and so is an island in a lake" {
  shapes: List<Text> = [
    "A: {frame(0, 9)}",
    "B: {box(1, 1, 2, 8)}",
    "C: {box(2, 1, 3, 8)}",
    "D: {box(5, 5, 6, 6)}",
  ]
  expect surrounded(shapes).districts == ["B in A", "C in A", "D in A"]
}

test "a district on the coast isn't surrounded by its only neighbor" {
  expect surrounded(["A: 0,0 3,0 3,3 0,3 0,2 1,2 1,1 0,1", "B: {box(0, 1, 1, 2)}"]) == Found {}
}

test "a corner is no way out" {
  expect surrounded(["A: {box(0, 0, 4, 4)} / 0,2 2,1 2,3", "B: 0,2 2,1 2,3"]).districts
    == ["B in A"]
  arms = [(1, 0), (0, 1), (2, 1), (1, 2)].map(((x, y)) => "A: {box(x, y, x + 1, y + 1)}")
  expect surrounded(arms + ["B: {box(1, 1, 2, 2)}"]).districts == ["B in A"]
}

test "in nested enclaves, each piece gets the innermost wall, and so does each whole district" {
  expect surrounded([
    "A: {frame(0, 7)}",
    "B: {frame(1, 6)}",
    "A: {frame(2, 5)}",
    "B: {box(3, 3, 4, 4)}",
  ]) == Found { districts: ["B in A"], pieces: ["A 8 in B", "B 1 in A", "B 16 in A"] }
  expect surrounded([
    "A: {frame(0, 7)}",
    "B: {frame(1, 6)}",
    "C: {frame(2, 5)}",
    "B: {box(3, 3, 4, 4)}",
  ]) == Found { districts: ["B in A", "C in B"], pieces: ["B 1 in C", "B 16 in A", "C 8 in B"] }
}

test "a district with one piece on the outside isn't surrounded" {
  expect surrounded(["A: {frame(0, 3)}", "B: {box(1, 1, 2, 2)}", "B: {box(3, 0, 5, 3)}"])
    == Found { pieces: ["B 1 in A"] }
}

test "each of a set of frames is inside the next, whatever their names" (seed: u64) {
  var names = ["A", "B", "C", "D", "E", "F"], rng = random.new(seed)
  rng.shuffle(edit names)
  shapes = List.filled_by(names.size, i => "{names[i]}: {frame(i, 13 - i)}")
  expect surrounded(shapes).districts
    == List.filled_by(names.size - 1, i => "{names[i + 1]} in {names[i]}").sorted()
}

test "the inner wall is named, though it has the most land, the most pieces and the later name" {
  islands = List.filled_by(9, i => "C: {box(20 + 10 * i, 0, 29 + 10 * i, 9)}")
  shapes: List<Text> = ["A: {frame(0, 7)}", "C: {frame(1, 6)}", "B: {box(2, 2, 5, 5)}"]
  expect surrounded(shapes + islands).districts == ["B in C"]
}

test "if each of two walls is the inner one for some piece, fewer regions decide, and then the name" {
  shapes: List<Text> = [
    "A: {frame(0, 7)}",
    "B: {frame(1, 6)}",
    "C: {box(2, 2, 5, 5)}",
    "B: {frame(10, 19)}",
    "A: {frame(11, 18)}",
    "C: {box(12, 12, 17, 17)}",
  ]
  expect surrounded(shapes).districts == ["C in A"]

  // A pond in B's first frame is inside A, but not among what B shuts in with C.
  with_pond = shapes.map(shape => shape.replace(frame(1, 6), "{frame(1, 6)} / 1.2,2 1.8,2 1.5,3"))
  expect surrounded(with_pond).districts == ["C in B"]
}

test "what several pieces enclose between them is shut in too" {
  shapes: List<Text> = [
    "B: {frame(0, 7)}",
    "A: {frame(1, 6)}",
    "C: {box(2, 2, 5, 5)}",
    "A: {frame(10, 17)}",
    "B: {box(11, 11, 16, 16)} / 13,12 14,12 14,13 15,13 15,14 14,14 14,15 13,15 13,14 12,14 12,13 13,13",
    "B: {box(13, 13, 14, 14)}",
  ]
  arms = [(13, 12), (14, 13), (13, 14), (12, 13)].map(((x, y)) => "C: {box(x, y, x + 1, y + 1)}")

  // With the square between C's four arms, B shuts in 7, as A does.
  expect surrounded(shapes + arms).districts == ["C in A"]
}

test "of two rings around a piece, the outer isn't named, whoever has islands in it" (seed: u64) {
  var rng = random.new(seed), rings = ["A", "B", "C", "D"]
  rng.shuffle(edit rings)
  var shapes = List.filled_by(rings.size, i => "{rings[i]}: {frame(i, 40 - i)}")
  var core = "X: {box(4, 4, 36, 36)}"
  for i in 0..rng.below(6) {
    (low, high) = (5 + 6 * i, 10 + 6 * i)
    core.add(" / {box(low, low, high, high)}")
    for inset in 0..rng.below(3) {
      shapes.push("{rings[rng.below(rings.size)]}: {frame(low + inset, high - inset)}")
    }
  }

  found = surrounded(shapes + [core])
  expect found.districts.has("X in {rings[3]}")
  for i in 1..rings.size {
    expect found.pieces.has("{rings[i]} {156 - 8 * i} in {rings[i - 1]}")
  }
}

// Whether `named` is right for these pieces, by what "innermost" means and with nothing counted: it
// shuts them all in, and no other district shuts each of them into a part of the same land.
fn is_innermost(model: Mosaic, named: Text?, name: Str, pieces: [Set<Size>]) -> Bool {
  var walls = Map<Text, List<Set<Size>>>()
  for wall in model.names().filter(other => other != name) {
    pockets = pieces.map(piece => model.walk(piece.keys()[0], tile => tile.owner != wall))
    if not pockets.any(pocket => pocket.has(0)) { walls[wall] = pockets }
  }

  wall = named else return walls.is_empty()
  pockets = walls.get(wall) else return false
  not walls.any((other, tighter) => {
    other != wall and List.filled_by(pieces.size, i => pockets[i].has_all(tighter[i])).all(it => it)
  })
}

test "no other wall stands between an enclave and the one that's named" (seed: u64) {
  model = if seed % 4 == 0 { random_mosaic(seed) } else { nested_mosaic(seed) }
  map = outlines_of(model.drawn(seed))
  plan = layout.of(map)
  regions = layout.pieces(plan, map.names.size)
  found = find(plan, regions)
  for district, name in map.names {
    pieces = model.pieces(tile => tile.owner == name)
    expect is_innermost(
      model,
      found.of_district[district].map(wall => map.names[wall]),
      name,
      pieces,
    )
    for id in regions[district] {
      region = plan.regions[id]
      named = found.of_region[id].map(wall => map.names[wall])
      expect pieces.any(piece => {
        "{model.first_spot(piece)}" == map.scale.position(map.points[region.corner].place())
          and F64(model.area(piece)) == map.scale.area(region.doubled_area)
          and is_innermost(model, named, name, [copy piece])
      })
    }
  }
}

test "a mosaic's enclaves are those that can't walk out" (seed: u64, drawing: u64) {
  model = each(random_mosaic(seed), nested_mosaic(seed))
  regions = model.regions()
  var expected = Found {}
  for name in model.names() {
    pieces = model.pieces(tile => tile.owner == name)
    if model.tightest_wall(name, pieces, regions) is some(wall) {
      expected.districts.push("{name} in {wall}")
    }

    for piece in pieces {
      wall = model.tightest_wall(name, [copy piece], regions) else continue
      expected.pieces.push("{name} {model.area(piece)} in {wall}")
    }
  }

  expected.pieces.sort()
  expect surrounded(model.drawn(drawing)) == expected
}
