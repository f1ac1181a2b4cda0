import big { Integer }
import ./outlines { Number }
import ./samples { box, outlines_of }
import ./scribbles
import ./smudges { corners_of, random_smudge }
import ./spots { Spot }

fn adjusted(shapes: [Text], halves: Int) -> (Outlines, List<Shift?>) {
  var map = outlines_of(shapes)
  limit = Number { digits: Integer.from_int(5 * halves), exponent: -1 }.distance(map.scale)
  adjustment = adjust(edit map, limit)
  (map, adjustment.shifts)
}

// Lists a ring's corners from its earliest, as in "0,0 1,0 0,1".
fn drawn(shapes: [Text], halves: Int, ring: Size) -> Text {
  (map, _) = adjusted(shapes, halves)
  var corners = copy map.rings[ring].corners[1..]
  from_earliest = corners.split_off(corners.find_min_by(corner => corner) else 0) + corners
  from_earliest.map(corner => "{map.points[corner].x},{map.points[corner].y}").join(" ")
}

test "a corner moves to the nearest that stayed, or the earliest in a tie" {
  (corner, home) = each(("1,2", "0,0"), ("1,3", "0,4"), ("3,0", "0,0"), ("3,1", "3,1"))
  shapes: List<Text> = ["A: 0,0 -50,0 -50,-50", "B: 0,4 -50,50 -50,20", "C: {corner} 50,0 50,20"]
  expect drawn(shapes, 6, 2) == "{home} 50,0 50,20"
}

test "a corner that moved draws no other after it" {
  shapes: List<Text> = ["A: 0,0 -50,0 -50,-50", "B: 2,0 2,50 -20,50", "C: 4,0 50,-20 50,0"]
  expect drawn(shapes, 4, 2) == "4,0 50,-20 50,0"
}

test "an edge takes corners from its earlier end, whichever way its ring runs" {
  others: List<Text> = ["B: 20,1 20,50 10,50", "C: 20,-1 20,-9 10,-9", "D: 30,1 40,50 30,50"]
  expect drawn(["A: 0,0 50,0 25,-90"] + others, 2, 0) == "0,0 20,-1 20,1 30,1 50,0 25,-90"
  expect drawn(["A: 0,0 25,-90 50,0"] + others, 2, 0) == "0,0 25,-90 50,0 30,1 20,1 20,-1"
}

test "a spike's tip and a point along an edge aren't corners" {
  other = each("B: 5,9 5,1 5,9 9,9 9,20 5,20", "B: -9,1 5,1 20,1 5,9")
  expect drawn(["A: {box(0, -9, 10, 0)}", other], 2, 0) == box(0, -9, 10, 0)
}

// Returns the district and the place that a refusal gives, as in "A at (0, 0)".
fn erased(shapes: [Text], halves: Int) -> Text? {
  _ = adjusted(shapes, halves) catch Erased { district, at } {
    map = outlines_of(shapes)
    return "{map.names[district]} at {map.scale.position(map.points[at].place())}"
  }

  none
}

test "a polygon that's left with no land is refused, at its earliest corner" {
  outline = each(
    box(0, 0, 1, 1),                              // It shrinks to a point.
    box(0, 0, 50, 1),                             // It's flattened.
    "0,0 50,0 25,1",                              // Its base bends through its tip.
    "0,0 -9,0 0,0 1,0 0,1",                       // The spike's tip isn't a corner.
    "{box(0, 0, 50, 50)} / {box(1, 1, 49, 49)}",  // Its hole grows to fill it.
    "0,0 1,1 1,0 0,1",                            // It's twisted, so its area came to zero.
    "{box(0, 0, 1, 1)} / {box(20, 0, 21, 2)}",    // Its stray hole made that less than zero.
  )
  expect erased(["A: {box(0, 90, 9, 99)}", "A: {outline}"], 5) == "A at (0, 0)"
}

test "a polygon is erased if its hole outgrows it" {
  expect erased(["A: 1,0 6,1 4,6 / 5,2 3,2 5,3"], 8) == "A at (1, 0)"
  expect erased(["A: 12,10 9,18 5,13 / 10,11 9,17 6,14"], 10) == "A at (5, 13)"
}

test "a polygon isn't erased if it had no land, or still has some" {
  outline = each(
    "0,0 1,1 2,2",
    "{box(0, 0, 1, 1)} / {box(0, 0, 1, 1)}",
    "{box(9, 9, 20, 20)} / {box(0, 0, 50, 50)}",
    "{box(0, 0, 50, 50)} / {box(9, 9, 10, 10)}",
    "0,0 50,50 50,0 0,50",
    "0,0 50,50 51,0 0,50",  // B's corner evens its halves out.
  )
  expect erased(["A: {outline}", "B: 50,0 90,-9 90,0"], 4) is none
}

test "of several erased polygons, the first district's earliest is given" {
  var shapes: List<Text> = [
    "Ward 10: {box(0, 0, 1, 1)}",
    "Ward 2: {box(20, 0, 21, 1)}",
    "Ward 2: {box(9, 20, 10, 21)}",
    "Ward 2: {box(9, 9, 10, 10)}",
  ]
  shapes.swap(0, each(0..4))
  expect erased(shapes, 4) == "Ward 2 at (9, 9)"
}

test "the rings and the shifts are the slow model's" (seed: u64) {
  smudge = random_smudge(seed)
  expected = smudge.adjusted()
  (map, shifts) = adjusted(scribbles.written(smudge.shapes), smudge.halves) catch _ {
    return  // The next test checks these.
  }

  spots = map.points.filter_map(point => (try point.x.to_int(), try point.y.to_int()))
  for i, ring in expected.shapes.flat_map(shape => shape.rings) {
    var found = map.rings[i].corners.map(corner => spots[corner])
    expect found.first() == found.last()
    _ = found.pop()
    expect found == ring or (any start in 0..found.size { found[start..] + found[..start] == ring })
  }

  expect shifts.count(shift => shift is not none) == expected.figures.size
  for (name, (dividend, divisor), spot) in expected.figures {
    shift = shifts[map.names.find(name) else panic("it's on the map")] else panic("{name} moved")
    distance = Distance { squared: Integer.from_int(dividend), divisor: Integer.from_int(divisor) }
    expect spots[shift.to] == spot and shift.distance.compare(distance) == 0
  }
}

// Outlines that overlap themselves have no clear land, and are refused one way or the other.
test "the polygon that's erased is the slow model's" (seed: u64) {
  smudge = random_smudge(seed)
  after = smudge.adjusted().shapes
  if (smudge.shapes + after).any(shape => scribbles.has_overlap([copy shape])) { return }

  var lost = List<(Text, Spot)>()
  for i, shape in smudge.shapes {
    if smudges.doubled_area(shape) == 0 or smudges.doubled_area(after[i]) > 0 { continue }
    lost.append(shape.rings.flat_map(ring => corners_of(ring)).map(spot => (copy shape.name, spot)))
  }

  expect erased(scribbles.written(smudge.shapes), smudge.halves)
    == lost.min().map(((name, spot)) => "{name} at {spot}")
}
