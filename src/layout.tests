import random
import ./contacts
import ./mosaic { Mosaic, Shape, random_mosaic }
import ./samples { box, outlines_of }
import ./scribbles

fn lay_out(shapes: [Text]) -> Layout { of(outlines_of(shapes)) }

// Lists each region but the outside, with its area, as in "A 4, gap 0.5".
fn regions(shapes: [Text]) -> Text {
  map = outlines_of(shapes)
  of(map).regions[1..]
    .map(region => {
      name = if region.district is some(district) { copy map.names[district] } else { "gap" }
      "{name} {map.scale.area(region.doubled_area)}"
    })
    .join(", ")
}

test "a region that the sweep meets twice is still one" {
  expect regions(["A: 0,0 3,0 3,3 0,3 0,2 2,2 2,1 0,1"]) == "A 7"
}

test "parts of a district are one region if they share a border, and two if they only touch" {
  expect regions(["A: {box(0, 0, 2, 2)}", "A: {box(2, 1, 3, 5)}"]) == "A 8"
  expect regions(["A: {box(0, 0, 2, 2)}", "A: {box(2, 2, 3, 5)}"]) == "A 4, A 3"
}

test "a hole is a gap, apart from what fills it" {
  expect regions(["A: {box(0, 0, 5, 5)} / {box(1, 1, 4, 4)}", "B: 2,2 3,2 2,3"])
    == "A 16, gap 8.5, B 0.5"
}

test "tips that touch the middle of an edge close a gap, and split that edge" {
  shapes: List<Text> = ["A: {box(0, 0, 8, 1)}", "B: 2,1 4,3 6,1 7,4 1,4"]
  expect regions(shapes) == "A 8, B 11, gap 4"
  expect lay_out(shapes).borders.size == 11
}

test "the wedges of a pinwheel may have their edges in line" {
  expect regions(["A: 0,0 2,0 2,2", "A: 0,0 0,2 -2,2", "A: 0,0 -2,0 -2,-2", "A: 0,0 0,-2 2,-2"])
    == "A 2, A 2, A 2, A 2"
  expect regions(["A: 0,0 2,0 1,2", "A: 0,0 -1,2 -2,0", "A: 0,0 -1,-2 1,-2"]) == "A 2, A 2, A 2"
}

test "a ring that crosses itself is refused, even if it covers no land twice" {
  expect lay_out(["A: 0,3 4,0 2,0 1,3 2,2 0,2"]) fails Overlap { first: 0, second: 0, .. }
}

test "a corner along an edge doesn't excuse a ring that crosses itself there" {
  middle = each("", "0,0", "0,0 0,0")
  expect lay_out(["A: 2,0 1,2 {middle} -1,-2 1,-2 -1,2 -2,0"]) fails Overlap { .. }
}

test "a neighbor's corner doesn't excuse a ring that crosses itself there" {
  expect lay_out(["A: 2,0 1,2 -1,-2 1,-2 -1,2 -2,0", "B: 0,0 1,2 -1,2"]) fails Overlap {
    first: 0,
    second: 0,
    ..,
  }
}

test "a spike doesn't excuse a ring that crosses itself at its foot" {
  expect lay_out(["A: 2,0 1,2 -1,-2 1,-2 -1,2 -2,0 0,0 0,5 0,0"]) fails Overlap { .. }
}

test "a ring may pass through itself at a point where it turns" {
  expect regions([
    each(
      "A: 2,0 1,2 -1,-2 1,-2 0,0 -1,2 -2,0 0,0 3,-2 3,-1 0,0",
      "A: 0,0 0,0 3,-2 3,-1 0,0 0,0 2,0 1,2 -1,-2 1,-2 -1,2 -2,0 0,0",
    ),
  ]) == "A 2, A 2, A 1.5, A 2"
}

test "districts that overlap are refused" {
  other = each(
    box(2, 2, 6, 6),            // The edges cross.
    "2,2 4,2 6,2 6,6 2,6 2,4",  // They cross at corners.
    "-1,1 5,2 -1,2",            // They cross between whole numbers.
    box(1, 1, 2, 2),            // It's inside, with no hole cut for it.
    "0,2 2,0 4,2 2,4",          // The same, and its corners are on the edges.
    box(-1, -1, 5, 5),
  )
  expect lay_out(["A: {box(0, 0, 4, 4)}", "B: {other}"]) fails Overlap { first: 0, second: 1, .. }
}

test "an outline that crosses itself, or has a hole outside it, is refused" {
  outline = each(
    "0,0 2,2 2,0 0,2",
    "0,0 1,1 3,3 3,-1 1,1 0,2",
    "{box(0, 0, 4, 4)} / {box(5, 5, 6, 6)}",
    "{box(0, 0, 9, 9)} / {box(1, 1, 8, 8)} / {box(2, 2, 3, 3)}",
  )
  expect lay_out(["A: {outline}"]) fails Overlap { first: 0, second: 0, .. }
}

test "one mistake in a district's outlines doesn't cancel another" {
  twisted = "1,1 3,3 7,7 7,0 3,3 1,4"
  shapes = each<List<Text>>(
    // The stray hole would hide that B is on top of A.
    ["A: {box(0, 0, 9, 9)}", "B: 20,0 21,0 20,1 / 1,1 2,1 1,2", "B: 1,1 2,1 1,2"],
    ["B: {box(0, 0, 9, 9)}", "B: 20,0 21,0 20,1 / 1,1 2,1 1,2", "A: 1,1 2,1 1,2"],
    ["A: 1,1 3,3 1,4", "B: {twisted}", "B: 1,1 3,3 1,4"],
    ["A: 20,0 21,0 20,1", "B: 0,0 9,0 0,9 0,0 2,1 1,2 / 0,0 2,1 1,2"],
  )
  expect lay_out(shapes) fails Overlap { first: 1, second: 1, .. }
}

test "of several stray holes, the same one is reported in any order" {
  var shapes: List<Text> = [
    "A: 20,0 21,0 20,1 / 1,1 2,1 1,2",
    "A: 30,0 31,0 30,1 / 5,1 6,1 5,2",
    "B: 40,0 41,0 40,1 / 1,1 2,1 1,2",
    "A: 1,1 2,1 1,2",
    "A: 5,1 6,1 5,2",
    "B: 1,1 2,1 1,2",
  ]
  shapes.swap(0, each(0..3))
  _ = lay_out(shapes) catch Overlap(found) {
    expect found == overlap(Point.of(1, 1).place(), 0, 0)
    return
  }

  panic("the holes were accepted")
}

test "a district may have an island in its own lake" {
  expect regions(["A: {box(0, 0, 9, 9)} / {box(1, 1, 8, 8)}", "A: {box(2, 2, 7, 7)} / 3,3 5,3 3,5"])
    == "A 32, gap 24, A 23, gap 2"
}

test "a map with no districts has only the outside" { expect regions([]) == "" }

test "a mosaic's regions are the model's pieces and gaps" (seed: u64, drawing: u64) {
  model = random_mosaic(seed)
  var expected = List<Text>()
  for name in model.names() {
    for piece in model.pieces(tile => tile.owner == name) {
      expected.push("{name} {model.area(piece)}")
    }
  }

  for gap in model.pieces(tile => tile.owner is none)[1..] {
    expected.push("gap {model.area(gap)}")
  }

  found = regions(model.drawn(drawing)).split_text(", ").filter(region => not region.is_empty())
  expect found.sorted().join(", ") == expected.sorted().join(", ")
}

test "a mosaic with one shape too many is refused" (seed: u64, drawing: u64) {
  model = random_mosaic(seed)
  for misfit in model.misfits.first_items(4) {
    crowded = Mosaic { ..model, shapes: model.shapes + [misfit] }
    expect lay_out(crowded.drawn(drawing)) fails Overlap { .. }
  }
}

test "a refusal names the shape that doesn't fit, and a district under it" (seed: u64) {
  model = random_mosaic(seed)
  for misfit in model.misfits.first_items(4) {
    crowded = Mosaic { ..model, shapes: model.shapes + [misfit] }
    _ = lay_out(crowded.drawn(seed)) catch Overlap { first, second, .. } {
      named = [first, second].map(district => crowded.names()[district])
      expect model.owners_under(misfit)
        .any(owner => [copy owner, copy misfit.name].sorted() == named)
    }
  }
}

test "scribbles are refused only if they overlap, with a true place and true names" (seed: u64) {
  var rng = random.new(seed), shapes = List<Shape>()
  for _ in 0..20 {
    var tried = scribbles.with_another_ring(shapes, edit rng)
    if rng.below(2) == 0 { tried = scribbles.with_another_ring(tried, edit rng) }
    map = outlines_of(scribbles.written(tried))
    plan = of(map) catch Overlap { near, first, second } {
      [x, y] = [near.x, near.y].filter_map(scaled => scaled.divide_to_float(near.divisor))
        else panic("both are small")
      if first == second {
        own = tried.filter(shape => shape.name == map.names[first])
        expect scribbles.has_overlap_at(own, (x, y)) or scribbles.has_knot_at(own, (x, y))
      } else {
        expect scribbles.share_land_at(tried, [map.names[first], map.names[second]], (x, y))
      }

      continue
    }

    expect not scribbles.has_overlap(tried)
    pairs = contacts.neighbors(map, plan).map(((a, b), _) => map.names[a] + map.names[b])
    expect pairs.sorted() == scribbles.neighbors(tried)
    shapes = tried
  }
}

fn is_refused(shapes: [Shape]) -> Bool {
  _ = lay_out(scribbles.written(shapes)) catch Overlap(_) { return true }
  false
}

test "a polygon that's refused by itself is refused on any map" (seed: u64) {
  var rng = random.new(seed)
  knot = [Shape { name: "K", rings: [scribbles.knot(edit rng)] }]
  expect is_refused(knot)
  for _ in 0..40 {
    alone = if rng.below(2) == 0 {
      copy knot[..]
    } else {
      scribbles.with_another_ring([], edit rng)
    }

    if not is_refused(alone) { continue }
    var shapes = scribbles.with_another_ring(alone, edit rng)

    // A corner in the middle is the likeliest to make a difference.
    if shapes.size > 1 and rng.below(2) == 0 { shapes[1].rings[0][0] = scribbles.middle }
    expect is_refused(shapes)
  }
}
