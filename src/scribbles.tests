// Random outlines at any angle, which may cross, double back and overlap, and a slow model of them
// that shares nothing with the program. It counts how often each ring winds around a sample point.
import random { Rng }
import ./mosaic { Shape }
import ./spots { Spot, edges }

// Corners are on a small grid, so they often coincide. Nothing is then as thin as `hair`.
const grid = 5
const hair = 1e-7

pub type Sample = (F64, F64)

// Returns the shapes with one more ring, as a new polygon or as a hole. That's often a copy of an
// earlier ring, since one that fills a hole or undoes a mistake would seldom come by chance.
pub fn with_another_ring(shapes: [Shape], edit rng: Rng) -> List<Shape> {
  corners = [3, 3, 3, 4, 5, 7][rng.below(6)]
  var ring = List<Spot>.filled_by(corners, _ => (rng.below(grid), rng.below(grid)))
  if not shapes.is_empty() and rng.below(3) == 0 {
    rings = shapes.flat_map(shape => shape.rings)
    ring = rings[rng.below(rings.size)]
  }

  var longer = copy shapes
  if not shapes.is_empty() and rng.below(3) == 0 {
    longer[rng.below(shapes.size)].rings.push(ring)
  } else {
    longer.push(Shape { name: ["A", "B", "C"][rng.below(3)], rings: [ring] })
  }

  longer
}

// The middle of the grid.
pub const middle: Spot = (2, 2)

// Returns a ring of three wedges, whose edges pass straight through the middle. It crosses itself
// and covers no land twice, which a scribble hardly ever does.
pub fn knot(edit rng: Rng) -> List<Spot> {
  var ways: List<Spot> = [(2, 0), (2, 1), (1, 1), (1, 2), (0, 1), (-1, 2), (-2, 2), (-2, 1)]
  while ways.size > 3 { _ = ways.remove(rng.below(ways.size)) }
  [(0, 1), (1, 1), (1, -1), (2, -1), (2, 1), (0, -1)].map(
    ((way, sign)) => (middle.0 + sign * ways[way].0, middle.1 + sign * ways[way].1)
  )
}

// Returns the ring with a spike, from a point of the grid on one of its edges. The spike may bend,
// or lie along the edge, and the ring may then start anywhere on it.
pub fn with_spike(ring: [Spot], edit rng: Rng) -> List<Spot> {
  at = rng.below(ring.size)
  (a, b) = edges(ring)[at]
  steps = max((b.0 - a.0).gcd(b.1 - a.1), 1)
  step = rng.below(steps)
  foot = (a.0 + (b.0 - a.0) / steps * step, a.1 + (b.1 - a.1) / steps * step)
  out = [foot] + List<Spot>.filled_by(1 + rng.below(3), _ => (rng.below(grid), rng.below(grid)))
  var spiked = ring[..at + 1] + out + out.reversed() + ring[at + 1..]
  spiked.split_off(rng.below(spiked.size)) + spiked
}

// Writes the shapes for `samples.map_json`, with each edge cut into equal `parts`. That has to
// divide 1000.
pub fn written(shapes: [Shape], parts: Int = 1) -> List<Text> {
  shapes.map(shape => {
    rings = shape.rings.map(ring => edges(ring).flat_map(((a, b)) => List.filled_by(parts, i => {
      along = i * 1000 / parts
      "{1000 * a.0 + along * (b.0 - a.0)}e-3,{1000 * a.1 + along * (b.1 - a.1)}e-3"
    })))

    "{shape.name}: {rings.map(corners => corners.join(" ")).join(" / ")}"
  })
}

fn all_edges(shapes: [Shape]) -> List<(Spot, Spot)> {
  shapes.flat_map(shape => shape.rings.flat_map(ring => edges(ring))).filter(((a, b)) => a != b)
}

fn sample(spot: Spot) -> Sample { (F64(spot.0), F64(spot.1)) }

// Above zero if the sample is on the left of the line from `a` to `b`, and below if on its right.
fn leftness(a: Spot, b: Spot, at: Sample) -> F64 {
  F64(b.0 - a.0) * (at.1 - F64(a.1)) - F64(b.1 - a.1) * (at.0 - F64(a.0))
}

// Counts in the direction that the ring runs as a whole.
fn winding(ring: [Spot], at: Sample) -> Int {
  var count = 0, area = 0
  for (a, b) in edges(ring) {
    area += a.0 * b.1 - b.0 * a.1
    if F64(a.1) <= at.1 < F64(b.1) and leftness(a, b, at) > 0.0 { count += 1 }
    if F64(b.1) <= at.1 < F64(a.1) and leftness(a, b, at) < 0.0 { count -= 1 }
  }

  if area > 0 { count } else { -count }
}

// Returns the owners of the land at a point, or none if the outlines make no sense there.
fn owners(shapes: [Shape], at: Sample) -> List<Text>? {
  var names = List<Text>()
  for shape in shapes {
    windings = shape.rings.map(ring => winding(ring, at))
    cover = windings[0] - windings[1..].sum()
    if cover < 0 or windings.any(count => count < 0 or count > 1) { return none }
    if cover == 1 { names.push(shape.name) }
  }

  if names.size > 1 { none } else { names }
}

// Cuts the map into strips in which no edges cross, and looks just above each edge in each strip.
pub fn has_overlap(shapes: [Shape]) -> Bool {
  slanted = all_edges(shapes).filter(((a, b)) => a.0 != b.0)
  var cuts = all_edges(shapes).map(((a, _)) => F64(a.0))
  for (a, b) in slanted {
    for (c, d) in slanted {
      (at_a, at_b) = (leftness(c, d, sample(a)), leftness(c, d, sample(b)))
      if at_a > 0.0 and at_b < 0.0 {
        cuts.push((F64(b.0) * at_a - F64(a.0) * at_b) / (at_a - at_b))
      }

      if at_a < 0.0 and at_b > 0.0 {
        cuts.push((F64(a.0) * at_b - F64(b.0) * at_a) / (at_b - at_a))
      }
    }
  }

  cuts.sort_by(x => x)
  cuts.dedup()
  for i in 1..cuts.size {
    x = (cuts[i - 1] + cuts[i]) / 2.0
    for (a, b) in slanted {
      y = F64(a.1) + F64(b.1 - a.1) * (x - F64(a.0)) / F64(b.0 - a.0)
      if (F64(a.0) < x) != (F64(b.0) < x) and owners(shapes, (x, y + hair)) is none { return true }
    }
  }

  false
}

// Returns points on both sides of each edge's direction, all round the place.
fn samples_around(shapes: [Shape], place: Sample) -> List<Sample> {
  var samples = List<Sample>()
  for (a, b) in all_edges(shapes) {
    (dx, dy) = (F64(b.0 - a.0), F64(b.1 - a.1))
    for step in [1e-4, -1e-4] {
      for aside in [hair, -hair] {
        samples.push((place.0 + step * dx - aside * dy, place.1 + step * dy + aside * dx))
      }
    }
  }

  samples
}

pub fn has_overlap_at(shapes: [Shape], place: Sample) -> Bool {
  samples_around(shapes, place).any(at => owners(shapes, at) is none)
}

// Whether some land at the place is in a polygon of each of the two districts.
pub fn share_land_at(shapes: [Shape], names: [Text], place: Sample) -> Bool {
  samples_around(shapes, place)
    .any(at => names.all(name => shapes.any(shape => owners([copy shape], at) == [copy name])))
}

// Whether a ring goes straight through the place on three lines, and never turns there. That's the
// one way to cross itself that needn't overlap anything.
pub fn has_knot_at(shapes: [Shape], place: Sample) -> Bool {
  shapes.any(shape => shape.rings.any(ring => {
    sides = edges(ring).filter(((a, b)) => a != b)
    var directions = Set<Spot>()
    for i, (a, b) in sides {
      onward = sample(sides[(i + 1) % sides.size].1)
      if sample(b) == place and leftness(a, b, onward) != 0.0 { return false }
      (from, to, steps) = (min(a, b), max(a, b), (b.0 - a.0).gcd(b.1 - a.1))
      if leftness(a, b, place).abs() < hair and F64(from.0) <= place.0 <= F64(to.0) {
        directions.add(((to.0 - from.0) / steps, (to.1 - from.1) / steps))
      }
    }

    directions.size >= 3
  }))
}

// Returns pairs such as "AB", in order. A border can only change hands at a point of the grid, so
// this looks across each edge once between each two of those.
pub fn neighbors(shapes: [Shape]) -> List<Text> {
  var pairs = Set<Text>()
  for (a, b) in all_edges(shapes) {
    (dx, dy) = (F64(b.0 - a.0), F64(b.1 - a.1))
    steps = (b.0 - a.0).gcd(b.1 - a.1)
    for step in 0..steps {
      along = (F64(step) + 0.381966) / F64(steps)
      (x, y) = (F64(a.0) + along * dx, F64(a.1) + along * dy)
      some([left]) = owners(shapes, (x - hair * dy, y + hair * dx)) else continue
      some([right]) = owners(shapes, (x + hair * dy, y - hair * dx)) else continue
      if left != right { pairs.add([left, right].sorted().join("")) }
    }
  }

  pairs.keys().sorted()
}
