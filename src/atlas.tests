// A mosaic's edges have just four slopes, so these tests draw at any angle.
import random { Rng }
import ./samples { atlas_of }
import ./spots { Spot, edges, turn }

// Each ring is a district, which is named by its position.
fn numbered(rings: [List<Spot>]) -> List<Text> {
  List.filled_by(rings.size, i => "{i}: {rings[i].map(((x, y)) => "{x},{y}").join(" ")}")
}

fn scribble(corners: Size, edit rng: Rng) -> List<Spot> {
  List<Spot>.filled_by(corners, _ => (rng.below(7), rng.below(7)))
}

// Two counterclockwise triangles are apart if one is wholly beyond an edge of the other. With a
// `clearance` of 0 they may touch, and with 1 they may not.
fn are_apart(one: [Spot], other: [Spot], clearance: Int) -> Bool {
  edges(one).any(((a, b)) => other.all(spot => turn(a, b, spot) <= -clearance))
    or edges(other).any(((a, b)) => one.all(spot => turn(a, b, spot) <= -clearance))
}

fn share_a_border(one: [Spot], other: [Spot]) -> Bool {
  edges(one).any(((a, b)) => edges(other).any(((c, d)) => {
    (ours, theirs) = ([a, b].sorted(), [c, d].sorted())
    turn(a, b, c) == 0 and turn(a, b, d) == 0 and ours[0] < theirs[1] and theirs[0] < ours[1]
  }))
}

test "triangles overlap, border or touch as each pair does by itself" (seed: u64) {
  var rng = random.new(seed), triangles = List<List<Spot>>()
  for attempt in 0..300 {
    var triangle = scribble(3, edit rng)
    area = turn(triangle[0], triangle[1], triangle[2])
    if area == 0 { continue }
    if area < 0 { triangle.reverse() }
    if triangles.all(other => are_apart(triangle, other, 0)) {
      triangles.push(triangle)
    } else if attempt % 20 == 0 {
      expect atlas_of(numbered(triangles + [triangle])) fails BadMap { .. }
    }
  }

  found = atlas_of(numbered(triangles))
  for j, later in triangles {
    for i, earlier in triangles[..j] {
      are_neighbors = share_a_border(earlier, later)
      expect found.neighbors.has((i, j)) == are_neighbors
      expect found.corner_contacts.has((i, j))
        == not (are_neighbors or are_apart(earlier, later, 1))
    }
  }
}

test "a scribble is refused, or has the area that its corners give" (seed: u64) {
  var rng = random.new(seed)
  for _ in 0..30 {
    ring = scribble(3 + rng.below(6), edit rng)
    doubled_area =
      List.filled_by(ring.size - 1, i => turn(ring[0], ring[i], ring[i + 1])).sum().abs()
    found = atlas_of(numbered([copy ring])) catch BadMap(_) { continue }
    areas = found.pieces[0].filter_map(piece => found.plan.regions[piece].doubled_area.to_int())
    expect areas.all(area => area > 0) and areas.sum() == doubled_area
  }
}
