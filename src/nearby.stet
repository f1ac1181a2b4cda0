// Finds the corners that are near a point or an edge, without looking at all the others.
import big { Integer }
import ./distances { Distance }
import ./geometry { Point, small }
import ./outlines { Corner }

// A k-d tree. The middle node of each range splits the others, by x and by y in turn, and has the
// box around them all.
pub type Index { points: [Point], nodes: List<Node> }

data Node { corner: Corner, box: Box }

// Each side is given by a corner that's on it.
data Box { west: Corner, east: Corner, south: Corner, north: Corner }

fn Box.of(corner: Corner) -> Box {
  Box { west: corner, east: corner, south: corner, north: corner }
}

// `points` are those of an Outlines, so the corners' own numbers are their order by x.
pub fn Index.of(corners: [Corner], points: [Point]) -> Index {
  var by_y = copy corners
  by_y.sort_with((a, b) => points[a].y.compare(points[b].y) < 0)
  var y_ranks = List.filled(points.size, 0)
  for rank, corner in by_y { y_ranks[corner] = rank }

  var nodes = corners.map(corner => Node { corner, box: Box.of(corner) })
  arrange(edit nodes, y_ranks, is_by_x: true)
  Index { points, nodes }
}

fn arrange(edit nodes: [Node], y_ranks: [Int], is_by_x: Bool) {
  if nodes.size <= 1 { return }
  nodes.sort_by_int(node => if is_by_x { node.corner } else { y_ranks[node.corner] })
  var box = Box.of(nodes[0].corner)
  for Node { corner, .. } in nodes {
    box.west = min(box.west, corner)
    box.east = max(box.east, corner)
    if y_ranks[corner] < y_ranks[box.south] { box.south = corner }
    if y_ranks[corner] > y_ranks[box.north] { box.north = corner }
  }

  middle = nodes.size / 2
  nodes[middle].box = box
  arrange(edit nodes[..middle], y_ranks, not is_by_x)
  arrange(edit nodes[middle + 1..], y_ranks, not is_by_x)
}

// Returns every corner that's within `reach` of the edge, and a few that are nearly so, in no
// particular order. The edge may be a single point.
pub fn Index.near(self, from: Point, to: Point, reach: Distance) -> List<Corner> {
  var found = List<Corner>()
  collect(@nodes, Zone.around(from, to, reach), @points, edit found)
  found
}

fn collect(nodes: [Node], zone: Zone, points: [Point], edit found: List<Corner>) {
  middle = nodes.size / 2
  Node { corner, box } = nodes.get(middle) else return
  if not zone.meets(box, points) { return }
  if zone.meets(Box.of(corner), points) { found.push(corner) }
  collect(nodes[..middle], zone, points, edit found)
  collect(nodes[middle + 1..], zone, points, edit found)
}

// The part of an upright box that's in a band along a slanted edge, if there is one. The box alone
// would hold much of the map, for a long edge.
data Zone { west: Integer, east: Integer, south: Integer, north: Integer, band: Band? }

// The points where dx * y - dy * x is from `low` to `high`.
data Band { dx: Integer, dy: Integer, low: Integer, high: Integer }

// Coordinates are whole numbers, so rounding a margin down loses no corner.
fn Zone.around(from: Point, to: Point, reach: Distance) -> Zone {
  margin = reach.rounded_down()
  (west, east) = widened(from.x, to.x, margin)
  (south, north) = widened(from.y, to.y, margin)
  if from.x == to.x or from.y == to.y { return Zone { west, east, south, north, band: none } }

  (dx, dy) = (to.x.sub(from.x), to.y.sub(from.y))
  offset = dx.mul(from.y).sub(dy.mul(from.x))
  (low, high) = widened(offset, offset, reach.times(distances.between(from, to)).rounded_down())
  Zone { west, east, south, north, band: Band { dx, dy, low, high } }
}

fn widened(a: Integer, b: Integer, margin: Integer) -> (Integer, Integer) {
  if a.compare(b) <= 0 { (a.sub(margin), b.add(margin)) } else { (b.sub(margin), a.add(margin)) }
}

fn Zone.meets(self, box: Box, points: [Point]) -> Bool {
  (west, east) = (points[box.west].x, points[box.east].x)
  (south, north) = (points[box.south].y, points[box.north].y)
  if east.compare(@west) < 0 or west.compare(@east) > 0 { return false }
  if north.compare(@south) < 0 or south.compare(@north) > 0 { return false }

  band = @band else return true

  // The box's corners that are farthest to each side of the edge.
  (left_x, right_x) = if band.dy.negative { (box.east, box.west) } else { (box.west, box.east) }
  (left_y, right_y) = if band.dx.negative { (box.south, box.north) } else { (box.north, box.south) }
  band.compare_at(points[left_x].x, points[left_y].y, band.low) >= 0
    and band.compare_at(points[right_x].x, points[right_y].y, band.high) <= 0
}

// Returns -1, 0 or 1, as dx * y - dy * x is less than the bound, equal to it or greater.
fn Band.compare_at(self, x: Integer, y: Integer, bound: Integer) -> Int {
  @small_compare_at(x, y, bound) else @dx.mul(y).sub(@dy.mul(x)).compare(bound)
}

fn Band.small_compare_at(self, x: Integer, y: Integer, bound: Integer) -> Int? {
  value = i128(try small(@dx)) * i128(try small(y)) - i128(try small(@dy)) * i128(try small(x))
  limit = try bound.to_i128()
  if value < limit { -1 } else if value > limit { 1 } else { 0 }
}
