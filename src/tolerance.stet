// Adjusts rounded outlines so that they meet: corners that are close merge, and edges bend through
// the corners that are close to them. No new point is made, so the corners keep their numbers.
import parallel
import ./distances { Distance }
import ./geometry { Point }
import ./erasure { Erased }
import ./nearby { Index }
import ./outlines { Corner, Outlines, Ring }

// A corner that an adjusted ring goes through, and its distance from the corner that moved there or
// the edge that bent there.
pub data Shift { to: Corner, distance: Distance }

// `shifts` has each district's greatest, or none if nothing moved.
pub data Adjusted { map: Outlines, shifts: List<Shift?> }

pub fn adjust(map: Outlines, tolerance: Distance) -> Adjusted fails Erased {
  turns = parallel.map(map.rings, ring => map.straightened(ring).map(corner => corner))
  var corners = turns.flat_map(ring => ring)
  corners.sort()
  corners.dedup()

  points = map.points
  homes = merge(corners, points, tolerance)
  stayed = Index.of(corners.filter(corner => homes[corner] == corner), points)
  router = Router { points, homes, stayed, tolerance }
  redrawn = parallel.map(turns, ring => router.redraw(ring))

  var rings = List<Ring>(), shifts = List<Shift?>.filled(map.names.size, none)
  for i, ring in map.rings {
    rings.push(Ring { ..ring, corners: redrawn[i].0 })
    if redrawn[i].1 is some(shift) { keep_greater(edit shifts[ring.district], shift) }
  }

  adjusted = Outlines { ..map, rings }
  erasure.check(map, adjusted)
  Adjusted { map: adjusted, shifts }
}

// Returns where each corner goes, which is its own place if it stays. Only those that stay look
// around them, and they're far apart, so a crowd of corners doesn't take quadratic time.
fn merge(corners: [Corner], points: [Point], tolerance: Distance) -> List<Corner> {
  index = Index.of(corners, points)
  var homes = List<Corner>.filled_by(points.size, corner => corner)
  for corner in corners {
    if homes[corner] != corner { continue }
    for later in index.near(points[corner], points[corner], tolerance) {
      if later <= corner { continue }
      distance = distances.between(points[later], points[corner])
      is_nearest = homes[later] == later
        or distance.compare(distances.between(points[later], points[homes[later]])) < 0
      if is_nearest and distance.is_within(tolerance) { homes[later] = corner }
    }
  }

  homes
}

type Router { points: [Point], homes: List<Corner>, stayed: Index, tolerance: Distance }

// Takes the corners where a ring turns, and returns the closed ring that they become, with its
// greatest shift.
fn Router.redraw(self, turns: [Corner]) -> (List<Corner>, Shift?) {
  var corners = List<Corner>(), greatest: Shift? = none
  for i, start in turns {
    for shift in @route(start, turns[(i + 1) % turns.size]) {
      corners.push(shift.to)
      keep_greater(edit greatest, shift)
    }
  }

  if corners.first() is some(first) { corners.push(first) }
  (corners, greatest)
}

// Returns where an edge's start goes, and then each corner that the edge bends through.
fn Router.route(self, start: Corner, end: Corner) -> List<Shift> {
  home = @homes[start]
  var bends = @bends(min(start, end), max(start, end))
  if start > end { bends.reverse() }
  [Shift { to: home, distance: distances.between(@points[start], @points[home]) }] + bends
}

// Goes from the earlier end, so that two rings bend an edge that they share in the same way.
fn Router.bends(self, earlier: Corner, later: Corner) -> List<Shift> {
  (from, to) = (@points[earlier], @points[later])
  var bends = List<Shift>()
  for corner in @stayed.near(from, to, @tolerance) {
    if corner == @homes[earlier] or corner == @homes[later] { continue }
    distance = distances.to_inside_of(from, to, @points[corner]) else continue
    if distance.is_within(@tolerance) { bends.push(Shift { to: corner, distance }) }
  }

  bends.sort_with((a, b) => {
    lead =
      distances.along(from, to, @points[a.to]).compare(distances.along(from, to, @points[b.to]))
    lead < 0 or (lead == 0 and a.to < b.to)
  })

  bends
}

// A shift of zero doesn't count, and in a tie the earlier corner does.
fn keep_greater(edit greatest: Shift?, shift: Shift) {
  if shift.distance.squared.is_zero() { return }
  if greatest is some(kept) {
    lead = shift.distance.compare(kept.distance)
    if lead < 0 or (lead == 0 and kept.to <= shift.to) { return }
  }

  greatest = shift
}
