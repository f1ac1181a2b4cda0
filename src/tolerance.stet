// Adjusts rounded outlines so that they meet: corners that are close merge, and edges bend through
// the corners that are close to them. No new point is made, so the corners keep their numbers.
import parallel
import ./distances { Distance, are_within, is_beside }
import ./erasure { Erased }
import ./geometry { Point }
import ./nearby { Index }
import ./outlines { Corner, Outlines, Ring }

// A corner that an adjusted ring goes through, and its distance from the corner that moved there or
// the edge that bent there.
pub data Shift { to: Corner, distance: Distance }

// The tolerance is on the map's scale. `shifts` has each district's greatest, or none if nothing
// moved.
pub data Adjustment { tolerance: Distance, shifts: List<Shift?> }

pub fn adjust(edit map: Outlines, tolerance: Distance) -> Adjustment fails Erased {
  // Each ring keeps its district, and moves no farther than that district's shift says.
  claim if succeeds {
    map.points == (old map).points
      and map.rings.size == (old map).rings.size
      and result.shifts.size == (old map).names.size
      and every i, ring in (old map).rings {
        (moved, turns) = (map.rings[i], (old map).straightened(ring))
        (moved.district, moved.is_hole) == (ring.district, ring.is_hole) and every limit: Distance {
          if is_at_most(result.shifts.get(ring.district) else none, limit) {
            follows(moved.corners, turns, (old map).points, limit)
          }
        }
      }
  }

  claim if succeeds {
    every shift in result.shifts { is_at_most(shift, tolerance) }
  }

  turns = parallel.map(map.rings, ring => map.straightened(ring))
  var corners = turns.flat_map(ring => ring)
  corners.sort()
  corners.dedup()

  points = map.points
  homes = merge(corners, points, tolerance)
  stayed = Index.of(corners.filter(corner => homes[corner] == corner), points)
  router = Router { points, homes, stayed, tolerance }
  redrawn = parallel.map(turns, ring => router.redraw(ring))

  var rings = List<Ring>(), shifts = List<Shift?>.filled(map.names.size, none)
  for i, ring in map.rings {
    rings.push(Ring { ..ring, corners: redrawn[i].0 })
    if redrawn[i].1 is some(shift) { keep_greater(edit shifts[ring.district], shift) }
  }

  adjusted = Outlines { ..map, rings }
  erasure.check(map, adjusted)
  map = adjusted
  Adjustment { tolerance, shifts }
}

// Where nothing moved, that's at most any limit, even zero.
pub spec fn is_at_most(shift: Shift?, limit: Distance) -> Bool {
  if shift is some(moved) { moved.distance.is_at_most(limit) } else { true }
}

// Whether each edge of a closed ring has both ends within the limit of one edge between `turns`,
// and so lies wholly within it, and each of those turns is within the limit of a corner of the
// ring.
pub spec fn follows(ring: [Corner], turns: [Corner], points: [Point], limit: Distance) -> Bool {
  opaque
  (every k in 1..ring.size {
    are_near_one_edge(ring[k - 1], ring[k], turns, points, limit)
  })
    and every turn in turns {
      any corner in ring { is_close(turn, corner, points, limit) }
    }
}

spec fn are_near_one_edge(
  a: Corner,
  b: Corner,
  turns: [Corner],
  points: [Point],
  limit: Distance,
) -> Bool {
  opaque
  any i in 0..turns.size {
    is_near(a, turns[i], next(turns, i), points, limit)
      and is_near(b, turns[i], next(turns, i), points, limit)
  }
}

spec fn next(turns: [Corner], i: Int) -> Corner { turns.get(i + 1) else turns.get(0) else 0 }

spec fn is_close(a: Corner, b: Corner, points: [Point], limit: Distance) -> Bool {
  a < points.size and b < points.size and are_within(points[a], points[b], limit)
}

// Whether a corner is within the limit of the edge from `start` to `end`.
spec fn is_near(
  corner: Corner,
  start: Corner,
  end: Corner,
  points: [Point],
  limit: Distance,
) -> Bool {
  is_close(start, corner, points, limit)
    or is_close(end, corner, points, limit)
    or (max(corner, max(start, end)) < points.size
      and is_beside(points[min(start, end)], points[max(start, end)], points[corner], limit))
}

// Returns where each corner goes, which is its own place if it stays. Only those that stay look
// around them, and they're far apart, so a crowd of corners doesn't take quadratic time.
fn merge(corners: [Corner], points: [Point], tolerance: Distance) -> List<Corner> {
  claim result.size == points.size
  claim every corner, home in result { is_close(corner, home, points, tolerance) }

  index = Index.of(corners, points)
  var homes = List<Corner>.filled_by(points.size, corner => corner)
  for corner in corners {
    if homes[corner] != corner { continue }
    for later in index.near(points[corner], points[corner], tolerance) {
      if later <= corner { continue }
      distance = distances.between(points[later], points[corner])
      is_nearest = homes[later] == later
        or distance.compare(distances.between(points[later], points[homes[later]])) < 0
      if is_nearest and distance.is_within(tolerance) { homes[later] = corner }
    }
  }

  homes
}

type Router { points: [Point], homes: List<Corner>, stayed: Index, tolerance: Distance }
  claim every corner, home in @homes { is_close(corner, home, @points, @tolerance) }

// Takes the corners where a ring turns, and returns the closed ring that they become, with its
// greatest shift.
fn Router.redraw(self, turns: [Corner]) -> (List<Corner>, Shift?) {
  claim is_at_most(result.1, @tolerance)
  claim every limit: Distance {
    if is_at_most(result.1, limit) { follows(result.0, turns, @points, limit) }
  }

  var corners = List<Corner>(), greatest: Shift? = none
  for i, start in turns {
    invariant is_at_most(greatest, @tolerance) and (i == 0) == corners.is_empty()
    invariant every turn in turns[..i] { turn < @homes.size and corners.has(@homes[turn]) }
    invariant i == 0 or corners[0] == @homes[turns[0]]
    invariant every turn in turns[..i], limit: Distance {
      if is_at_most(greatest, limit) { is_close(turn, @homes[turn], @points, limit) }
    }

    invariant every k in 1..corners.size, limit: Distance {
      if is_at_most(greatest, limit) {
        are_near_one_edge(corners[k - 1], corners[k], turns, @points, limit)
      }
    }

    // The last corner so far is near the edge that comes to `start`.
    invariant every limit: Distance {
      if i > 0 and is_at_most(greatest, limit) {
        is_near(corners[corners.size - 1], turns[i - 1], next(turns, i - 1), @points, limit)
      }
    }

    route = @route(start, turns.get(i + 1) else turns[0])
    spec before = greatest
    for done, shift in route {
      invariant every limit: Distance {
        is_at_most(greatest, limit)
          == (is_at_most(before, limit)
            and every seen in route[..done] { seen.distance.is_at_most(limit) })
      }

      keep_greater(edit greatest, shift)
    }

    corners.append(route.map(shift => shift.to))
  }

  if corners.first() is some(first) { corners.push(first) }
  (corners, greatest)
}

// Returns where an edge's start goes, and then each corner that the edge bends through.
fn Router.route(self, start: Corner, end: Corner) -> List<Shift> {
  claim result.size > 0 and start < @homes.size and result[0].to == @homes[start]
  claim every limit: Distance {
    if result[0].distance.is_at_most(limit) { is_close(start, result[0].to, @points, limit) }
  }

  claim every shift in result { shift.distance.is_at_most(@tolerance) }
  claim every shift in result, limit: Distance {
    if shift.distance.is_at_most(limit) { is_near(shift.to, start, end, @points, limit) }
  }

  home = @homes[start]
  var bends = @bends(min(start, end), max(start, end))
  if start > end { bends.reverse() }
  [Shift { to: home, distance: distances.between(@points[start], @points[home]) }] + bends
}

// Goes from the earlier end, so that two rings bend an edge that they share in the same way.
fn Router.bends(self, earlier: Corner, later: Corner) -> List<Shift> {
  claim every shift in result { shift.distance.is_at_most(@tolerance) }
  claim every shift in result, limit: Distance {
    max(shift.to, max(earlier, later)) < @points.size
      and if shift.distance.is_at_most(limit) {
        is_beside(@points[earlier], @points[later], @points[shift.to], limit)
      }
  }

  (from, to) = (@points[earlier], @points[later])
  var bends = List<Shift>()
  for corner in @stayed.near(from, to, @tolerance) {
    if corner == @homes[earlier] or corner == @homes[later] { continue }
    distance = distances.to_inside_of(from, to, @points[corner]) else continue
    if distance.is_within(@tolerance) { bends.push(Shift { to: corner, distance }) }
  }

  bends.sort_with((a, b) => {
    lead =
      distances.along(from, to, @points[a.to]).compare(distances.along(from, to, @points[b.to]))
    lead < 0 or (lead == 0 and a.to < b.to)
  })

  bends
}

// A shift of zero doesn't count, and in a tie the earlier corner does.
fn keep_greater(edit greatest: Shift?, shift: Shift) {
  claim every limit: Distance {
    is_at_most(greatest, limit) == (is_at_most(old greatest, limit) and is_at_most(shift, limit))
  }

  if shift.distance.squared.is_zero() { return }
  if greatest is some(kept) {
    lead = shift.distance.compare(kept.distance)
    if lead < 0 or (lead == 0 and kept.to <= shift.to) { return }
  }

  greatest = shift
}
