// What the outlines say about who is beside whom, for claims to use. It's worked out straight from
// the rings' edges, and shares no step with the code.
//
// A position on a line is given as a corner's number, since those are in order along every line.
// It stands for the part of the line that comes just after that corner.
import ./lines { Line }
import ./outlines { Corner, District, Outlines, Ring }

// Whether some part of some line has one of the two districts on each side. Such a part has a
// length, since an edge says nothing about the corner where it ends.
pub spec fn share_a_border(map: Outlines, a: District, b: District) -> Bool {
  any line: Line, place: Corner { face_each_other(map, line, place, a, b) }
}

pub spec fn face_each_other(
  map: Outlines,
  line: Line,
  place: Corner,
  a: District,
  b: District,
) -> Bool {
  (a_side, b_side) = (side(map, line, place, a), side(map, line, place, b))
  (a_side > 0 and b_side < 0) or (a_side < 0 and b_side > 0)
}

// Whether two edges have their land on the same side of the line. The districts may be the same.
pub spec fn clash(map: Outlines, line: Line, place: Corner, a: District, b: District) -> Bool {
  do_clash(a, b, side(map, line, place, a), side(map, line, place, b))
}

pub spec fn do_clash(a: District, b: District, a_side: Int, b_side: Int) -> Bool {
  if a == b { a_side > 1 or a_side < -1 } else { a_side == b_side and a_side != 0 }
}

// Returns 1 if the edges there have the district on their left, and -1 if on their right. It's 0 if
// the district has no edge there, or is on both sides.
pub spec fn side(map: Outlines, line: Line, place: Int, district: District) -> Int {
  map.rings.sum(ring => ring_side(map, ring, ring.corners.size, line, place, district))
}

// The same, from the edges between a ring's first `count` corners.
pub spec fn ring_side(
  map: Outlines,
  ring: Ring,
  count: Int,
  line: Line,
  place: Int,
  district: District,
) -> Int {
  if count < 2 or count > ring.corners.size or ring.district != district { return 0 }
  (start, end) = (ring.corners[count - 2], ring.corners[count - 1])
  way = edge_side(map, start, end, line, place)
  ring_side(map, ring, count - 1, line, place, district)
    + if has_land_on_left(map, ring) { way } else { -way }
}

// Returns 1 if the edge runs forward over that part of the line, and -1 if it runs backward.
pub spec fn edge_side(map: Outlines, start: Corner, end: Corner, line: Line, place: Int) -> Int {
  if not is_on(map, line, start) or not is_on(map, line, end) { return 0 }
  if start <= place < end { 1 } else if end <= place < start { -1 } else { 0 }
}

pub spec fn is_on(map: Outlines, line: Line, corner: Corner) -> Bool {
  corner < map.points.size and line.has(map.points[corner])
}

pub spec fn has_land_on_left(map: Outlines, ring: Ring) -> Bool {
  (doubled_area(map, ring, ring.corners.size) > 0) != ring.is_hole
}

// The trapezoid formula, over a ring's first `count` corners.
pub spec fn doubled_area(map: Outlines, ring: Ring, count: Int) -> Int {
  if count < 2 or count > ring.corners.size { return 0 }
  a = map.points.get(ring.corners[count - 2]) else return 0
  b = map.points.get(ring.corners[count - 1]) else return 0
  doubled_area(map, ring, count - 1) + (a.x.value() - b.x.value()) * (a.y.value() + b.y.value())
}
