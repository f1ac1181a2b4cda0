// Notices a polygon whose land doesn't survive an adjustment.
import big { Integer }
import ./edges
import ./lines { Line }
import ./meaning
import ./outlines { Corner, District, Outlines, Ring }
import ./stretches

// `at` is the earliest corner that the polygon had.
pub data Erased { district: District, at: Corner }
Erased is Ordered

// Takes the same polygons, before and after. Of several that are erased, it fails with the first.
pub fn check(before: Outlines, after: Outlines) fails Erased {
  adjusted = after.polygons()
  var erased = List<Erased>()
  for i, polygon in before.polygons() {
    if not is_erased(polygon, before, adjusted[i], after) { continue }
    corners = polygon.flat_map(ring => before.straightened(ring))
    at = corners.min() else panic("a polygon with land has a corner")
    erased.push(Erased { district: polygon[0].district, at })
  }

  if erased.min() is some(first) { fail first }
}

// An area of zero isn't enough to go by, since the two halves of a twisted ring may cancel.
fn is_erased(polygon: [Ring], before: Outlines, adjusted: [Ring], after: Outlines) -> Bool {
  left = doubled_area(adjusted, after).sign()
  if left > 0 { return false }

  // The holes have outgrown the ring around them.
  if left < 0 { return doubled_area(polygon, before).sign() > 0 }
  is_blank(after.only(adjusted)) and not is_blank(before.only(polygon))
}

// The outer ring's, less its holes'.
fn doubled_area(polygon: [Ring], map: Outlines) -> Integer {
  var area = Integer.from_int(0)
  for ring in polygon {
    enclosed = edges.doubled_area(ring, map).abs()
    area = if ring.is_hole { area.sub(enclosed) } else { area.add(enclosed) }
  }

  area
}

// Whether every edge is canceled by another, so that the outlines enclose nothing.
fn is_blank(map: Outlines) -> Bool {
  claim result == every line: Line, place: Corner, district: District {
    meaning.side(map, line, place, district) == 0
  }

  found = stretches.find(map) catch stretches.Overlap(_) { return false }
  found.is_empty()
}
