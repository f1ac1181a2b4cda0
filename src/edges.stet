// Groups the outlines' edges by their exact lines.
import big { Integer }
import ./geometry
import ./lines { Line }
import ./meaning { edge_side, is_on, ring_side, side }
import ./outlines { Corner, District, Outlines, Ring }

// One end of an edge. From `at` on, the district has `step` more edges on the line with its land on
// their left. An edge with its land on the right counts as -1, so two edges between parts of one
// district cancel out.
pub data Mark { at: Corner, district: District, step: Step }
pub type Step = Int where -1 <= it <= 1

pub type ByLine = Map<Line, List<Mark>>

pub fn by_line(map: Outlines) -> ByLine {
  claim every line, marks in result { are_sound(marks, line, map) }
  claim every line: Line, place: Corner, district: District {
    filed(result, line, place, district) == side(map, line, place, district)
  }

  var found = ByLine()
  for done, ring in map.rings {
    invariant every line: Line, place: Corner, district: District {
      filed(found, line, place, district) == map.rings[..done].sum(
        seen => ring_side(map, seen, seen.corners.size, line, place, district)
      )
    }

    add_ring(edit found, ring, map)
  }

  found
}

fn add_ring(edit found: ByLine, ring: Ring, map: Outlines) {
  proved require every line, marks in found { are_sound(marks, line, map) }
  claim every line, marks in found { are_sound(marks, line, map) }
  claim every line: Line, place: Corner, district: District {
    filed(found, line, place, district)
      == filed(old found, line, place, district)
        + ring_side(map, ring, ring.corners.size, line, place, district)
  }

  is_land_on_left = (doubled_area(ring, map).sign() > 0) != ring.is_hole
  for i in 1..ring.corners.size {
    invariant every line, marks in found { are_sound(marks, line, map) }

    // The marks so far say what the ring's edges up to here do.
    invariant every line: Line, place: Corner, district: District {
      filed(found, line, place, district)
        == filed(old found, line, place, district) + ring_side(map, ring, i, line, place, district)
    }

    (start, end) = (ring.corners[i - 1], ring.corners[i])
    if is_land_on_left {
      add_edge(edit found, start, end, ring.district, map)
    } else {
      add_edge(edit found, end, start, ring.district, map)
    }
  }
}

// Takes an edge that has the owner's land on its left.
fn add_edge(edit found: ByLine, start: Corner, end: Corner, owner: District, map: Outlines) {
  proved require every line, marks in found { are_sound(marks, line, map) }
  claim every line, marks in found { are_sound(marks, line, map) }
  claim every line: Line, place: Corner, district: District {
    filed(found, line, place, district)
      == filed(old found, line, place, district)
        + if district == owner { edge_side(map, start, end, line, place) } else { 0 }
  }

  if start == end { return }
  (from, to) = (map.points[min(start, end)], map.points[max(start, end)])
  line = Line.through(from, to)
  prove every other: Line {
    if other.has(from) and other.has(to) { other == line }
  } by {
    lines.two_points_decide(other, line, from, to)
  }

  edit marks = found.get_or_insert(line, [])
  marks.push(Mark { at: start, district: owner, step: 1 })
  marks.push(Mark { at: end, district: owner, step: -1 })
}

// It's negative if the ring runs clockwise.
pub fn doubled_area(ring: Ring, map: Outlines) -> Integer {
  claim result.value() == meaning.doubled_area(map, ring, ring.corners.size)

  var area = Integer.from_int(0)
  for i in 1..ring.corners.size {
    invariant area.value() == meaning.doubled_area(map, ring, i)

    (start, end) = (map.points[ring.corners[i - 1]], map.points[ring.corners[i]])
    area = area.add(geometry.doubled_area_under(start, end))
  }

  area
}

// What one line's marks say about a district, just after the corner `place`: 1 if it's on the left,
// -1 if it's on the right, and 0 if it's on both sides or neither.
pub spec fn balance_at(marks: [Mark], district: District, place: Int) -> Int {
  marks.sum(mark => if mark.district == district and mark.at <= place { mark.step } else { 0 })
}

pub spec fn total(marks: [Mark], district: District) -> Int {
  marks.sum(mark => if mark.district == district { mark.step } else { 0 })
}

pub spec fn filed(found: ByLine, line: Line, place: Int, district: District) -> Int {
  if found.get(line) is some(marks) { balance_at(marks, district, place) } else { 0 }
}

// Whether the marks are all on the line, and every edge that starts also ends.
pub spec fn are_sound(marks: [Mark], line: Line, map: Outlines) -> Bool {
  (every mark in marks { is_on(map, line, mark.at) })
    and every district: District { total(marks, district) == 0 }
}
