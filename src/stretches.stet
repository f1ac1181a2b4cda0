// Groups the outlines' edges by their exact lines, and matches the parts that run side by side.
// What comes out has forgotten where the corners along a straight border were.
import big { Integer }
import ./geometry { Line, Point }
import ./outlines { Corner, District, Outlines, Ring }

// Who is on each hand, for someone who walks from an earlier corner to a later one.
pub data Sides { left: District?, right: District? }

// A straight piece of border that can't be made longer without changing its sides.
pub data Stretch { from: Corner, to: Corner, sides: Sides }

// Returns one of the districts beside it.
pub fn Stretch.district(self) -> District {
  @sides.left else @sides.right else panic("a stretch has a district on some side")
}

// Two districts cover the same land. If they're the same district, its outline covers some land
// twice, crosses itself or has a hole outside it.
pub data Overlap { near: Point, first: District, second: District }

pub fn overlap(near: Point, a: District, b: District) -> Overlap {
  Overlap { near, first: min(a, b), second: max(a, b) }
}

// One end of an edge. From `at` on, the district has `step` more edges on the line with its land on
// their left. An edge with its land on the right counts as -1, so two edges between parts of one
// district cancel out.
data Mark { at: Corner, district: District, step: Step }
type Step = Int where -1 <= it <= 1

// Returns the stretches in the order of their starts.
pub fn find(map: Outlines) -> List<Stretch> fails Overlap {
  var lines = Map<Line, List<Mark>>()
  for ring in map.rings {
    is_land_on_left = is_counterclockwise(ring, map.points) != ring.is_hole
    for i in 1..ring.corners.size {
      (start, end) = (ring.corners[i - 1], ring.corners[i])
      if start == end { continue }

      step: Step = if is_land_on_left { 1 } else { -1 }
      line = Line.through(map.points[min(start, end)], map.points[max(start, end)])
      edit marks = lines.get_or_insert(line, [])
      marks.push(Mark { at: start, district: ring.district, step })
      marks.push(Mark { at: end, district: ring.district, step: -step })
    }
  }

  var stretches = List<Stretch>()
  for _, edit marks in lines {
    marks.sort_by_int(mark => mark.at)
    stretches.append(match_line(marks, map.points))
  }

  stretches.sort_by_int(stretch => stretch.from)
  stretches
}

fn is_counterclockwise(ring: Ring, points: [Point]) -> Bool {
  var area = Integer.from_int(0)
  for i in 1..ring.corners.size {
    area =
      area.add(geometry.doubled_area_under(points[ring.corners[i - 1]], points[ring.corners[i]]))
  }

  area.sign() > 0
}

// Takes the marks of one line, in their order along it.
fn match_line(marks: [Mark], points: [Point]) -> List<Stretch> fails Overlap {
  var stretches = List<Stretch>(), balances = Map<District, Int>()
  for i in 1..marks.size {
    mark = marks[i - 1]
    add_mark(edit balances, mark)
    if mark.at == marks[i].at or balances.is_empty() { continue }

    sides = sides_of(balances, points[mark.at])
    add_stretch(edit stretches, Stretch { from: mark.at, to: marks[i].at, sides })
  }

  stretches
}

// Drops a balance of 0, so that the Map stays small however many districts a line passes.
fn add_mark(edit balances: Map<District, Int>, mark: Mark) {
  balance = (balances.get(mark.district) else 0) + mark.step
  if balance == 0 {
    _ = balances.swap_remove(mark.district)
  } else {
    balances[mark.district] = balance
  }
}

// Each side of a line has room for one district.
fn sides_of(balances: Map<District, Int>, near: Point) -> Sides fails Overlap {
  var sides = Sides { left: none, right: none }
  for district, balance in balances {
    if balance.abs() > 1 { fail overlap(near, district, district) }
    edit side = if balance > 0 { sides.left } else { sides.right }
    if side is some(other) { fail overlap(near, other, district) }
    side = district
  }

  sides
}

// Lengthens the last stretch instead, if the new one carries it on.
fn add_stretch(edit stretches: List<Stretch>, stretch: Stretch) {
  if edit stretches.last() is some(last)
      and last.to == stretch.from
      and last.sides == stretch.sides {
    last.to = stretch.to
  } else {
    stretches.push(stretch)
  }
}
