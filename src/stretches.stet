// Groups the outlines' edges by their exact lines, and matches the parts that run side by side.
// What comes out has forgotten where the corners along a straight border were.
import big { Integer }
import ./geometry { Place, Point }
import ./lines { Line }
import ./outlines { Corner, District, Outlines, Ring }

// Who is on each hand, for someone who walks from an earlier corner to a later one.
pub data Sides { left: District?, right: District? }

// A straight piece of border that can't be made longer without changing its sides.
pub data Stretch { from: Corner, to: Corner, sides: Sides }

// Returns one of the districts beside it.
pub fn Stretch.district(self) -> District {
  @sides.left else @sides.right else panic("a stretch has a district on some side")
}

// Two districts cover the same land. If they're the same district, its outline covers some land
// twice, crosses itself or has a hole outside it.
pub data Overlap { near: Place, first: District, second: District }

pub fn overlap(near: Place, a: District, b: District) -> Overlap {
  Overlap { near, first: min(a, b), second: max(a, b) }
}

// One end of an edge. From `at` on, the district has `step` more edges on the line with its land on
// their left. An edge with its land on the right counts as -1, so two edges between parts of one
// district cancel out.
data Mark { at: Corner, district: District, step: Step }
type Step = Int where -1 <= it <= 1

// An overlap that shows on one line: from `at` on, two edges have their land on the same side.
data Clash { at: Corner, first: District, second: District }
Clash is Ordered

// Returns the stretches in the order of their starts.
pub fn find(map: Outlines) -> List<Stretch> fails Overlap {
  var by_line = Map<Line, List<Mark>>()
  for ring in map.rings {
    is_land_on_left = is_counterclockwise(ring, map.points) != ring.is_hole
    for i in 1..ring.corners.size {
      (start, end) = (ring.corners[i - 1], ring.corners[i])
      if start == end { continue }

      step: Step = if is_land_on_left { 1 } else { -1 }
      line = Line.through(map.points[min(start, end)], map.points[max(start, end)])
      edit marks = by_line.get_or_insert(line, [])
      marks.push(Mark { at: start, district: ring.district, step })
      marks.push(Mark { at: end, district: ring.district, step: -step })
    }
  }

  var stretches = List<Stretch>(), clashes = List<Clash>()
  for _, edit marks in by_line {
    marks.sort_by_int(mark => mark.at)
    stretches.append(match_line(marks) catch clash {
      clashes.push(clash)
      continue
    })
  }

  // The lines are in the order of the input, which mustn't choose the overlap that's reported.
  if clashes.min() is some(clash) {
    fail overlap(map.points[clash.at].place(), clash.first, clash.second)
  }

  stretches.sort_by_int(stretch => stretch.from)
  stretches
}

fn is_counterclockwise(ring: Ring, points: [Point]) -> Bool {
  var area = Integer.from_int(0)
  for i in 1..ring.corners.size {
    area =
      area.add(geometry.doubled_area_under(points[ring.corners[i - 1]], points[ring.corners[i]]))
  }

  area.sign() > 0
}

// Takes the marks of one line, in their order along it.
fn match_line(marks: [Mark]) -> List<Stretch> fails Clash {
  require every i in 1..marks.size { marks[i - 1].at <= marks[i].at }

  // Each stretch has a length, and has the sides that the edges give it all along that length.
  claim if succeeds {
    every stretch in result { is_true_to(stretch, marks) }
  }

  // No part of the line where the edges leave a border is missed.
  claim if succeeds and marks.last() is some(last) { misses_nothing(result, marks, last.at) }

  // A corner where nothing changes never ends a stretch.
  claim if succeeds { are_distinct(result) }

  var stretches = List<Stretch>(), balances = Map<District, Int>()
  for i in 1..marks.size {
    invariant every district: District {
      (balances.get(district) else 0) == total(marks[..i - 1], district)
    }

    invariant every _, balance in balances { balance != 0 }
    invariant every stretch in stretches {
      is_true_to(stretch, marks) and stretch.to <= marks[i - 1].at
    }

    invariant i > marks.size or misses_nothing(stretches, marks, marks[i - 1].at)
    invariant are_distinct(stretches)

    mark = marks[i - 1]
    add_mark(edit balances, mark)
    proof balance_between_marks(marks, i)
    if mark.at == marks[i].at or balances.is_empty() { continue }

    sides = sides_of(balances) else fail first_clash(balances, mark.at)
    add_stretch(edit stretches, Stretch { from: mark.at, to: marks[i].at, sides })
  }

  stretches
}

// Drops a balance of 0, so that the Map stays small however many districts a line passes.
fn add_mark(edit balances: Map<District, Int>, mark: Mark) {
  balance = (balances.get(mark.district) else 0) + mark.step
  if balance == 0 {
    _ = balances.swap_remove(mark.district)
  } else {
    balances[mark.district] = balance
  }
}

// Each side of a line has room for one district. Returns none if they don't fit.
fn sides_of(balances: Map<District, Int>) -> Sides? {
  require every _, balance in balances { balance != 0 }
  claim if result is some(found) {
    every district: District { found.balance(district) == (balances.get(district) else 0) }
  }

  claim if result is some(found) and not balances.is_empty() { found.left != found.right }

  var sides = Sides { left: none, right: none }
  for district, balance in balances {
    edit side = if balance > 0 { sides.left } else { sides.right }
    if balance.abs() > 1 or side is not none { return none }
    side = district
  }

  sides
}

// Goes through the districts in order, since the Map's own order depends on where the corners are.
fn first_clash(balances: Map<District, Int>, at: Corner) -> Clash {
  districts = balances.keys().sorted()
  for i, second in districts {
    if balances[second].abs() > 1 { return Clash { at, first: second, second } }
    for first in districts[..i] {
      if balances[first] == balances[second] { return Clash { at, first, second } }
    }
  }

  panic("some side has too many districts")
}

// Lengthens the last stretch instead, if the new one carries it on.
fn add_stretch(edit stretches: List<Stretch>, stretch: Stretch) {
  if edit stretches.last() is some(last)
      and last.to == stretch.from
      and last.sides == stretch.sides {
    last.to = stretch.to
  } else {
    stretches.push(stretch)
  }
}

// What one line's edges say about a district, just after the corner `place`: 1 if it's on the left,
// -1 if it's on the right, and 0 if it's on both sides or neither.
spec fn balance_at(marks: [Mark], district: District, place: Int) -> Int {
  marks.sum(mark => if mark.district == district and mark.at <= place { mark.step } else { 0 })
}

spec fn Sides.balance(self, district: District) -> Int {
  (if @left == district { 1 } else { 0 }) - (if @right == district { 1 } else { 0 })
}

spec fn is_true_to(stretch: Stretch, marks: [Mark]) -> Bool {
  stretch.from < stretch.to
    and stretch.sides.left != stretch.sides.right
    and every place in stretch.from..stretch.to, district: District {
      stretch.sides.balance(district) == balance_at(marks, district, place)
    }
}

spec fn misses_nothing(stretches: [Stretch], marks: [Mark], end: Int) -> Bool {
  every place in 0..end, district: District {
    balance_at(marks, district, place) == 0
      or any stretch in stretches { stretch.from <= place < stretch.to }
  }
}

// Each stretch starts after the one before it, or else where that ends and with other sides.
spec fn are_distinct(stretches: [Stretch]) -> Bool {
  every i in 1..stretches.size {
    (earlier, later) = (stretches[i - 1], stretches[i])
    earlier.to < later.from or (earlier.to == later.from and earlier.sides != later.sides)
  }
}

spec fn total(marks: [Mark], district: District) -> Int {
  marks.sum(mark => if mark.district == district { mark.step } else { 0 })
}

// Between two marks, the earlier ones all count and the later ones don't.
proof fn balance_between_marks(marks: [Mark], passed: Int) {
  require 1 <= passed < marks.size
  require every i in 1..marks.size { marks[i - 1].at <= marks[i].at }
  claim every place in marks[passed - 1].at..marks[passed].at, district: District {
    balance_at(marks, district, place) == total(marks[..passed], district)
  }
}
