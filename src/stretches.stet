// Matches the edges that run side by side on one line.
// What comes out has forgotten where the corners along a straight border were.
import ./edges { Mark, are_sound, balance_at, total }
import ./geometry { Place }
import ./lines { Line }
import ./meaning { do_clash, is_on, side }
import ./outlines { Corner, District, Outlines }

// Who is on each hand, for someone who walks from an earlier corner to a later one.
pub data Sides { left: District?, right: District? }

// A straight piece of border that can't be made longer without changing its sides.
pub data Stretch { from: Corner, to: Corner, sides: Sides }

// Returns one of the districts beside it.
pub fn Stretch.district(self) -> District {
  @sides.left else @sides.right else panic("a stretch has a district on some side")
}

// Two districts cover the same land. If they're the same district, its outline covers some land
// twice, crosses itself or has a hole outside it.
pub data Overlap { near: Place, first: District, second: District }

pub fn overlap(near: Place, a: District, b: District) -> Overlap {
  Overlap { near, first: min(a, b), second: max(a, b) }
}

// An overlap that shows on one line: from `at` on, two edges have their land on the same side.
data Clash { at: Corner, first: District, second: District }
Clash is Ordered

// Returns the stretches in the order of their starts.
pub fn find(map: Outlines) -> List<Stretch> fails Overlap {
  claim if succeeds {
    every stretch in result { is_real(stretch, map) }
  }

  // Wherever the edges have a district on just one side of a line, there's a stretch.
  claim if succeeds {
    every line: Line, place: Corner, district: District {
      side(map, line, place, district) == 0 or covers(result, line, place, map)
    }
  }

  // It refuses only an overlap that's there.
  claim if fails Overlap { first, second, .. } {
    any line: Line, place: Corner { meaning.clash(map, line, place, first, second) }
  }

  var stretches = List<Stretch>(), clashes = List<Clash>()
  by_line = edges.by_line(map)
  for line, marks in by_line {
    invariant clashes.size > 0 or every seen: Line, place: Corner, district: District {
      _rest.has(seen)
        or side(map, seen, place, district) == 0
        or covers(stretches, seen, place, map)
    }

    stretches.append(stretches_on(line, marks, map) catch clash {
      clashes.push(clash)
      continue
    })
  }

  // The lines are in the order of the input, which mustn't choose the overlap that's reported.
  if clashes.min() is some(clash) {
    fail overlap(map.points[clash.at].place(), clash.first, clash.second)
  }

  stretches.sort_by_int(stretch => stretch.from)
  stretches
}

// Whether a stretch has a length on the line, and has the sides that the outlines give it all
// along.
pub spec fn runs_along(stretch: Stretch, line: Line, map: Outlines) -> Bool {
  opaque
  stretch.from < stretch.to
    and is_on(map, line, stretch.from)
    and is_on(map, line, stretch.to)
    and stretch.sides.left != stretch.sides.right
    and every place in stretch.from..stretch.to, district: District {
      stretch.sides.balance(district) == side(map, line, place, district)
    }
}

pub spec fn covers(stretches: [Stretch], line: Line, place: Int, map: Outlines) -> Bool {
  any stretch in stretches { lies_over(stretch, line, place, map) }
}

pub spec fn lies_over(stretch: Stretch, line: Line, place: Int, map: Outlines) -> Bool {
  stretch.from <= place < stretch.to and runs_along(stretch, line, map)
}

pub spec fn is_real(stretch: Stretch, map: Outlines) -> Bool {
  any line: Line { runs_along(stretch, line, map) }
}

fn stretches_on(line: Line, marks: [Mark], map: Outlines) -> List<Stretch> fails Clash {
  proved require are_sound(marks, line, map)
  proved require every place: Corner, district: District {
    balance_at(marks, district, place) == side(map, line, place, district)
  }

  claim if succeeds {
    every stretch in result { runs_along(stretch, line, map) }
  }

  claim if succeeds {
    every place: Corner, district: District {
      side(map, line, place, district) == 0 or covers(result, line, place, map)
    }
  }

  claim if fails Clash { at, first, second } {
    first <= second and meaning.clash(map, line, at, first, second)
  }

  var sorted = copy marks
  sorted.sort_by_int(mark => mark.at)
  prove are_sound(sorted, line, map)
  prove every place: Corner, district: District {
    balance_at(sorted, district, place) == side(map, line, place, district)
  }

  prove every place: Corner, district: District {
    if sorted.size == 0 or place >= sorted[sorted.size - 1].at {
      balance_at(sorted, district, place) == total(sorted, district)
    }
  }

  found = match_line(sorted)
  prove every stretch in found { runs_along(stretch, line, map) }
  found
}

// Takes the marks of one line, in their order along it.
fn match_line(marks: [Mark]) -> List<Stretch> fails Clash {
  require every i in 1..marks.size { marks[i - 1].at <= marks[i].at }

  // Each stretch has a length, and has the sides that the edges give it all along that length.
  claim if succeeds {
    every stretch in result { is_true_to(stretch, marks) }
  }

  claim if succeeds {
    every stretch in result {
      is_marked(stretch.from, marks) and is_marked(stretch.to, marks)
    }
  }

  // No part of the line where the edges leave a border is missed.
  claim if succeeds and marks.last() is some(last) { misses_nothing(result, marks, last.at) }

  claim if fails Clash { at, first, second } {
    first <= second
      and do_clash(first, second, balance_at(marks, first, at), balance_at(marks, second, at))
  }

  // A corner where nothing changes never ends a stretch.
  claim if succeeds { are_distinct(result) }

  var stretches = List<Stretch>(), balances = Map<District, Int>()
  for i in 1..marks.size {
    invariant every district: District {
      (balances.get(district) else 0) == total(marks[..i - 1], district)
    }

    invariant every _, balance in balances { balance != 0 }
    invariant every stretch in stretches {
      is_true_to(stretch, marks) and stretch.to <= marks[i - 1].at
    }

    invariant i > marks.size or misses_nothing(stretches, marks, marks[i - 1].at)
    invariant are_distinct(stretches)
    invariant every stretch in stretches {
      is_marked(stretch.from, marks) and is_marked(stretch.to, marks)
    }

    mark = marks[i - 1]
    add_mark(edit balances, mark)
    proof balance_between_marks(marks, i)
    if mark.at == marks[i].at or balances.is_empty() { continue }

    sides = sides_of(balances) else fail first_clash(balances, mark.at)
    add_stretch(edit stretches, Stretch { from: mark.at, to: marks[i].at, sides })
  }

  stretches
}

// Drops a balance of 0, so that the Map stays small however many districts a line passes.
fn add_mark(edit balances: Map<District, Int>, mark: Mark) {
  balance = (balances.get(mark.district) else 0) + mark.step
  if balance == 0 {
    _ = balances.swap_remove(mark.district)
  } else {
    balances[mark.district] = balance
  }
}

// Each side of a line has room for one district. Returns none if they don't fit.
fn sides_of(balances: Map<District, Int>) -> Sides? {
  require every _, balance in balances { balance != 0 }
  claim if result is some(found) {
    every district: District { found.balance(district) == (balances.get(district) else 0) }
  }

  claim if result is some(found) and not balances.is_empty() { found.left != found.right }

  var sides = Sides { left: none, right: none }
  for district, balance in balances {
    edit hand = if balance > 0 { sides.left } else { sides.right }
    if balance.abs() > 1 or hand is not none { return none }
    hand = district
  }

  sides
}

// Goes through the districts in order, since the Map's own order depends on where the corners are.
fn first_clash(balances: Map<District, Int>, at: Corner) -> Clash {
  require every _, balance in balances { balance != 0 }
  claim result.at == at and result.first <= result.second
  claim do_clash(
    result.first,
    result.second,
    balances.get(result.first) else 0,
    balances.get(result.second) else 0,
  )

  districts = balances.keys().sorted()
  for i, second in districts {
    if balances[second].abs() > 1 { return Clash { at, first: second, second } }
    for first in districts[..i] {
      if balances[first] == balances[second] { return Clash { at, first, second } }
    }
  }

  panic("some side has too many districts")
}

// Lengthens the last stretch instead, if the new one carries it on.
fn add_stretch(edit stretches: List<Stretch>, stretch: Stretch) {
  if edit stretches.last() is some(last)
      and last.to == stretch.from
      and last.sides == stretch.sides {
    last.to = stretch.to
  } else {
    stretches.push(stretch)
  }
}

pub spec fn Sides.balance(self, district: District) -> Int {
  (if @left == district { 1 } else { 0 }) - (if @right == district { 1 } else { 0 })
}

spec fn is_true_to(stretch: Stretch, marks: [Mark]) -> Bool {
  stretch.from < stretch.to
    and stretch.sides.left != stretch.sides.right
    and every place in stretch.from..stretch.to, district: District {
      stretch.sides.balance(district) == balance_at(marks, district, place)
    }
}

spec fn is_marked(corner: Corner, marks: [Mark]) -> Bool {
  any mark in marks { mark.at == corner }
}

spec fn misses_nothing(stretches: [Stretch], marks: [Mark], end: Int) -> Bool {
  every place in 0..end, district: District {
    balance_at(marks, district, place) == 0
      or any stretch in stretches { stretch.from <= place < stretch.to }
  }
}

// Each stretch starts after the one before it, or else where that ends and with other sides.
spec fn are_distinct(stretches: [Stretch]) -> Bool {
  every i in 1..stretches.size {
    (earlier, later) = (stretches[i - 1], stretches[i])
    earlier.to < later.from or (earlier.to == later.from and earlier.sides != later.sides)
  }
}

// Between two marks, the earlier ones all count and the later ones don't.
proof fn balance_between_marks(marks: [Mark], passed: Int) {
  require 1 <= passed < marks.size
  require every i in 1..marks.size { marks[i - 1].at <= marks[i].at }
  claim every place in marks[passed - 1].at..marks[passed].at, district: District {
    balance_at(marks, district, place) == total(marks[..passed], district)
  }
}
