import ./geometry { point }
import ./spots { Spot, turn }

fn line(a: Point, b: Point) -> Line {
  if a.is_before(b) { Line.through(a, b) } else { Line.through(b, a) }
}

test "two edges have the same Line exactly when they lie on one line" {
  var spots = List<Spot>()
  for x in -1..=2 {
    for y in -2..=1 { spots.push((x, y)) }
  }

  var edges = List<(Spot, Spot, Line)>()
  for i, a in spots {
    for b in spots[i + 1..] { edges.push((a, b, line(point(a), point(b)))) }
  }

  for (a, b, first) in edges {
    for (c, d, second) in edges {
      is_in_line = [c, d].all(p => turn(a, b, p) == 0)
      expect (first == second) == is_in_line
    }
  }
}

test "both halves of an edge have its Line, at any size" (
  x: Int,
  y: Int,
  dx: Int,
  dy: Int,
  n: u64,
) {
  if dx == 0 and dy == 0 { return }
  start = Point.of(x, y)
  step = Point.of(dx, dy)
  steps = Integer.from_i128(i128(n) + 2)
  middle = Point { x: start.x.add(step.x), y: start.y.add(step.y) }
  end = Point { x: start.x.add(step.x.mul(steps)), y: start.y.add(step.y.mul(steps)) }
  expect line(start, middle) == line(start, end) and line(middle, end) == line(start, end)
}
