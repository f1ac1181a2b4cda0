// Why a line has just one spelling.
part of lines

// A Line through two points has just the points that are in line with them.
pub proof fn has_what_is_in_line(line: Line, a: Point, b: Point, point: Point) {
  require a.is_before(b), line.has(a), line.has(b)
  claim line.has(point) == (shoelace(a, b, point) == 0)

  (u, v) = (b.x.value() - a.x.value(), b.y.value() - a.y.value())
  (p, q) = (point.x.value() - a.x.value(), point.y.value() - a.y.value())
  (dx, dy) = (line.dx.value(), line.dy.value())
  prove shoelace(a, b, point) == u * q - v * p
  prove dx * v == dy * u
  prove line.has(point) == (dx * q == dy * p)
  if dx * q == dy * p { both_parallel(dx, dy, u, v, p, q) }
  if u * q == v * p { both_parallel(u, v, dx, dy, p, q) }
}

// Only one Line has two given points.
pub proof fn two_points_decide(one: Line, other: Line, a: Point, b: Point) {
  require a.is_before(b), one.has(a), one.has(b), other.has(a), other.has(b)
  claim one == other

  (u, v) = (b.x.value() - a.x.value(), b.y.value() - a.y.value())
  both_parallel(u, v, one.dx.value(), one.dy.value(), other.dx.value(), other.dy.value())
  parallel_directions_are_equal(one.dx.value(), one.dy.value(), other.dx.value(), other.dy.value())
  one.dx.equals_by_value(other.dx)
  one.dy.equals_by_value(other.dy)
  one.offset.equals_by_value(other.offset)
}

// If (a, b) and (c, d) are both parallel to (x, y), they're parallel to each other.
proof fn both_parallel(x: Int, y: Int, a: Int, b: Int, c: Int, d: Int) {
  require x != 0 or y != 0, x * b == y * a, x * d == y * c
  claim a * d == b * c
}

proof fn parallel_directions_are_equal(a: Int, b: Int, c: Int, d: Int) {
  require is_direction(a, b), is_direction(c, d), a * d == b * c
  claim a == c and b == d

  prove a * max(d, -d) == c * max(b, -b)

  euclid_scales(a, c, max(d, -d))
  euclid_scales(c, a, max(b, -b))
}

proof fn lowest_terms(run: Int, rise: Int, dx: Int, dy: Int) {
  require run > 0 or (run == 0 and rise > 0)
  require euclid(run, max(rise, -rise)) > 0
  require dx == run / euclid(run, max(rise, -rise))
  require dy == if rise < 0 { -(-rise / euclid(run, -rise)) } else { rise / euclid(run, rise) }
  claim is_direction(dx, dy) and dx * rise == dy * run

  divisor = euclid(run, max(rise, -rise))
  euclid_divides(run, max(rise, -rise))
  prove run == divisor * dx and rise == divisor * dy
  euclid_scales(divisor, dx, max(dy, -dy))
}

proof fn euclid_scales(factor: Int, a: Int, b: Int) {
  require factor >= 0, a >= 0, b >= 0
  decreases b
  claim euclid(factor * a, factor * b) == factor * euclid(a, b)

  if factor > 0 and b > 0 { euclid_scales(factor, b, a % b) }
}

proof fn euclid_divides(a: Int, b: Int) {
  require a >= 0, b >= 0, euclid(a, b) > 0
  decreases b
  claim a % euclid(a, b) == 0 and b % euclid(a, b) == 0

  if b > 0 { euclid_divides(b, a % b) }
}
