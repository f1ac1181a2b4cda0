// Exact geometry on whole numbers of any size, so that no answer depends on rounding.
import big { Integer }

pub data Point { x: Integer, y: Integer }

pub fn Point.of(x: Int, y: Int) -> Point {
  Point { x: Integer.from_int(x), y: Integer.from_int(y) }
}

// Orders points from west to east, and then from south to north. The points of any one straight
// line come in their order along it.
pub fn Point.is_before(self, other: Point) -> Bool {
  claim result
    == (@x.value() < other.x.value()
      or (@x.value() == other.x.value() and @y.value() < other.y.value()))

  by_x = @x.compare(other.x)
  by_x < 0 or (by_x == 0 and @y.compare(other.y) < 0)
}

// Returns twice the area of the triangle, which is negative if its corners run clockwise.
pub fn doubled_area(a: Point, b: Point, c: Point) -> Integer {
  claim result.value() == shoelace(a, b, c)

  b.x.sub(a.x).mul(c.y.sub(a.y)).sub(b.y.sub(a.y).mul(c.x.sub(a.x)))
}

// Returns twice the area that an edge adds to a ring that runs counterclockwise.
pub fn doubled_area_under(from: Point, to: Point) -> Integer {
  from.x.sub(to.x).mul(from.y.add(to.y))
}

pub type Side = left | on | right

// Says where a point is, for someone who stands at `from` and looks toward `to`.
pub fn side_of(from: Point, to: Point, point: Point) -> Side {
  claim (result == :left) == (shoelace(from, to, point) > 0)
  claim (result == :right) == (shoelace(from, to, point) < 0)

  if small_doubled_area(from, to, point) is some(area) {
    return if area > 0 { :left } else if area < 0 { :right } else { :on }
  }

  area = doubled_area(from, to, point)
  if area.is_zero() { :on } else if area.negative { :right } else { :left }
}

// Most maps' coordinates are this small, and arithmetic on those needn't allocate.
pub type Small = Int where -(1 << 62) < it < 1 << 62

pub fn small(number: Integer) -> Small? { Small.of(try number.to_int()) }

fn small_doubled_area(a: Point, b: Point, c: Point) -> i128? {
  claim if result is some(area) { area == shoelace(a, b, c) }

  (x, y) = (try small(a.x), try small(a.y))
  (bx, by) = ((try small(b.x)) - x, (try small(b.y)) - y)
  (cx, cy) = ((try small(c.x)) - x, (try small(c.y)) - y)
  i128(bx) * i128(cy) - i128(by) * i128(cx)
}

// The textbook's formula for twice a triangle's signed area.
pub spec fn shoelace(a: Point, b: Point, c: Point) -> Int {
  opaque
  a.x.value() * (b.y.value() - c.y.value())
    + b.x.value() * (c.y.value() - a.y.value())
    + c.x.value() * (a.y.value() - b.y.value())
}

// An exact position that may be between whole numbers: (x / divisor, y / divisor).
pub data Place { x: Integer, y: Integer, divisor: Integer } where divisor.sign() > 0

pub fn Point.place(self) -> Place { Place { x: @x, y: @y, divisor: Integer.from_int(1) } }

// Returns none if the place is between whole numbers.
pub fn Place.point(self) -> Point? {
  (x, y) = (divide(@x, @divisor), divide(@y, @divisor))
  if not x.remainder.is_zero() or not y.remainder.is_zero() { return none }
  Point { x: x.quotient, y: y.quotient }
}

// Returns where the edge from a to b crosses the one from c to d. Edges that only touch, or that
// run along one line, don't cross.
pub fn crossing(a: Point, b: Point, c: Point, d: Point) -> Place? {
  if not passes_between(c, d, a, b) or not passes_between(a, b, c, d) { return none }

  // Each end weighs as much as the other is far from the second edge.
  (a_weight, b_weight) = (doubled_area(c, d, b).abs(), doubled_area(c, d, a).abs())
  Place {
    x: a.x.mul(a_weight).add(b.x.mul(b_weight)),
    y: a.y.mul(a_weight).add(b.y.mul(b_weight)),
    divisor: a_weight.add(b_weight),
  }
}

// Whether the line through `from` and `to` has one of the two points on each side.
fn passes_between(from: Point, to: Point, one: Point, other: Point) -> Bool {
  (side_of(from, to, one), side_of(from, to, other)) is (:left, :right) | (:right, :left)
}

fn divide(dividend: Integer, divisor: Integer) -> big.Division {
  dividend.div_rem_truncated(divisor) else panic("the divisor isn't zero")
}
