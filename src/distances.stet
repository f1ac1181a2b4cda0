// Exact straight-line distances between points, and from a point to an edge.
import big { Integer }
import ./geometry { Point, shoelace }

// The square root of squared / divisor, which is seldom a fraction itself.
pub data Distance { squared: Integer, divisor: Integer }
  where squared.sign() >= 0, divisor.sign() > 0

pub fn between(a: Point, b: Point) -> Distance {
  claim every limit: Distance { result.is_at_most(limit) == are_within(a, b, limit) }

  Distance { squared: along(a, b, b), divisor: Integer.from_int(1) }
}

// Returns none if the edge's nearest point is one of its ends.
pub fn to_inside_of(from: Point, to: Point, point: Point) -> Distance? {
  claim every limit: Distance {
    (result is some(distance) and distance.is_at_most(limit)) == is_beside(from, to, point, limit)
  }

  (progress, whole) = (along(from, to, point), along(from, to, to))
  if progress.sign() <= 0 or progress.compare(whole) >= 0 { return none }

  area = geometry.doubled_area(from, to, point)
  Distance { squared: area.mul(area), divisor: whole }
}

// Returns how far a point is in the direction of an edge, times the edge's length.
pub fn along(from: Point, to: Point, point: Point) -> Integer {
  claim result.value() == dot(from, to, point)

  to.x.sub(from.x).mul(point.x.sub(from.x)).add(to.y.sub(from.y).mul(point.y.sub(from.y)))
}

// Returns -1, 0 or 1, as this distance is shorter than the other, equal to it or longer.
pub fn Distance.compare(self, other: Distance) -> Int {
  claim (result <= 0) == @is_at_most(other) and (result >= 0) == other.is_at_most(self)

  @squared.mul(other.divisor).compare(other.squared.mul(@divisor))
}

pub fn Distance.is_within(self, limit: Distance) -> Bool { @compare(limit) <= 0 }

pub fn Distance.times(self, other: Distance) -> Distance {
  Distance { squared: @squared.mul(other.squared), divisor: @divisor.mul(other.divisor) }
}

pub fn Distance.rounded_down(self) -> Integer {
  division = @squared.magnitude.div_rem(@divisor.magnitude) else panic("the divisor isn't zero")
  division.quotient.sqrt().to_integer()
}

// Whether the distances add up to at least `total`. This measures them in ever finer units until
// it's sure, which can't go on forever: a sum of roots is a fraction only if each of them is, and
// then the first unit measures them all exactly.
pub fn sum_reaches(parts: [Distance], total: Integer) -> Bool {
  var units = Integer.from_int(1)
  for divisor in Set.of(parts.map(part => part.divisor)) { units = units.mul(divisor) }

  loop {
    magnified = Distance { squared: units.mul(units), divisor: Integer.from_int(1) }
    var shortfall = total.mul(units)
    for part in parts {
      shortfall = shortfall.sub(part.times(magnified).rounded_down())
    }

    if shortfall.sign() <= 0 { return true }

    // Each part lost less than one unit in the rounding.
    if shortfall.compare(Integer.from_int(parts.size)) >= 0 { return false }
    units = units.shl(64)
  }
}

pub spec fn Distance.is_at_most(self, other: Distance) -> Bool {
  opaque
  @squared.value() * other.divisor.value() <= other.squared.value() * @divisor.value()
}

// By Pythagoras.
pub spec fn are_within(a: Point, b: Point, limit: Distance) -> Bool {
  opaque
  (dx, dy) = (b.x.value() - a.x.value(), b.y.value() - a.y.value())
  (dx * dx + dy * dy) * limit.divisor.value() <= limit.squared.value()
}

// Whether a point is within the limit of an edge, and square across from a point between its ends.
// A triangle's height is twice its area, divided by its base.
pub spec fn is_beside(from: Point, to: Point, point: Point, limit: Distance) -> Bool {
  opaque
  (area, base_squared) = (shoelace(from, to, point), dot(from, to, to))
  0 < dot(from, to, point) < base_squared
    and area * area * limit.divisor.value() <= limit.squared.value() * base_squared
}

pub spec fn dot(from: Point, a: Point, b: Point) -> Int {
  (x, y) = (from.x.value(), from.y.value())
  (a.x.value() - x) * (b.x.value() - x) + (a.y.value() - y) * (b.y.value() - y)
}

pub proof fn at_most_is_transitive(a: Distance, b: Distance, c: Distance) {
  claim if a.is_at_most(b) and b.is_at_most(c) { a.is_at_most(c) }
}
