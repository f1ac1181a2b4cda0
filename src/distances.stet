// Exact straight-line distances between points, and from a point to an edge.
import big { Integer }
import ./geometry { Point }

// The square root of squared / divisor, which is seldom a fraction itself.
pub data Distance { squared: Integer, divisor: Integer } where divisor.sign() > 0

pub fn between(a: Point, b: Point) -> Distance {
  Distance { squared: along(a, b, b), divisor: Integer.from_int(1) }
}

// Returns none if the edge's nearest point is one of its ends.
pub fn to_inside_of(from: Point, to: Point, point: Point) -> Distance? {
  (progress, whole) = (along(from, to, point), along(from, to, to))
  if progress.sign() <= 0 or progress.compare(whole) >= 0 { return none }

  area = geometry.doubled_area(from, to, point)
  Distance { squared: area.mul(area), divisor: whole }
}

// Returns how far a point is in the direction of an edge, times the edge's length.
pub fn along(from: Point, to: Point, point: Point) -> Integer {
  to.x.sub(from.x).mul(point.x.sub(from.x)).add(to.y.sub(from.y).mul(point.y.sub(from.y)))
}

// Returns -1, 0 or 1, as this distance is shorter than the other, equal to it or longer.
pub fn Distance.compare(self, other: Distance) -> Int {
  @squared.mul(other.divisor).compare(other.squared.mul(@divisor))
}

pub fn Distance.is_within(self, limit: Distance) -> Bool { @compare(limit) <= 0 }

pub fn Distance.times(self, other: Distance) -> Distance {
  Distance { squared: @squared.mul(other.squared), divisor: @divisor.mul(other.divisor) }
}

pub fn Distance.rounded_down(self) -> Integer {
  division = @squared.magnitude.div_rem(@divisor.magnitude) else panic("the divisor isn't zero")
  division.quotient.sqrt().to_integer()
}
