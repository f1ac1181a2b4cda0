// Straight lines, each with just one spelling, so that a Map can group the edges that lie on one.
part proofs/lines

import big { Integer, Nat }
import ./geometry { Point, shoelace }

// The points where dx * y - dy * x == offset.
pub type Line { dx: Integer, dy: Integer, offset: Integer }
  claim is_direction(@dx.value(), @dy.value())

// Whether (dx, dy) is in lowest terms, and leads to later points.
spec fn is_direction(dx: Int, dy: Int) -> Bool {
  (dx > 0 or (dx == 0 and dy > 0)) and euclid(dx, max(dy, -dy)) == 1
}

pub spec fn Line.has(self, point: Point) -> Bool {
  opaque
  @dx.value() * point.y.value() - @dy.value() * point.x.value() == @offset.value()
}

pub fn Line.through(from: Point, to: Point) -> Line {
  require from.is_before(to)
  claim result.has(from) and result.has(to)

  run = to.x.sub(from.x)
  rise = to.y.sub(from.y)
  divisor = gcd(run.magnitude, rise.magnitude)
  dx = divide_evenly(run, divisor)
  dy = divide_evenly(rise, divisor)
  proof lowest_terms(run.value(), rise.value(), dx.value(), dy.value())
  Line { dx, dy, offset: dx.mul(from.y).sub(dy.mul(from.x)) }
}

// Two edges get the same Line exactly when they lie on one line.
pub proof fn same_exactly_when_in_line(a: Point, b: Point, c: Point, d: Point) {
  require a.is_before(b), c.is_before(d)
  claim if Line.through(a, b) returns one and Line.through(c, d) returns other {
    (one == other) == (shoelace(a, b, c) == 0 and shoelace(a, b, d) == 0)
  }

  if Line.through(a, b) returns one and Line.through(c, d) returns other {
    has_what_is_in_line(one, a, b, c)
    has_what_is_in_line(one, a, b, d)
    if one.has(c) and one.has(d) { two_points_decide(one, other, c, d) }
  }
}

fn divide_evenly(dividend: Integer, divisor: Nat) -> Integer {
  claim divisor.value() > 0
  claim result.value()
    == if dividend.value() < 0 {
      -(-dividend.value() / divisor.value())
    } else {
      dividend.value() / divisor.value()
    }

  division = dividend.magnitude.div_rem(divisor) else panic("an edge has a length")
  Integer.from_sign_and_magnitude(dividend.negative, division.quotient)
}

// The library's `Nat.gcd` isn't proved, so no claim could rest on it.
fn gcd(first: Nat, second: Nat) -> Nat {
  claim result.value() == euclid(first.value(), second.value())

  var a = first, b = second
  loop {
    invariant euclid(a.value(), b.value()) == euclid(first.value(), second.value())

    if (a.to_u64(), b.to_u64()) is (some(x), some(y)) { return Nat.from_u64(small_gcd(x, y)) }
    division = a.div_rem(b) else return a
    a = replace(edit b, division.remainder)
  }
}

fn small_gcd(first: u64, second: u64) -> u64 {
  claim result == euclid(first, second)

  var a = first, b = second
  while b > 0 { a = replace(edit b, a % b) }
  a
}

spec fn euclid(a: Int, b: Int) -> Int {
  decreases b

  if b <= 0 { a } else { euclid(b, a % b) }
}
