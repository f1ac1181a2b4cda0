import ./geometry { point }

// Spots that are drawn from so few often coincide, or are in line.
type Near = Int where -6 <= it <= 6
type NearSpot = (Near, Near)

fn whole(length: Int) -> Distance { between(Point.of(0, 0), Point.of(length, 0)) }

test "a distance is within itself, and not within a hair less" {
  unit = each(1, 1 << 60)
  slanted = between(Point.of(0, 0), Point.of(3 * unit, -4 * unit))
  expect slanted.is_within(whole(5 * unit)) and not slanted.is_within(whole(5 * unit - 1))
  expect slanted.rounded_down().to_int() == 5 * unit
}

test "a point is measured to an edge only if it's between the ends" {
  (from, to) = (Point.of(0, 0), Point.of(8, 6))
  expect to_inside_of(from, to, Point.of(1, 7))?.compare(whole(5)) == 0
  expect to_inside_of(from, to, Point.of(4, 3))?.compare(whole(0)) == 0
  expect to_inside_of(from, to, point(each((0, 0), (-3, 4), (-1, 0)))) is none
  expect to_inside_of(from, to, Point.of(11, 2)) is none
  expect to_inside_of(from, from, to) is none
}

test "an edge is as far from a point either way round, and nearer than its ends" (
  from: NearSpot,
  to: NearSpot,
  spot: NearSpot,
) {
  (a, b, c) = (point(from), point(to), point(spot))
  expect to_inside_of(a, b, c) == to_inside_of(b, a, c)
  distance = to_inside_of(a, b, c) else return
  expect distance.compare(between(a, c)) < 0 and distance.compare(between(b, c)) < 0

  // The height times the base is twice the triangle's area.
  expect distance.times(between(a, b)).rounded_down() == geometry.doubled_area(a, b, c).abs()
}

test "thirds add up to a whole exactly" {
  third = Distance { squared: Integer.from_int(1), divisor: Integer.from_int(9) }
  expect sum_reaches(List.filled(3, third), Integer.from_int(1))
  expect not sum_reaches(List.filled(5, third), Integer.from_int(2))
}

test "a sum of distances reaches its whole part, and not the next number" (spots: List<NearSpot>) {
  parts = spots.map(spot => between(Point.of(0, 0), point(spot)))
  sum = spots.sum(((x, y)) => F64(x * x + y * y).sqrt())
  whole_part = sum.floor().to_int() else panic("the sum is small")
  expect sum_reaches(parts, Integer.from_int(whole_part))
  expect not sum_reaches(parts, Integer.from_int(whole_part + 1))
}
