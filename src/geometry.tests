import ./spots { Spot }

pub fn point(spot: Spot) -> Point { Point.of(spot.0, spot.1) }

test "a point that floats would put on a line is beside it" {
  x = each(1 << 60, (1 << 62) - 2, 1 << 62, Int.max_value() - 1)
  far = Point.of(x, x + 1)
  expect side_of(Point.of(0, 0), far, Point.of(1, 1)) == :right
}

test "edges cross only where each passes through the other" {
  (a, b) = (point((0, 0)), point((4, 4)))
  expect crossing(a, b, point((0, 4)), point((4, 0)))?.point() == point((2, 2))
  between = crossing(a, b, point((0, 3)), point((3, 0))) else panic("they cross")
  expect between.point() is none
  expect between.x.divide_to_float(between.divisor) == 1.5 and between.y == between.x
  expect crossing(a, b, point((0, 4)), point((2, 2))) is none
  expect crossing(a, b, point((0, 4)), point((1, 3))) is none
  expect crossing(a, b, point((1, 1)), point((3, 3))) is none
}
