import random { Rng }

fn reach_of(squared: Int, divisor: Int) -> Distance {
  Distance { squared: Integer.from_int(squared), divisor: Integer.from_int(divisor) }
}

fn grid(side: Int) -> List<Point> {
  List.filled_by(side * side, i => Point.of(i / side - side / 2, i % side - side / 2))
}

fn some_corners(count: Size, edit rng: Rng) -> List<Corner> {
  percent = [0, 3, 30, 100][rng.below(4)]
  List<Corner>.filled_by(count, i => i).filter(_ => rng.below(100) < percent)
}

test "every corner that's within reach of an edge is found, once" (seed: u64) {
  var rng = random.new(seed)

  // The larger offsets straddle the size at which the arithmetic changes, or are far past it.
  offset =
    [Integer.from_int(0), Integer.from_int(1 << 62), Integer.from_int(-10).pow(99)][rng.below(3)]
  points = grid(12).map(point => Point { x: point.x.add(offset), y: point.y.sub(offset) })
  corners = some_corners(points.size, edit rng)
  index = Index.of(corners, points)
  for _ in 0..10 {
    from = points[rng.below(points.size)]
    to = if rng.below(4) == 0 { copy from } else { copy points[rng.below(points.size)] }
    reach = reach_of(1 + rng.below(20), 1 + rng.below(5))
    found = index.near(from, to, reach)
    expect Set.of(found).size == found.size and found.all(corner => corners.has(corner))
    for corner in corners {
      point = points[corner]
      gaps = [distances.between(from, point), distances.between(to, point)]
      if gaps.any(gap => gap.is_within(reach))
          or distances.to_inside_of(from, to, point)?.is_within(reach) == true {
        expect found.has(corner)
      }
    }
  }
}

test "a long slanted edge finds only the corners along it" {
  points = grid(41)
  index = Index.of(List<Corner>.filled_by(points.size, i => i), points)
  (from, to) = each((Point.of(-20, -20), Point.of(20, 20)), (Point.of(20, -20), Point.of(-20, 20)))
  expect index.near(from, to, reach_of(1, 4)).size == 41
  expect index.near(to, from, reach_of(1, 2)).size == 41 + 2 * 40
}
