// Colors the districts, checks that neighbors differ, and returns how many colors that took.
fn colors_used(count: Size, links: [Pair]) -> Int {
  pairs = Set.of(links.filter(((a, b)) => a != b).map(((a, b)) => contacts.pair_of(a, b))).keys()
  colors = color(count, pairs)
  expect colors.size == count and pairs.all(((a, b)) => colors[a] != colors[b])
  Set.of(colors).size
}

// Links a grid of squares, with whichever diagonal `slope` gives each: 1, -1, or 0 for none.
fn grid(side: Size, slope: fn() -> Int) -> List<Pair> {
  var links = List<Pair>()
  for at in 0..side * side {
    (has_east, has_north) = (at % side < side - 1, at / side < side - 1)
    if has_east { links.push((at, at + 1)) }
    if has_north { links.push((at, at + side)) }
    if not (has_east and has_north) { continue }
    match slope() {
      1 => links.push((at, at + side + 1))
      -1 => links.push((at + 1, at + side))
      else => {}
    }
  }

  links
}

fn ring(size: Size) -> List<Pair> { List<Pair>.filled_by(size, i => (i, (i + 1) % size)) }

test "simple maps get the fewest colors possible" {
  expect colors_used(0, []) == 0
  expect colors_used(5, []) == 1
  expect colors_used(100, ring(100)) == 2
  expect colors_used(101, ring(101)) == 3
  expect colors_used(102, ring(101) + List<Pair>.filled_by(101, i => (i, 101))) == 4
}

test "squares get two colors, and hexagons three" {
  side = each(3, 10, 41)
  expect colors_used(side * side, grid(side, () => 0)) == 2
  expect colors_used(side * side, grid(side, () => 1)) == 3
}

test "a crowded map of one-piece districts gets four colors" {
  var rng = random.new(each(0..20))
  expect colors_used(900, grid(30, () => 2 * rng.below(2) - 1)) == 4
}

test "districts that all border each other get a color each" {
  count = each(5, 40)
  expect colors_used(count, List<Pair>.filled_by(count * count, i => (i / count, i % count)))
    == count
}

type Few = Int where 0 <= it < 9

test "neighbors differ, however they're linked" (links: List<(Few, Few)>) {
  expect colors_used(9, links.map(((a, b)) => (Size(a), Size(b)))) <= 9
}
