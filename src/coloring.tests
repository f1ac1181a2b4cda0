fn pairs_among(links: [Pair]) -> List<Pair> {
  Set.of(links.filter(((a, b)) => a != b).map(((a, b)) => contacts.pair_of(a, b))).keys()
}

// Colors the districts, checks that neighbors differ, and returns how many colors that took.
fn colors_used(count: Size, links: [Pair]) -> Int {
  pairs = pairs_among(links)
  colors = color(count, pairs)
  expect colors.size == count and pairs.all(((a, b)) => colors[a] != colors[b])
  Set.of(colors).size
}

// Links a grid of squares, with whichever diagonal `slope` gives each: 1, -1, or 0 for none.
fn grid(side: Size, slope: fn() -> Int) -> List<Pair> {
  var links = List<Pair>()
  for at in 0..side * side {
    (has_east, has_north) = (at % side < side - 1, at / side < side - 1)
    if has_east { links.push((at, at + 1)) }
    if has_north { links.push((at, at + side)) }
    if not (has_east and has_north) { continue }
    match slope() {
      1 => links.push((at, at + side + 1))
      -1 => links.push((at + 1, at + side))
      else => {}
    }
  }

  links
}

fn ring(size: Size) -> List<Pair> { List<Pair>.filled_by(size, i => (i, (i + 1) % size)) }

test "simple maps get the fewest colors possible" {
  expect colors_used(0, []) == 0
  expect colors_used(5, []) == 1
  expect colors_used(100, ring(100)) == 2
  expect colors_used(101, ring(101)) == 3
  expect colors_used(102, ring(101) + List<Pair>.filled_by(101, i => (i, 101))) == 4
}

test "squares get two colors, and hexagons three" {
  side = each(3, 10, 41)
  expect colors_used(side * side, grid(side, () => 0)) == 2
  expect colors_used(side * side, grid(side, () => 1)) == 3
}

test "a crowded map of one-piece districts gets four colors" {
  var rng = random.new(each(0..20))
  expect colors_used(900, grid(30, () => 2 * rng.below(2) - 1)) == 4
}

test "districts that all border each other get a color each" {
  count = each(5, 40)
  expect colors_used(count, List<Pair>.filled_by(count * count, i => (i / count, i % count)))
    == count
}

type Few = Int where 0 <= it < 9

test "neighbors differ, however they're linked" (links: List<(Few, Few)>) {
  expect colors_used(9, links.map(((a, b)) => (Size(a), Size(b)))) <= 9
}

// Recolors the districts, and checks all that the answer promises apart from how few its colors
// are.
fn recolored(links: [Pair], listed: [Color?]) -> List<Color> {
  pairs = pairs_among(links)
  colors = recolor(color(listed.size, pairs), pairs, listed)
  expect colors.size == listed.size and pairs.all(((a, b)) => colors[a] != colors[b])

  in_file = Set.of(listed.filter_map(kept => kept))
  for district, beside in contacts.neighbor_lists(listed.size, pairs) {
    given = colors[district]
    expect listed[district] is none or listed[district] == given
    if in_file.has(given) { continue }

    // A color is only brought in for a district that can't have a listed or a lower one.
    taken = Set.of(beside.map(neighbor => colors[neighbor]))
    expect taken.has_all(in_file) and taken.count(other => other < given) == given
  }

  colors
}

test "the listed colors are reused, and then the lowest others are brought in" {
  expect recolored([(0, 1), (1, 2)], [6, 1, none]) == [6, 1, 6]
  expect recolored(ring(3), [none, 4, 0]) == [1, 4, 0]
  expect recolored(ring(4), [3, none, 3, none]) == [3, 0, 3, 0]
  expect recolored([], [none, 98, none]) == [98, 98, 98]
}

test "a district that borders all 99 listed colors gets the next" {
  listed = List<Color?>.filled_by(100, i => if i < 99 { Color(i) } else { none })
  expect recolored(List<Pair>.filled_by(99, i => (i, 99)), listed)[99] == 99
}

test "of the neighbors that are listed with one color, the lowest pair is refused" {
  expect recolor([0, 1, 0, 1], [(2, 3), (1, 2), (0, 1)], [4, 2, 2, 2]) fails SameColor {
    pair: (1, 2),
    color: 2,
  }
}

test "any list is kept, unless it gives two neighbors one color" (
  links: List<(Few, Few)>,
  rows: List<(Few, Few)>,
) {
  pairs = pairs_among(links.map(((a, b)) => (Size(a), Size(b))))
  var listed = List<Color?>.filled(9, none)
  for (district, kept) in rows {
    var longer = copy listed
    longer[district] = Color(kept)
    if pairs.any(((a, b)) => longer[a] == kept and longer[b] == kept) {
      expect recolor(color(9, pairs), pairs, longer) fails SameColor { .. }
    } else {
      listed = longer
    }
  }

  _ = recolored(pairs, listed)
}

// Lists about `percent` of the districts, and at least the first, with the colors that they had.
fn some_of(printed: [Color], percent: Int, edit rng: Rng) -> List<Color?> {
  List<Color?>.filled_by(printed.size, district => {
    if district == 0 or rng.below(100) < percent { printed[district] } else { none }
  })
}

test "squares still get two colors, and hexagons three, however few are listed" {
  (slope, percent) = (each(0, 1), each(0, 1, 10, 50))
  var rng = random.new(each(0..3))
  printed = List<Color>.filled_by(900, at => [6, 2, 0][(at % 30 + at / 30) % (2 + slope)])
  expect Set.of(recolored(grid(30, () => slope), some_of(printed, percent, edit rng))).size
    == 2 + slope
}

test "two islands of squares get two colors, whichever way round each is listed" {
  island = grid(30, () => 0)
  var listed = List<Color?>.filled(1800, none)
  listed[0] = 4
  listed[each(900, 901)] = 4
  expect Set.of(recolored(island + island.map(((a, b)) => (a + 900, b + 900)), listed))
    == Set<Color>.of([4, 0])
}

test "a crowded map still gets four colors, if those that are listed came from four" {
  var rng = random.new(each(0..5))
  pairs = pairs_among(grid(17, () => 2 * rng.below(2) - 1))

  // Numbering the districts backward gives other colors than the usual ones.
  printed = color(289, pairs.map(((a, b)) => (288 - b, 288 - a))).reversed()
  expect Set.of(recolored(pairs, some_of(printed, each(0, 5, 20, 50, 90), edit rng))).size == 4
}

// Whether the unlisted districts can all have one of the listed colors, by trying every way.
fn can_do_with_listed(pairs: [Pair], listed: [Color?]) -> Bool {
  if pairs.any(((a, b)) => listed[a] is not none and listed[a] == listed[b]) { return false }
  district = listed.find(none) else return true
  Set.of(listed.filter_map(kept => kept)).any(kept => {
    var longer = copy listed
    longer[district] = kept
    can_do_with_listed(pairs, longer)
  })
}

test "a small map gets no other color if the listed ones will do" {
  var rng = random.new(each(0..60))
  pairs = pairs_among(List<Pair>.filled_by(24, _ => (rng.below(12), rng.below(12))))
  listed = [some(Color(8)), 3, 5] + List<Color?>.filled(9, none)
  expect (Set.of(recolored(pairs, listed)).size == 3) == can_do_with_listed(pairs, listed)
}

test "the listed colors are tried alone, even where the usual ones are more" {
  pairs = pairs_among(ring(6))
  expect recolor([0, 1, 0, 2, 1, 2], pairs, [0, 1, none, none, none, none]) == [0, 1, 0, 1, 0, 1]
}
