// Colors a map again, so that some districts keep the colors that are listed for them.
//
// It starts from the map's usual colors, which are few, and mends them around the listed ones.
part of coloring

// How often one district may oust its neighbors before the search gives up on it. This only affects
// how many colors are used.
const oustings_per_district = 5000

// Two neighbors that are listed with the same color.
pub data SameColor { pair: Pair, color: Color }

// `usual` has the colors that the map gets with no list. Of several pairs that are listed with
// one color, this fails with the lowest.
pub fn recolor(usual: [Color], pairs: [Pair], listed: [Color?]) -> List<Color> fails SameColor {
  require listed.size == usual.size
  claim fails == pairs.any(pair => has_same_color(pair, listed))
  claim if fails SameColor(same) {
    pairs.has(same.pair) and has_same_color(same.pair, listed) and listed[same.pair.0] == same.color
  }

  claim if succeeds {
    result.size == usual.size
      and (every district, kept in listed { kept is none or kept == result[district] })
      and every (a, b) in pairs {
        a < result.size and b < result.size and (a == b or result[a] != result[b])
      }
  }

  same_pairs = pairs.filter(((a, b)) => listed[a] is not none and listed[a] == listed[b])
  if same_pairs.min() is some(pair) {
    fail SameColor { pair, color: listed[pair.0] else panic("both are listed") }
  }

  // The listed colors come first, and then those that are brought in.
  var palette = Set.of(listed.filter_map(kept => kept)).keys().sorted()
  (listed_count, usual_count) = (palette.size, Set.of(usual).size)
  var painting = Painting.starting_from(usual, pairs, listed, palette)
  while not fill_in(edit painting, palette, listed, step_limit(pairs)) {
    invariant painting.keeps(listed) and painting.has_pairs(pairs)

    bring_in_color(edit palette)

    // A search with fewer colors than usual leaves a muddle, so start again with enough.
    if palette.size <= usual_count {
      while palette.size < usual_count { bring_in_color(edit palette) }
      painting = Painting.starting_from(usual, pairs, listed, palette)
    }
  }

  for extra in palette[listed_count..] { painting.use_less(extra, palette, listed) }

  painting.colors.map(painted => painted else panic("every district was filled in"))
}

spec fn has_same_color(pair: Pair, listed: [Color?]) -> Bool {
  listed.get(pair.0) is some(some(kept)) and listed.get(pair.1) is some(other) and other == kept
}

spec fn Painting.keeps(self, listed: [Color?]) -> Bool {
  listed.size == @colors.size
    and every district, kept in listed { kept is none or kept == @colors[district] }
}

spec fn Painting.has_pairs(self, pairs: [Pair]) -> Bool {
  every (a, b) in pairs { a < @neighbors.size and @neighbors[a].has(b) }
}

fn bring_in_color(edit palette: List<Color>) {
  var lowest: Color = 0
  while palette.has(lowest) { lowest += 1 }
  palette.push(lowest)
}

// Gives the map its usual colors, renamed to the palette's as far as that goes, and then the listed
// ones. The districts that are in their way are left unpainted.
fn Painting.starting_from(
  usual: [Color],
  pairs: [Pair],
  listed: [Color?],
  palette: [Color],
) -> Painting {
  proved require listed.size == usual.size and not pairs.any(pair => has_same_color(pair, listed))
  claim result.keeps(listed) and result.has_pairs(pairs)

  var painting = Painting.new(usual.size, pairs)
  renamed = palette.sorted()
  for district, was in usual {
    if renamed.get(was) is some(now) { _ = painting.impose(district, now) }
  }

  var fixed = Set<District>(), steps_left = step_limit(pairs)
  for district, kept in listed {
    invariant every earlier in 0..district {
      listed[earlier] is none
        or (fixed.has(earlier) and painting.colors[earlier] == listed[earlier])
    }

    wanted = kept else continue

    // Swapping a chain ousts nobody, and can turn a whole checkerboard the other way round.
    if steps_left > 0 and painting.colors[district] != wanted {
      painting.swap_chain(district, wanted, usual.size, edit steps_left, fixed)
    }

    _ = painting.impose(district, wanted)
    fixed.add(district)
  }

  painting
}

// Gives a district the color, and takes it from the neighbors that have it. Returns those.
fn Painting.impose(edit self, district: District, wanted: Color) -> List<District> {
  claim @neighbors == old @neighbors and @colors[district] == wanted
  claim every other in result {
    @neighbors[district].has(other) and (old @colors)[other] == wanted
  }

  claim every other in 0..@colors.size {
    other == district or result.has(other) or @colors[other] == (old @colors)[other]
  }

  ousted = @neighbors[district].filter(neighbor => @colors[neighbor] == wanted)
  for done, neighbor in ousted {
    invariant every other in 0..@colors.size {
      @colors[other] == if ousted[..done].has(other) { none } else { (old @colors)[other] }
    }

    @colors[neighbor] = none
  }

  @colors[district] = wanted
  ousted
}

// Returns the first of the palette's colors that no neighbor has.
fn Painting.first_free(self, district: District, palette: [Color]) -> Color? {
  claim if result is some(free) {
    every neighbor in @neighbors[district] { @colors[neighbor] != free }
  }

  taken = Set.of(@neighbors[district].filter_map(neighbor => @colors[neighbor]))
  palette.first_where(candidate => not taken.has(candidate))
}

// Paints the unpainted districts from the palette, and returns false if any are left. One that has
// no free color takes one from its neighbors, which then wait their turn. It gains weight each
// time, and the lightest neighbors give way, so that the search doesn't go round in circles.
fn fill_in(edit painting: Painting, palette: [Color], listed: [Color?], steps: Int) -> Bool {
  proved require painting.keeps(listed)
  claim painting.keeps(listed) and painting.neighbors == old painting.neighbors

  var waiting = Deque<District>()
  for district, painted in painting.colors {
    if painted is none { waiting.push_back(district) }
  }

  var rng = random.new(1), steps_left = steps, weights = List.filled(listed.size, 1)
  while waiting.pop_front() is some(district) {
    invariant painting.keeps(listed) and painting.neighbors == old painting.neighbors
    invariant every other in waiting { other < listed.size and listed[other] is none }

    steps_left -= painting.neighbors[district].size * palette.size
    if painting.first_free(district, palette) is some(free) {
      _ = painting.impose(district, free)
    } else if steps_left > 0 and weights[district] <= oustings_per_district {
      taken = painting.easiest_to_take(district, palette, listed, weights, edit rng) else continue
      weights[district] += 1
      for ousted in painting.impose(district, taken) { waiting.push_back(ousted) }
    }
  }

  not painting.colors.has(none)
}

// Of the colors that no neighbor is listed with, returns one whose users weigh the least.
fn Painting.easiest_to_take(
  self,
  district: District,
  palette: [Color],
  listed: [Color?],
  weights: [Int],
  edit rng: Rng,
) -> Color? {
  claim if result is some(taken) {
    every neighbor in @neighbors[district] { listed.get(neighbor) != some(some(taken)) }
  }

  beside = @neighbors[district]
  allowed = palette.filter(candidate => not beside.any(neighbor => listed[neighbor] == candidate))
  allowed.min_by(candidate => {
    weight =
      beside.sum(neighbor => if @colors[neighbor] == candidate { weights[neighbor] } else { 0 })
    (weight, rng.float())
  })
}

// Moves each unlisted district that has the color to an earlier one in the palette, if one is free.
fn Painting.use_less(edit self, extra: Color, palette: [Color], listed: [Color?]) {
  proved require @keeps(listed)
  claim @keeps(listed) and @neighbors == old @neighbors

  for district, kept in listed {
    if kept is none
        and @colors[district] == extra
        and @first_free(district, palette) is some(free) {
      _ = @impose(district, free)
    }
  }
}
