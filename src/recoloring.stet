// Colors a map again, so that some districts keep the colors that are listed for them.
part of coloring

// Two neighbors that are listed with the same color.
pub data Clash { pair: Pair, color: Color }

// `usual` has the colors that the map gets with no list. Of several clashes, this fails with the
// lowest pair.
pub fn recolor(usual: [Color], pairs: [Pair], listed: [Color?]) -> List<Color> fails Clash {
  require listed.size == usual.size

  clashes = pairs.filter(((a, b)) => listed[a] is not none and listed[a] == listed[b])
  if clashes.min() is some(pair) {
    fail Clash { pair, color: listed[pair.0] else panic("both are listed") }
  }

  // The listed colors come first, and then those that are brought in.
  var palette = Set.of(listed.filter_map(kept => kept)).keys().sorted()
  listed_count = palette.size
  while palette.size <= (usual.max() else 0) { bring_in_color(edit palette) }

  var painting = Painting.starting_from(usual, pairs, listed, palette)
  while not fill_in(edit painting, palette) { bring_in_color(edit palette) }
  for extra in palette[listed_count..] { painting.use_less(extra, palette) }

  painting.colors.map(painted => painted else panic("every district was filled in"))
}

fn bring_in_color(edit palette: List<Color>) {
  var lowest: Color = 0
  while palette.has(lowest) { lowest += 1 }
  palette.push(lowest)
}

// Gives the map its usual colors, renamed to the palette's, and then the listed ones. The districts
// that are in their way are left unpainted.
fn Painting.starting_from(
  usual: [Color],
  pairs: [Pair],
  listed: [Color?],
  palette: [Color],
) -> Painting {
  var painting = Painting.new(usual.size, pairs)
  renamed = palette.sorted()
  for district, was in usual { _ = painting.impose(district, renamed[was]) }

  for district, kept in listed {
    if kept is some(wanted) { _ = painting.impose(district, wanted) }
  }

  painting
}

// Gives a district the color, and takes it from the neighbors that have it. Returns those.
fn Painting.impose(edit self, district: District, wanted: Color) -> List<District> {
  ousted = @neighbors[district].filter(neighbor => @colors[neighbor] == wanted)
  for neighbor in ousted { @colors[neighbor] = none }
  @colors[district] = wanted
  ousted
}

// Returns the first of the palette's colors that no neighbor has.
fn Painting.first_free(self, district: District, palette: [Color]) -> Color? {
  taken = Set.of(@neighbors[district].filter_map(neighbor => @colors[neighbor]))
  palette.first_where(candidate => not taken.has(candidate))
}

// Paints the unpainted districts from the palette, and returns false if any are left.
fn fill_in(edit painting: Painting, palette: [Color]) -> Bool {
  for district in 0..painting.colors.size {
    if painting.colors[district] is none and painting.first_free(district, palette) is some(free) {
      _ = painting.impose(district, free)
    }
  }

  not painting.colors.has(none)
}

// Moves each district that has the color to an earlier one in the palette, if one is free.
fn Painting.use_less(edit self, extra: Color, palette: [Color]) {
  for district in 0..@colors.size {
    if @colors[district] == extra and @first_free(district, palette) is some(free) {
      _ = @impose(district, free)
    }
  }
}
