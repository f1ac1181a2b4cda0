// Finds where a name fits inside a shape. Its center won't do, since that may be in a hole or a
// bay.
import parallel
import vectors { Vec2, vec2 }

// In pixels, with `size` the font's.
pub data Label { center: Vec2<F64>, size: F64 }

const smallest_size = 7.0
const largest_size = 20.0

// A little more than a sans-serif letter's average width, for a font of size 1.
const letter_width = 0.65

// Where to look, as shares of the way down a shape or along a list of its spaces. The middle comes
// first, and so wins a tie.
const shares = [0.5, 0.4, 0.6, 0.3, 0.7, 0.2, 0.8, 0.1, 0.9, 0.04, 0.96]

// A place has to score this many times as well as the best so far, so that a label leaves the
// middle of its shape only for a place that's clearly better.
const clear_lead = 1.05

// Bands are high enough for the smallest text, and so close that any space twice its height has a
// whole one in it.
const band_height = 1.5 * smallest_size
const band_step = 3.0

// A space of just the promised size shouldn't be missed because of rounding.
const slack = 0.02

// In pixels from the picture's top left corner, with the shape always on the same side.
pub type Edge = (Vec2<F64>, Vec2<F64>)

// Always finds a place if the shape holds an upright rectangle that's twice as wide and as high as
// the name at its smallest. With less room, it may return none.
pub fn place(edges: [Edge], letters: Int) -> Label? {
  top = (try edges.min_by(edge => edge.0.y)).0.y
  bottom = (try edges.max_by(edge => edge.0.y)).0.y
  if bottom - top < smallest_size { return none }

  // Neither search can stand in for the other. The first is quick, keeps a name near the middle,
  // and often fits it into less than the promised room. But it can miss an arm or a clearing that
  // lies between its heights, so it's the second that keeps the promise.
  search_a_few_heights(edges, top, bottom, letters)
    else search_every_band(edges, top, bottom, letters)
}

fn search_a_few_heights(edges: [Edge], top: F64, bottom: F64, letters: Int) -> Label? {
  centers = shares.filter_map(share => middle_of_widest_run(edges, top + share * (bottom - top)))
  best_of(centers, edges, letters)
}

fn middle_of_widest_run(edges: [Edge], y: F64) -> Vec2<F64>? {
  crossings = edges
    .filter(((a, b)) => (a.y <= y) != (b.y <= y))
    .map(((a, b)) => x_at(a, b, y))
    .sorted_by(x => x)
  runs = crossings.chunks(2).map(run => (run[0], run[1]))
  (start, end) = try runs.max_by(run => run.1 - run.0)
  vec2((start + end) / 2.0, y)
}

fn search_every_band(edges: [Edge], top: F64, bottom: F64, letters: Int) -> Label? {
  spaces = clear_spaces(edges, top, bottom, promised_room(letters) - slack)
  if spaces.is_empty() { return none }

  // Any of them has room at the smallest size, even if `best_of` wants more. A few are compared.
  some_spaces = shares.map(share => spaces[whole_part(share * F64(spaces.size))])
  best_of(some_spaces, edges, letters) else Label { center: some_spaces[0], size: smallest_size }
}

// The width in pixels that's sure to get a name its label. A name that has only zero-width
// characters counts as one letter, since `obstacles` divides by this.
fn promised_room(letters: Int) -> F64 { 2.0 * smallest_size * letter_width * F64(max(letters, 1)) }

// Returns the middle of each band's widest clear space, if that's at least `width` wide.
fn clear_spaces(edges: [Edge], top: F64, bottom: F64, width: F64) -> List<Vec2<F64>> {
  // However many pieces a picture has, few can be this large.
  if edges.sum(((a, b)) => a.cross(b)).abs() / 2.0 < width * band_height { return [] }

  middles = List.filled_by(whole_part((bottom - top) / band_step), i => top + band_step * F64(i))
  parallel.map(middles, y => widest_space(edges, y, width)).filter_map(space => space)
}

fn widest_space(edges: [Edge], y: F64, width: F64) -> Vec2<F64>? {
  var middle: Vec2<F64>? = none, widest = width, reached = 0.0, is_inside = false
  for obstacle in obstacles(edges, y, width) {
    if is_inside and obstacle.left - reached >= widest {
      middle = vec2((reached + obstacle.left) / 2.0, y)
      widest = obstacle.left - reached
    }

    reached = max(reached, obstacle.right)
    is_inside = is_inside != obstacle.is_shore
  }

  middle
}

// A part of a band that edges pass through. A shore has the shape's inside on just one side.
data Obstacle { left: F64, right: F64, is_shore: Bool }

// Returns what's in the band around `y`, from left to right. Edges that begin in the same column of
// this width have no room between them, so they're merged and needn't be sorted.
fn obstacles(edges: [Edge], y: F64, width: F64) -> List<Obstacle> {
  (top, bottom) = (y - band_height / 2.0, y + band_height / 2.0)
  var columns = List<Obstacle?>()
  for (a, b) in edges {
    if max(a.y, b.y) < top or min(a.y, b.y) > bottom { continue }
    (from, to) = (x_within(a, b, top, bottom), x_within(b, a, top, bottom))
    var found = Obstacle {
      left: min(from, to),
      right: max(from, to),
      is_shore: (a.y <= y) != (b.y <= y),
    }

    column = whole_part(found.left / width)
    columns.grow_to(column + 1, none)
    if columns[column] is some(known) {
      found.left = min(found.left, known.left)
      found.right = max(found.right, known.right)
      found.is_shore = found.is_shore != known.is_shore
    }

    columns[column] = found
  }

  columns.filter_map(column => column)
}

// Where the edge from `a` to `b` is first between the two heights.
fn x_within(a: Vec2<F64>, b: Vec2<F64>, top: F64, bottom: F64) -> F64 {
  if top <= a.y <= bottom { a.x } else { x_at(a, b, a.y.clamp(top, bottom)) }
}

fn x_at(a: Vec2<F64>, b: Vec2<F64>, y: F64) -> F64 { a.x + (b.x - a.x) * (y - a.y) / (b.y - a.y) }

fn whole_part(value: F64) -> Int { value.floor().to_int() else panic("the picture is small") }

// The width that a label's size is chosen by, for a font of size 1. A letter by itself gets the
// room of two, since one such as W is much wider than the average.
fn padded_width(letters: Int) -> F64 { letter_width * F64(max(letters, 2)) }

fn best_of(centers: [Vec2<F64>], edges: [Edge], letters: Int) -> Label? {
  var best: Label? = none, best_score = 0.0
  for center in centers {
    size = size_that_fits(edges, center, padded_width(letters))

    // By its size alone, a long name would hug the top or the bottom of any shape that tapers.
    score = size * size_that_fits(edges, center, 1.0)
    if size >= smallest_size and score > clear_lead * best_score {
      best = Label { center, size: min(size, largest_size) }
      best_score = score
    }
  }

  best
}

// Squeezes the shape sideways until the text is a square, which fits in the circle that reaches the
// nearest edge.
fn size_that_fits(edges: [Edge], center: Vec2<F64>, text_width: F64) -> F64 {
  var radius = F64.infinity()
  for (from, to) in edges {
    a = vec2((from.x - center.x) / text_width, from.y - center.y)
    b = vec2((to.x - center.x) / text_width, to.y - center.y)
    radius = min(radius, distance_from_origin(a, b))
  }

  radius * F64(2).sqrt()
}

fn distance_from_origin(a: Vec2<F64>, b: Vec2<F64>) -> F64 {
  along = b - a
  if a.dot(along) >= 0.0 { return a.length() }
  if b.dot(along) <= 0.0 { return b.length() }
  a.cross(b).abs() / along.length()
}
