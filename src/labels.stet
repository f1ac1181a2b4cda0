// Finds where a name fits inside a shape. Its center won't do, since that may be in a hole or a
// bay.
import vectors { Vec2, vec2 }

// In pixels, with `size` the font's.
pub data Label { center: Vec2<F64>, size: F64 }

const smallest_size = 7.0
const largest_size = 20.0

// A little more than a sans-serif letter's average width, for a font of size 1.
const letter_width = 0.65

// The heights to try, as shares of the shape's. The middle comes first, and so wins a tie.
const heights = [0.5, 0.4, 0.6, 0.3, 0.7, 0.2, 0.8, 0.1, 0.9, 0.04, 0.96]

pub type Edge = (Vec2<F64>, Vec2<F64>)

// Returns none if there's no room for the name at a size that can be read.
pub fn place(edges: [Edge], letters: Int) -> Label? {
  top = (try edges.min_by(edge => edge.0.y)).0.y
  bottom = (try edges.max_by(edge => edge.0.y)).0.y
  if bottom - top < smallest_size { return none }

  var best: Label? = none, best_score = 0.0
  for share in heights {
    center = middle_of_widest_run(edges, top + share * (bottom - top)) else continue
    size = size_that_fits(edges, center, letter_width * F64(max(letters, 2)))

    // By its size alone, a long name would hug the top or the bottom of any shape that tapers.
    score = size * size_that_fits(edges, center, 1.0)
    if size >= smallest_size and score > 1.05 * best_score {
      best = Label { center, size: min(size, largest_size) }
      best_score = score
    }
  }

  best
}

fn middle_of_widest_run(edges: [Edge], y: F64) -> Vec2<F64>? {
  crossings = edges
    .filter(((a, b)) => (a.y <= y) != (b.y <= y))
    .map(((a, b)) => a.x + (b.x - a.x) * (y - a.y) / (b.y - a.y))
    .sorted_by(x => x)
  runs = crossings.chunks(2).map(run => (run[0], run[1]))
  (start, end) = try runs.max_by(run => run.1 - run.0)
  vec2((start + end) / 2.0, y)
}

// Squeezes the shape sideways until the text is a square, which fits in the circle that reaches the
// nearest edge.
fn size_that_fits(edges: [Edge], center: Vec2<F64>, text_width: F64) -> F64 {
  var radius = F64.infinity()
  for (from, to) in edges {
    a = vec2((from.x - center.x) / text_width, from.y - center.y)
    b = vec2((to.x - center.x) / text_width, to.y - center.y)
    radius = min(radius, distance_from_origin(a, b))
  }

  radius * F64(2).sqrt()
}

fn distance_from_origin(a: Vec2<F64>, b: Vec2<F64>) -> F64 {
  along = b - a
  if a.dot(along) >= 0.0 { return a.length() }
  if b.dot(along) <= 0.0 { return b.length() }
  a.cross(b).abs() / along.length()
}
