// Maps whose corners are a little off, and a slow model of adjusting them that shares nothing with
// the program. It follows the rules under "The tolerance" in NOTES.md, and compares everything
// with everything.
import random { Rng }
import ./mosaic { Shape, random_mosaic }
import ./scribbles
import ./spots { Spot, turn }

// The tolerance is `halves` / 2, so it may have more places than the coordinates.
pub data Smudge { shapes: List<Shape>, halves: Int }

pub fn Smudge.tolerance(self) -> Text { "{5 * @halves}e-1" }

// Returns a few scribbles, which are mostly refused, or a mosaic whose corners have strayed.
pub fn random_smudge(seed: u64) -> Smudge {
  var rng = random.new(seed), shapes = List<Shape>()
  if rng.below(2) == 0 {
    for _ in 0..=rng.below(3) { shapes = scribbles.with_another_ring(shapes, edit rng) }
    return Smudge { shapes, halves: 1 + rng.below(4) }
  }

  model = random_mosaic(seed)
  (zoom, percent) = ([1, 3, 10][rng.below(3)], [0, 10, 100][rng.below(3)])
  shapes = copy model.shapes.first_items(20)
  for edit shape in shapes {
    for edit ring in shape.rings {
      for edit spot in ring {
        (x, y) = model.slanted(spot)
        stray = if rng.below(100) < percent { rng.below(4) } else { 0 }
        spot = (zoom * x + stray / 2, zoom * y + stray % 2)
      }
    }
  }

  Smudge { shapes, halves: [1, 2, 3, 4, 6, 10][rng.below(6)] }
}

// A squared distance, as a dividend and a divisor.
pub type Square = (Int, Int)

fn is_less(a: Square, b: Square) -> Bool { a.0 * b.1 < b.0 * a.1 }

fn Smudge.allows(self, square: Square) -> Bool { not is_less((@halves * @halves, 4), square) }

fn dot(a: Spot, b: Spot, c: Spot) -> Int { (b.0 - a.0) * (c.0 - a.0) + (b.1 - a.1) * (c.1 - a.1) }

fn apart(a: Spot, b: Spot) -> Square { (dot(a, b, b), 1) }

pub fn corners_of(ring: [Spot]) -> List<Spot> {
  for i, spot in ring {
    if turn(ring[(i + ring.size - 1) % ring.size], spot, ring[(i + 1) % ring.size]) == 0 {
      return corners_of(ring[..i] + ring[i + 1..])
    }
  }

  copy ring
}

pub fn doubled_area(shape: Shape) -> Int {
  areas = shape.rings.map(ring => {
    List.filled_by(ring.size, i => turn((0, 0), ring[i], ring[(i + 1) % ring.size])).sum().abs()
  })

  areas[0] - areas[1..].sum()
}

// `figures` has each district that moved, in order, with how far and where.
pub data Expected { shapes: List<Shape>, figures: List<(Text, Square, Spot)> }

pub fn Smudge.adjusted(self) -> Expected {
  all = @shapes.flat_map(shape => shape.rings.flat_map(ring => corners_of(ring)))
  var stayed = List<Spot>(), went = Map<Spot, Spot>()
  for spot in Set.of(all).keys().sorted() {
    near = stayed.filter(other => @allows(apart(spot, other)))
    went[spot] = near.min_by(other => (apart(spot, other), other)) else spot
    if near.is_empty() { stayed.push(spot) }
  }

  var shapes = copy @shapes, moves = List<(Text, Square, Spot)>()
  for edit shape in shapes {
    for edit ring in shape.rings {
      corners = corners_of(ring)
      ring = []
      for i, a in corners {
        b = corners[(i + 1) % corners.size]
        (first, last) = (min(a, b), max(a, b))
        ring.push(went[a])
        moves.push((shape.name, apart(a, went[a]), went[a]))
        by_way_of = stayed.sorted_by(spot => (dot(first, last, spot), spot))
        for spot in if a == first { by_way_of } else { by_way_of.reversed() } {
          square = (turn(a, b, spot).pow(2), dot(a, b, b))
          if spot == went[a] or spot == went[b] or not @allows(square) { continue }
          if dot(a, b, spot) <= 0 or dot(b, a, spot) <= 0 { continue }
          ring.push(spot)
          moves.push((shape.name, square, spot))
        }
      }
    }
  }

  moves.retain(move => move.1.0 > 0)
  var figures = moves
    .filter(move => not moves.any(other => other.0 == move.0 and is_less(move.1, other.1)))
    .sorted_by(move => (move.0[..], move.2))
  figures.dedup_by(figure => copy figure.0)
  Expected { shapes, figures }
}
