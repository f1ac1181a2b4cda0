import random { Rng }
import ./spots

fn ring(corners: [(F64, F64)]) -> List<Edge> { spots.edges(corners.map(((x, y)) => vec2(x, y))) }

fn square(low: F64, high: F64) -> List<Edge> {
  ring([(low, low), (high, low), (high, high), (low, high)])
}

test "a name goes in the middle of a square" {
  expect place(square(0.0, 200.0), 5) == Label { center: vec2(100.0, 100.0), size: 20.0 }
}

test "a long name stays near the middle of a shape that tapers" {
  edges = ring([(0.0, 0.0), (300.0, 0.0), (260.0, 200.0), (40.0, 200.0)])
  expect place(edges, 12) is some(label) and label.center == vec2(150.0, 100.0)
}

test "a name keeps out of a hole" {
  label = place(square(0.0, 200.0) + square(40.0, 160.0), 8) else panic("the name fits")
  expect label.size / 2.0 <= label.center.y <= 40.0 - label.size / 2.0
}

test "a long name shrinks, and is left out when it couldn't be read" {
  expect place(square(0.0, 100.0), 10) is some(label) and 10.0 < label.size < 11.0
  expect place(square(0.0, 100.0), 30) is none
}

// Whether the shape holds the label's box, with the letters 0.65 as wide as they're high. No edge
// may pass through the box, and an odd number pass above its center.
fn holds(edges: [Edge], label: Label, letters: Int) -> Bool {
  half = vec2(0.65 * F64(letters), 1.0) * (label.size / 2.0)
  moved = edges.map(((a, b)) => (a - label.center, b - label.center))
  is_crossed = moved.any(((a, b)) => {
    min(a.x, b.x) < half.x
      and max(a.x, b.x) > -half.x
      and min(a.y, b.y) < half.y
      and max(a.y, b.y) > -half.y
      and a.cross(b).abs() < half.x * (b.y - a.y).abs() + half.y * (b.x - a.x).abs()
  })

  above = moved.count(((a, b)) => (a.x <= 0.0) != (b.x <= 0.0) and a.cross(b) * (b.x - a.x) > 0.0)
  not is_crossed and above % 2 == 1
}

// A room of this size, with a thin spike that leaves each wall. The spikes give the shape any
// height and any middle, and may be wider at some height than the room is.
fn spiked_room(width: F64, height: F64, edit rng: Rng) -> List<Edge> {
  (x, y) = (500.0 + 10.0 * rng.float(), 500.0 + 10.0 * rng.float())
  (right, bottom) = (x + width, y + height)
  reach = List.filled_by(4, _ => 450.0 * rng.float() * F64(rng.below(2)))
  lean = List.filled_by(4, _ => 0.9 * rng.float() - 0.45)
  ring([
    (x, y),
    (x + 1.0, y),
    (x + 2.0 + lean[0] * reach[0], y - reach[0]),
    (x + 3.0, y),
    (right, y),
    (right, y + 1.0),
    (right + reach[1], y + 2.0 + lean[1] * reach[1]),
    (right, y + 3.0),
    (right, bottom),
    (right - 1.0, bottom),
    (right - 2.0 + lean[2] * reach[2], bottom + reach[2]),
    (right - 3.0, bottom),
    (x, bottom),
    (x, bottom - 1.0),
    (x - reach[3], bottom - 2.0 + lean[3] * reach[3]),
    (x, bottom - 3.0),
  ])
}

// A square that's full of small holes, apart from a clearing of this size.
fn clearing(width: F64, height: F64, edit rng: Rng) -> List<Edge> {
  (x, y) = (rng.float() * (150.0 - width), rng.float() * (150.0 - height))
  var edges = square(0.0, 150.0)
  for cell in 0..625 {
    (left, top) = (F64(cell % 25 * 6) + 4.0 * rng.float(), F64(cell / 25 * 6) + 4.0 * rng.float())
    if x - 2.0 < left < x + width and y - 2.0 < top < y + height { continue }
    edges.append(ring([(left, top), (left + 1.0, top + 2.0), (left + 2.0, top + 1.0)]))
  }

  edges
}

test "a shape with room for twice the smallest name, each way, is labeled inside" (seed: u64) {
  var rng = random.new(seed)
  for letters in [1, 2, 3, 12] {
    (width, height) = (9.1 * F64(letters), 14.0)
    for edges in [spiked_room(width, height, edit rng), clearing(width, height, edit rng)] {
      expect place(edges, letters) is some(label)
        and label.size >= 7.0
        and holds(edges, label, letters)
    }
  }
}

test "a label is inside its shape, however little room there is" (seed: u64) {
  var rng = random.new(seed)
  for letters in [1, 2, 3, 12] {
    (width, height) = (4.0 + 140.0 * rng.float(), 4.0 + 20.0 * rng.float())
    for edges in [spiked_room(width, height, edit rng), clearing(width, height, edit rng)] {
      label = place(edges, letters) else continue
      expect holds(edges, label, letters)
    }
  }
}
