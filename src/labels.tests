fn square(low: F64, high: F64) -> List<Edge> {
  corners = [vec2(low, low), vec2(high, low), vec2(high, high), vec2(low, high)]
  List.filled_by(4, i => (corners[i], corners[(i + 1) % 4]))
}

test "a name goes in the middle of a square" {
  expect place(square(0.0, 200.0), 5) == Label { center: vec2(100.0, 100.0), size: 20.0 }
}

test "a long name stays near the middle of a shape that tapers" {
  corners = [vec2(0.0, 0.0), vec2(300.0, 0.0), vec2(260.0, 200.0), vec2(40.0, 200.0)]
  edges = List.filled_by(4, i => (corners[i], corners[(i + 1) % 4]))
  expect place(edges, 12) is some(label) and label.center == vec2(150.0, 100.0)
}

test "a name keeps out of a hole" {
  label = place(square(0.0, 200.0) + square(40.0, 160.0), 8) else panic("the name fits")
  expect label.size / 2.0 <= label.center.y <= 40.0 - label.size / 2.0
}

test "a long name shrinks, and is left out when it couldn't be read" {
  expect place(square(0.0, 100.0), 10) is some(label) and 10.0 < label.size < 11.0
  expect place(square(0.0, 100.0), 30) is none
}
