// Plain geometry on small whole numbers, for the tests and the slow models. It shares nothing with
// the program.

pub type Spot = (Int, Int)

// Pairs each corner of a ring with the next, and the last with the first.
pub fn edges<T: Plain>(ring: [T]) -> List<(T, T)> {
  List.filled_by(ring.size, i => (ring[i], ring[(i + 1) % ring.size]))
}

// Twice the triangle's area, which is above zero if its corners run counterclockwise.
pub fn turn(a: Spot, b: Spot, c: Spot) -> Int {
  (b.0 - a.0) * (c.1 - a.1) - (b.1 - a.1) * (c.0 - a.0)
}
