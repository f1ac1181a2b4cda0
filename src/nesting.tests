import random

// Each region after the outside is beside an earlier one, and is a piece of the wall or a pocket. A
// few more borders then make rings, as where pockets touch at corners.
test "the count is of the regions that can't get out past the chosen pockets" (seed: u64) {
  var rng = random.new(seed), is_wall: List<Bool> = [false], borders = List<(RegionId, RegionId)>()
  for region in 1..3 + rng.below(30) {
    earlier = max(region - 1 - rng.below(4), 0)
    is_wall.push(not is_wall[earlier])
    borders.push((earlier, region))
  }

  all = List.filled_by(is_wall.size, region => RegionId(region))
  (wall, pockets) = (all.filter(it => is_wall[it]), all[1..].filter(it => not is_wall[it]))
  if pockets.is_empty() { return }
  for _ in 0..rng.below(12) {
    borders.push((wall[rng.below(wall.size)], pockets[rng.below(pockets.size)]))
  }

  both_ways = borders + borders.map(((a, b)) => (b, a))
  beside = all.map(region => both_ways.filter(border => border.0 == region).map(border => border.1))
  var nest = Nesting { nodes: all.map(_ => Node(rng.below(all.size))) }  // as other walls leave it
  nest.set_wall(wall, pockets.map(pocket => List.filled(1, pocket)), beside)
  for _ in 0..30 {
    chosen = List.filled_by(1 + rng.below(5), _ => pockets[rng.below(pockets.size)])
    free =
      graph.reachable([layout.outside], region => beside[region].filter(it => not chosen.has(it)))
    expect nest.count(chosen) == all.size - free.size
  }
}
