// Finds the gaps that are thin enough to be a border that was rounded apart.
import ./distances { Distance }
import ./geometry { Point }
import ./layout { Border, Layout, RegionId }

// A gap is thin if its area is at most the tolerance times half its perimeter, which includes the
// shores of its islands.
pub fn thin(plan: Layout, points: [Point], tolerance: Distance) -> Set<RegionId> {
  var shores = Map<RegionId, List<Border>>()
  for border in plan.borders {
    for side in [border.left, border.right] {
      if plan.is_gap(side) { shores.get_or_insert(side, []).push(border) }
    }
  }

  Set.of(shores.keys().filter(gap => {
    lengths = shores[gap].map(shore => distances.between(points[shore.from], points[shore.to]))
    distances.sum_reaches(
      lengths.map(length => length.times(tolerance)),
      plan.regions[gap].doubled_area,
    )
  }))
}
