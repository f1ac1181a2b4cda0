// Sweeps across the stretches from west to east, to find the regions between them and every point
// where they touch. On the way, it checks that no land belongs to two districts.
//
// The sweep meets points in the order of their numbers, as if its line leaned a little. So an
// upright stretch is like any other, and a stretch's left side is always the one above it.
import big { Integer }
import graph { UnionFind }
import ./geometry { Point, Side }
import ./outlines { Corner, District, Outlines }
import ./stretches { Overlap, Stretch, overlap }

// A position in `Layout.regions`.
pub type RegionId = Size

// The endless region around the map.
pub const outside: RegionId = 0

// A connected piece of one district, or of land that's in none. Parts that touch only at points are
// separate regions. `corner` is its first, which means nothing for the outside.
pub data Region { district: District?, corner: Corner, doubled_area: Integer }

// A straight line between two regions, which other borders touch only at its ends.
pub data Border { from: Corner, to: Corner, left: RegionId, right: RegionId }

pub data Layout { regions: List<Region>, borders: List<Border> }

pub fn of(map: Outlines) -> Layout fails Overlap {
  plan = sweep_across(map)
  check_parts(map)
  plan
}

// A sweep sees only the sum of a district's rings, in which a stray hole or a twisted ring could
// cancel an overlap. So each part is also swept by itself.
fn check_parts(map: Outlines) {
  var overlaps = List<Overlap>()
  for part in map.parts() {
    _ = sweep_across(map.only(part)) catch found { overlaps.push(found) }
  }

  // Any choice will do that doesn't depend on the order of the input.
  if overlaps.min_by(found => (found.first, map.scale.position(found.near))) is some(first) {
    fail first
  }
}

fn sweep_across(map: Outlines) -> Layout fails Overlap {
  all = stretches.find(map)
  var sweep = Sweep { regions: [new_region(none, 0)] }, started = 0
  for corner in 0..map.points.size {
    first = started
    while started < all.size and all[started].from == corner { started += 1 }
    sweep.visit(corner, all[first..started], map)
  }

  sweep.finish(map.points)
}

fn new_region(district: District?, corner: Corner) -> Region {
  Region { district, corner, doubled_area: Integer.from_int(0) }
}

// The part of a stretch that isn't a Border yet, and the region above it.
data Open { stretch: Stretch, above: RegionId }

type Sweep {
  open: List<Open> = [],  // what the sweep's line crosses, from south to north
  regions: List<Region>,
  merged: UnionFind = UnionFind.new(),  // regions that began apart, and turned out to be one
  borders: List<Border> = [],
  turns: List<Bool>? = none,  // from `Outlines.turns`, which few maps need
}

fn side_of(stretch: Stretch, corner: Corner, points: [Point]) -> Side {
  if corner == stretch.to { return :on }
  geometry.side_of(points[stretch.from], points[stretch.to], points[corner])
}

// Ends the borders that reach a corner, and opens those that leave it.
fn Sweep.visit(edit self, corner: Corner, starting: [Stretch], map: Outlines) {
  points = map.points
  low = @open.partition_point(open => side_of(open.stretch, corner, points) == :left)
  var high = low
  while high < @open.size and side_of(@open[high].stretch, corner, points) == :on { high += 1 }

  var leaving = @open[low..high]
    .filter(open => open.stretch.to != corner)
    .map(open => Stretch { ..open.stretch, from: corner })

  // A corner in the middle of a straight border, with nothing else there, has to leave no trace.
  if starting.is_empty() and leaving.size == high - low and leaving.size <= 1 { return }

  leaving.extend(starting)
  leaving.sort_with((a, b) => side_of(a, b.to, points) == :left)
  (below, above) = (@region_below(low), @region_below(high))
  check_sides(@regions[below].district, leaving, points[corner])

  for i in low..high {
    from = @open[i].stretch.from
    @borders.push(Border { from, to: corner, left: @open[i].above, right: @region_below(i) })
  }

  if leaving.is_empty() { _ = @merged.union(below, above) }
  @replace_open(low, high, leaving, above)
  @check_crossing(low, map)
  if not leaving.is_empty() { @check_crossing(low + leaving.size, map) }
}

fn Sweep.region_below(self, position: Size) -> RegionId {
  if position == 0 { outside } else { @open[position - 1].above }
}

// A new region begins between each two stretches that leave a corner, and `top` is above them all.
fn Sweep.replace_open(edit self, low: Size, high: Size, leaving: [Stretch], top: RegionId) {
  for i, stretch in leaving {
    is_top = i == leaving.size - 1
    open = Open { stretch, above: if is_top { top } else { @regions.size } }
    if not is_top { @regions.push(new_region(stretch.sides.left, stretch.from)) }
    if low + i < high { @open[low + i] = open } else { @open.insert(low + i, open) }
  }

  if low + leaving.size < high { @open.remove_range(low + leaving.size, high) }
}

// Each stretch has to agree with the one below it about whose land is between them. The top one
// then agrees with what's above it, since every outline that comes to a corner also leaves it.
fn check_sides(below: District?, leaving: [Stretch], corner: Point) {
  var found = below
  for stretch in leaving {
    if stretch.sides.right != found {
      claimed = stretch.sides.right else stretch.district()
      fail overlap(corner.place(), found else claimed, claimed)
    }

    found = stretch.sides.left
  }
}

// Fails if the open stretch at `position` is going to cross the one below it. If they cross where
// an outline turns, as the wedges of a pinwheel may, that's left for the corner's visit to judge.
fn Sweep.check_crossing(edit self, position: Size, map: Outlines) {
  if position == 0 or position == @open.size { return }
  (lower, upper) = (@open[position - 1].stretch, @open[position].stretch)
  points = map.points
  crossing = geometry.crossing(
    points[lower.from],
    points[lower.to],
    points[upper.from],
    points[upper.to],
  ) else return
  if crossing.point() is some(point) and @has_turn_at(point, map) { return }

  first = lower.district()
  others = [upper.sides.left, upper.sides.right, lower.sides.right].filter_map(side => side)
  fail overlap(crossing, first, others.first_where(other => other != first) else first)
}

// Just any corner won't do, or adding one where edges cross would get a refused map answered.
fn Sweep.has_turn_at(edit self, point: Point, map: Outlines) -> Bool {
  corner = map.points.partition_point(other => other.is_before(point))
  if map.points.get(corner) != point { return false }
  if @turns is none { @turns = map.turns() }
  @turns is some(turns) and turns[corner]
}

// Gives merged regions one number, and adds up the areas.
fn Sweep.finish(take self, points: [Point]) -> Layout {
  var regions = List<Region>(), numbers = List<RegionId>()
  for id, root in @merged.labels(@regions.size) {
    numbers.push(if root == id { regions.size } else { numbers[root] })
    if root == id { regions.push(@regions[id]) }
  }

  var borders = take @borders
  for edit border in borders {
    border.left = numbers[border.left]
    border.right = numbers[border.right]
    area = geometry.doubled_area_under(points[border.from], points[border.to])
    regions[border.left].doubled_area = regions[border.left].doubled_area.add(area)
    regions[border.right].doubled_area = regions[border.right].doubled_area.sub(area)
  }

  Layout { regions, borders }
}

// Returns each district's regions, with the largest first.
pub fn pieces(plan: Layout, district_count: Size) -> List<List<RegionId>> {
  var lists = List.filled(district_count, List<RegionId>())
  for id, region in plan.regions {
    if region.district is some(district) { lists[district].push(id) }
  }

  for edit list in lists {
    list.sort_with((a, b) => plan.regions[a].doubled_area.compare(plan.regions[b].doubled_area) > 0)
  }

  lists
}

// Returns the regions that share a border with each region.
pub fn regions_beside(plan: Layout) -> List<List<RegionId>> {
  var lists = List.filled(plan.regions.size, List<RegionId>())
  for border in plan.borders {
    lists[border.left].push(border.right)
    lists[border.right].push(border.left)
  }

  for edit list in lists {
    list.sort()
    list.dedup()
  }

  lists
}
