// Sweeps across the stretches from west to east, to find the regions between them and every point
// where they touch. On the way, it checks that no land belongs to two districts.
//
// The sweep meets points in the order of their numbers, as if its line leaned a little. So an
// upright stretch is like any other, and a stretch's left side is always the one above it.
part proofs/layout

import big { Integer }
import graph { UnionFind }
import parallel
import ./geometry { Point, Side }
import ./lines { Line }
import ./meaning
import ./outlines { Corner, District, Outlines }
import ./stretches { Overlap, Sides, Stretch, covers, is_real, lies_over, overlap, runs_along }

// A position in `Layout.regions`.
pub type RegionId = Size

// The endless region around the map.
pub const outside: RegionId = 0

// A connected piece of one district, or of land that's in none. Parts that touch only at points are
// separate regions. `corner` is its first, which means nothing for the outside.
pub data Region { district: District?, corner: Corner, doubled_area: Integer }

// A straight line between two regions, which other borders touch only at its ends.
pub data Border { from: Corner, to: Corner, left: RegionId, right: RegionId }

pub data Layout { regions: List<Region>, borders: List<Border> }

pub fn Layout.is_gap(self, region: RegionId) -> Bool {
  region != outside and @regions[region].district is none
}

// Whether the borders are just those that the outlines draw, each with a length and with the right
// district in the region on each side.
pub spec fn Layout.is_true_to(self, map: Outlines) -> Bool {
  opaque
  (every border in @borders { is_real(@stretch_of(border), map) })
    and every line: Line, place: Corner, district: District {
      meaning.side(map, line, place, district) == 0
        or any border in @borders { lies_over(@stretch_of(border), line, place, map) }
    }
}

pub spec fn Layout.stretch_of(self, border: Border) -> Stretch {
  sides = Sides { left: @owner(border.left), right: @owner(border.right) }
  Stretch { from: border.from, to: border.to, sides }
}

pub spec fn Layout.owner(self, region: Int) -> District? { @regions.get(region)?.district }

pub spec fn Layout.are_beside(self, a: RegionId, b: RegionId) -> Bool {
  any border in @borders {
    (border.left, border.right) == (a, b) or (border.left, border.right) == (b, a)
  }
}

pub fn of(map: Outlines) -> Layout fails Overlap {
  claim if succeeds { result.is_true_to(map) }

  check_parts(map)
  sweep_across(map)
}

// A sweep sees only the sum of a district's rings, in which a stray hole or a twisted ring could
// cancel an overlap, or look like one with a neighbor. So each part is first swept by itself.
fn check_parts(map: Outlines) {
  overlaps =
    parallel.map(map.parts(), part => overlap_in(map.only(part))).filter_map(found => found)

  // Any choice will do that doesn't depend on the order of the input.
  if overlaps.min_by(found => (found.first, map.scale.position(found.near))) is some(first) {
    fail first
  }
}

fn overlap_in(map: Outlines) -> Overlap? {
  _ = sweep_across(map) catch found { return found }
  none
}

fn sweep_across(map: Outlines) -> Layout fails Overlap {
  claim if succeeds { result.is_true_to(map) }

  all = stretches.find(map)
  var sweep = Sweep { regions: [new_region(none, 0)] }, started = 0
  for corner in 0..map.points.size {
    invariant 0 <= started <= all.size and sweep.is_real(map)
    invariant every line: Line, place: Corner {
      if covers(all[..started], line, place, map) { sweep.covers(line, place, map) }
    }

    first = started
    while started < all.size and all[started].from == corner { started += 1 }
    sweep.visit(corner, all[first..started], map)
  }

  if started < all.size or not sweep.open.is_empty() { panic("the sweep passes every stretch") }
  prove every line: Line, place: Corner, district: District {
    meaning.side(map, line, place, district) == 0 or sweep.covers(line, place, map)
  }

  sweep.finish(map.points)
}

fn new_region(district: District?, corner: Corner) -> Region {
  Region { district, corner, doubled_area: Integer.from_int(0) }
}

// The part of a stretch that isn't a Border yet, and the region above it.
data Open { stretch: Stretch, above: RegionId }

// A part of a stretch that the sweep has passed, and the regions beside it.
data Closed { stretch: Stretch, above: RegionId, below: RegionId }

type Sweep {
  open: List<Open> = [],  // what the sweep's line crosses, from south to north
  regions: List<Region>,
  merged: UnionFind = UnionFind.new(),  // regions that began apart, and turned out to be one
  closed: List<Closed> = [],
  turns: List<Bool>? = none,  // from `Outlines.turns`, which few maps need
}

fn side_of(stretch: Stretch, corner: Corner, points: [Point]) -> Side {
  if corner == stretch.to { return :on }
  geometry.side_of(points[stretch.from], points[stretch.to], points[corner])
}

// Ends the borders that reach a corner, and opens those that leave it.
fn Sweep.visit(edit self, corner: Corner, starting: [Stretch], map: Outlines) {
  proved require @is_real(map) and every stretch in starting { is_real(stretch, map) }
  claim if succeeds { @is_real(map) }

  // No part of a stretch is lost.
  claim if succeeds {
    every line: Line, place: Corner {
      if (old self).covers(line, place, map) or covers(starting, line, place, map) {
        @covers(line, place, map)
      }
    }
  }

  points = map.points
  (low, high) = @reaching(corner, points)
  var leaving = carried_on(@open[low..high], corner)

  // A corner in the middle of a straight border, with nothing else there, has to leave no trace.
  if starting.is_empty() and leaving.size == high - low and leaving.size <= 1 { return }

  leaving.extend(starting)
  leaving.sort_with((a, b) => side_of(a, b.to, points) == :left)
  (below, above) = (@region_below(low), @region_below(high))
  check_sides(@regions[below].district, leaving, points[corner])

  @close(low, high, corner)
  if leaving.is_empty() { _ = @merged.union(below, above) }
  @replace_open(low, high, leaving, above)
  proof nothing_is_lost(old self, self, low, high, corner, starting, leaving, map)
  @check_crossing(low, map)
  if not leaving.is_empty() { @check_crossing(low + leaving.size, map) }
}

// Returns the range of the open stretches that a corner is on.
fn Sweep.reaching(self, corner: Corner, points: [Point]) -> (Size, Size) {
  claim result.0 <= result.1 <= @open.size
  claim every i in result.0..result.1 { is_in_line(@open[i].stretch, corner, points) }

  low = @open.partition_point(open => side_of(open.stretch, corner, points) == :left)
  var high = low
  while high < @open.size and side_of(@open[high].stretch, corner, points) == :on { high += 1 }

  (low, high)
}

// Returns what's left of those stretches that go on past the corner.
fn carried_on(reaching: [Open], corner: Corner) -> List<Stretch> {
  claim every stretch: Stretch {
    result.has(stretch) == any open in reaching {
      open.stretch.to != corner and stretch == after(open.stretch, corner)
    }
  }

  reaching
    .filter(open => open.stretch.to != corner)
    .map(open => Stretch { ..open.stretch, from: corner })
}

fn Sweep.close(edit self, low: Size, high: Size, corner: Corner) {
  require low <= high <= @open.size

  // The sweep's order isn't proved, so this is checked on every call.
  require every i in low..high { @open[i].stretch.from < corner <= @open[i].stretch.to }
  claim identical(self, Sweep { ..old self, closed: @closed })
  claim @closed_stretches()
    == (old self).closed_stretches() + @open[low..high].map(open => before(open.stretch, corner))

  for i in low..high {
    stretch = Stretch { ..@open[i].stretch, to: corner }
    @closed.push(Closed { stretch, above: @open[i].above, below: @region_below(i) })
  }
}

fn Sweep.region_below(self, position: Size) -> RegionId {
  if position == 0 { outside } else { @open[position - 1].above }
}

// A new region begins between each two stretches that leave a corner, and `top` is above them all.
fn Sweep.replace_open(edit self, low: Size, high: Size, leaving: [Stretch], top: RegionId) {
  require low <= high <= @open.size
  claim @closed == old @closed
  claim @open_stretches()
    == (old self).open_stretches()[..low] + leaving + (old self).open_stretches()[high..]

  for i, stretch in leaving {
    invariant @open_stretches()
      == (old self).open_stretches()[..low]
        + leaving[..i]
        + (old self).open_stretches()[min(low + i, high)..]

    is_top = i == leaving.size - 1
    open = Open { stretch, above: if is_top { top } else { @regions.size } }
    if not is_top { @regions.push(new_region(stretch.sides.left, stretch.from)) }
    if low + i < high { @open[low + i] = open } else { @open.insert(low + i, open) }
  }

  if low + leaving.size < high { @open.remove_range(low + leaving.size, high) }
}

// Each stretch has to agree with the one below it about whose land is between them. The top one
// then agrees with what's above it, since every outline that comes to a corner also leaves it.
fn check_sides(below: District?, leaving: [Stretch], corner: Point) {
  var found = below
  for stretch in leaving {
    if stretch.sides.right != found {
      claimed = stretch.sides.right else stretch.district()
      fail overlap(corner.place(), found else claimed, claimed)
    }

    found = stretch.sides.left
  }
}

// Fails if the open stretch at `position` is going to cross the one below it. If they cross where
// an outline turns, as the wedges of a pinwheel may, that's left for the corner's visit to judge.
fn Sweep.check_crossing(edit self, position: Size, map: Outlines) {
  if position == 0 or position == @open.size { return }
  (lower, upper) = (@open[position - 1].stretch, @open[position].stretch)
  points = map.points
  crossing = geometry.crossing(
    points[lower.from],
    points[lower.to],
    points[upper.from],
    points[upper.to],
  ) else return
  if crossing.point() is some(point) and @has_turn_at(point, map) { return }

  first = lower.district()
  others = [upper.sides.left, upper.sides.right, lower.sides.right].filter_map(side => side)
  fail overlap(crossing, first, others.first_where(other => other != first) else first)
}

// Just any corner won't do, or adding one where edges cross would get a refused map answered.
fn Sweep.has_turn_at(edit self, point: Point, map: Outlines) -> Bool {
  corner = map.points.partition_point(other => other.is_before(point))
  if map.points.get(corner) != point { return false }
  if @turns is none { @turns = map.turns() }
  @turns is some(turns) and turns[corner]
}

// Gives merged regions one number, and adds up the areas.
fn Sweep.finish(take self, points: [Point]) -> Layout {
  claim result.borders.size == (old @closed).size
  claim every i, border in result.borders { result.stretch_of(border) == (old @closed)[i].stretch }

  var regions = List<Region>(), numbers = List<RegionId>()
  for id, root in @merged.labels(@regions.size) {
    numbers.push(if root == id { regions.size } else { numbers[root] })
    if root == id { regions.push(@regions[id]) }
  }

  var borders = List<Border>()
  for done, Closed { stretch, above, below } in @closed {
    invariant borders.size == done

    (left, right) = (numbers[above], numbers[below])
    if stretch.sides != Sides { left: regions[left].district, right: regions[right].district } {
      panic("a region is one district's, all round")
    }

    borders.push(Border { from: stretch.from, to: stretch.to, left, right })
    area = geometry.doubled_area_under(points[stretch.from], points[stretch.to])
    regions[left].doubled_area = regions[left].doubled_area.add(area)
    regions[right].doubled_area = regions[right].doubled_area.sub(area)
  }

  Layout { regions, borders }
}

// Returns each district's regions, with the largest first.
pub fn pieces(plan: Layout, district_count: Size) -> List<List<RegionId>> {
  claim result.size == district_count and plan.has_pieces(result)

  var lists = List.filled(district_count, List<RegionId>())
  for id, region in plan.regions {
    invariant every district in 0..district_count, other: RegionId {
      lists[district].has(other) == (other < id and plan.owner(other) == district)
    }

    invariant every other in 0..id {
      if plan.owner(other) is some(district) { district < district_count }
    }

    if region.district is some(district) { lists[district].push(id) }
  }

  for edit list in lists {
    list.sort_with((a, b) => plan.regions[a].doubled_area.compare(plan.regions[b].doubled_area) > 0)
  }

  lists
}

pub spec fn Layout.has_pieces(self, lists: [List<RegionId>]) -> Bool {
  (every id in 0..@regions.size {
    if @owner(id) is some(district) { district < lists.size }
  })
    and every district in 0..lists.size, id: RegionId {
      lists[district].has(id) == (@owner(id) == district)
    }
}

// Returns the regions that share a border with each region.
pub fn regions_beside(plan: Layout) -> List<List<RegionId>> {
  claim plan.has_beside(result)

  var lists = List.filled(plan.regions.size, List<RegionId>())
  for border in plan.borders {
    lists[border.left].push(border.right)
    lists[border.right].push(border.left)
  }

  for edit list in lists {
    list.sort()
    list.dedup()
  }

  lists
}

pub spec fn Layout.has_beside(self, lists: [List<RegionId>]) -> Bool {
  lists.size == @regions.size
    and every a: RegionId, b: RegionId { @are_beside(a, b) == (a < lists.size and lists[a].has(b)) }
}
