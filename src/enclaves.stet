// Finds what each district surrounds: the regions that can't reach the outside without crossing it.
// A way out may cross gaps and other districts, but can't slip through a corner.
import ./layout { Layout, RegionId }
import ./outlines { District }

// The innermost other district that surrounds each region, and each whole district.
pub data Surrounders { of_region: List<District?>, of_district: List<District?> }

// `pieces` lists each district's regions.
pub fn find(plan: Layout, pieces: [List<RegionId>]) -> Surrounders {
  var explorer = Explorer.new(plan)
  var of_region = List<Hold?>.filled(plan.regions.size, none)
  var of_district = List<Hold?>.filled(pieces.size, none)
  for wall, wall_pieces in pieces {
    var caught = Map<District, Caught>()
    for pocket in explorer.pockets(wall, wall_pieces) {
      for region in pocket {
        tighten(edit of_region[region], Hold { wall, room: pocket.size })
        edit so_far = caught.get_or_insert(plan.regions[region].district else continue, Caught {})
        so_far.pieces += 1
        so_far.room += pocket.size
      }
    }

    for district, held in caught {
      if held.pieces == pieces[district].size {
        tighten(edit of_district[district], Hold { wall, room: held.room })
      }
    }
  }

  Surrounders {
    of_region: of_region.map(hold => hold?.wall),
    of_district: of_district.map(hold => hold?.wall),
  }
}

// `room` counts the regions in the pocket, so an inner wall leaves less than an outer one.
data Hold { wall: District, room: Int }

// How many of a district's pieces one wall surrounds, and the room that they have in all.
data Caught { pieces: Int = 0, room: Int = 0 }

fn tighten(edit tightest: Hold?, hold: Hold) {
  if tightest is some(known) and known.room <= hold.room { return }
  tightest = hold
}

// The number of borders that have to be crossed to reach each region from the outside.
fn depths(beside: [List<RegionId>]) -> List<Size> {
  var found = List<Size?>.filled(beside.size, none), waiting = Deque<(RegionId, Size)>()
  waiting.push_back((layout.outside, 0))
  while waiting.pop_front() is some((region, depth)) {
    if found[region] is not none { continue }
    found[region] = depth
    for next in beside[region] { waiting.push_back((next, depth + 1)) }
  }

  found.map(depth => depth else panic("the regions fill the plane"))
}

// What's known of a region while one district is the wall. The explorer can skip a region that's
// `closed`, which is part of the wall, of a pocket or of the search under way.
type Status = unknown | closed | free

type Explorer {
  beside: List<List<RegionId>>,  // shallowest first, so that a search heads for the outside
  depths: List<Size>,
  notes: List<(District, Status)?>,  // A note about an earlier wall means nothing.
}

fn Explorer.new(plan: Layout) -> Explorer {
  var beside = layout.regions_beside(plan)
  found = depths(beside)
  for edit regions in beside { regions.sort_by(region => found[region]) }
  Explorer { beside, depths: found, notes: List<(District, Status)?>.filled(found.size, none) }
}

fn Explorer.status(self, region: RegionId, wall: District) -> Status {
  if @notes[region] is some((about, status)) and about == wall { status } else { :unknown }
}

// Returns each connected set of regions that the wall cuts off.
fn Explorer.pockets(edit self, wall: District, pieces: [RegionId]) -> List<List<RegionId>> {
  for piece in pieces { @notes[piece] = (wall, :closed) }
  wall_depth = pieces.map(piece => @depths[piece]).min() else return []
  var pockets = List<List<RegionId>>()
  for start in pieces.flat_map(piece => @beside[piece]) {
    if @pocket_at(start, wall, wall_depth) is some(pocket) { pockets.push(pocket) }
  }

  pockets
}

// Searches depth first, and returns none if there's a way out or nothing new to find. A region
// that's no deeper than the wall has a way out, so most searches end within a step or two.
fn Explorer.pocket_at(
  edit self,
  start: RegionId,
  wall: District,
  wall_depth: Size,
) -> List<RegionId>? {
  if @status(start, wall) != :unknown or @depths[start] <= wall_depth { return none }

  @notes[start] = (wall, :closed)
  var visited: List<RegionId> = [start], trail: List<(RegionId, Size)> = [(start, 0)]
  while trail.pop() is some((region, tried)) {
    next = @beside[region].get(tried) else continue
    trail.push((region, tried + 1))
    status = @status(next, wall)
    if status == :closed { continue }
    if status == :free or @depths[next] <= wall_depth {
      for freed in visited { @notes[freed] = (wall, :free) }
      return none
    }

    @notes[next] = (wall, :closed)
    visited.push(next)
    trail.push((next, 0))
  }

  visited
}
