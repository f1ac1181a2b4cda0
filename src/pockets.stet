// Finds the regions that one district, the wall, shuts in: those that can't reach the outside
// without crossing it. A way out may cross gaps and other districts, but can't slip through a
// corner.
part proofs/pockets

import ./layout { Layout, RegionId }
import ./outlines { District }

pub spec fn is_shut_in(region: Int, wall: District, plan: Layout) -> Bool {
  opaque
  any pocket: List<RegionId> {
    (any member in pocket { member == region }) and is_pocket(pocket, wall, plan)
  }
}

// Whether these regions leave out the outside, and every border that leads out of them leads into
// the wall.
pub spec fn is_pocket(pocket: [RegionId], wall: District, plan: Layout) -> Bool {
  every region in pocket {
    layout.outside < region < plan.regions.size
      and plan.owner(region) != wall
      and every next: RegionId {
        if plan.are_beside(region, next) { pocket.has(next) or plan.owner(next) == wall }
      }
  }
}

pub spec fn is_in_any(pockets: [List<RegionId>], region: RegionId) -> Bool {
  any pocket in pockets { pocket.has(region) }
}

// The number of borders that have to be crossed to reach each region from the outside.
fn depths(beside: [List<RegionId>]) -> List<Size> {
  claim leads_out(result, beside)

  var found = List<Size?>.filled(beside.size, none), waiting = Deque<(RegionId, Size)>()
  waiting.push_back((layout.outside, 0))
  while waiting.pop_front() is some((region, depth)) {
    invariant every other, known in found {
      if known is some(steps) { is_reached(other, steps, found, beside) }
    }

    invariant every (other, steps) in waiting.items() { is_reached(other, steps, found, beside) }

    if found[region] is not none { continue }
    found[region] = depth
    for next in beside[region] { waiting.push_back((next, depth + 1)) }
  }

  found.map(depth => depth else panic("the regions fill the plane"))
}

// What's known of a region while one district is the wall. The explorer can skip a region that's
// `closed`, which is part of the wall, of a pocket or of the search under way.
pub type Status = unknown | closed | free

pub type Explorer {
  // shallowest first, so that a search heads for the outside
  pub readonly beside: List<List<RegionId>>,
  depths: List<Size>,
  notes: List<(District, Status)?>,  // A note about an earlier wall means nothing.
  pub readonly plan: ProofOnly<Layout>,
}
  claim @plan.has_beside(@beside) and leads_out(@depths, @beside) and @notes.size == @beside.size

pub fn Explorer.new(plan: Layout) -> Explorer {
  claim identical(result.plan, plan) and result.is_before(0)

  var beside = layout.regions_beside(plan)
  found = depths(beside)
  for edit regions in beside { regions.sort_by(region => found[region]) }
  Explorer {
    beside,
    depths: found,
    notes: List<(District, Status)?>.filled(found.size, none),
    plan: proof_only(plan),
  }
}

pub fn Explorer.status(self, region: RegionId, wall: District) -> Status {
  if @notes[region] is some((about, status)) and about == wall { status } else { :unknown }
}

// Returns each connected set of regions that the wall cuts off.
pub fn Explorer.pockets(edit self, wall: District, pieces: [RegionId]) -> List<List<RegionId>> {
  proved require @is_before(wall)
  proved require every region: RegionId { pieces.has(region) == (@plan.owner(region) == wall) }
  claim identical(@plan, old @plan) and @is_before(wall + 1)
  claim every region in 0..@plan.regions.size {
    is_in_any(result, region) == is_shut_in(region, wall, @plan)
  }

  claim every region in 0..@plan.regions.size {
    (@status(region, wall) == :closed) == (pieces.has(region) or is_shut_in(region, wall, @plan))
  }

  claim every pocket in result { is_pocket(pocket, wall, @plan) }

  for done, piece in pieces {
    invariant @is_before(wall + 1)
    invariant every region in 0..@notes.size {
      @status(region, wall) == if pieces[..done].has(region) { :closed } else { :unknown }
    }

    @notes[piece] = (wall, :closed)
  }

  wall_depth = pieces.map(piece => @depths[piece]).min() else 0
  var pockets = List<List<RegionId>>()
  starts = pieces.flat_map(piece => @beside[piece])
  for done, start in starts {
    invariant identical(self, Explorer { ..old self, notes: @notes }) and @has_true_notes(wall)
    invariant every region in 0..@notes.size {
      is_in_any(pockets, region) == (@status(region, wall) == :closed and not pieces.has(region))
    }

    invariant every tried in starts[..done] {
      if is_shut_in(tried, wall, @plan) { @status(tried, wall) == :closed }
    }

    if @pocket_at(start, wall, wall_depth) is some(pocket) { pockets.push(pocket) }
  }

  prove every region in 0..@notes.size {
    if is_shut_in(region, wall, @plan) { @status(region, wall) == :closed }
  } by {
    if is_shut_in(region, wall, @plan) { is_found(self, region, wall) }
  }

  pockets
}

// Searches depth first, and returns none if there's a way out or nothing new to find. A region
// that's no deeper than the wall has a way out, so most searches end within a step or two.
fn Explorer.pocket_at(
  edit self,
  start: RegionId,
  wall: District,
  wall_depth: Size,
) -> List<RegionId>? {
  proved require start < @notes.size and @has_true_notes(wall)
  proved require every piece in 0..@notes.size {
    if @plan.owner(piece) == wall { wall_depth <= @depths[piece] }
  }

  claim identical(self, Explorer { ..old self, notes: @notes }) and @has_true_notes(wall)
  claim if result is some(pocket) { is_pocket(pocket, wall, @plan) }
  claim if is_shut_in(start, wall, @plan) { @status(start, wall) == :closed }
  claim every region in 0..@notes.size {
    (@status(region, wall) == :closed)
      == ((old self).status(region, wall) == :closed
        or (result is some(pocket) and pocket.has(region)))
  }

  prove every region in 0..@notes.size {
    if is_shut_in(region, wall, @plan) { @depths[region] > wall_depth }
  } by {
    if is_shut_in(region, wall, @plan) { is_deeper(self, region, wall, wall_depth) }
  }

  prove every a: RegionId, b: RegionId {
    if is_shut_in(a, wall, @plan) and @plan.are_beside(a, b) {
      is_shut_in(b, wall, @plan) or @plan.owner(b) == wall
    }
  }

  if @status(start, wall) != :unknown or @depths[start] <= wall_depth { return none }

  @notes[start] = (wall, :closed)
  var visited: List<RegionId> = [start], trail: List<(RegionId, Size)> = [(start, 0)]
  while trail.pop() is some((region, tried)) {
    invariant every other in 0..@notes.size {
      @notes[other] == if visited.has(other) { (wall, :closed) } else { (old @notes)[other] }
    }

    invariant every other in visited {
      layout.outside < other < @notes.size
        and (old self).status(other, wall) == :unknown
        and is_shut_in(other, wall, @plan) == is_shut_in(start, wall, @plan)
    }

    invariant every entry in trail { visited.has(entry.0) }
    invariant every other in visited {
      every i, next in @beside[other] {
        visited.has(next)
          or @plan.owner(next) == wall
          or any entry in trail { entry.0 == other and entry.1 <= i }
      }
    }

    next = @beside[region].get(tried) else continue
    trail.push((region, tried + 1))
    status = @status(next, wall)
    prove @plan.are_beside(region, next) and @plan.are_beside(next, region)

    // What's closed is the wall or this search's own, since an earlier pocket has no way into it.
    prove status != :closed or visited.has(next) or @plan.owner(next) == wall
    if status == :closed { continue }
    if status == :free or @depths[next] <= wall_depth {
      prove not is_shut_in(start, wall, @plan)
      for done, freed in visited {
        invariant every other in 0..@notes.size {
          @notes[other]
            == if visited[..done].has(other) {
              (wall, :free)
            } else if visited.has(other) {
              (wall, :closed)
            } else {
              (old @notes)[other]
            }
        }

        @notes[freed] = (wall, :free)
      }

      return none
    }

    @notes[next] = (wall, :closed)
    visited.push(next)
    trail.push((next, 0))
  }

  prove is_pocket(visited, wall, @plan)
  prove every region in visited { is_shut_in(region, wall, @plan) }
  visited
}
