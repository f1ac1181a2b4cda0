// Why a search that starts beside the wall, and gives up at the wall's depth, finds every pocket.
part of pockets

// Whether the outside has the depth 0, and every other region is beside a shallower one.
spec fn leads_out(depths: [Size], beside: [List<RegionId>]) -> Bool {
  depths.size == beside.size and every region, depth in depths {
    if region == layout.outside {
      depth == 0
    } else {
      any earlier in 0..depths.size { beside[earlier].has(region) and depths[earlier] < depth }
    }
  }
}

spec fn is_reached(
  region: RegionId,
  depth: Size,
  found: [Size?],
  beside: [List<RegionId>],
) -> Bool {
  (region == layout.outside and depth == 0)
    or (found.get(layout.outside) is some(some(0)) and any earlier, known in found {
      earlier < beside.size
        and beside[earlier].has(region)
        and known is some(steps)
        and steps < depth
    })
}

// Whether every note is about an earlier wall.
pub spec fn Explorer.is_before(self, wall: Int) -> Bool {
  every note in @notes {
    if note is some((about, _)) { about < wall }
  }
}

// What holds between two searches.
spec fn Explorer.has_true_notes(self, wall: District) -> Bool {
  @is_before(wall + 1) and every region in 0..@notes.size {
    status = @status(region, wall)
    if @plan.owner(region) == wall {
      status == :closed
    } else if status == :closed {
      is_shut_in(region, wall, @plan)
        and every next in @beside[region] { next < @notes.size and @status(next, wall) == :closed }
    } else {
      status == :unknown or not is_shut_in(region, wall, @plan)
    }
  }
}

// The way out from a region that's shut in leads through the wall, so the wall is shallower.
proof fn is_deeper(explorer: Explorer, region: RegionId, wall: District, wall_depth: Size) {
  require region < explorer.depths.size and is_shut_in(region, wall, explorer.plan)
  require every piece in 0..explorer.notes.size {
    if explorer.plan.owner(piece) == wall { wall_depth <= explorer.depths[piece] }
  }

  decreases explorer.depths[region]
  claim explorer.depths[region] > wall_depth

  earlier = shallower(explorer, region, wall)
  if explorer.plan.owner(earlier) != wall { is_deeper(explorer, earlier, wall, wall_depth) }
}

// That way out leaves the pocket next to the wall, where some search started.
proof fn is_found(explorer: Explorer, region: RegionId, wall: District) {
  require region < explorer.depths.size and is_shut_in(region, wall, explorer.plan)
  require explorer.has_true_notes(wall)
  require every piece in 0..explorer.notes.size {
    every start in explorer.beside[piece] {
      if explorer.plan.owner(piece) == wall and is_shut_in(start, wall, explorer.plan) {
        start < explorer.notes.size and explorer.status(start, wall) == :closed
      }
    }
  }

  decreases explorer.depths[region]
  claim explorer.status(region, wall) == :closed

  earlier = shallower(explorer, region, wall)
  if explorer.plan.owner(earlier) != wall { is_found(explorer, earlier, wall) }
}

// The next region on a way out.
spec fn shallower(explorer: Explorer, region: RegionId, wall: District) -> RegionId {
  require region < explorer.depths.size and is_shut_in(region, wall, explorer.plan)
  claim result < explorer.depths.size and explorer.beside[result].has(region)
  claim explorer.depths[result] < explorer.depths[region]
  claim explorer.plan.owner(result) == wall or is_shut_in(result, wall, explorer.plan)

  explorer.beside[region].first_where(
    next => next < explorer.depths.size and explorer.depths[next] < explorer.depths[region]
  ) else 0
}
