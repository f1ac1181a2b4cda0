// Names the district that surrounds each piece, and each whole district. Of several, that's the one
// that shuts in the fewest pieces and gaps with it, and then the first by name.
import ./layout { Layout, RegionId }
import ./nesting { Nesting }
import ./outlines { District }
import ./pockets { Explorer, is_in_any, is_shut_in }

// The other district that surrounds each region, and each whole district.
pub data Surrounders { of_region: List<District?>, of_district: List<District?> }

// Whether a wall is named exactly when there is one, and is then one that does shut them in.
pub spec fn Surrounders.are_right(self, plan: Layout, pieces: [List<RegionId>]) -> Bool {
  @of_region.size == plan.regions.size
    and @of_district.size == pieces.size
    and (every region, named in @of_region {
      if named is some(wall) {
        is_shut_in(region, wall, plan)
      } else {
        every wall in 0..pieces.size { not is_shut_in(region, wall, plan) }
      }
    })
    and every district, named in @of_district {
      if named is some(wall) {
        are_shut_in(pieces[district], wall, plan)
      } else {
        every wall in 0..pieces.size { not are_shut_in(pieces[district], wall, plan) }
      }
    }
}

pub spec fn are_shut_in(pieces: [RegionId], wall: District, plan: Layout) -> Bool {
  pieces.size > 0 and every piece in pieces { is_shut_in(piece, wall, plan) }
}

// `pieces` lists each district's regions.
pub fn find(plan: Layout, pieces: [List<RegionId>]) -> Surrounders {
  proved require plan.has_pieces(pieces)
  claim result.are_right(plan, pieces)

  var explorer = Explorer.new(plan), nest = Nesting.new(plan.regions.size)
  var of_region = List<Candidate?>.filled(plan.regions.size, none)
  var of_district = List<Candidate?>.filled(pieces.size, none)
  for wall, wall_pieces in pieces {
    invariant every region, candidate in of_region {
      if candidate is some(known) {
        is_shut_in(region, known.wall, plan)
      } else {
        every earlier in 0..wall { not is_shut_in(region, earlier, plan) }
      }
    }

    invariant every district, candidate in of_district {
      if candidate is some(known) {
        are_shut_in(pieces[district], known.wall, plan)
      } else {
        every earlier in 0..wall { not are_shut_in(pieces[district], earlier, plan) }
      }
    }

    found = explorer.pockets(wall, wall_pieces)
    if found.is_empty() { continue }

    nest.set_wall(wall_pieces, found, explorer.beside)
    shut_in = found.flat_map(pocket => pocket)
    offer_wall(edit of_region, shut_in, wall, region => nest.count([region]))

    // Only a district whose main piece is in a pocket can have them all there.
    surrounded = led_by(shut_in, plan, pieces).filter(district => {
      pieces[district].all(piece => explorer.status(piece, wall) == :closed)
    })

    prove every district in 0..pieces.size {
      surrounded.has(district) == are_shut_in(pieces[district], wall, plan)
    }

    offer_wall(edit of_district, surrounded, wall, district => nest.count(pieces[district]))
  }

  Surrounders {
    of_region: of_region.map(candidate => candidate?.wall),
    of_district: of_district.map(candidate => candidate?.wall),
  }
}

// Returns the districts whose main pieces are among these regions.
fn led_by(regions: [RegionId], plan: Layout, pieces: [List<RegionId>]) -> List<District> {
  proved require plan.has_pieces(pieces)
  claim every district: District {
    result.has(district)
      == (district < pieces.size and pieces[district].size > 0 and regions.has(pieces[district][0]))
  }

  var districts = List<District>()
  for region in regions {
    district = plan.regions[region].district else continue
    if pieces[district][0] == region { districts.push(district) }
  }

  districts
}

// Notes the wall around each of these regions, or districts, unless a tighter one is known.
fn offer_wall(edit candidates: [Candidate?], ids: [Size], wall: District, room: fn(Size) -> Int) {
  claim every id, candidate in candidates {
    is_updated(candidate, (old candidates)[id], wall, ids.has(id))
  }

  for id in ids {
    tighten(edit candidates[id], Candidate { wall, room: room(id) })
  }
}

spec fn is_updated(
  candidate: Candidate?,
  was: Candidate?,
  wall: District,
  is_offered: Bool,
) -> Bool {
  if is_offered {
    candidate?.wall == wall or (was is not none and candidate == was)
  } else {
    candidate == was
  }
}

// A wall that may be the one to name. `room` counts all that's shut in, so an inner wall leaves
// less than an outer one.
data Candidate { wall: District, room: Int }

fn tighten(edit tightest: Candidate?, candidate: Candidate) {
  if tightest is some(known) and known.room <= candidate.room { return }
  tightest = candidate
}
