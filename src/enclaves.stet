// Names the innermost district that surrounds each piece, and each whole district.
import ./layout { Layout, RegionId }
import ./outlines { District }
import ./pockets { Explorer, is_in_any, is_shut_in }

// The innermost other district that surrounds each region, and each whole district.
pub data Surrounders { of_region: List<District?>, of_district: List<District?> }

// Whether a wall is named exactly when there is one, and is then one that does shut them in.
pub spec fn Surrounders.are_right(self, plan: Layout, pieces: [List<RegionId>]) -> Bool {
  @of_region.size == plan.regions.size
    and @of_district.size == pieces.size
    and (every region, named in @of_region {
      if named is some(wall) {
        is_shut_in(region, wall, plan)
      } else {
        every wall in 0..pieces.size { not is_shut_in(region, wall, plan) }
      }
    })
    and every district, named in @of_district {
      if named is some(wall) {
        are_shut_in(pieces[district], wall, plan)
      } else {
        every wall in 0..pieces.size { not are_shut_in(pieces[district], wall, plan) }
      }
    }
}

pub spec fn are_shut_in(pieces: [RegionId], wall: District, plan: Layout) -> Bool {
  pieces.size > 0 and every piece in pieces { is_shut_in(piece, wall, plan) }
}

// `pieces` lists each district's regions.
pub fn find(plan: Layout, pieces: [List<RegionId>]) -> Surrounders {
  proved require plan.has_pieces(pieces)
  claim result.are_right(plan, pieces)

  var explorer = Explorer.new(plan)
  var of_region = List<Hold?>.filled(plan.regions.size, none)
  var of_district = List<Hold?>.filled(pieces.size, none)
  for wall, wall_pieces in pieces {
    invariant identical(explorer.plan, plan) and explorer.is_before(wall)
    invariant of_region.size == plan.regions.size and of_district.size == pieces.size
    invariant every region, hold in of_region {
      if hold is some(known) {
        is_shut_in(region, known.wall, plan)
      } else {
        every earlier in 0..wall { not is_shut_in(region, earlier, plan) }
      }
    }

    invariant every district, hold in of_district {
      if hold is some(known) {
        are_shut_in(pieces[district], known.wall, plan)
      } else {
        every earlier in 0..wall { not are_shut_in(pieces[district], earlier, plan) }
      }
    }

    var rooms = Map<District, Int>()
    found = explorer.pockets(wall, wall_pieces)
    spec before = of_region
    for done, pocket in found {
      invariant of_region.size == before.size and every region, hold in of_region {
        is_updated(hold, before[region], wall, is_in_any(found[..done], region))
      }

      invariant every district: District {
        rooms.has(district) == any seen in found[..done] {
          any region in seen { plan.owner(region) == district }
        }
      }

      hold_pocket(edit of_region, edit rooms, pocket, wall, plan)
    }

    // Only a district with some piece in a pocket can have them all there.
    prove every district in 0..pieces.size {
      if are_shut_in(pieces[district], wall, plan) {
        is_in_any(found, pieces[district][0]) and rooms.has(district)
      }
    }

    // The wall's own pieces are closed too, but it isn't one of these.
    prove every district, _ in rooms {
      district < pieces.size
        and district != wall
        and pieces[district].size > 0
        and every piece in pieces[district] {
          piece < plan.regions.size
            and (explorer.status(piece, wall) == :closed) == is_shut_in(piece, wall, plan)
        }
    }

    rooms.retain(
      (district, _) => pieces[district].all(piece => explorer.status(piece, wall) == :closed)
    )
    prove every district in 0..pieces.size {
      rooms.has(district) == are_shut_in(pieces[district], wall, plan)
    }

    hold_districts(edit of_district, rooms, wall)
  }

  Surrounders {
    of_region: of_region.map(hold => hold?.wall),
    of_district: of_district.map(hold => hold?.wall),
  }
}

// Notes the wall around a pocket's regions, and adds up the room that each district's pieces have.
fn hold_pocket(
  edit holds: [Hold?],
  edit rooms: Map<District, Int>,
  pocket: [RegionId],
  wall: District,
  plan: Layout,
) {
  claim every region, hold in holds {
    is_updated(hold, (old holds)[region], wall, pocket.has(region))
  }

  claim every district: District {
    rooms.has(district)
      == ((old rooms).has(district) or any region in pocket { plan.owner(region) == district })
  }

  for done, region in pocket {
    invariant every other, hold in holds {
      is_updated(hold, (old holds)[other], wall, pocket[..done].has(other))
    }

    tighten(edit holds[region], Hold { wall, room: pocket.size })
    rooms.get_or_insert(plan.regions[region].district else continue, 0) += pocket.size
  }
}

fn hold_districts(edit holds: [Hold?], rooms: Map<District, Int>, wall: District) {
  claim every district, hold in holds {
    is_updated(hold, (old holds)[district], wall, rooms.has(district))
  }

  for district, room in rooms {
    invariant every other, hold in holds {
      is_updated(hold, (old holds)[other], wall, rooms.has(other) and not _rest.has(other))
    }

    tighten(edit holds[district], Hold { wall, room })
  }
}

spec fn is_updated(hold: Hold?, was: Hold?, wall: District, is_held: Bool) -> Bool {
  if is_held { hold?.wall == wall or (was is not none and hold == was) } else { hold == was }
}

// `room` counts the regions in the pocket, so an inner wall leaves less than an outer one.
data Hold { wall: District, room: Int }

fn tighten(edit tightest: Hold?, hold: Hold) {
  if tightest is some(known) and known.room <= hold.room { return }
  tightest = hold
}
