// Tells the districts that share a border from those that only touch at points.
import ./layout { Border, Layout }
import ./lines { Line }
import ./meaning
import ./outlines { Corner, District, Outlines }
import ./stretches

// Two districts, with the lower number first.
pub type Pair = (District, District)

pub fn pair_of(a: District, b: District) -> Pair { (min(a, b), max(a, b)) }

// Returns each pair of neighbors, with the length of all the border between them.
pub fn neighbors(map: Outlines, plan: Layout) -> Map<Pair, F64> {
  claim every a: District, b: District {
    result.has((a, b)) == (a <= b and plan.borders.any(border => separates(plan, border, a, b)))
  }

  var lengths = Map<Pair, F64>()
  for done, border in plan.borders {
    invariant every a: District, b: District {
      lengths.has((a, b))
        == (a <= b and plan.borders[..done].any(seen => separates(plan, seen, a, b)))
    }

    left = plan.regions[border.left].district else continue
    right = plan.regions[border.right].district else continue
    lengths.get_or_insert(pair_of(left, right), 0.0) += length(map, border)
  }

  lengths
}

// Whether the border has one of the two districts on each side.
pub spec fn separates(plan: Layout, border: Border, a: District, b: District) -> Bool {
  left = plan.regions.get(border.left)?.district
  right = plan.regions.get(border.right)?.district
  (left == a and right == b) or (left == b and right == a)
}

pub proof fn separated_when_sharing(plan: Layout, map: Outlines, a: District, b: District) {
  require plan.is_true_to(map)
  claim plan.borders.any(border => separates(plan, border, a, b))
    == meaning.share_a_border(map, a, b)

  prove every border in plan.borders, line: Line {
    if stretches.runs_along(plan.stretch_of(border), line, map) and separates(plan, border, a, b) {
      meaning.face_each_other(map, line, border.from, a, b)
    }
  }

  prove every border in plan.borders, line: Line, place: Corner {
    if stretches.lies_over(plan.stretch_of(border), line, place, map)
        and meaning.face_each_other(map, line, place, a, b) {
      separates(plan, border, a, b)
    }
  }
}

// Returns the neighbors of each of `count` districts.
pub fn neighbor_lists(count: Size, pairs: [Pair]) -> List<List<District>> {
  claim result.size == count
  claim every pair in pairs { pair.0 < count and pair.1 < count }
  claim every a in 0..count {
    every b: District { result[a].has(b) == (pairs.has((a, b)) or pairs.has((b, a))) }
  }

  var lists = List.filled(count, List<District>())
  for (first, second) in pairs {
    lists[first].push(second)
    lists[second].push(first)
  }

  lists
}

fn length(map: Outlines, border: Border) -> F64 {
  (from, to) = (map.points[border.from], map.points[border.to])
  map.scale.length(to.x.sub(from.x)).hypot(map.scale.length(to.y.sub(from.y)))
}

// Returns each pair that touches without being neighbors, with the first point where it does.
pub fn corner_contacts(plan: Layout, neighbors: Map<Pair, F64>) -> Map<Pair, Corner> {
  claim every pair, _ in result { pair.0 <= pair.1 and not neighbors.has(pair) }

  // Each region at a corner is on the left of a border that leaves it, or the right of one that
  // arrives.
  var visits = List<(Corner, District)>()
  for border in plan.borders {
    if plan.regions[border.left].district is some(left) { visits.push((border.from, left)) }
    if plan.regions[border.right].district is some(right) { visits.push((border.to, right)) }
  }

  visits.sort()
  visits.dedup()
  var contacts = Map<Pair, Corner>()
  for meeting in visits.chunks_by(visit => visit.0) {
    for i, (corner, first) in meeting {
      for (_, second) in meeting[i + 1..] {
        pair = pair_of(first, second)
        if not neighbors.has(pair) and not contacts.has(pair) { contacts[pair] = corner }
      }
    }
  }

  contacts
}
