// All that's worked out about one map.
import ./coloring { Color, SameColor }
import ./contacts { Pair }
import ./enclaves { Surrounders }
import ./gaps
import ./layout { Layout, RegionId }
import ./meaning
import ./outlines { Corner, District, Outlines }
import ./stretches { Overlap }
import ./tolerance { Adjustment }

// Each of its claims is a promise that README.md makes under "What's proved".
pub type Atlas {
  pub readonly map: Outlines,
  pub readonly adjustment: Adjustment?,  // how the map was adjusted, if there's a tolerance
  pub readonly plan: Layout,
  pub readonly neighbors: Map<Pair, F64>,
  pub readonly corner_contacts: Map<Pair, Corner>,
  pub readonly pieces: List<List<RegionId>>,  // for each district, with its main piece first
  pub readonly surrounders: Surrounders,
  pub readonly thin_gaps: Set<RegionId>,  // empty if there's no tolerance
  pub readonly colors: List<Color>,       // one for each district
}
  // Two districts are neighbors exactly when their outlines share a border of positive length.
  claim every a: District, b: District {
    @neighbors.has((a, b)) == (a <= b and meaning.share_a_border(@map, a, b))
  }

  // Neighbors are never a corner contact too, in either order.
  claim every (a, b), _ in @corner_contacts {
    not @neighbors.has((a, b)) and not @neighbors.has((b, a))
  }

  // Each district has one color, and two whose outlines share a border never have the same one.
  claim @colors.size == @map.names.size
  claim every a: District, b: District {
    if meaning.share_a_border(@map, a, b) {
      a < @colors.size and b < @colors.size and @colors[a] != @colors[b]
    }
  }

  // The borders that were found are just those that the outlines draw. So the claims above are true
  // of those borders too, by `contacts.separated_when_sharing`.
  claim @plan.is_true_to(@map)

  // A piece or a district is surrounded exactly when one other district cuts it off.
  claim @plan.has_pieces(@pieces) and @surrounders.are_right(@plan, @pieces)

// Why a map's outlines can't be trusted, in words for the user.
pub data BadMap { reason: Text }

// With an adjustment, `map` has to be the outlines as that left them.
pub fn of(take map: Outlines, take adjustment: Adjustment? = none) -> Atlas fails BadMap {
  claim if succeeds {
    identical(result.map, old map) and result.adjustment == old adjustment
  }

  plan = layout.of(map) catch overlap { fail BadMap { reason: describe(overlap, map) } }
  pieces = layout.pieces(plan, map.names.size)
  for district, name in map.names {
    if pieces[district].is_empty() { fail BadMap { reason: "{name} has no area" } }
  }

  neighbors = contacts.neighbors(map, plan)
  prove every a: District, b: District {
    neighbors.has((a, b)) == (a <= b and meaning.share_a_border(map, a, b))
  } by {
    contacts.separated_when_sharing(plan, map, a, b)
  }

  corner_contacts = contacts.corner_contacts(plan, neighbors)
  surrounders = enclaves.find(plan, pieces)
  thin_gaps = adjustment.map(made => gaps.thin(plan, map.points, made.tolerance)) else Set()
  colors = coloring.color(map.names.size, neighbors.keys())
  Atlas {
    map,
    adjustment,
    plan,
    neighbors,
    corner_contacts,
    pieces,
    surrounders,
    thin_gaps,
    colors,
  }
}

// Colors the map again, and gives each district that's listed with a color that one.
pub fn Atlas.keep_colors(edit self, listed: [Color?]) fails SameColor {
  // Each listed district has its listed color, and nothing but the colors changes.
  claim if succeeds {
    listed.size == @colors.size
      and every district, kept in listed { kept is none or kept == @colors[district] }
  }

  claim identical(self, Atlas { ..old self, colors: @colors })

  // A list is refused exactly when it gives one color to two districts that share a border.
  claim fails == any a in 0..listed.size, b in 0..listed.size {
    meaning.share_a_border(@map, a, b) and listed[a] is not none and listed[a] == listed[b]
  }

  // The table has each pair that shares a border, one way round.
  prove every a: District, b: District {
    meaning.share_a_border(@map, a, b)
      == (a != b and (@neighbors.has((a, b)) or @neighbors.has((b, a))))
  } by {
    contacts.separated_when_sharing(@plan, @map, a, b)
    contacts.separated_when_sharing(@plan, @map, b, a)
  }

  @colors = coloring.recolor(@colors, @neighbors.keys(), listed)
}

fn describe(overlap: Overlap, map: Outlines) -> Text {
  (first, second) = (map.names[overlap.first], map.names[overlap.second])
  place = map.scale.position(overlap.near)
  if overlap.first == overlap.second {
    "{first} overlaps itself, or has a hole outside it, near {place}"
  } else {
    "{first} and {second} overlap near {place}"
  }
}
