// All that's worked out about one map.
import ./coloring { Color }
import ./contacts { Pair }
import ./layout { Layout }
import ./outlines { Corner, Outlines }
import ./stretches { Overlap }

pub type Atlas {
  pub readonly map: Outlines,
  pub readonly plan: Layout,
  pub readonly neighbors: Map<Pair, F64>,
  pub readonly corner_contacts: Map<Pair, Corner>,
  pub readonly colors: List<Color>,  // one for each district
}

// Why a map's outlines can't be trusted, in words for the user.
pub data BadMap { reason: Text }

pub fn of(take map: Outlines) -> Atlas fails BadMap {
  plan = layout.of(map) catch overlap { fail BadMap { reason: describe(overlap, map) } }
  with_land = Set.of(plan.regions.filter_map(region => region.district))
  for district, name in map.names {
    if not with_land.has(district) { fail BadMap { reason: "{name} has no area" } }
  }

  neighbors = contacts.neighbors(map, plan)
  corner_contacts = contacts.corner_contacts(plan, neighbors)
  colors = coloring.color(map.names.size, neighbors.keys())
  Atlas { map, plan, neighbors, corner_contacts, colors }
}

fn describe(overlap: Overlap, map: Outlines) -> Text {
  (first, second) = (map.names[overlap.first], map.names[overlap.second])
  place = map.scale.place(overlap.near)
  if overlap.first == overlap.second {
    "{first} overlaps itself, or has a hole outside it, near {place}"
  } else {
    "{first} and {second} overlap near {place}"
  }
}
