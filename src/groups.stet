// Checks whether proposed groups of districts hang together.
import ./atlas { Atlas }
import ./contacts { Pair }
import ./district_file { BadFile }
import ./groups_file { Row }
import ./layout
import ./linking
import ./outlines { District }
import ./spelling { look_alike }

// `parts` are the sets of its districts that shared borders link. Where a member has a detached
// piece, the group's land may be in more pieces than that.
pub data Verdict { group: Text, parts: List<List<District>>, pieces_of_land: Size }

pub fn Verdict.hangs_together(self) -> Bool { @parts.size == 1 }

// Takes the text of a groups file, and judges its groups in the order they come.
pub fn check(source: Str, found: Atlas) -> List<Verdict> fails BadFile {
  claim if groups_file.read(source, found.map.names) returns proposed {
    succeeds and result.size == proposed.size and every i, entry in proposed.entry_list() {
      result[i].group == entry.key
        and result[i].hangs_together() == is_connected(entry.value, found.neighbors)
    }
  }

  // No verdict is given on a file that spells a group's name in two ways.
  claim if succeeds and district_file.decode<Row>(source) returns rows {
    every a in rows, b in rows { not look_alike(a.group, b.group) }
  }

  districts_beside = contacts.neighbor_lists(found.map.names.size, found.neighbors.keys())
  regions_beside = layout.regions_beside(found.plan)
  groups = groups_file.read(source, found.map.names).entry_list()
  var verdicts = List<Verdict>()
  for done, MapEntry { key: group, value: members } in groups {
    // Each verdict so far is right. Without this, the proof takes a long search.
    invariant verdicts.size == done and every i, verdict in verdicts {
      verdict.group == groups[i].key
        and verdict.hangs_together() == is_connected(groups[i].value, found.neighbors)
    }

    land = Set.of(members.keys().flat_map(district => found.pieces[district]))
    verdicts.push(Verdict {
      group,
      parts: sorted_parts(members, found, districts_beside),
      pieces_of_land: linking.linked_parts(land, regions_beside).size,
    })
  }

  verdicts
}

// Whether, however the members are split in two, the table has a pair of neighbors across the
// split.
spec fn is_connected(members: Set<District>, neighbors: Map<Pair, F64>) -> Bool {
  opaque
  not members.is_empty() and every side: List<District> { not is_cut(side, members, neighbors) }
}

spec fn is_cut(side: [District], members: Set<District>, neighbors: Map<Pair, F64>) -> Bool {
  (any member in members { side.has(member) })
    and (any member in members { not side.has(member) })
    and every a in members, b in members {
      if neighbors.has((a, b)) { side.has(a) == side.has(b) }
    }
}

fn sorted_parts(
  members: Set<District>,
  found: Atlas,
  beside: [List<District>],
) -> List<List<District>> {
  proved require every a in 0..beside.size, b: District {
    beside[a].has(b) == (found.neighbors.has((a, b)) or found.neighbors.has((b, a)))
  }

  claim (result.size == 1) == is_connected(members, found.neighbors)

  parts = linking.linked_parts(members, beside)
  prove if parts.size > 1 { is_cut(parts[0], members, found.neighbors) }
  prove every side: List<District> {
    if parts.size == 1 { not is_cut(side, members, found.neighbors) }
  } by {
    if is_cut(side, members, found.neighbors) {
      linking.stays_on_one_side(parts[0], side, members, beside)
    }
  }

  parts.map(part => part.sorted()).sorted()
}
