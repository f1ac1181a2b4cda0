// Checks whether proposed groups of districts hang together.
import csv
import unicode
import ./atlas { Atlas }
import ./contacts { Pair }
import ./district_file { BadFile, Directory }
import ./layout
import ./outlines { District }

// One row of the groups file. A district may be in several groups, as in rival proposals.
data Row { group: Text, district: Text }
Row is csv.Csv

// `parts` are the sets of its districts that shared borders link. Where a member has a detached
// piece, the group's land may be in more pieces than that.
pub data Verdict { group: Text, parts: List<List<District>>, pieces_of_land: Size }

pub fn Verdict.hangs_together(self) -> Bool { @parts.size == 1 }

// Takes CSV with the columns `group` and `district`, and judges the groups in the order they come.
pub fn check(source: Str, found: Atlas) -> List<Verdict> fails BadFile {
  claim if read(source, found.map.names) returns proposed {
    succeeds and result.size == proposed.size and every i, entry in proposed.entry_list() {
      result[i].group == entry.key
        and result[i].hangs_together() == is_connected(entry.value, found.neighbors)
    }
  }

  // No verdict is given on a file that spells a group's name in two ways.
  claim if succeeds and district_file.decode<Row>(source) returns rows {
    every a in rows, b in rows { not look_alike(a.group, b.group) }
  }

  districts_beside = contacts.neighbor_lists(found.map.names.size, found.neighbors.keys())
  regions_beside = layout.regions_beside(found.plan)
  groups = read(source, found.map.names).entry_list()
  var verdicts = List<Verdict>()
  for done, MapEntry { key: group, value: members } in groups {
    // Each verdict so far is right. Without this, the proof takes a long search.
    invariant verdicts.size == done and every i, verdict in verdicts {
      verdict.group == groups[i].key
        and verdict.hangs_together() == is_connected(groups[i].value, found.neighbors)
    }

    land = Set.of(members.keys().flat_map(district => found.pieces[district]))
    verdicts.push(Verdict {
      group,
      parts: sorted_parts(members, found, districts_beside),
      pieces_of_land: linked_parts(land, regions_beside).size,
    })
  }

  verdicts
}

// Whether, however the members are split in two, the table has a pair of neighbors across the
// split.
spec fn is_connected(members: Set<District>, neighbors: Map<Pair, F64>) -> Bool {
  opaque
  not members.is_empty() and every side: List<District> { not is_cut(side, members, neighbors) }
}

spec fn is_cut(side: [District], members: Set<District>, neighbors: Map<Pair, F64>) -> Bool {
  (any member in members { side.has(member) })
    and (any member in members { not side.has(member) })
    and every a in members, b in members {
      if neighbors.has((a, b)) { side.has(a) == side.has(b) }
    }
}

fn sorted_parts(
  members: Set<District>,
  found: Atlas,
  beside: [List<District>],
) -> List<List<District>> {
  proved require every a in 0..beside.size, b: District {
    beside[a].has(b) == (found.neighbors.has((a, b)) or found.neighbors.has((b, a)))
  }

  claim (result.size == 1) == is_connected(members, found.neighbors)

  parts = linked_parts(members, beside)
  prove if parts.size > 1 { is_cut(parts[0], members, found.neighbors) }
  prove every side: List<District> {
    if parts.size == 1 { not is_cut(side, members, found.neighbors) }
  } by {
    if is_cut(side, members, found.neighbors) { stays_on_one_side(parts[0], side, members, beside) }
  }

  parts.map(part => part.sorted()).sorted()
}

proof fn stays_on_one_side(part: [Size], side: [Size], members: Set<Size>, beside: [List<Size>]) {
  require is_linked(part, members, beside)
  require every a in members, b in members {
    if a < beside.size and beside[a].has(b) { side.has(a) == side.has(b) }
  }

  claim every member in part { side.has(member) == side.has(part[0]) }

  if part.size > 1 {
    stays_on_one_side(part[..part.size - 1], side, members, beside)
  }
}

fn read(source: Str, names: [Text]) -> Map<Text, Set<District>> {
  // A file is refused for these faults and no others.
  claim if district_file.decode<Row>(source) returns rows {
    succeeds
      == (not rows.is_empty()
        and (every row in rows { names.has(row.district) and not row.group.is_blank() })
        and every a in rows, b in rows { not look_alike(a.group, b.group) })
  }

  rows = district_file.read<Row>(source, "groups")
  districts = Directory.of(names)
  var groups = Map<Text, Set<District>>(), first_spellings = Map<Text, Text>()
  for done, row in rows {
    invariant every earlier in rows[..done] {
      names.has(earlier.district)
        and not earlier.group.is_blank()
        and first_spellings.get(plain_spelling(earlier.group)) == earlier.group
    }

    invariant every plain, name in first_spellings {
      plain == plain_spelling(name) and any earlier in rows[..done] { earlier.group == name }
    }

    district = districts.find(row.district)
    if row.group.is_blank() {
      fail BadFile { reason: "the group of {row.district} is blank" }
    }

    first = first_spellings.get_or_insert(plain_spelling(row.group), row.group)
    if first != row.group {
      fail BadFile { reason: "\"{first}\" and \"{row.group}\" differ only in spaces or capitals" }
    }

    groups.get_or_insert(row.group, Set()).add(district)
  }

  groups
}

spec fn look_alike(a: Str, b: Str) -> Bool { a != b and plain_spelling(a) == plain_spelling(b) }

// The name's words, without capitals and with one space between them. `unicode.name_key` won't do:
// it keeps the spaces inside a name, and ignores how an accent was typed.
fn plain_spelling(name: Str) -> Text { unicode.fold_simple(unicode.words(name).join(" ")) }

// Splits the members into the sets that are linked to each other, through members alone.
fn linked_parts(members: Set<Size>, beside: [List<Size>]) -> List<List<Size>> {
  claim every part in result { is_whole_part(part, members, beside) }
  claim every member in members { result.any(part => part.has(member)) }

  // So there's a second part only if no link leads to it from the first.
  claim every j in 0..result.size, i in 0..j { not result[i].has(result[j][0]) }

  var parts = List<List<Size>>(), placed = Set<Size>()
  for done, member in members.keys() {
    invariant every other: Size { placed.has(other) == parts.any(part => part.has(other)) }
    invariant every earlier in members.keys()[..done] { placed.has(earlier) }

    if placed.has(member) { continue }
    part = linked_to(member, members, beside)
    placed.extend(part)
    parts.push(part)
  }

  parts
}

fn linked_to(start: Size, members: Set<Size>, beside: [List<Size>]) -> List<Size> {
  require members.has(start)
  claim is_whole_part(result, members, beside) and result[0] == start

  var part: List<Size> = [start], seen = Set<Size>.of([start]), done = 0
  while done < part.size {
    invariant 0 <= done <= part.size and is_linked(part, members, beside) and part[0] == start
    invariant every i in 0..done { has_all_beside(part, part[i], members, beside) }

    current = part[done]
    for tried, next in beside[current] {
      invariant is_linked(part, members, beside) and part[0] == start
      invariant every other: Size { seen.has(other) == part.has(other) }
      invariant every i in 0..done { has_all_beside(part, part[i], members, beside) }
      invariant every other in beside[current][..tried] {
        part.has(other) or not members.has(other)
      }

      if members.has(next) and not seen.has(next) {
        seen.add(next)
        part.push(next)
      }
    }

    done += 1
  }

  part
}

// Whether these members are linked to each other, and to no member that's left out.
spec fn is_whole_part(part: [Size], members: Set<Size>, beside: [List<Size>]) -> Bool {
  is_linked(part, members, beside)
    and every member in part { has_all_beside(part, member, members, beside) }
}

// Whether each member after the first is beside an earlier one.
spec fn is_linked(part: [Size], members: Set<Size>, beside: [List<Size>]) -> Bool {
  part.size > 0 and every member in part { members.has(member) } and every j in 1..part.size {
    any i in 0..j { part[i] < beside.size and beside[part[i]].has(part[j]) }
  }
}

spec fn has_all_beside(
  part: [Size],
  member: Size,
  members: Set<Size>,
  beside: [List<Size>],
) -> Bool {
  member < beside.size
    and every other in beside[member] { part.has(other) or not members.has(other) }
}
