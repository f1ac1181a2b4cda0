// Searches a graph for the parts that hang together. Its nodes may be districts or regions, and
// `beside` lists each one's neighbors.

// Splits the members into the sets that are linked to each other, through members alone.
pub fn linked_parts(members: Set<Size>, beside: [List<Size>]) -> List<List<Size>> {
  claim every part in result { is_whole_part(part, members, beside) }
  claim every member in members { result.any(part => part.has(member)) }

  // So there's a second part only if no link leads to it from the first.
  claim every j in 0..result.size, i in 0..j { not result[i].has(result[j][0]) }

  var parts = List<List<Size>>(), placed = Set<Size>()
  for done, member in members.keys() {
    invariant every other: Size { placed.has(other) == parts.any(part => part.has(other)) }
    invariant every earlier in members.keys()[..done] { placed.has(earlier) }

    if placed.has(member) { continue }
    part = linked_to(member, members, beside)
    placed.extend(part)
    parts.push(part)
  }

  parts
}

fn linked_to(start: Size, members: Set<Size>, beside: [List<Size>]) -> List<Size> {
  require members.has(start)
  claim is_whole_part(result, members, beside) and result[0] == start

  var part: List<Size> = [start], seen = Set<Size>.of([start]), done = 0
  while done < part.size {
    invariant 0 <= done <= part.size and is_linked(part, members, beside) and part[0] == start
    invariant every i in 0..done { has_all_beside(part, part[i], members, beside) }

    current = part[done]
    for tried, next in beside[current] {
      invariant is_linked(part, members, beside) and part[0] == start
      invariant every other: Size { seen.has(other) == part.has(other) }
      invariant every i in 0..done { has_all_beside(part, part[i], members, beside) }
      invariant every other in beside[current][..tried] {
        part.has(other) or not members.has(other)
      }

      if members.has(next) and not seen.has(next) {
        seen.add(next)
        part.push(next)
      }
    }

    done += 1
  }

  part
}

// Whether these members are linked to each other, and to no member that's left out.
spec fn is_whole_part(part: [Size], members: Set<Size>, beside: [List<Size>]) -> Bool {
  is_linked(part, members, beside)
    and every member in part { has_all_beside(part, member, members, beside) }
}

// Whether each member after the first is beside an earlier one.
spec fn is_linked(part: [Size], members: Set<Size>, beside: [List<Size>]) -> Bool {
  part.size > 0 and every member in part { members.has(member) } and every j in 1..part.size {
    any i in 0..j { part[i] < beside.size and beside[part[i]].has(part[j]) }
  }
}

spec fn has_all_beside(
  part: [Size],
  member: Size,
  members: Set<Size>,
  beside: [List<Size>],
) -> Bool {
  member < beside.size
    and every other in beside[member] { part.has(other) or not members.has(other) }
}

// If no link crosses from `side` to the other members, a linked part is wholly in it or out of it.
pub proof fn stays_on_one_side(
  part: [Size],
  side: [Size],
  members: Set<Size>,
  beside: [List<Size>],
) {
  require is_linked(part, members, beside)
  require every a in members, b in members {
    if a < beside.size and beside[a].has(b) { side.has(a) == side.has(b) }
  }

  claim every member in part { side.has(member) == side.has(part[0]) }

  if part.size > 1 {
    stays_on_one_side(part[..part.size - 1], side, members, beside)
  }
}
