// Colors districts so that neighbors differ, with few colors. Four aren't always enough, since all
// the pieces of a district have to match, so this searches, and adds a color when it's stuck.
part recoloring

import random { Rng }
import ./contacts { Pair }
import ./outlines { District }

// Colors are numbered from 0.
pub type Color = Size

// How hard the search tries: the swaps for one district, and the steps for the whole map. These
// only affect how many colors are used.
const swaps_per_district = 500
const base_steps = 5_000_000
const steps_per_pair = 300

fn step_limit(pairs: [Pair]) -> Int { base_steps + steps_per_pair * pairs.size }

// Returns each district's color. The same map always gets the same colors.
pub fn color(count: Size, pairs: [Pair]) -> List<Color> {
  claim result.size == count
  claim every (a, b) in pairs {
    a < count and b < count and (a == b or result[a] != result[b])
  }

  var painting = Painting.new(count, pairs), palette: Size = 0
  var search = Search { rng: random.new(1), steps_left: step_limit(pairs) }
  for district in easiest_last(painting.neighbors) {
    search.make_room(edit painting, district, palette)
    palette = max(palette, painting.paint(district) + 1)
  }

  painting.colors.map(painted => painted else panic("the order has every district"))
}

type Painting { neighbors: List<List<District>>, colors: List<Color?> }
  claim @colors.size == @neighbors.size
  claim every a in 0..@neighbors.size {
    every b in @neighbors[a] { b < @neighbors.size and @neighbors[b].has(a) }
  }

  // At every step of the search, no two neighbors have the same color.
  claim every a in 0..@neighbors.size {
    every b in @neighbors[a] { a == b or @colors[a] is none or @colors[a] != @colors[b] }
  }

fn Painting.new(count: Size, pairs: [Pair]) -> Painting {
  neighbors = contacts.neighbor_lists(count, pairs)
  Painting { neighbors, colors: List<Color?>.filled(count, none) }
}

// Returns the lowest color that no neighbor has.
fn Painting.free_color(self, district: District) -> Color {
  claim every neighbor in @neighbors[district] { @colors[neighbor] != result }

  var taken = Set<Color>()
  for done, neighbor in @neighbors[district] {
    invariant every seen in @neighbors[district][..done] {
      if @colors[seen] is some(used) { taken.has(used) }
    }

    if @colors[neighbor] is some(used) { taken.add(used) }
  }

  var free: Color = 0
  while taken.has(free) { free += 1 }
  free
}

fn Painting.paint(edit self, district: District) -> Color {
  free = @free_color(district)
  @colors[district] = free
  free
}

// Returns the Kempe chain of `start`: all that's linked to it by districts of the two colors.
// Returns none if that's more than `limit` districts, or has one that's `fixed`.
fn Painting.chain(
  self,
  start: District,
  a: Color,
  b: Color,
  limit: Int,
  fixed: Set<District>,
  edit steps_left: Int,
) -> Set<District>? {
  require @colors[start] == a
  claim if result is some(chain) {
    every member in chain {
      member < @colors.size and @has_either(member, a, b) and @is_closed_at(member, chain, a, b)
    }
  }

  claim if result is some(chain) {
    every member in chain { not fixed.has(member) }
  }

  var chain = Set<District>.of([start]), waiting: List<District> = [start]
  while waiting.pop() is some(district) {
    invariant every member in chain {
      member < @colors.size
        and @has_either(member, a, b)
        and (waiting.has(member) or @is_closed_at(member, chain, a, b))
    }

    invariant every member in waiting { chain.has(member) }
    invariant every member in chain { waiting.has(member) or not fixed.has(member) }

    if chain.size > limit or fixed.has(district) { return none }
    steps_left -= @neighbors[district].size
    for done, neighbor in @neighbors[district] {
      invariant every member in chain {
        member < @colors.size
          and @has_either(member, a, b)
          and (member == district or waiting.has(member) or @is_closed_at(member, chain, a, b))
      }

      invariant every member in waiting { chain.has(member) }
      invariant every member in chain { waiting.has(member) or not fixed.has(member) }
      invariant every seen in @neighbors[district][..done] {
        chain.has(seen) or not @has_either(seen, a, b)
      }

      if @has_either(neighbor, a, b) and not chain.has(neighbor) {
        chain.add(neighbor)
        waiting.push(neighbor)
      }
    }
  }

  chain
}

fn Painting.has_either(self, district: District, a: Color, b: Color) -> Bool {
  @colors[district] == a or @colors[district] == b
}

// Whether the chain has all of a member's neighbors that have either color.
spec fn Painting.is_closed_at(
  self,
  member: District,
  chain: Set<District>,
  a: Color,
  b: Color,
) -> Bool {
  every neighbor in @neighbors[member] { chain.has(neighbor) or not @has_either(neighbor, a, b) }
}

// Trades two colors along a whole chain, which keeps all neighbors different. Does nothing if the
// chain has a district that's `fixed`.
fn Painting.swap_chain(
  edit self,
  start: District,
  b: Color,
  limit: Int,
  edit steps_left: Int,
  fixed: Set<District> = Set(),
) {
  claim every i in 0..@colors.size {
    if fixed.has(i) { @colors[i] == (old @colors)[i] }
  }

  a = @colors[start] else return
  chain = @chain(start, a, b, limit, fixed, edit steps_left) else return
  for district in chain {
    invariant every i in 0..@colors.size {
      was = (old @colors)[i]
      @colors[i]
        == if chain.has(i) and not _rest.has(i) {
          if was == a { b } else { a }
        } else {
          was
        }
    }

    @colors[district] = if @colors[district] == a { b } else { a }
  }
}

type Search { rng: Rng, steps_left: Int }

// Swaps chains around a district until one of the palette's colors is free for it. Short chains are
// tried first, since a long one may cross the whole map.
fn Search.make_room(edit self, edit painting: Painting, district: District, palette: Size) {
  if palette < 2 or painting.free_color(district) < palette { return }
  painted = painting.neighbors[district].filter(neighbor => painting.colors[neighbor] is not none)
  for swaps in 0..swaps_per_district {
    if @steps_left <= 0 { return }
    @steps_left -= painting.neighbors[district].size
    start = painted[@rng.below(painted.size)]
    painting.swap_chain(start, @rng.below(palette), 8 << (swaps / 16), edit @steps_left)
    if painting.free_color(district) < palette { return }
  }
}

// Keeps setting aside a district with the fewest neighbors left, and returns them in reverse. On a
// map of one-piece districts, each then comes after at most five of its neighbors.
fn easiest_last(neighbors: [List<District>]) -> List<District> {
  var left = neighbors.map(list => list.size), is_set_aside = List.filled(neighbors.size, false)

  // A district is filed again whenever its count falls, and its older entries are skipped.
  var by_count = List.filled(neighbors.size, List<District>())
  for district, count in left { by_count[count].push(district) }

  var order = List<District>(), fewest = 0
  while order.size < neighbors.size {
    district = by_count[fewest].pop() else {
      fewest += 1
      continue
    }

    if is_set_aside[district] { continue }

    is_set_aside[district] = true
    order.push(district)
    for neighbor in neighbors[district] {
      if is_set_aside[neighbor] { continue }
      left[neighbor] -= 1
      by_count[left[neighbor]].push(neighbor)
      fewest = min(fewest, left[neighbor])
    }
  }

  order.reversed()
}
