// Colors districts so that neighbors differ, with few colors. Four aren't always enough, since all
// the pieces of a district have to match, so this searches, and adds a color when it's stuck.
import random { Rng }
import ./contacts { Pair }
import ./outlines { District }

// Colors are numbered from 0.
pub type Color = Size

// How hard the search tries: the swaps for one district, and the steps for the whole map. These
// only affect how many colors are used.
const swaps_per_district = 500
const base_steps = 5_000_000
const steps_per_pair = 300

// Returns each district's color. The same map always gets the same colors.
pub fn color(count: Size, pairs: [Pair]) -> List<Color> {
  var painting = Painting.new(count, pairs), palette: Size = 0
  var search = Search { rng: random.new(1), steps_left: base_steps + steps_per_pair * pairs.size }
  for district in easiest_last(painting.neighbors) {
    search.make_room(edit painting, district, palette)
    palette = max(palette, painting.paint(district) + 1)
  }

  painting.colors.map(painted => painted else panic("the order has every district"))
}

type Painting { neighbors: List<List<District>>, colors: List<Color?> }

fn Painting.new(count: Size, pairs: [Pair]) -> Painting {
  neighbors = contacts.neighbor_lists(count, pairs)
  Painting { neighbors, colors: List<Color?>.filled(count, none) }
}

// Returns the lowest color that no neighbor has.
fn Painting.free_color(self, district: District) -> Color {
  var taken = Set<Color>()
  for neighbor in @neighbors[district] {
    if @colors[neighbor] is some(used) { taken.add(used) }
  }

  var free: Color = 0
  while taken.has(free) { free += 1 }
  free
}

fn Painting.paint(edit self, district: District) -> Color {
  free = @free_color(district)
  @colors[district] = free
  free
}

// Returns the Kempe chain of `start`: all that's linked to it by districts of the two colors.
// Returns none if that's more than `limit` districts.
fn Painting.chain(
  self,
  start: District,
  a: Color,
  b: Color,
  limit: Int,
  edit steps_left: Int,
) -> Set<District>? {
  var chain = Set<District>.of([start]), waiting: List<District> = [start]
  while waiting.pop() is some(district) {
    if chain.size > limit { return none }
    steps_left -= @neighbors[district].size
    for neighbor in @neighbors[district] {
      if (@colors[neighbor] == a or @colors[neighbor] == b) and not chain.has(neighbor) {
        chain.add(neighbor)
        waiting.push(neighbor)
      }
    }
  }

  chain
}

// Trades two colors along a whole chain, which keeps all neighbors different.
fn Painting.swap_chain(edit self, start: District, b: Color, limit: Int, edit steps_left: Int) {
  a = @colors[start] else return
  chain = @chain(start, a, b, limit, edit steps_left) else return
  for district in chain {
    @colors[district] = if @colors[district] == a { b } else { a }
  }
}

type Search { rng: Rng, steps_left: Int }

// Swaps chains around a district until one of the palette's colors is free for it. Short chains are
// tried first, since a long one may cross the whole map.
fn Search.make_room(edit self, edit painting: Painting, district: District, palette: Size) {
  if palette < 2 or painting.free_color(district) < palette { return }
  painted = painting.neighbors[district].filter(neighbor => painting.colors[neighbor] is not none)
  for swaps in 0..swaps_per_district {
    if @steps_left <= 0 { return }
    @steps_left -= painting.neighbors[district].size
    start = painted[@rng.below(painted.size)]
    painting.swap_chain(start, @rng.below(palette), 8 << (swaps / 16), edit @steps_left)
    if painting.free_color(district) < palette { return }
  }
}

// Keeps setting aside a district with the fewest neighbors left, and returns them in reverse. On a
// map of one-piece districts, each then comes after at most five of its neighbors.
fn easiest_last(neighbors: [List<District>]) -> List<District> {
  var left = neighbors.map(list => list.size), is_set_aside = List.filled(neighbors.size, false)

  // A district is filed again whenever its count falls, and its older entries are skipped.
  var by_count = List.filled(neighbors.size, List<District>())
  for district, count in left { by_count[count].push(district) }

  var order = List<District>(), fewest = 0
  while order.size < neighbors.size {
    district = by_count[fewest].pop() else {
      fewest += 1
      continue
    }

    if is_set_aside[district] { continue }

    is_set_aside[district] = true
    order.push(district)
    for neighbor in neighbors[district] {
      if is_set_aside[neighbor] { continue }
      left[neighbor] -= 1
      by_count[left[neighbor]].push(neighbor)
      fewest = min(fewest, left[neighbor])
    }
  }

  order.reversed()
}
