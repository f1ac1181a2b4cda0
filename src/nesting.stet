// Counts the pieces and gaps that one wall shuts in with some regions: all of their pockets, and
// all that those enclose, which may be the wall's own pieces and further pockets within them.
import graph { Graph }
import ./layout { RegionId }

// A pocket, a piece of the wall, or all the rest of the map.
type Node = Size

const open_land: Node = 0

// A node holds itself, and each node whose every way out leads through it. If all the regions are
// lined up so that those which each node holds are together, then a span says where those are.
data Span { start: Int, size: Int }

// One value serves every wall in turn, since it would take too long to make `nodes` anew for each.
pub type Nesting {
  nodes: List<Node>,  // for each region, but right only for those in a pocket or beside the wall
  holders: List<Node> = [],  // for each node, the innermost other one that holds it
  spans: List<Span> = [],
  ranks: List<Size> = [],                // Each node has a way out through nodes of lower rank.
  exits: List<List<Node>> = [],          // the nodes beside each that it doesn't hold, by rank
  counts: Map<List<Node>, Int> = Map(),  // Many districts may be in the same few pockets.
}

pub fn Nesting.new(region_count: Size) -> Nesting {
  Nesting { nodes: List.filled(region_count, open_land) }
}

pub fn Nesting.set_wall(
  edit self,
  pieces: [RegionId],
  pockets: [List<RegionId>],
  beside: [List<RegionId>],
) {
  for region in pieces.flat_map(piece => beside[piece]) { @nodes[region] = open_land }

  var sizes: List<Int> = [0]
  for regions in pockets {
    for region in regions { @nodes[region] = sizes.size }
    sizes.push(regions.size)
  }

  // Every border between two nodes has the wall on one side.
  var links = List.filled(sizes.size + pieces.size, List<Node>())
  for piece in pieces {
    node = sizes.size
    sizes.push(1)
    for other in Set.of(beside[piece].map(region => @nodes[region])) {
      links[node].push(other)
      links[other].push(node)
    }
  }

  ways = Graph.of(links, (edit ways, others) => {
    for other in others { ways.add(other) }
  })

  dominators = ways.dominators(open_land)
  inward = ways.reachable([open_land]).map(node => Node(node))
  @holders = List.filled_by(sizes.size, node => dominators.immediate_dominator(node) else open_land)
  @spans = line_up(sizes, @holders, inward)
  @ranks = List<Size>.filled(sizes.size, 0)
  @exits = List.filled(sizes.size, List<Node>())
  @counts = Map()
  for rank, node in inward {
    @ranks[node] = rank
    for other in links[node] {
      if @holders[node] != other { @exits[other].push(node) }
    }
  }
}

// `inward` has each node after its holder, and so begins with the open land.
fn line_up(sizes: [Int], holders: [Node], inward: [Node]) -> List<Span> {
  var spans = sizes.map(size => Span { start: 0, size })
  for node in reverse inward[1..] { spans[holders[node]].size += spans[node].size }

  var filled = copy sizes
  for node in inward[1..] {
    holder = holders[node]
    spans[node].start = spans[holder].start + filled[holder]
    filled[holder] += spans[node].size
  }

  spans
}

// The regions have to be in pockets, and are counted too.
pub fn Nesting.count(edit self, regions: [RegionId]) -> Int {
  if regions is [only] { return @spans[@nodes[only]].size }

  var pockets = regions.map(region => @nodes[region])
  pockets.sort()
  pockets.dedup()
  if @counts.get(pockets) is some(known) { return known }

  enclosed = pockets
    .sorted_by(pocket => @holders[pocket])
    .chunks_by(pocket => @holders[pocket])
    .flat_map(siblings => @enclosed_by(siblings))

  // Two spans are apart, or else the later one is within the earlier.
  var total = 0, end = 0
  for span in enclosed.map(node => @spans[node]).sorted_by(span => span.start) {
    if span.start < end { continue }
    total += span.size
    end = span.start + span.size
  }

  @counts[pockets] = total
  total
}

// Pockets that touch at corners can together enclose nodes that none of them holds. Takes some with
// one holder, and returns them with the nodes that they cut off from it.
fn Nesting.enclosed_by(self, siblings: [Node]) -> List<Node> {
  // It takes two, and a pocket whose only exit is its holder is on no other node's way out.
  if siblings.count(pocket => @exits[pocket].size > 1) < 2 { return copy siblings }

  outermost = siblings.map(pocket => @ranks[pocket]).min() else panic("there are several")
  var closed = Set.of(siblings), free = Set<Node>()
  for start in siblings.flat_map(pocket => @exits[pocket]) {
    var visited = Set<Node>(), trail: List<[Node]> = [[start]], has_way_out = false
    while not has_way_out and trail.pop() is some(untried) {
      next = untried.first() else continue
      trail.push(untried[1..])
      if closed.has(next) or visited.has(next) { continue }
      has_way_out = @ranks[next] < outermost or free.has(next)
      visited.add(next)
      trail.push(@exits[next])
    }

    if has_way_out { free.add_all(visited) } else { closed.add_all(visited) }
  }

  closed.keys()
}
