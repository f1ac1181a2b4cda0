// Random maps, and a slow model of them that shares nothing with the program.
//
// A mosaic is a grid of squares, each cut by its diagonals into four tiles. Its outlines cover
// whole tiles, so the model can answer by walking from tile to tile, and never looks at an
// outline's edges. The program only gets the outlines, whose long edges run beside short ones.
import random { Rng }
import ./spots { Spot, edges }

// Squares are 2 wide, so that their centers are whole numbers too.
pub data Tile { corners: List<Spot>, beside: List<Size> = [], owner: Text? = none }

// A convex outline that runs counterclockwise, and then its hole, if it has one.
pub data Shape { name: Text, rings: List<List<Spot>> }

pub data Mosaic {
  tiles: List<Tile>,  // The squares along the rim stay empty, so tile 0 is outside the map.
  shapes: List<Shape> = [],
  misfits: List<Shape> = [],    // left out, since each overlaps one of `shapes`
  slant: (Int, Int, Int, Int),  // a matrix that's applied to every spot that's written
}

const slants: List<(Int, Int, Int, Int)> = [
  (1, 0, 0, 1),
  (3, 1, -1, 2),
  (0, 1, 1, 0),
  (-2, 5, 1, 1),
]

pub fn random_mosaic(seed: u64) -> Mosaic {
  var rng = random.new(seed)
  squares = 2 + rng.below(5)
  names = ["A", "A", "A", "B", "C", "B", "D", "E", "F", "G", "H"][..1 + rng.below(11)].map(
    name => copy name
  )
  var mosaic = Mosaic { tiles: empty_tiles(squares + 2), slant: slants[rng.below(slants.size)] }
  for _ in 0..rng.below(30) {
    mosaic.place(Shape {
      name: names[rng.below(names.size)],
      rings: random_rings(squares, edit rng),
    })
  }

  percent_filled = [0, 30, 90, 100][rng.below(4)]
  for i in 0..mosaic.tiles.size {
    corners = copy mosaic.tiles[i].corners
    is_inland = corners.all(((x, y)) => 2 <= min(x, y) and max(x, y) <= 2 * squares + 2)
    if is_inland and mosaic.tiles[i].owner is none and rng.below(100) < percent_filled {
      name = names[rng.below(names.size)]
      mosaic.tiles[i].owner = name
      mosaic.shapes.push(Shape { name, rings: [corners] })
    }
  }

  mosaic
}

// Returns square frames inside each other, with a few stray tiles. Chance seldom nests shapes.
pub fn nested_mosaic(seed: u64) -> Mosaic {
  var rng = random.new(seed)
  frames = 3 + rng.below(4)
  owners: List<Text?> = ["A", "B", "C", "D", none]
  frame_owners = List.filled_by(frames, _ => owners[rng.below(owners.size)])
  strays_per_thousand = [0, 5, 20, 60][rng.below(4)]
  var mosaic = Mosaic { tiles: empty_tiles(2 * frames + 1), slant: slants[rng.below(slants.size)] }
  middle = 2 * frames + 1
  for edit tile in mosaic.tiles {
    (x, y) = tile.corners[2]
    tile.owner = frame_owners.get(max((x - middle).abs(), (y - middle).abs()) / 2) else continue
    if rng.below(1000) < strays_per_thousand { tile.owner = owners[rng.below(owners.size)] }
    if tile.owner is some(name) {
      mosaic.shapes.push(Shape { name, rings: [copy tile.corners] })
    }
  }

  mosaic
}

fn square(x: Int, y: Int, width: Int, height: Int) -> List<Spot> {
  [(x, y), (x + width, y), (x + width, y + height), (x, y + height)]
}

fn empty_tiles(squares: Int) -> List<Tile> {
  var tiles = List<Tile>(), by_edge = Map<(Spot, Spot), Size>()
  for cell in 0..squares * squares {
    (x, y) = (cell % squares * 2, cell / squares * 2)
    around = square(x, y, 2, 2)
    for i in 0..4 {
      tiles.push(Tile { corners: [around[i], around[(i + 1) % 4], (x + 1, y + 1)] })
    }
  }

  for i, tile in tiles {
    for edge in edges(tile.corners) { by_edge[edge] = i }
  }

  for edit tile in tiles {
    tile.beside = edges(tile.corners).filter_map(((a, b)) => by_edge.get((b, a)))
  }

  tiles
}

// Returns a box, a frame, a diamond or a triangle.
fn random_rings(squares: Int, edit rng: Rng) -> List<List<Spot>> {
  (width, height) = (2 + 2 * rng.below(squares), 2 + 2 * rng.below(squares))
  x = 2 + 2 * rng.below(squares + 1 - width / 2)
  y = 2 + 2 * rng.below(squares + 1 - height / 2)
  side = min(width, height)
  match rng.below(5) {
    0 => [square(x, y, width, height)]
    1 | 2 if side >= 6 => [square(x, y, width, height), square(x + 2, y + 2, width - 4, height - 4)]
    3 if side >= 4 => [[(x + 2, y), (x + 4, y + 2), (x + 2, y + 4), (x, y + 2)]]
    else => {
      var corners = square(x, y, side, side)
      _ = corners.remove(rng.below(4))
      [corners]
    }
  }
}

// Tests the tile's center, with every coordinate tripled to keep it whole.
fn is_inside(tile: Tile, ring: [Spot]) -> Bool {
  (x, y) = (tile.corners.sum(spot => spot.0), tile.corners.sum(spot => spot.1))
  edges(ring).all(((a, b)) => (b.0 - a.0) * (y - 3 * a.1) > (b.1 - a.1) * (x - 3 * a.0))
}

fn Shape.covers(self, tile: Tile) -> Bool {
  is_inside(tile, @rings[0]) and not @rings[1..].any(hole => is_inside(tile, hole))
}

pub fn Mosaic.owners_under(self, shape: Shape) -> List<Text> {
  @tiles.filter(tile => shape.covers(tile)).filter_map(tile => tile.owner)
}

fn Mosaic.place(edit self, shape: Shape) {
  if @tiles.any(tile => tile.owner is not none and shape.covers(tile)) {
    return @misfits.push(shape)
  }

  for edit tile in @tiles {
    if shape.covers(tile) { tile.owner = shape.name }
  }

  @shapes.push(shape)
}

pub fn Mosaic.slanted(self, spot: Spot) -> Spot {
  (@slant.0 * spot.0 + @slant.1 * spot.1, @slant.2 * spot.0 + @slant.3 * spot.1)
}

// Writes the shapes for `samples.map_json`. The seed chooses their order, where each ring starts,
// which way it runs, and which extra corners its edges get.
pub fn Mosaic.drawn(self, seed: u64) -> List<Text> {
  var rng = random.new(seed)
  var drawn = @shapes.map(shape => {
    "{shape.name}: {shape.rings.map(ring => @drawn_ring(ring, edit rng)).join(" / ")}"
  })

  rng.shuffle(edit drawn)
  drawn
}

fn Mosaic.drawn_ring(self, ring: [Spot], edit rng: Rng) -> Text {
  var corners = List<Text>()
  for (a, b) in edges(ring.map(spot => @slanted(spot))) {
    for thousandths in [0, 1 + rng.below(249), 250, 500, 750] {
      if thousandths > 0 and rng.below(6) > 0 { continue }
      x = 1000 * a.0 + thousandths * (b.0 - a.0)
      y = 1000 * a.1 + thousandths * (b.1 - a.1)
      corners.push("{x}e-3,{y}e-3")
    }
  }

  if rng.below(2) == 0 { corners.reverse() }
  rest = corners.split_off(rng.below(corners.size))
  (rest + corners).join(" ")
}

// Returns the tiles that can be walked to from `start`, across edges and on allowed tiles.
pub fn Mosaic.walk(self, start: Size, is_allowed: fn(Tile) -> Bool) -> Set<Size> {
  var reached = Set<Size>.of([start]), waiting: List<Size> = [start]
  while waiting.pop() is some(tile) {
    for next in @tiles[tile].beside {
      if is_allowed(@tiles[next]) and not reached.has(next) {
        reached.add(next)
        waiting.push(next)
      }
    }
  }

  reached
}

// Splits the allowed tiles into the sets that hang together.
pub fn Mosaic.pieces(self, is_allowed: fn(Tile) -> Bool) -> List<Set<Size>> {
  var pieces = List<Set<Size>>()
  for i, tile in @tiles {
    if is_allowed(tile) and not pieces.any(piece => piece.has(i)) {
      pieces.push(@walk(i, is_allowed))
    }
  }

  pieces
}

// Returns the outside, the gaps and every district's pieces.
pub fn Mosaic.regions(self) -> List<Set<Size>> {
  @pieces(tile => tile.owner is none)
    + @names().flat_map(name => @pieces(tile => tile.owner == name))
}

// Counts the pieces and gaps that can be reached from these pieces without entering the wall, and
// those that all of that encloses. Returns none if the outside can be reached.
pub fn Mosaic.shut_in(self, wall: Str, pieces: [Set<Size>], regions: [Set<Size>]) -> Int? {
  reached = pieces.flat_map(piece => @walk(piece.keys()[0], tile => tile.owner != wall).keys())
  if reached.has(0) { return none }

  blocked = Set.of(reached.map(tile => copy @tiles[tile].corners))
  open = @walk(0, tile => not blocked.has(tile.corners))
  regions.count(region => not open.has_any(region))
}

// Returns the wall that shuts in the fewest with the pieces, by trying every other district.
pub fn Mosaic.tightest_wall(self, name: Str, pieces: [Set<Size>], regions: [Set<Size>]) -> Text? {
  others = @names().filter(other => other != name)
  others.filter_map(wall => (try @shut_in(wall, pieces, regions), copy wall)).min()?.1
}

// Returns a piece's westernmost corner as it's written, and in a tie the southernmost.
pub fn Mosaic.first_spot(self, piece: Set<Size>) -> Spot {
  spots = piece.keys().flat_map(tile => @tiles[tile].corners).map(spot => @slanted(spot))
  spots.min() else panic("a piece has a tile")
}

pub fn Mosaic.area(self, piece: Set<Size>) -> Int {
  piece.size * (@slant.0 * @slant.3 - @slant.1 * @slant.2).abs()
}

// Returns the length of the edge between two tiles as it's written, or none if they share no edge.
pub fn Mosaic.edge_length(self, tile: Tile, other: Tile) -> F64? {
  [a, b] = tile.corners.filter(spot => other.corners.has(spot)) else return none
  (dx, dy) = @slanted((b.0 - a.0, b.1 - a.1))
  F64(dx * dx + dy * dy).sqrt()
}

// Adds up the edges between a piece's tiles and any others.
pub fn Mosaic.perimeter(self, piece: Set<Size>) -> F64 {
  var length = 0.0
  for tile in piece {
    for next in @tiles[tile].beside.filter(next => not piece.has(next)) {
      length += @edge_length(@tiles[tile], @tiles[next]) else panic("they're side by side")
    }
  }

  length
}

pub fn Mosaic.names(self) -> List<Text> { Set.of(@shapes.map(shape => shape.name)).keys().sorted() }
