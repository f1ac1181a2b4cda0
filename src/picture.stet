// Draws the colored map as SVG. Floats are good enough here, since every decision has been made.
import big { Integer }
import markup
import unicode
import vectors { Vec2, vec2 }
import ./atlas { Atlas }
import ./coloring { Color }
import ./geometry { Point }
import ./labels
import ./outlines { Corner, District }

// In pixels.
const longer_side = 1000.0
const margin = 12.0

// Each of these is even, and each color that's made up after them is odd.
const palette: List<Int> = [
  0xf4d58c, 0x8cc0de, 0xe8968a, 0xb4dcaa, 0xb8a2d8, 0xf8f0dc, 0x62aca0, 0xc0a080,
]

const made_up_colors = 1 << 20

// Returns a color as 0xRRGGBB. To need more than there are, a map would have 500 billion borders.
fn fill(color: Color) -> Int {
  require color < made_up_colors

  if color < palette.size { return palette[color] }

  // An odd factor shuffles the numbers, and each channel stays light but short of white.
  mixed = color * 648_055 % made_up_colors
  0x707071 + mixed / 8192 * 65_536 + mixed / 64 % 128 * 256 + mixed % 64 * 2
}

// Each district is one path with one fill, however many pieces it has.
pub fn svg(found: Atlas) -> Text {
  frame = Frame.around(found)
  edges = edges_by_region(found)
  var paths = List<Html>(), names = List<Html>()
  for district, name in found.map.names {
    var outline = ""
    for piece in found.pieces[district] {
      loops =
        trace(edges[piece]).map(corners => corners.map(at => frame.pixel(found.map.points[at])))
      for pixels in loops { outline.add(path_data(pixels)) }
      if label(name, loops) is some(text) { names.push(text) }
    }

    color = fill(found.colors[district]).hex(6)
    paths.push("<path fill=\"#{color}\" d=\"{outline}\"><title>{name}</title></path>\n")
  }

  size = frame.pixel(Point { x: frame.east, y: frame.south }) + vec2(margin, margin)
  (width, height) = (size.x.ceil(), size.y.ceil())
  image: Html = """
    <svg xmlns="http://www.w3.org/2000/svg" viewBox="0 0 {width} {height}">
    <rect width="{width}" height="{height}" fill="#ffffff"/>
    <g stroke="#3c3c3c" stroke-width="0.8" stroke-linejoin="round">
    {paths}</g>
    <g font-family="sans-serif" text-anchor="middle" fill="#202020" pointer-events="none">
    {names}</g>
    </svg>

    """
  image.xml()
}

// The box around the map. `span` is its longer side.
data Frame { west: Integer, east: Integer, south: Integer, north: Integer, span: Integer }

// Looks at the borders, since an outline's own corners may include the tip of a spike.
fn Frame.around(found: Atlas) -> Frame {
  start = if found.plan.borders.first() is some(border) {
    copy found.map.points[border.from]
  } else {
    Point.of(0, 0)
  }

  var west = start.x, east = start.x, south = start.y, north = start.y
  for border in found.plan.borders {
    for corner in [border.from, border.to] {
      point = found.map.points[corner]
      if point.x.compare(west) < 0 { west = point.x }
      if point.x.compare(east) > 0 { east = point.x }
      if point.y.compare(south) < 0 { south = point.y }
      if point.y.compare(north) > 0 { north = point.y }
    }
  }

  (width, height) = (east.sub(west), north.sub(south))
  Frame { west, east, south, north, span: if width.compare(height) > 0 { width } else { height } }
}

// North is up.
fn Frame.pixel(self, point: Point) -> Vec2<F64> {
  vec2(@offset(point.x.sub(@west)), @offset(@north.sub(point.y)))
}

fn Frame.offset(self, distance: Integer) -> F64 {
  if distance.is_zero() { return margin }
  margin + longer_side * (distance.divide_to_float(@span) else panic("the point is in the frame"))
}

// Returns each region's borders, directed so that it's on their left.
fn edges_by_region(found: Atlas) -> List<List<(Corner, Corner)>> {
  var edges = List.filled(found.plan.regions.size, List<(Corner, Corner)>())
  for border in found.plan.borders {
    edges[border.left].push((border.from, border.to))
    edges[border.right].push((border.to, border.from))
  }

  edges
}

// Joins edges into closed loops. Where several leave one corner, any choice fills the same land.
fn trace(edges: [(Corner, Corner)]) -> List<List<Corner>> {
  var onward = Map<Corner, List<Corner>>()
  for (from, to) in edges { onward.get_or_insert(from, []).push(to) }

  var loops = List<List<Corner>>()
  for (start, _) in edges {
    var corners = List<Corner>(), at = start
    while onward[at].pop() is some(next) {
      corners.push(at)
      at = next
    }

    if not corners.is_empty() { loops.push(corners) }
  }

  loops
}

fn path_data(pixels: [Vec2<F64>]) -> Text {
  "M{pixels.map(pixel => "{pixel.x.to_fixed(2)},{pixel.y.to_fixed(2)}").join(" ")}Z"
}

fn label(name: Str, loops: [List<Vec2<F64>>]) -> Html? {
  edges = loops.flat_map(
    pixels => List.filled_by(pixels.size, i => (pixels[i], pixels[(i + 1) % pixels.size]))
  )
  placed = try labels.place(edges, unicode.display_width(name))
  baseline = placed.center.y + 0.35 * placed.size
  (x, y, size) = (placed.center.x.to_fixed(1), baseline.to_fixed(1), placed.size.to_fixed(1))
  text: Html = "<text x=\"{x}\" y=\"{y}\" font-size=\"{size}\">{name}</text>\n"
  text
}
