import ./mosaic { random_mosaic }
import ./samples { atlas_of, box }

fn draw(shapes: [Text]) -> Text { svg(atlas_of(shapes)) }

fn between(text: Str, before: Str, after: Str) -> Str {
  rest = text.cut_text(before).1 else panic("the SVG has no {before}")
  rest.cut_text(after).0
}

// What a viewer makes of one path.
data Drawn { fill: Text, loops: List<List<Vec2<F64>>> }

fn read_paths(image: Str) -> Map<Text, Drawn> {
  Map.of_pairs(image.lines().filter(line => line.starts_with("<path")).map(line => {
    loops = between(line, ` d="M`, `Z"`)
      .split_text("ZM")
      .map(corners => corners.words().map(pair => {
        numbers = pair.split(',').filter_map(number => number.to_float())
        vec2(numbers[0], numbers[1])
      }))

    (copy between(line, "<title>", "</title>"), Drawn { fill: between(line, `fill="`, `"`), loops })
  }))
}

// SVG's default rule: a point is filled if the outline winds around it.
fn Drawn.covers(self, point: Vec2<F64>) -> Bool {
  var winding = 0
  for corners in @loops {
    for i, a in corners {
      b = corners[(i + 1) % corners.size]
      turn = (b - a).cross(point - a)
      if a.y <= point.y < b.y and turn > 0.0 { winding += 1 }
      if b.y <= point.y < a.y and turn < 0.0 { winding -= 1 }
    }
  }

  winding != 0
}

test "each tile of a mosaic is painted by its owner alone, and differs from its neighbors" (
  seed: u64,
) {
  model = random_mosaic(seed)
  paths = read_paths(draw(model.drawn(seed)))
  expect paths.keys() == model.names()

  land = model.tiles
    .filter(tile => tile.owner is not none)
    .flat_map(tile => tile.corners)
    .map(spot => model.slanted(spot))
  (xs, ys) = (land.map(spot => spot.0).sorted(), land.map(spot => spot.1).sorted())
  [west, .., east] = xs else return
  [south, .., north] = ys else return
  zoom = 1000.0 / F64(max(east - west, north - south))
  for tile in model.tiles {
    (x, y) = model.slanted((tile.corners.sum(spot => spot.0), tile.corners.sum(spot => spot.1)))
    center = vec2(12.0 + zoom * F64(x - 3 * west) / 3.0, 12.0 + zoom * F64(3 * north - y) / 3.0)
    painters = paths.keys().filter(name => paths[name].covers(center))
    expect painters.join("+") == (tile.owner else "")

    owner = tile.owner else continue
    for other in tile.beside.filter_map(next => model.tiles[next].owner) {
      expect (paths[other].fill == paths[owner].fill) == (other == owner)
    }
  }
}

test "no two colors have the same fill" {
  var fills = List<Int>.filled_by(made_up_colors, color => fill(color))
  fills.sort_by_int(rgb => rgb)
  fills.dedup()
  expect fills.size == made_up_colors and fills.all(rgb => 0 <= rgb < 0xffffff)
}

test "a name can't add markup" {
  expect draw(["<b>&: {box(0, 0, 1, 1)}"]).contains("<title>&lt;b&gt;&amp;</title>")
}

test "each piece that has room is labeled" {
  image = draw(["A: {box(0, 0, 40, 40)}", "A: {box(60, 0, 100, 40)}", "Tiny: {box(50, 0, 51, 1)}"])
  expect image.lines().filter(line => line.starts_with("<text")) == [
    `<text x="212.0" y="219.0" font-size="20.0">A</text>`,
    `<text x="812.0" y="219.0" font-size="20.0">A</text>`,
  ]
}

// The arm runs from 22 to 612 across, and from 522 to 602 down.
test "a piece whose only room is a thin arm is labeled there" {
  image = draw(["Elm: 0,0 1,0 1,41 60,41 60,49 1,49 1,100 0,100"])
  expect image.contains(`font-size="20.0">Elm</text>`)
  expect between(image, `<text x="`, `"`).to_float() is some(x) and 50.0 < x < 580.0
  expect between(image, `" y="`, `"`).to_float() is some(baseline) and 542.0 < baseline < 597.0
}

test "a map with no districts is a blank picture" { expect read_paths(draw([])).is_empty() }
