import ./geometry { Point }
import ./samples { map_json, outlines_of }

fn refusal(source: Str) -> Text {
  _ = read(source, "name") catch e { return "{e.path}: {e.reason}" }
  "accepted"
}

test "corners are scaled to whole numbers, sorted and shared" {
  map = outlines_of(["B: 1.5,0 -2,0.25 0,1e1", "A: 15e-1,-0.0 0,10.00,7 3,3"])
  expect map.scale.places == 2 and map.names == ["A", "B"]
  expect map.points == [Point.of(-200, 25), Point.of(0, 1000), Point.of(150, 0), Point.of(300, 300)]
  expect map.rings == [
    Ring { district: 1, is_hole: false, corners: [2, 0, 1, 2] },
    Ring { district: 0, is_hole: false, corners: [2, 1, 3, 2] },
  ]
}

test "numbers that are one float stay apart" {
  expect outlines_of(["A: 0,0 0.1,0 0.1000000000000000000000001,0"]).points.size == 3
}

test "names are sorted for people, and features with one name are one district" {
  names = ["Ward 10", "ward 3", "Ward 2", "Ward 10", "Alder"]
  map = outlines_of(names.map(name => "{name}: 0,0 1,0 0,1"))
  expect map.names == ["Alder", "Ward 2", "ward 3", "Ward 10"]
  expect map.rings.map(ring => ring.district) == [3, 2, 1, 3, 0]
}

test "a MultiPolygon has several outlines, each with its holes, and a name may be a number" {
  ring = "[[0,0],[1,0],[0,1],[0,0]]"
  source = `{"type":"FeatureCollection","features":[{"properties":{"code":7},"geometry":`
    + `{"type":"MultiPolygon","coordinates":`
    + "[[{ring},{ring}],[{ring}]]}}]}"
  map = read(source, "code")
  expect map.names == ["7"]
    and map.rings.map(each_ring => each_ring.is_hole) == [false, true, false]
}

test "a refusal says where the mistake is" {
  good = map_json(["A: 0,0 1,0 0,1"])
  ring = "features[0].geometry.coordinates[0]"
  too_long = "must have at most 100 digits on each side of the decimal point"
  expect refusal("[]") == "type: must be FeatureCollection"
  expect refusal(good.replace(`"A"`, `" "`))
    == "features[0].properties.name: must name the district, or choose another property with --name"
  expect refusal(good.replace("Polygon", "Point"))
    == "features[0].geometry: must be a Polygon or a MultiPolygon"
  expect refusal(good.replace("[1,0],", "")) == "{ring}: must have at least 4 positions"
  expect refusal(good.replace("[0,0]]", "[2,2]]")) == "{ring}: must end where it starts"
  expect refusal(good.replace("[1,0]", "[1]")) == "{ring}[1][1]: must be a number"
  expect refusal(good.replace("[1,0]", "[1e100,0]")) == "{ring}[1][0]: {too_long}"
  expect refusal(good.replace("[1,0]", "[1e-101,0]")) == "{ring}[1][0]: {too_long}"
  expect refusal(good.replace("[1,0]", "[1e99999999999999999999,0]")) == "{ring}[1][0]: {too_long}"
  expect refusal(good.replace("[1,0]", "[9e99,1e-100]")) == "accepted"
}

test "a number by itself is read as a coordinate is" {
  expect parse_number("-2.50e3") == Number { digits: Integer.from_int(-25), exponent: 2 }
  expect parse_number(each("", " 1", "1\n", "\u{feff}1", `"1"`, "1 2", "1e-101")) is none
}
