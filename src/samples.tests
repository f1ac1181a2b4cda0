// Helpers that write small maps as GeoJSON, and read them as the program does.
import ./atlas { Atlas }
import ./geojson
import ./outlines { Outlines }

// Takes "0,0 1,0 1,1", and closes the ring.
fn ring_json(corners: Str) -> Text {
  positions = corners.words().map(corner => "[{corner}]")
  "[{positions.join(",")},{positions[0]}]"
}

// Takes a name, a colon and an outline, as in "A: 0,0 9,0 0,9". Each hole comes after a slash.
fn feature_json(shape: Str) -> Text {
  (name, some(outline)) = shape.cut(':') else panic("a shape starts with its name")
  rings = outline.split('/').map(ring => ring_json(ring)).join(",")
  `{"type":"Feature","properties":{"name":"`
    + name
    + `"},`
    + `"geometry":{"type":"Polygon","coordinates":[`
    + rings
    + "]}}"
}

pub fn map_json(shapes: [Text]) -> Text {
  features = shapes.map(shape => feature_json(shape)).join(",")
  `{"type":"FeatureCollection","features":[` + features + "]}"
}

pub fn outlines_of(shapes: [Text]) -> Outlines { geojson.read(map_json(shapes), "name") }

pub fn atlas_of(shapes: [Text]) -> Atlas { atlas.of(outlines_of(shapes)) }

pub fn box(west: Int, south: Int, east: Int, north: Int) -> Text {
  "{west},{south} {east},{south} {east},{north} {west},{north}"
}
