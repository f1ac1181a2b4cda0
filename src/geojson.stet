// Reads district outlines from a GeoJSON FeatureCollection, with no coordinate rounded.
import big { Integer }
import decimal
import json
import ./outlines { Builder, Corner, District, Number, Outlines, Ring }

// The most digits on each side of the decimal point. Without a limit, a number as short as
// 1e999999999 would fill the memory. With this one, every length and area fits in a float.
pub const max_digits = 100

// A feature's district is its property `name_property`. Features may share a district.
pub fn read(source: [u8], name_property: Str) -> Outlines fails json.Error {
  document = json.parse(source)
  if document.at("type").as_text() != "FeatureCollection" {
    fail document.at("type").error("must be FeatureCollection")
  }

  var builder = Builder.new()
  for feature in document.at("features").items() {
    district = builder.district(read_name(feature.at("properties").at(name_property)))
    shape = feature.at("geometry")
    coordinates = shape.at("coordinates")
    match shape.at("type").as_text() else "" {
      "Polygon" => read_polygon(coordinates, district, edit builder)
      "MultiPolygon" => for polygon in coordinates.items() {
        read_polygon(polygon, district, edit builder)
      }
      else => fail shape.error("must be a Polygon or a MultiPolygon")
    }
  }

  builder.finish()
}

fn read_name(property: json.Node) -> Text {
  match property.value() {
    :text(name) | :number(name) if not name.is_blank() => name
    else => fail property.error("must name the district, or choose another property with --name")
  }
}

fn read_polygon(polygon: json.Node, district: District, edit builder: Builder) {
  var is_hole = false
  for ring in polygon.items() {
    corners = ring.list(f: position => read_corner(position, edit builder))
    if corners.size < 4 { fail ring.error("must have at least 4 positions") }
    if corners.first() != corners.last() { fail ring.error("must end where it starts") }

    builder.add_ring(Ring { district, is_hole, corners })
    is_hole = true
  }
}

// A position may have more than two numbers, such as a height.
fn read_corner(position: json.Node, edit builder: Builder) -> Corner {
  builder.corner(read_number(position.item(0)), read_number(position.item(1)))
}

// Reads text that's written just as a coordinate would be.
pub fn parse_number(text: Str) -> Number? {
  {
    document = json.parse(text)
    if document.root().value() is :number(written) and written == text {
      return read_number(document.root())
    }
  } catch json.Error(_) {}

  none
}

fn read_number(node: json.Node) -> Number {
  :number(text) = node.value() else fail node.error("must be a number")
  written = decimal.split(text) else panic("a JSON number is a decimal")
  (digits, exponent) = written.significant()
  if exponent < -max_digits or digits.size + exponent > max_digits {
    fail node.error("must have at most {max_digits} digits on each side of the decimal point")
  }

  if digits.is_empty() { return Number { digits: Integer.from_int(0), exponent: 0 } }
  magnitude = big.Nat.parse_decimal(digits) else panic("these are at most 200 digits")
  Number { digits: Integer.from_sign_and_magnitude(written.is_negative, magnitude), exponent }
}
