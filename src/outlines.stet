// The districts' outlines as they were drawn, with every corner at a whole-number point.
import big { Integer }
import ./distances { Distance }
import ./geometry { Place, Point }

// A district is known by its position in `Outlines.names`, and a corner by its position in
// `Outlines.points`.
pub type District = Size
pub type Corner = Size

// A closed loop, which may run either way round. Its last corner repeats its first.
pub data Ring { district: District, is_hole: Bool, corners: List<Corner> }

pub data Outlines {
  names: List<Text>,    // in order, so that no result depends on the order of the input
  points: List<Point>,  // distinct, and in the order of `Point.is_before`
  rings: List<Ring>,    // with each hole after the ring that it's cut from
  scale: Scale,
} where every i in 1..points.size { points[i - 1].is_before(points[i]) }

// Returns each ring, and each polygon that has holes.
pub fn Outlines.parts(self) -> List<[Ring]> {
  var parts = List<[Ring]>(), start = 0
  for i, ring in @rings {
    if not ring.is_hole { start = i }
    parts.push(@rings[i..i + 1])
    if ring.is_hole and @rings.get(i + 1)?.is_hole != true { parts.push(@rings[start..i + 1]) }
  }

  parts
}

// Returns each outer ring with its holes.
pub fn Outlines.polygons(self) -> List<[Ring]> {
  var polygons = List<[Ring]>(), start = 0
  for end in 1..=@rings.size {
    if @rings.get(end)?.is_hole == true { continue }
    polygons.push(@rings[start..end])
    start = end
  }

  polygons
}

// Returns a map of just one part, without the names. A hole by itself becomes land.
pub fn Outlines.only(self, part: [Ring]) -> Outlines {
  var used = part.flat_map(ring => ring.corners)
  used.sort()
  used.dedup()
  var rings = copy part
  rings[0].is_hole = false
  for edit ring in rings {
    for edit corner in ring.corners { corner = used.partition_point(other => other < corner) }
  }

  Outlines { names: [], points: used.map(corner => @points[corner]), rings, scale: @scale }
}

// Says for each corner whether some ring turns there. Adding a spike, or a corner along an edge,
// can't change that.
pub fn Outlines.turns(self) -> List<Bool> {
  var turns = List.filled(@points.size, false)
  for ring in @rings {
    for corner in @straightened(ring) { turns[corner] = true }
  }

  turns
}

// Keeps dropping a corner that's in line with the two beside it, which wears a spike down from its
// tip.
pub fn Outlines.straightened(self, ring: Ring) -> List<Corner> {
  var kept = Deque<Corner>()
  for corner in ring.corners {
    while kept.size >= 2 and @are_in_line(kept[kept.size - 2], kept[kept.size - 1], corner) {
      kept.pop_back()
    }

    kept.push_back(corner)
  }

  // Then the same, where the ring's ends meet.
  while kept.size >= 3 {
    if @are_in_line(kept[kept.size - 2], kept[kept.size - 1], kept[0]) {
      kept.pop_back()
    } else if @are_in_line(kept[kept.size - 1], kept[0], kept[1]) {
      kept.pop_front()
    } else {
      return kept.map(corner => corner)
    }
  }

  []  // It was all spikes.
}

fn Outlines.are_in_line(self, a: Corner, b: Corner, c: Corner) -> Bool {
  geometry.side_of(@points[a], @points[b], @points[c]) == :on
}

// A point's coordinates are those of the input, with the decimal point moved `places` to the right.
pub data Scale { places: Size }

// Converts back to the input's unit. This rounds once, so the result doesn't depend on `places`.
pub fn Scale.length(self, scaled: Integer) -> F64 { to_float(scaled, power_of_ten(@places)) }

// Takes the root before it rounds, since the square may be too small for a float. The root gets far
// more bits than a float keeps.
pub fn Scale.distance(self, scaled: Distance) -> F64 {
  root = scaled.squared.mul(scaled.divisor).shl(256).magnitude.sqrt()
  to_float(root.to_integer(), scaled.divisor.mul(power_of_ten(@places)).shl(128))
}

pub fn Scale.area(self, doubled: Integer) -> F64 {
  to_float(doubled, power_of_ten(2 * @places).mul_int(2))
}

pub fn Scale.position(self, place: Place) -> Text {
  unit = power_of_ten(@places).mul(place.divisor)
  "({to_float(place.x, unit)}, {to_float(place.y, unit)})"
}

fn to_float(dividend: Integer, divisor: Integer) -> F64 {
  dividend.divide_to_float(divisor) else panic("a coordinate's digits are limited as it's read")
}

fn power_of_ten(exponent: Size) -> Integer { Integer.from_int(10).pow(exponent) }

// The number digits * 10^exponent. `digits` has no zero at its end, and 0 has the exponent 0, so
// equal numbers are `==`.
pub data Number { digits: Integer, exponent: Int }

fn Number.scaled(self, scale: Scale) -> Integer {
  @digits.mul(power_of_ten(@exponent + scale.places))
}

// Converts a length in the input's unit, which may have more places than any coordinate.
pub fn Number.distance(self, scale: Scale) -> Distance {
  shift = @exponent + scale.places
  Distance {
    squared: @digits.mul(@digits).mul(power_of_ten(2 * max(shift, 0))),
    divisor: power_of_ten(2 * max(-shift, 0)),
  }
}

// Collects outlines. Until `finish`, districts and corners are numbered in the order they came.
pub type Builder {
  districts: Map<Text, District> = Map(),
  corners: Map<(Number, Number), Corner> = Map(),
  rings: List<Ring> = [],
}

pub fn Builder.new() -> Builder { Builder {} }

pub fn Builder.district(edit self, name: Str) -> District {
  next = @districts.size
  @districts.get_or_insert(name, next)
}

pub fn Builder.corner(edit self, x: Number, y: Number) -> Corner {
  next = @corners.size
  @corners.get_or_insert((x, y), next)
}

pub fn Builder.add_ring(edit self, take ring: Ring) { @rings.push(ring) }

pub fn Builder.finish(take self) -> Outlines {
  var places = 0
  for (x, y), _ in @corners { places = max(places, max(-x.exponent, -y.exponent)) }
  scale = Scale { places }

  var points =
    @corners.map(((x, y), was) => (Point { x: x.scaled(scale), y: y.scaled(scale) }, was))
  points.sort_with((a, b) => a.0.is_before(b.0))
  var names = @districts.map((name, was) => ((sort_key(name), copy name), was))
  names.sort()

  new_corner = new_positions(points)
  new_district = new_positions(names)
  var rings = take @rings
  for edit ring in rings {
    ring.district = new_district[ring.district]
    for edit corner in ring.corners { corner = new_corner[corner] }
  }

  Outlines {
    names: names.map(name => name.0.1),
    points: points.map(point => point.0),
    rings,
    scale,
  }
}

// Takes sorted items, each with its old position, and returns where each old position is now.
fn new_positions<T>(items: [(T, Size)]) -> List<Size> {
  var positions = List<Size>.filled(items.size, 0)
  for position, item in items { positions[item.1] = position }
  positions
}

// Puts each run of digits after its length, so that "Ward 2" sorts before "Ward 10".
fn sort_key(name: Str) -> List<u8> {
  var key = List<u8>()
  for run in name.bytes.chunks_by(byte => byte.is_digit()) {
    if run[0].is_digit() { key.extend(run.size.zero_pad(10)) }
    key.extend(run.lower_ascii())
  }

  key
}
