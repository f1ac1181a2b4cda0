import ./geometry { Point }
import ./samples { box, outlines_of }

// Describes each stretch as in "0,0 1,0 A|-", with its left side first, and sorts the lines.
fn describe(shapes: [Text]) -> List<Text> {
  map = outlines_of(shapes)
  find(map)
    .map(stretch => {
      (from, to) = (map.points[stretch.from], map.points[stretch.to])
      sides = [stretch.sides.left, stretch.sides.right].map(side => if side is some(district) {
        copy map.names[district]
      } else {
        "-"
      })

      "{from.x},{from.y} {to.x},{to.y} {sides.join("|")}"
    })
    .sorted()
}

fn shared(shapes: [Text]) -> List<Text> { describe(shapes).filter(line => not line.contains("-")) }

test "an outline gives the same stretches whichever way it runs" {
  expect describe([each("A: 0,0 2,0 0,2", "A: 0,2 2,0 0,0")])
    == ["0,0 0,2 -|A", "0,0 2,0 A|-", "0,2 2,0 -|A"]
}

test "one long slanted edge is matched with several short ones" {
  expect shared(["A: 0,0 9,3 0,3", "B: 0,0 3,0 3,1", "C: 6,0 12,0 12,4 6,2"])
    == ["0,0 3,1 A|B", "6,2 9,3 A|C"]
}

test "edges that meet end to end, or run a hair apart, share nothing" {
  expect shared(["A: {box(0, 0, 1, 1)}", "B: {box(1, 1, 2, 2)}"]).is_empty()
  expect shared([
    "A: {box(0, 0, 1, 1)}",
    "B: 1.00000000000000000001,0 2,0 1.00000000000000000001,1",
  ]).is_empty()
}

test "extra corners, repeated corners, spikes and seams leave no trace" {
  square = describe(["A: {box(0, 0, 4, 4)}"])
  expect describe(["A: 1,0 3,0 4,0 4,0 4,4 0,4 0,2 0,0"]) == square
  expect describe(["A: 0,0 6,0 4,0 4,4 7,7 4,4 0,4"]) == square
  expect describe(["A: 0,0 4,0 4,4", "A: 0,0 2,2 4,4 0,4"]) == square
}

test "a hole's edge has its district on the outside" {
  expect shared(["A: {box(0, 0, 9, 9)} / 1,1 3,1 1,3", "B: 1,1 3,1 1,3"])
    == ["1,1 1,3 A|B", "1,1 3,1 B|A", "1,3 3,1 A|B"]
}

test "two edges on the same side of a line are an overlap" {
  expect describe(["A: 0,0 4,0 0,4", "B: 2,0 6,0 6,4"]) fails Overlap { first: 0, second: 1, .. }
  expect describe(["A: 0,0 4,0 0,4", "A: 0,0 4,0 0,4"]) fails Overlap { first: 0, second: 0, .. }
}

test "of several overlaps, the first is reported, however the outlines are written" {
  triangle = each("0,0 2,0 0,2", "2,0 0,2 0,0", "1,1 0,2 0,0 2,0")
  names = each(["A", "B", "C"], ["C", "B", "A"], ["C", "A", "B"])
  _ = describe(names.map(name => "{name}: {triangle}")) catch Overlap(found) {
    expect found == overlap(Point.of(0, 0).place(), 0, 1)
    return
  }

  panic("the overlap was accepted")
}
