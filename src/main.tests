// These tests run the real main on a simulated machine.
import random
import server/scenarios { CommandResult, run_command }
import ./mosaic { Mosaic, Shape, Spot, random_mosaic }
import ./samples { box, map_json }
import ./scribbles

// Runs a test's commands on a machine that has these shapes in the file `in`.
pub fn with_map(shapes: [Text], scene: fn()) {
  scenarios.run(main, autostart: false, files: [("in", map_json(shapes))], scene)
}

// Runs a test's commands on a machine that has no files.
pub fn with_empty_disk(scene: fn()) { scenarios.run(main, autostart: false, scene) }

// Runs the command on the map `in`, with these lines as the file of colors.
pub fn run_with_colors(lines: Str, options: Str = "") -> CommandResult {
  scenarios.write_file("colors", lines)
  run_command("in --colors colors {options}")
}

// All that one run gives. A file is none if it wasn't saved.
pub data Outputs { result: CommandResult, table: Text?, picture: Text? }

// Runs the command on these shapes, and has it save the table and the picture under `name`.
pub fn run_saving(name: Str, shapes: [Text], options: Str = "") -> Outputs {
  result = run_command("- --table {name}.csv --map {name}.svg {options}", input: map_json(shapes))
  (table, picture) = (scenarios.read_file("{name}.csv"), scenarios.read_file("{name}.svg"))
  Outputs { result, table, picture }
}

pub fn refusal(message: Str) -> CommandResult {
  CommandResult { exit_code: 2, stderr: "borders: {message}\n" }
}

// Returns the color that a report gives each district. Each name has to be one word.
pub fn colors_in(report: Str) -> Map<Text, Int> {
  Map.of_pairs(report.lines().filter_map(line => {
    [name, "color", number, ..] = line.words().list() else return none
    (copy name, try number.to_int())
  }))
}

pub const no_findings = """
  Surrounded by another district: none

  Districts with detached pieces: none

  Gaps that no district covers: none
  """

pub const thin_warning = "thin, so it may hide a border"

pub fn town() -> List<Text> {
  [
    "North: {box(0, 2, 6, 4)}",
    "West: {box(0, 0, 2, 2)}",
    "East: 2,0 6,0 6,2 2,2",
    "Spit: 6,4 8,5 7,6",
  ]
}

// A and C touch only through B.
pub fn terrace() -> List<Text> {
  ["A: {box(0, 0, 1, 1)}", "B: {box(1, 0, 2, 1)}", "C: {box(2, 0, 3, 1)}"]
}

// Turns a spot about the origin, and rounds it to six places.
pub fn rounded(spot: Spot, angle: F64, unit: F64 = 1.0) -> Text {
  (x, y) = (unit * F64(spot.0), unit * F64(spot.1))
  [x * angle.cos() - y * angle.sin(), x * angle.sin() + y * angle.cos()]
    .map(coordinate => coordinate.to_fixed(6))
    .join(",")
}

test "the report on a small town" with scenarios {
  with_map(town(), () => {
    expect run_command("in") == CommandResult {
      stdout: """
        4 districts, 3 pairs of neighbors, 3 colors

        Neighbors, with the length of each shared border:
          East   color 1  North (4), West (2)
          North  color 2  East (4), West (2)
          Spit   color 1  none
          West   color 3  East (2), North (2)

        Touching only at corners:
          North and Spit  at (6, 4)

        Surrounded by another district: none

        Districts with detached pieces: none

        Gaps that no district covers: none

        """,
    }

    expect run_command("-", input: map_json(town())) == run_command("in")
  })
}

test "the report names enclaves, detached pieces and gaps" with scenarios {
  shapes: List<Text> = [
    "Moor: {box(0, 0, 9, 3)} / {box(1, 1, 2, 2)} / {box(3, 1, 5, 2)}",
    "Abbey: {box(1, 1, 2, 2)}",
    "Port: 3,1 4,2 3,2",
    "Port: {box(9, 0, 11, 3)}",
    "Port: {box(12, 0, 13, 1)}",
  ]
  with_map(shapes, () => {
    expect run_command("in").stdout.cut_text("Surrounded").1 == """
       by another district:
        Abbey  inside Moor

      Districts with detached pieces:
        Port  main      area 6    at (9, 0)
        Port  detached  area 1    at (12, 0)
        Port  detached  area 0.5  at (3, 1)   inside Moor

      Gaps that no district covers:
        area 1.5  at (3, 1)  beside Moor, Port

      """
  })
}

test "the inner ring is named, though the outer one has islands in the enclave" with scenarios {
  shapes: List<Text> = [
    "Outer: {box(0, 0, 11, 7)} / {box(1, 1, 10, 6)}",
    "Outer: {box(3, 3, 4, 4)}",
    "Outer: {box(5, 3, 6, 4)}",
    "Inner: {box(1, 1, 10, 6)} / {box(2, 2, 9, 5)}",
    "Core: {box(2, 2, 9, 5)} / {box(3, 3, 4, 4)} / {box(5, 3, 6, 4)}",
  ]
  with_map(shapes, () => {
    expect run_command("in").stdout.cut_text("Surrounded").1 == """
       by another district:
        Core   inside Inner
        Inner  inside Outer

      Districts with detached pieces:
        Outer  main      area 32  at (0, 0)
        Outer  detached  area 1   at (3, 3)  inside Core
        Outer  detached  area 1   at (5, 3)  inside Core

      Gaps that no district covers: none

      """
  })
}

// Q shuts in 6 pieces and gaps with X, and P shuts in 7.
test "what's shut in with several pieces of a district counts once" with scenarios {
  shapes: List<Text> = [
    "Q: {box(-9, -9, 9, 9)} / {box(-8, -8, 8, 8)}",
    "P: {box(-8, -8, 8, 8)} / {box(-7, -7, 7, 7)}",
    "X: {box(-4, 0, -3, 1)}",
    "X: {box(0, 0, 1, 1)}",
    "X: {box(4, 0, 5, 1)}",
    "P: {box(16, -4, 24, 4)} / {box(17, -3, 23, 3)}",
    "Q: {box(18, -2, 22, 2)} / {box(19, -1, 21, 1)}",
    "X: {box(19, -1, 21, 1)}",
  ]
  with_map(shapes, () => {
    expect run_command("in").stdout.cut_text("Surrounded").1 == """
       by another district:
        X  inside Q

      Districts with detached pieces:
        P  main      area 60  at (-8, -8)  inside Q
        P  detached  area 28  at (16, -4)
        Q  main      area 68  at (-9, -9)
        Q  detached  area 12  at (18, -2)  inside P
        X  main      area 4   at (19, -1)  inside Q
        X  detached  area 1   at (-4, 0)   inside P
        X  detached  area 1   at (0, 0)    inside P
        X  detached  area 1   at (4, 0)    inside P

      Gaps that no district covers:
        area 193  at (-7, -7)  beside P, X
        area 20   at (17, -3)  beside P, Q

      """
  })
}

test "a corner that's rounded off a slanted edge shows up as a gap" with scenarios {
  with_map(["A: 0,0 3,1 0,1", "B: 0,0 3,0 3,1 1,0.333333"], () => {
    report = run_command("in").stdout
    expect report.starts_with("2 districts, 0 pairs of neighbors")
    expect report.contains("area 5e-07  at (0, 0)  beside A, B")
  })
}

test "a sliver that's open to the outside of the map isn't a gap" with scenarios {
  with_map(["A: 0,0 3,1 0,1", "B: 1,0 2,0 2,0.666666 1,0.333333"], () => {
    report = run_command("in").stdout
    expect report.starts_with("2 districts, 0 pairs of neighbors")
    expect report.ends_with("Gaps that no district covers: none\n")
  })
}

test "extra corners and the order of the outlines change nothing" (seed: u64) with scenarios {
  model = random_mosaic(seed)
  with_map(model.drawn(1), () => {
    first = run_command("in --map first.svg")
    expect first.exit_code == 0
    expect run_command("- --map second.svg", input: map_json(model.drawn(2))) == first
    expect scenarios.read_file("first.svg") == scenarios.read_file("second.svg")
  })
}

test "extra corners and the order of the outlines don't change a refusal" (seed: u64)
    with scenarios {
  model = random_mosaic(seed)
  with_empty_disk(() => {
    for count in 1..=min(model.misfits.size, 3) {
      crowded = Mosaic { ..model, shapes: model.shapes + model.misfits[..count] }
      first = run_command("-", input: map_json(crowded.drawn(1)))
      expect first.exit_code == 2 and first.stderr.contains("overlap")
      expect run_command("-", input: map_json(crowded.drawn(2))) == first
    }
  })
}

// Cutting the edges evenly puts many of the extra corners just where edges cross or touch.
test "extra corners change nothing for scribbles, answered or not" (seed: u64) with scenarios {
  var rng = random.new(seed), shapes = List<Shape>()
  with_empty_disk(() => {
    for _ in 0..8 {
      var tried = scribbles.with_another_ring(shapes, edit rng)
      first = run_command("- --map first.svg", input: map_json(scribbles.written(tried)))
      rng.shuffle(edit tried)
      recut = scribbles.written(tried, parts: [2, 4, 20][rng.below(3)])
      expect run_command("- --map second.svg", input: map_json(recut)) == first
      expect scenarios.read_file("first.svg") == scenarios.read_file("second.svg")
      if first.exit_code == 0 or rng.below(8) == 0 { shapes = tried }
    }
  })
}

test "spikes change nothing for scribbles and knots, answered or not" (seed: u64) with scenarios {
  var rng = random.new(seed), shapes = List<Shape>()
  with_empty_disk(() => {
    for _ in 0..8 {
      var tried = scribbles.with_another_ring(shapes, edit rng)
      if rng.below(4) == 0 {
        tried = [Shape { name: "A", rings: [scribbles.knot(edit rng)] }]
      }

      first = run_command("- --map first.svg", input: map_json(scribbles.written(tried)))
      if first.exit_code == 0 { shapes = tried }
      for edit shape in tried {
        for edit ring in shape.rings {
          for _ in 0..=rng.below(3) { ring = scribbles.with_spike(ring, edit rng) }
        }
      }

      expect run_command("- --map second.svg", input: map_json(scribbles.written(tried))) == first
      expect scenarios.read_file("first.svg") == scenarios.read_file("second.svg")
    }
  })
}

test "a map that can't be trusted is refused" with scenarios {
  with_map(town(), () => {
    expect run_command("missing") == refusal(`"missing": no such file or folder`)
    expect run_command("in --name code") == refusal(
      `"features[0].properties.code": must name the district, or choose another property with --name`
    )
    expect run_command("-", input: map_json(["A: 0,0 4,0 0,4", "B: 1,1 1.5,1 1,1.5"]))
      == refusal("A and B overlap near (1, 1)")
    expect run_command("-", input: map_json(["A: 0,0 2,2 2,0 0,2"]))
      == refusal("A overlaps itself, or has a hole outside it, near (0, 0)")
    expect run_command("-", input: map_json(["A: 0,0 1,1 2,2"])) == refusal("A has no area")
  })
}

test "a twisted ring or a stray hole isn't blamed on the district next to it" with scenarios {
  (broken, place) = each(
    ("B: 4,0 10,6 10,-2 4,4", "(4, 0)"),
    ("B: {box(4, 0, 8, 4)} / {box(1, 1, 2, 2)}", "(1, 1)"),
  )
  with_map(["A: {box(0, 0, 4, 4)}", broken], () => {
    expect run_command("in") == refusal("B overlaps itself, or has a hole outside it, near {place}")
  })
}

test "a crossing's place doesn't depend on the digits that other corners have" with scenarios {
  square = each("A: 0,0 4,0 4,4 0,4", "A: 0,0 0.001,0 4,0 4,4 0,4")
  with_map([square, "B: -1,1 3,2 -1,2"], () => {
    expect run_command("in") == refusal("A and B overlap near (0, 1.25)")
  })
}

test "a damaged file is answered or refused" (position: u16, new_byte: u8?) with scenarios {
  var input = copy map_json(town()).bytes
  index = Int(position) % input.size
  if new_byte is some(byte) { input[index] = byte } else { input.truncate(index) }
  with_empty_disk(() => {
    scenarios.write_file("in", input)
    result = run_command("in")
    expect result.exit_code == if result.stdout.is_empty() { 2 } else { 0 }
  })
}

test "a name can't send control characters to the terminal" with scenarios {
  with_map([`\u001b[2J\n: 0,0 1,0 0,1`], () => {
    expect run_command("in").stdout.contains("\n  \u{fffd}[2J\u{fffd}  ")
  })
}
