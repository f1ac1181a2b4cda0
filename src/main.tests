// These tests run the real main on a simulated machine.
import printf
import random
import server/scenarios { CommandResult, run_command }
import ./mosaic { Mosaic, Shape, Spot, random_mosaic }
import ./samples { box, map_json }
import ./scribbles
import ./smudges { random_smudge }

// Runs a test's commands on a machine that has these shapes in the file `in`.
pub fn with_map(shapes: [Text], scene: fn()) {
  scenarios.run(main, autostart: false, files: [("in", map_json(shapes))], scene)
}

// Runs a test's commands on a machine that has no files.
pub fn with_empty_disk(scene: fn()) { scenarios.run(main, autostart: false, scene) }

// Runs the command on the map `in`, with these lines as the file of colors.
pub fn run_with_colors(lines: Str, options: Str = "") -> CommandResult {
  scenarios.write_file("colors", lines)
  run_command("in --colors colors {options}")
}

// All that one run gives. A file is none if it wasn't saved.
pub data Outputs { result: CommandResult, table: Text?, picture: Text? }

// Runs the command on these shapes, and has it save the table and the picture under `name`.
pub fn run_saving(name: Str, shapes: [Text], options: Str = "") -> Outputs {
  result = run_command("- --table {name}.csv --map {name}.svg {options}", input: map_json(shapes))
  (table, picture) = (scenarios.read_file("{name}.csv"), scenarios.read_file("{name}.svg"))
  Outputs { result, table, picture }
}

pub fn refusal(message: Str) -> CommandResult {
  CommandResult { exit_code: 2, stderr: "borders: {message}\n" }
}

// Returns the color that a report gives each district. Each name has to be one word.
pub fn colors_in(report: Str) -> Map<Text, Int> {
  Map.of_pairs(report.lines().filter_map(line => {
    [name, "color", number, ..] = line.words().list() else return none
    (copy name, try number.to_int())
  }))
}

pub const no_findings = """
  Surrounded by another district: none

  Districts with detached pieces: none

  Gaps that no district covers: none
  """

pub const thin_warning = "thin, so it may hide a border"

pub fn town() -> List<Text> {
  [
    "North: {box(0, 2, 6, 4)}",
    "West: {box(0, 0, 2, 2)}",
    "East: 2,0 6,0 6,2 2,2",
    "Spit: 6,4 8,5 7,6",
  ]
}

// A and C touch only through B.
pub fn terrace() -> List<Text> {
  ["A: {box(0, 0, 1, 1)}", "B: {box(1, 0, 2, 1)}", "C: {box(2, 0, 3, 1)}"]
}

// Turns a spot about the origin, and rounds it to six places.
pub fn rounded(spot: Spot, angle: F64, unit: F64 = 1.0) -> Text {
  (x, y) = (unit * F64(spot.0), unit * F64(spot.1))
  [x * angle.cos() - y * angle.sin(), x * angle.sin() + y * angle.cos()]
    .map(coordinate => coordinate.to_fixed(6))
    .join(",")
}

test "the report on a small town" with scenarios {
  with_map(town(), () => {
    expect run_command("in") == CommandResult {
      stdout: """
        4 districts, 3 pairs of neighbors, 3 colors

        Neighbors, with the length of each shared border:
          East   color 1  North (4), West (2)
          North  color 2  East (4), West (2)
          Spit   color 1  none
          West   color 3  East (2), North (2)

        Touching only at corners:
          North and Spit  at (6, 4)

        Surrounded by another district: none

        Districts with detached pieces: none

        Gaps that no district covers: none

        """,
    }

    expect run_command("-", input: map_json(town())) == run_command("in")
  })
}

test "the report names enclaves, detached pieces and gaps" with scenarios {
  shapes: List<Text> = [
    "Moor: {box(0, 0, 9, 3)} / {box(1, 1, 2, 2)} / {box(3, 1, 5, 2)}",
    "Abbey: {box(1, 1, 2, 2)}",
    "Port: 3,1 4,2 3,2",
    "Port: {box(9, 0, 11, 3)}",
    "Port: {box(12, 0, 13, 1)}",
  ]
  with_map(shapes, () => {
    expect run_command("in").stdout.cut_text("Surrounded").1 == """
       by another district:
        Abbey  inside Moor

      Districts with detached pieces:
        Port  main      area 6    at (9, 0)
        Port  detached  area 1    at (12, 0)
        Port  detached  area 0.5  at (3, 1)   inside Moor

      Gaps that no district covers:
        area 1.5  at (3, 1)  beside Moor, Port

      """
  })
}

test "the inner ring is named, though the outer one has islands in the enclave" with scenarios {
  shapes: List<Text> = [
    "Outer: {box(0, 0, 11, 7)} / {box(1, 1, 10, 6)}",
    "Outer: {box(3, 3, 4, 4)}",
    "Outer: {box(5, 3, 6, 4)}",
    "Inner: {box(1, 1, 10, 6)} / {box(2, 2, 9, 5)}",
    "Core: {box(2, 2, 9, 5)} / {box(3, 3, 4, 4)} / {box(5, 3, 6, 4)}",
  ]
  with_map(shapes, () => {
    expect run_command("in").stdout.cut_text("Surrounded").1 == """
       by another district:
        Core   inside Inner
        Inner  inside Outer

      Districts with detached pieces:
        Outer  main      area 32  at (0, 0)
        Outer  detached  area 1   at (3, 3)  inside Core
        Outer  detached  area 1   at (5, 3)  inside Core

      Gaps that no district covers: none

      """
  })
}

// Q shuts in 6 pieces and gaps with X, and P shuts in 7.
test "what's shut in with several pieces of a district counts once" with scenarios {
  shapes: List<Text> = [
    "Q: {box(-9, -9, 9, 9)} / {box(-8, -8, 8, 8)}",
    "P: {box(-8, -8, 8, 8)} / {box(-7, -7, 7, 7)}",
    "X: {box(-4, 0, -3, 1)}",
    "X: {box(0, 0, 1, 1)}",
    "X: {box(4, 0, 5, 1)}",
    "P: {box(16, -4, 24, 4)} / {box(17, -3, 23, 3)}",
    "Q: {box(18, -2, 22, 2)} / {box(19, -1, 21, 1)}",
    "X: {box(19, -1, 21, 1)}",
  ]
  with_map(shapes, () => {
    expect run_command("in").stdout.cut_text("Surrounded").1 == """
       by another district:
        X  inside Q

      Districts with detached pieces:
        P  main      area 60  at (-8, -8)  inside Q
        P  detached  area 28  at (16, -4)
        Q  main      area 68  at (-9, -9)
        Q  detached  area 12  at (18, -2)  inside P
        X  main      area 4   at (19, -1)  inside Q
        X  detached  area 1   at (-4, 0)   inside P
        X  detached  area 1   at (0, 0)    inside P
        X  detached  area 1   at (4, 0)    inside P

      Gaps that no district covers:
        area 193  at (-7, -7)  beside P, X
        area 20   at (17, -3)  beside P, Q

      """
  })
}

test "a corner that's rounded off a slanted edge shows up as a gap" with scenarios {
  with_map(["A: 0,0 3,1 0,1", "B: 0,0 3,0 3,1 1,0.333333"], () => {
    report = run_command("in").stdout
    expect report.starts_with("2 districts, 0 pairs of neighbors")
    expect report.contains("area 5e-07  at (0, 0)  beside A, B")
  })
}

test "a sliver that's open to the outside of the map isn't a gap" with scenarios {
  with_map(["A: 0,0 3,1 0,1", "B: 1,0 2,0 2,0.666666 1,0.333333"], () => {
    report = run_command("in").stdout
    expect report.starts_with("2 districts, 0 pairs of neighbors")
    expect report.ends_with("Gaps that no district covers: none\n")
  })
}

test "extra corners and the order of the outlines change nothing" (seed: u64) with scenarios {
  model = random_mosaic(seed)
  with_map(model.drawn(1), () => {
    first = run_command("in --map first.svg")
    expect first.exit_code == 0
    expect run_command("- --map second.svg", input: map_json(model.drawn(2))) == first
    expect scenarios.read_file("first.svg") == scenarios.read_file("second.svg")
  })
}

test "extra corners and the order of the outlines don't change a refusal" (seed: u64)
    with scenarios {
  model = random_mosaic(seed)
  with_empty_disk(() => {
    for count in 1..=min(model.misfits.size, 3) {
      crowded = Mosaic { ..model, shapes: model.shapes + model.misfits[..count] }
      first = run_command("-", input: map_json(crowded.drawn(1)))
      expect first.exit_code == 2 and first.stderr.contains("overlap")
      expect run_command("-", input: map_json(crowded.drawn(2))) == first
    }
  })
}

// Cutting the edges evenly puts many of the extra corners just where edges cross or touch.
test "extra corners change nothing for scribbles, answered or not" (seed: u64) with scenarios {
  var rng = random.new(seed), shapes = List<Shape>()
  with_empty_disk(() => {
    for _ in 0..8 {
      var tried = scribbles.with_another_ring(shapes, edit rng)
      first = run_command("- --map first.svg", input: map_json(scribbles.written(tried)))
      rng.shuffle(edit tried)
      recut = scribbles.written(tried, parts: [2, 4, 20][rng.below(3)])
      expect run_command("- --map second.svg", input: map_json(recut)) == first
      expect scenarios.read_file("first.svg") == scenarios.read_file("second.svg")
      if first.exit_code == 0 or rng.below(8) == 0 { shapes = tried }
    }
  })
}

test "spikes change nothing for scribbles and knots, answered or not" (seed: u64) with scenarios {
  var rng = random.new(seed), shapes = List<Shape>()
  with_empty_disk(() => {
    for _ in 0..8 {
      var tried = scribbles.with_another_ring(shapes, edit rng)
      if rng.below(4) == 0 {
        tried = [Shape { name: "A", rings: [scribbles.knot(edit rng)] }]
      }

      first = run_command("- --map first.svg", input: map_json(scribbles.written(tried)))
      if first.exit_code == 0 { shapes = tried }
      for edit shape in tried {
        for edit ring in shape.rings {
          for _ in 0..=rng.below(3) { ring = scribbles.with_spike(ring, edit rng) }
        }
      }

      expect run_command("- --map second.svg", input: map_json(scribbles.written(tried))) == first
      expect scenarios.read_file("first.svg") == scenarios.read_file("second.svg")
    }
  })
}

test "a map that can't be trusted is refused" with scenarios {
  with_map(town(), () => {
    expect run_command("missing") == refusal(`"missing": no such file or folder`)
    expect run_command("in --name code") == refusal(
      `"features[0].properties.code": must name the district, or choose another property with --name`
    )
    expect run_command("-", input: map_json(["A: 0,0 4,0 0,4", "B: 1,1 1.5,1 1,1.5"]))
      == refusal("A and B overlap near (1, 1)")
    expect run_command("-", input: map_json(["A: 0,0 2,2 2,0 0,2"]))
      == refusal("A overlaps itself, or has a hole outside it, near (0, 0)")
    expect run_command("-", input: map_json(["A: 0,0 1,1 2,2"])) == refusal("A has no area")
  })
}

test "a twisted ring or a stray hole isn't blamed on the district next to it" with scenarios {
  (broken, place) = each(
    ("B: 4,0 10,6 10,-2 4,4", "(4, 0)"),
    ("B: {box(4, 0, 8, 4)} / {box(1, 1, 2, 2)}", "(1, 1)"),
  )
  with_map(["A: {box(0, 0, 4, 4)}", broken], () => {
    expect run_command("in") == refusal("B overlaps itself, or has a hole outside it, near {place}")
  })
}

test "a crossing's place doesn't depend on the digits that other corners have" with scenarios {
  square = each("A: 0,0 4,0 4,4 0,4", "A: 0,0 0.001,0 4,0 4,4 0,4")
  with_map([square, "B: -1,1 3,2 -1,2"], () => {
    expect run_command("in") == refusal("A and B overlap near (0, 1.25)")
  })
}

test "with a tolerance, an edge bends through corners that were rounded off it" with scenarios {
  with_map(["A: 0,0 3,1 0,1", "B: 1,0 2,0 2,0.666666 1,0.333333"], () => {
    expect run_command("in --tolerance 0.000001") == CommandResult {
      stdout: """
        2 districts, 1 pair of neighbors, 2 colors

        Neighbors, with the length of each shared border:
          A  color 1  B (1.05409)
          B  color 2  A (1.05409)

        Touching only at corners: none

        {no_findings}

        Adjusted within the tolerance:
          A  by up to 6.32456e-07  at (2, 0.666666)

        """,
    }
  })
}

test "a tolerance mends a rounded overlap, and is reported before the groups" with scenarios {
  shapes: List<Text> = ["A: 0,0 3,1 0,1", "B: 0,0 2,0 2,0.666667", "C: 2,0 3,0 3,1 2,0.666667"]
  with_map(shapes, () => {
    scenarios.write_file("groups", "group,district\nNorth,A\nNorth,C\n")
    expect run_command("in").exit_code == 2
    expect run_command("in --tolerance 2e-6 --groups groups") == CommandResult {
      stdout: """
        3 districts, 3 pairs of neighbors, 3 colors

        Neighbors, with the length of each shared border:
          A  color 2  B (2.10819), C (1.05409)
          B  color 1  A (2.10819), C (0.666667)
          C  color 3  A (1.05409), B (0.666667)

        Touching only at corners: none

        {no_findings}

        Adjusted within the tolerance:
          A  by up to 3.16228e-07  at (2, 0.666667)

        Groups:
          North  hangs together

        """,
    }
  })
}

test "a border that's shorter than the tolerance becomes a corner contact" with scenarios {
  shapes: List<Text> = [
    "A: {box(0, 0, 1, 1)}",
    "B: 1,0 2,0 2,1.004 1,1.004",
    "C: {box(0, 1, 1, 2)}",
    "D: 1,1.004 2,1.004 2,2 1,2",
  ]
  with_map(shapes, () => {
    scenarios.write_file("groups", "group,district\nDiagonal,B\nDiagonal,C\n")
    expect run_command("in --tolerance 0.01 --groups groups") == CommandResult {
      exit_code: 1,
      stdout: """
        4 districts, 4 pairs of neighbors, 2 colors

        Neighbors, with the length of each shared border:
          A  color 2  B (1), C (1)
          B  color 1  A (1), D (1.00001)
          C  color 1  A (1), D (1)
          D  color 2  B (1.00001), C (1)

        Touching only at corners:
          A and D  at (1, 1)
          B and C  at (1, 1)

        {no_findings}

        Adjusted within the tolerance:
          B  by up to 0.004  at (1, 1)
          D  by up to 0.004  at (1, 1)

        Groups:
          Diagonal  falls into 2 parts: B | C

        """,
    }
  })
}

test "a corner moves by exactly the tolerance, and no farther" with scenarios {
  shapes: List<Text> = [
    "A: {box(0, 0, 4, 4)}",
    "B: 4.1,0 8,0 8,4 4.1,4 4.1,2",
    "C: 4.2,-4 8,-4 8,0 4.2,0",
  ]
  with_map(shapes, () => {
    expect run_command("in --tolerance 0.1") == CommandResult {
      stdout: """
        3 districts, 2 pairs of neighbors, 2 colors

        Neighbors, with the length of each shared border:
          A  color 1  B (4)
          B  color 2  A (4), C (3.8)
          C  color 1  B (3.8)

        Touching only at corners: none

        {no_findings}

        Adjusted within the tolerance:
          B  by up to 0.1  at (4, 0)

        """,
    }

    expect run_command("in --tolerance 0.0{"9".repeat(99)}").stdout
      == run_command("in").stdout + "\nAdjusted within the tolerance: none\n"
  })
}

test "holes are adjusted too" with scenarios {
  shapes: List<Text> = [
    "Outer: {box(0, 0, 9, 9)} / {box(3, 3, 6, 6)}",
    "Inner: 3.003,3.004 6,3 6,6 4,6.002 3,6",
  ]
  with_map(shapes, () => {
    expect run_command("in --tolerance 0.01") == CommandResult {
      stdout: """
        2 districts, 1 pair of neighbors, 2 colors

        Neighbors, with the length of each shared border:
          Inner  color 1  Outer (12)
          Outer  color 2  Inner (12)

        Touching only at corners: none

        Surrounded by another district:
          Inner  inside Outer

        Districts with detached pieces: none

        Gaps that no district covers: none

        Adjusted within the tolerance:
          Inner  by up to 0.005  at (3, 3)
          Outer  by up to 0.002  at (4, 6.002)

        """,
    }
  })
}

test "a map that needs no adjusting says so" with scenarios {
  with_map(["A: {box(0, 0, 2, 2)}", "B: {box(2, 0, 4, 1)}", "C: {box(2, 1, 4, 2)}"], () => {
    expect run_command("in --tolerance 0.25") == CommandResult {
      stdout: """
        3 districts, 3 pairs of neighbors, 3 colors

        Neighbors, with the length of each shared border:
          A  color 1  B (1), C (1)
          B  color 2  A (1), C (2)
          C  color 3  A (1), B (2)

        Touching only at corners: none

        {no_findings}

        Adjusted within the tolerance: none

        """,
    }
  })
}

test "an overlap that's beyond the tolerance is refused" with scenarios {
  with_map(["A: {box(0, 0, 3, 3)}", "B: 2.9,1 5,1 5,2 2.9,2"], () => {
    expect run_command("in") == refusal("A and B overlap near (2.9, 1)")
    expect run_command("in --tolerance 0.09 --table out") == run_command("in")
    expect scenarios.read_file("out") is none
  })
}

test "an erased piece is refused, before any overlap" with scenarios {
  first = each(box(0, 0, 2, 2), box(0, 0, 3, 2), "0,0 2,2 2,0 0,2")
  with_map(["A: {first}", "B: {box(2, 0, 4, 2)}", "B: 6,0 8,0 8,0.005 6,0.005"], () => {
    expect run_command("in --tolerance 0.01 --map out")
      == refusal("--tolerance would erase a piece of B at (6, 0)")
    expect scenarios.read_file("out") is none
  })
}

test "a tolerance has to be above zero, and written like a coordinate" with scenarios {
  with_map(town(), () => {
    for bad in "0 -0 0e5 -1 .5 5. +1 01 1,5 1e x NaN Infinity [1] null 1e100 1e-101".words() {
      expect run_command("in --tolerance={bad}") == refusal(
        "--tolerance must be a number above zero, such as 0.002 or 2e-6, "
          + "with at most 100 digits on each side of the decimal point"
      )
    }

    expect run_command("in --tolerance").exit_code == 2
    expect run_command("in --tolerance -1").exit_code == 2
    expect run_command("in --tolerance 1e-100").exit_code == 0
    expect run_command("in --tolerance 9.9E+99")
      == refusal("--tolerance would erase a piece of East at (2, 0)")
  })
}

test "a shift whose square is too small for a float is still shown" with scenarios {
  with_map(["A: 0,0 1e99,1e-100 0,1", "B: 1,0 1,-1 2,-1"], () => {
    expect run_command("in --tolerance 1e-100").stdout
      .ends_with("  A  by up to 1e-199  at (1, 0)\n")
  })
}

test "a tolerance gives the answer for the slow model's outlines, and its figures" (seed: u64)
    with scenarios {
  smudge = random_smudge(seed)
  var expected = smudge.adjusted()
  for edit shape in expected.shapes {
    for edit ring in shape.rings {
      while ring.size < 3 { ring.push(ring.last() else (0, 0)) }
    }
  }

  rows = expected.figures.map(((name, (dividend, divisor), spot)) => {
    "{name} by up to {printf.format_double((F64(dividend) / F64(divisor)).sqrt(), 'g', 6)} at {spot}"
  })

  with_empty_disk(() => {
    var found =
      run_saving("a", scribbles.written(smudge.shapes), "--tolerance {smudge.tolerance()}")
    if found.result.stderr.contains("would erase") {
      expect found.result.exit_code == 2 and found.table is none and found.picture is none
      return
    }

    if found.result.exit_code == 0 {
      report = copy found.result.stdout
      (usual, some(section)) =
        report.cut_text("\nAdjusted within the tolerance:") else panic("the report has the section")
      expect section.lines()[1..].map(line => line.words().list().join(" ")) == rows
      found.result.stdout =
        usual.lines().map(line => "{line.trim_suffix(thin_warning).trim_end()}\n").join("")
    }

    expect found == run_saving("b", scribbles.written(expected.shapes))
  })
}

test "with a tolerance, extra corners, spikes and the order still change nothing" (seed: u64)
    with scenarios {
  smudge = random_smudge(seed)
  var rng = random.new(seed), shapes = copy smudge.shapes
  rng.shuffle(edit shapes)
  for edit shape in shapes {
    for edit ring in shape.rings {
      if rng.below(2) == 0 { ring = scribbles.with_spike(ring, edit rng) }
    }
  }

  option = "--tolerance {smudge.tolerance()}"
  with_empty_disk(() => {
    expect run_saving("a", scribbles.written(smudge.shapes), option)
      == run_saving("b", scribbles.written(shapes, parts: [1, 2, 20][rng.below(3)]), option)
  })
}

// Returns the pairs in a saved table, without their lengths.
fn pairs_in(table: Text?) -> List<Text> {
  rows = table else panic("the table was saved")
  rows.lines().map(row => copy row.cut_last(',').0)
}

test "two units of the last place give a rounded mosaic its neighbors back" (seed: u64, turn: u16)
    with scenarios {
  model = random_mosaic(seed)
  shapes = model.shapes.map(shape => {
    rings = shape.rings.map(ring => ring.map(spot => rounded(spot, F64(turn) / 100.0)).join(" "))
    "{shape.name}: {rings.join(" / ")}"
  })

  with_empty_disk(() => {
    found = run_saving("rounded", shapes, "--tolerance 2e-6")
    expect found.result.exit_code == 0
    expect pairs_in(found.table) == pairs_in(run_saving("exact", model.drawn(1)).table)
  })
}

test "a damaged file is answered or refused" (position: u16, new_byte: u8?) with scenarios {
  var input = copy map_json(town()).bytes
  index = Int(position) % input.size
  if new_byte is some(byte) { input[index] = byte } else { input.truncate(index) }
  with_empty_disk(() => {
    scenarios.write_file("in", input)
    result = run_command("in")
    expect result.exit_code == if result.stdout.is_empty() { 2 } else { 0 }
  })
}

test "a name can't send control characters to the terminal" with scenarios {
  with_map([`\u001b[2J\n: 0,0 1,0 0,1`], () => {
    expect run_command("in").stdout.contains("\n  \u{fffd}[2J\u{fffd}  ")
  })
}
