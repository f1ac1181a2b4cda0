// Tests of the warning that --tolerance gives for a thin gap.
import random
import server/scenarios { CommandResult, run_command }
import ../main { rounded, thin_warning, with_empty_disk, with_map }
import ../mosaic { Mosaic, random_mosaic }
import ../samples { box, map_json }
import ../spots { Spot }

// Returns the lines of a report's gaps that have the warning, up to the districts beside each.
fn thin_gaps(report: Str) -> List<Text> {
  report.lines()
    .filter(line => line.ends_with("  {thin_warning}"))
    .map(line => line.cut_text("beside").0.words().list().join(" "))
}

// Before the rounding, A and B shared a border of 0.00055.
test "a gap that a tolerance leaves in place of a long border is called thin" with scenarios {
  shapes: List<Text> = [
    "A: -87.67853,41.889136 -87.674729,41.909968 -87.684411,41.916714",
    "B: -87.668689,41.894258 -87.67843,41.889682 -87.680576,41.877919",
    "C: -87.680576,41.877919 -87.67853,41.889136 -87.678531,41.88914 "
      + "-87.680215,41.897039 -87.693393,41.884084",
  ]
  with_map(shapes, () => {
    expect run_command("in --tolerance 2e-6") == CommandResult {
      stdout: """
        3 districts, 2 pairs of neighbors, 2 colors

        Neighbors, with the length of each shared border:
          A  color 1  C (0.00807651)
          B  color 1  C (0.0114021)
          C  color 2  A (0.00807651), B (0.0114021)

        Touching only at corners:
          A and B  at (-87.67843, 41.889682)

        Surrounded by another district: none

        Districts with detached pieces: none

        Gaps that no district covers:
          area 4.73e-10  at (-87.678531, 41.88914)  beside A, B, C  thin, so it may hide a border

        Adjusted within the tolerance:
          A  by up to 1.70174e-06  at (-87.678531, 41.88914)
          B  by up to 3.83369e-07  at (-87.67853, 41.889136)

        """,
    }
  })
}

test "only the thin gaps get the warning, and only with a tolerance" with scenarios {
  shapes: List<Text> = [
    "A: {box(0, 0, 20, 5)}",
    "B: 0,5 4,5 4,7 6,7 6,5 12,5 12,7 15,7 15,5 20,5 20,10 0,10",
  ]
  with_map(shapes, () => {
    expect not run_command("in").stdout.contains(thin_warning)
    expect run_command("in --tolerance 1").stdout.ends_with("""
      Gaps that no district covers:
        area 4  at (4, 5)   beside A, B  thin, so it may hide a border
        area 6  at (12, 5)  beside A, B

      Adjusted within the tolerance: none

      """)
  })
}

// The first is an exact tie. The diamond's limit is 1 / sqrt(2), and the last gap is
// thin only because its island has shores.
test "a gap is thin at its exact limit, and not a hair below" with scenarios {
  (gap, island, enough, too_little) = each(
    ("0,0 0.27,0.36 -0.45,0.9 -0.72,0.54", "", "0.3", "0.2{"9".repeat(99)}"),
    (
      "1,0 0,1 -1,0 0,-1",
      "",
      "0.70710678118654752440084436210484903928483593768848",
      "0.70710678118654752440084436210484903928483593768847",
    ),
    (
      "0,0 4,0 4,1.25 104,2 4,2.75 4,4 0,4",
      "1.25,1.25 2.75,1.25 2.75,2.75 1.25,2.75",
      "0.81",
      "0.8",
    ),
  )
  var shapes: List<Text> = ["A: {box(-200, -200, 200, 200)} / {gap}"]
  if not island.is_empty() { shapes.push("B: {island}") }
  with_map(shapes, () => {
    expect run_command("in --tolerance {enough}").stdout
      .ends_with("  {thin_warning}\n\nAdjusted within the tolerance: none\n")
    expect run_command("in --tolerance {too_little}").stdout
      == run_command("in").stdout + "\nAdjusted within the tolerance: none\n"
  })
}

test "a mosaic's gap is thin if its area is at most D times half its shores" (seed: u64)
    with scenarios {
  // With no slant, no corner is nearer than 1 to anything, so nothing is adjusted.
  model = Mosaic { ..random_mosaic(seed), slant: (1, 0, 0, 1) }
  gaps = model.pieces(tile => tile.owner is none)
  with_map(model.drawn(seed), () => {
    for tolerance in [0.41, 0.42, 0.59, 0.75, 0.99] {
      expected = gaps[1..]
        .filter(gap => F64(model.area(gap)) <= tolerance * model.perimeter(gap) / 2.0)
        .map(gap => "area {model.area(gap)} at {model.first_spot(gap)}")
      result = run_command("in --tolerance {tolerance}")
      expect result.exit_code == 0 and thin_gaps(result.stdout).sorted() == expected.sorted()
    }
  })
}

// A and B share a border of at least 50 times D. C borders both, and has two corners a few times D
// apart where the three meet.
test "a long inland border that's rounded is found, or a thin gap is beside it" (seed: u64)
    with scenarios {
  var rng = random.new(seed)
  with_empty_disk(() => {
    for _ in 0..20 {
      (angle, shared, step) = (7.0 * rng.float(), 100 + rng.below(900), 1 + rng.below(4))
      rings: List<(Text, List<Spot>)> = [
        ("A", [(0, 0), (20_000, 0), (20_000, 10_000)]),
        ("B", [(-11_000, 0), (0, -9000), (shared, 0)]),
        ("C", [(-11_000, 0), (0, 0), (2 * step, step), (8000, 4000), (-5000, 9000)]),
      ]
      shapes = rings.map(((name, ring)) => {
        "{name}: {ring.map(spot => rounded(spot, angle, unit: 1e-6)).join(" ")}"
      })

      result = run_command("- --tolerance 2e-6", input: map_json(shapes))
      expect result.stderr.contains(" overlap near ")
        or result.stdout.starts_with("3 districts, 3 pairs")
        or result.stdout.lines().any(line => {
          line.contains("beside A, B") and line.ends_with(thin_warning)
        })
    }
  })
}
