// Tests of --tolerance. Those of its warning are in thin_gaps.tests.
import printf
import random
import server/scenarios { CommandResult, run_command }
import ../main {
  no_findings, refusal, rounded, run_saving, thin_warning, town, with_empty_disk, with_map,
}
import ../mosaic { random_mosaic }
import ../samples { box }
import ../scribbles
import ../smudges { random_smudge }

// Returns the pairs in a saved table, without their lengths.
fn pairs_in(table: Text?) -> List<Text> {
  rows = table else panic("the table was saved")
  rows.lines().map(row => copy row.cut_last(',').0)
}

test "with a tolerance, an edge bends through corners that were rounded off it" with scenarios {
  with_map(["A: 0,0 3,1 0,1", "B: 1,0 2,0 2,0.666666 1,0.333333"], () => {
    expect run_command("in --tolerance 0.000001") == CommandResult {
      stdout: """
        2 districts, 1 pair of neighbors, 2 colors

        Neighbors, with the length of each shared border:
          A  color 1  B (1.05409)
          B  color 2  A (1.05409)

        Touching only at corners: none

        {no_findings}

        Adjusted within the tolerance:
          A  by up to 6.32456e-07  at (2, 0.666666)

        """,
    }
  })
}

test "a tolerance mends a rounded overlap, and is reported before the groups" with scenarios {
  shapes: List<Text> = ["A: 0,0 3,1 0,1", "B: 0,0 2,0 2,0.666667", "C: 2,0 3,0 3,1 2,0.666667"]
  with_map(shapes, () => {
    scenarios.write_file("groups", "group,district\nNorth,A\nNorth,C\n")
    expect run_command("in").exit_code == 2
    expect run_command("in --tolerance 2e-6 --groups groups") == CommandResult {
      stdout: """
        3 districts, 3 pairs of neighbors, 3 colors

        Neighbors, with the length of each shared border:
          A  color 2  B (2.10819), C (1.05409)
          B  color 1  A (2.10819), C (0.666667)
          C  color 3  A (1.05409), B (0.666667)

        Touching only at corners: none

        {no_findings}

        Adjusted within the tolerance:
          A  by up to 3.16228e-07  at (2, 0.666667)

        Groups:
          North  hangs together

        """,
    }
  })
}

test "a border that's shorter than the tolerance becomes a corner contact" with scenarios {
  shapes: List<Text> = [
    "A: {box(0, 0, 1, 1)}",
    "B: 1,0 2,0 2,1.004 1,1.004",
    "C: {box(0, 1, 1, 2)}",
    "D: 1,1.004 2,1.004 2,2 1,2",
  ]
  with_map(shapes, () => {
    scenarios.write_file("groups", "group,district\nDiagonal,B\nDiagonal,C\n")
    expect run_command("in --tolerance 0.01 --groups groups") == CommandResult {
      exit_code: 1,
      stdout: """
        4 districts, 4 pairs of neighbors, 2 colors

        Neighbors, with the length of each shared border:
          A  color 2  B (1), C (1)
          B  color 1  A (1), D (1.00001)
          C  color 1  A (1), D (1)
          D  color 2  B (1.00001), C (1)

        Touching only at corners:
          A and D  at (1, 1)
          B and C  at (1, 1)

        {no_findings}

        Adjusted within the tolerance:
          B  by up to 0.004  at (1, 1)
          D  by up to 0.004  at (1, 1)

        Groups:
          Diagonal  falls into 2 parts: B | C

        """,
    }
  })
}

test "a corner moves by exactly the tolerance, and no farther" with scenarios {
  shapes: List<Text> = [
    "A: {box(0, 0, 4, 4)}",
    "B: 4.1,0 8,0 8,4 4.1,4 4.1,2",
    "C: 4.2,-4 8,-4 8,0 4.2,0",
  ]
  with_map(shapes, () => {
    expect run_command("in --tolerance 0.1") == CommandResult {
      stdout: """
        3 districts, 2 pairs of neighbors, 2 colors

        Neighbors, with the length of each shared border:
          A  color 1  B (4)
          B  color 2  A (4), C (3.8)
          C  color 1  B (3.8)

        Touching only at corners: none

        {no_findings}

        Adjusted within the tolerance:
          B  by up to 0.1  at (4, 0)

        """,
    }

    expect run_command("in --tolerance 0.0{"9".repeat(99)}").stdout
      == run_command("in").stdout + "\nAdjusted within the tolerance: none\n"
  })
}

test "holes are adjusted too" with scenarios {
  shapes: List<Text> = [
    "Outer: {box(0, 0, 9, 9)} / {box(3, 3, 6, 6)}",
    "Inner: 3.003,3.004 6,3 6,6 4,6.002 3,6",
  ]
  with_map(shapes, () => {
    expect run_command("in --tolerance 0.01") == CommandResult {
      stdout: """
        2 districts, 1 pair of neighbors, 2 colors

        Neighbors, with the length of each shared border:
          Inner  color 1  Outer (12)
          Outer  color 2  Inner (12)

        Touching only at corners: none

        Surrounded by another district:
          Inner  inside Outer

        Districts with detached pieces: none

        Gaps that no district covers: none

        Adjusted within the tolerance:
          Inner  by up to 0.005  at (3, 3)
          Outer  by up to 0.002  at (4, 6.002)

        """,
    }
  })
}

test "a map that needs no adjusting says so" with scenarios {
  with_map(["A: {box(0, 0, 2, 2)}", "B: {box(2, 0, 4, 1)}", "C: {box(2, 1, 4, 2)}"], () => {
    expect run_command("in --tolerance 0.25") == CommandResult {
      stdout: """
        3 districts, 3 pairs of neighbors, 3 colors

        Neighbors, with the length of each shared border:
          A  color 1  B (1), C (1)
          B  color 2  A (1), C (2)
          C  color 3  A (1), B (2)

        Touching only at corners: none

        {no_findings}

        Adjusted within the tolerance: none

        """,
    }
  })
}

test "a shift whose square is too small for a float is still shown" with scenarios {
  with_map(["A: 0,0 1e99,1e-100 0,1", "B: 1,0 1,-1 2,-1"], () => {
    expect run_command("in --tolerance 1e-100").stdout
      .ends_with("  A  by up to 1e-199  at (1, 0)\n")
  })
}

test "a tolerance has to be above zero, and written like a coordinate" with scenarios {
  with_map(town(), () => {
    for bad in "0 -0 0e5 -1 .5 5. +1 01 1,5 1e x NaN Infinity [1] null 1e100 1e-101".words() {
      expect run_command("in --tolerance={bad}") == refusal(
        "--tolerance must be a number above zero, such as 0.002 or 2e-6, "
          + "with at most 100 digits on each side of the decimal point"
      )
    }

    expect run_command("in --tolerance").exit_code == 2
    expect run_command("in --tolerance -1").exit_code == 2
    expect run_command("in --tolerance 1e-100").exit_code == 0
    expect run_command("in --tolerance 9.9E+99")
      == refusal("--tolerance would erase a piece of East at (2, 0)")
  })
}

test "an overlap that's beyond the tolerance is refused" with scenarios {
  with_map(["A: {box(0, 0, 3, 3)}", "B: 2.9,1 5,1 5,2 2.9,2"], () => {
    expect run_command("in") == refusal("A and B overlap near (2.9, 1)")
    expect run_command("in --tolerance 0.09 --table out") == run_command("in")
    expect scenarios.read_file("out") is none
  })
}

test "an erased piece is refused, before any overlap" with scenarios {
  first = each(box(0, 0, 2, 2), box(0, 0, 3, 2), "0,0 2,2 2,0 0,2")
  with_map(["A: {first}", "B: {box(2, 0, 4, 2)}", "B: 6,0 8,0 8,0.005 6,0.005"], () => {
    expect run_command("in --tolerance 0.01 --map out")
      == refusal("--tolerance would erase a piece of B at (6, 0)")
    expect scenarios.read_file("out") is none
  })
}

test "a tolerance gives the answer for the slow model's outlines, and its figures" (seed: u64)
    with scenarios {
  smudge = random_smudge(seed)
  var expected = smudge.adjusted()
  for edit shape in expected.shapes {
    for edit ring in shape.rings {
      while ring.size < 3 { ring.push(ring.last() else (0, 0)) }
    }
  }

  rows = expected.figures.map(((name, (dividend, divisor), spot)) => {
    "{name} by up to {printf.format_double((F64(dividend) / F64(divisor)).sqrt(), 'g', 6)} at {spot}"
  })

  with_empty_disk(() => {
    var found =
      run_saving("a", scribbles.written(smudge.shapes), "--tolerance {smudge.tolerance()}")
    if found.result.stderr.contains("would erase") {
      expect found.result.exit_code == 2 and found.table is none and found.picture is none
      return
    }

    if found.result.exit_code == 0 {
      report = copy found.result.stdout
      (usual, some(section)) =
        report.cut_text("\nAdjusted within the tolerance:") else panic("the report has the section")
      expect section.lines()[1..].map(line => line.words().list().join(" ")) == rows
      found.result.stdout =
        usual.lines().map(line => "{line.trim_suffix(thin_warning).trim_end()}\n").join("")
    }

    expect found == run_saving("b", scribbles.written(expected.shapes))
  })
}

test "with a tolerance, extra corners, spikes and the order still change nothing" (seed: u64)
    with scenarios {
  smudge = random_smudge(seed)
  var rng = random.new(seed), shapes = copy smudge.shapes
  rng.shuffle(edit shapes)
  for edit shape in shapes {
    for edit ring in shape.rings {
      if rng.below(2) == 0 { ring = scribbles.with_spike(ring, edit rng) }
    }
  }

  option = "--tolerance {smudge.tolerance()}"
  with_empty_disk(() => {
    expect run_saving("a", scribbles.written(smudge.shapes), option)
      == run_saving("b", scribbles.written(shapes, parts: [1, 2, 20][rng.below(3)]), option)
  })
}

test "two units of the last place give a rounded mosaic its neighbors back" (seed: u64, turn: u16)
    with scenarios {
  model = random_mosaic(seed)
  shapes = model.shapes.map(shape => {
    rings = shape.rings.map(ring => ring.map(spot => rounded(spot, F64(turn) / 100.0)).join(" "))
    "{shape.name}: {rings.join(" / ")}"
  })

  with_empty_disk(() => {
    found = run_saving("rounded", shapes, "--tolerance 2e-6")
    expect found.result.exit_code == 0
    expect pairs_in(found.table) == pairs_in(run_saving("exact", model.drawn(1)).table)
  })
}
