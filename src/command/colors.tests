// Tests of --colors.
import random
import server/scenarios { CommandResult, run_command }
import ../main {
  colors_in, no_findings, refusal, run_saving, run_with_colors, terrace, with_empty_disk, with_map,
}
import ../mosaic { random_mosaic }
import ../samples { box }

// Each of these borders the other two.
fn three_wards() -> List<Text> {
  ["North: {box(0, 1, 4, 2)}", "West: {box(0, 0, 1, 1)}", "East: {box(1, 0, 4, 1)}"]
}

// Returns the words on each line of a report or a picture, without the colors, their count and
// their fills.
fn without_colors(output: Str) -> List<List<Text>> {
  output.lines().map(line => {
    var words = line.words().map(word => copy word)
    if words is [_, "color", _, ..] { words.remove_range(1, 3) }
    if words is [.., "neighbors,", _, "color" | "colors"] { words.truncate(words.size - 2) }
    words.filter(word => not (line.starts_with("<path") and word.starts_with("fill=")))
  })
}

expect without_colors("1 district, 0 pairs of neighbors, 1 color\n\nNeighbors:\n  A  color 7  none")
    .map(words => words.join(" "))
  == ["1 district, 0 pairs of neighbors,", "", "Neighbors:", "A none"]

test "listed districts get their colors, and the rest reuse them" with scenarios {
  (rows, count, a, b, c) = each(("C,1\nA,3\nB,2\n", 3, 3, 2, 1), ("A,7\nB,2\n", 2, 7, 2, 7))
  with_map(terrace(), () => {
    expect run_with_colors("district,color\n{rows}") == CommandResult {
      stdout: """
        3 districts, 2 pairs of neighbors, {count} colors

        Neighbors, with the length of each shared border:
          A  color {a}  B (1)
          B  color {b}  A (1), C (1)
          C  color {c}  B (1)

        Touching only at corners: none

        {no_findings}

        """,
    }
  })
}

test "a color that's brought in is the lowest that the file doesn't use" with scenarios {
  with_map(three_wards(), () => {
    expect run_with_colors("color,district\n1,West\n5,North\n") == CommandResult {
      stdout: """
        3 districts, 3 pairs of neighbors, 3 colors

        Neighbors, with the length of each shared border:
          East   color 2  North (3), West (1)
          North  color 5  East (3), West (1)
          West   color 1  East (1), North (1)

        Touching only at corners: none

        {no_findings}

        """,
    }
  })
}

test "a number has its usual fill, whichever others are in use" with scenarios {
  with_map(terrace(), () => {
    expect run_with_colors("district,color\nA,7\nB,2\nC,99\n", "--map out").exit_code == 0
    image = scenarios.read_file("out") else panic("the picture was saved")
    expect image.split_text(`<path fill="#`).list()[1..].map(path => copy path[..6])
      == ["62aca0", "8cc0de", "b8be8d"]
  })
}

test "districts that touch at a corner may share a color, and groups are judged" with scenarios {
  shapes: List<Text> = [
    "A: {box(0, 0, 1, 1)}",
    "B: {box(1, 0, 2, 1)}",
    "C: {box(1, 1, 2, 2)}",
    "D: {box(0, 1, 1, 2)}",
  ]
  with_map(shapes, () => {
    scenarios.write_file("groups", "group,district\nDiagonal,A\nDiagonal,C\n")
    expect run_with_colors("district,color\nA,4\nC,4\n", "--groups groups") == CommandResult {
      exit_code: 1,
      stdout: """
        4 districts, 4 pairs of neighbors, 2 colors

        Neighbors, with the length of each shared border:
          A  color 4  B (1), D (1)
          B  color 1  A (1), C (1)
          C  color 4  B (1), D (1)
          D  color 1  A (1), C (1)

        Touching only at corners:
          A and C  at (1, 1)
          B and D  at (1, 1)

        {no_findings}

        Groups:
          Diagonal  falls into 2 parts: A | C

        """,
    }
  })
}

test "an island may have the color of the shore across its lake" with scenarios {
  shapes: List<Text> = [
    "Shore: {box(0, 0, 9, 9)} / {box(2, 2, 7, 7)}",
    "Isle: {box(4, 4, 5, 5)}",
    "Pier: {box(9, 3, 11, 4)}",
  ]
  with_map(shapes, () => {
    expect run_with_colors("district,color\nShore,5\nIsle,5\nPier,2\n") == CommandResult {
      stdout: """
        3 districts, 1 pair of neighbors, 2 colors

        Neighbors, with the length of each shared border:
          Isle   color 5  none
          Pier   color 2  Shore (1)
          Shore  color 5  Pier (1)

        Touching only at corners: none

        Surrounded by another district:
          Isle  inside Shore

        Districts with detached pieces: none

        Gaps that no district covers:
          area 24  at (2, 2)  beside Isle, Shore

        """,
    }
  })
}

test "only the colors change, whatever the order of the rows and the outlines" (seed: u64)
    with scenarios {
  model = random_mosaic(seed)
  with_empty_disk(() => {
    usual = run_saving("usual", model.drawn(1))

    // Each district's number is taken from a range that none of its neighbors uses.
    var rng = random.new(seed), listed = List<(Text, Int)>()
    for name, was in colors_in(usual.result.stdout) {
      if listed.is_empty() or rng.below(2) == 0 { listed.push((name, 3 * was - rng.below(3))) }
    }

    var rows = listed.map(((name, number)) => "{name},{number}\n")
    if rows.is_empty() { return }
    scenarios.write_file("colors", "district,color\n" + rows.join(""))
    kept = run_saving("kept", model.drawn(1), "--colors colors")
    colors = colors_in(kept.result.stdout)
    expect kept.result.exit_code == 0 and listed.all(((name, number)) => colors[name] == number)
    expect kept.result.stdout.lines()[0]
      .ends_with(", {Set.of(colors.values()).size.with_noun("color", "colors")}")

    expect without_colors(kept.result.stdout) == without_colors(usual.result.stdout)
      and kept.table == usual.table
    expect kept.picture.map(image => without_colors(image))
      == usual.picture.map(image => without_colors(image))

    rng.shuffle(edit rows)
    scenarios.write_file("colors", "district,color\n" + rows.join(""))
    expect run_saving("shuffled", model.drawn(2), "--colors colors") == kept
  })
}

test "colors are kept on a map that's adjusted within a tolerance" with scenarios {
  shapes: List<Text> = [
    "Hillside: 0,0 3,1 0,1",
    "Market: 0,0 2,0 2,0.666667",
    "Quay: 2,0 3,0 3,1 2,0.666667",
  ]
  with_map(shapes, () => {
    result = run_with_colors("district,color\nQuay,2\nMarket,3\n", "--tolerance 0.000002")
    expect result == CommandResult {
      stdout: """
        3 districts, 3 pairs of neighbors, 3 colors

        Neighbors, with the length of each shared border:
          Hillside  color 1  Market (2.10819), Quay (1.05409)
          Market    color 3  Hillside (2.10819), Quay (0.666667)
          Quay      color 2  Hillside (1.05409), Market (0.666667)

        Touching only at corners: none

        {no_findings}

        Adjusted within the tolerance:
          Hillside  by up to 3.16228e-07  at (2, 0.666667)

        """,
    }
  })
}

test "two districts that only a tolerance makes neighbors can't share a color" with scenarios {
  with_map(["A: {box(0, 0, 1, 1)}", "B: 1.001,0 2,0 2,1 1.001,1"], () => {
    expect run_with_colors("district,color\nA,1\nB,1\n").exit_code == 0
    expect run_command("in --colors colors --tolerance 0.01")
      == refusal("--colors: A and B are neighbors, so they can't both have color 1")
  })
}

test "of several pairs of neighbors with one color, the first by name is given" with scenarios {
  with_map(terrace(), () => {
    expect run_with_colors("district,color\nC,4\nB,4\nA,4\n")
      == refusal("--colors: A and B are neighbors, so they can't both have color 4")
  })
}

test "the file of colors has to exist" with scenarios {
  with_map(terrace(), () => {
    expect run_command("in --colors colors") == refusal(`"colors": no such file or folder`)
  })
}

test "a faulty file of colors is refused, and nothing is saved" with scenarios {
  (rows, reason) = each(
    ("", "there are no rows"),
    ("North,1\nSouthbank,2\nWest,0\n", `the map has no district named "Southbank"`),
    (
      "North,99\nWest,100\n",
      `the color of West is "100", but must be a whole number from 1 to 99, `
        + "in digits alone, with no leading zero",
    ),
    ("East,2\nNorth,1\nEast,2\n", "East is listed twice"),
    ("West,3\nNorth,3\n", "North and West are neighbors, so they can't both have color 3"),
    ("West,3\nNorth,3\nEast,3\n", "East and North are neighbors, so they can't both have color 3"),
    ("West,3\nNorth,3\nSouth,1\n", `the map has no district named "South"`),
  )
  with_map(three_wards(), () => {
    expect run_with_colors("district,color\n{rows}", "--table out.csv --map out.svg")
      == refusal("--colors: {reason}")
    expect scenarios.read_file("out.csv") is none and scenarios.read_file("out.svg") is none
  })
}
