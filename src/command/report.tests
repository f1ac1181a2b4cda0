// Tests of the report that a map gets with no options.
import server/scenarios { CommandResult, run_command }
import ../main { town, with_map }
import ../samples { box, map_json }

test "the report on a small town" with scenarios {
  with_map(town(), () => {
    expect run_command("in") == CommandResult {
      stdout: """
        4 districts, 3 pairs of neighbors, 3 colors

        Neighbors, with the length of each shared border:
          East   color 1  North (4), West (2)
          North  color 2  East (4), West (2)
          Spit   color 1  none
          West   color 3  East (2), North (2)

        Touching only at corners:
          North and Spit  at (6, 4)

        Surrounded by another district: none

        Districts with detached pieces: none

        Gaps that no district covers: none

        """,
    }

    expect run_command("-", input: map_json(town())) == run_command("in")
  })
}

test "the report names enclaves, detached pieces and gaps" with scenarios {
  shapes: List<Text> = [
    "Moor: {box(0, 0, 9, 3)} / {box(1, 1, 2, 2)} / {box(3, 1, 5, 2)}",
    "Abbey: {box(1, 1, 2, 2)}",
    "Port: 3,1 4,2 3,2",
    "Port: {box(9, 0, 11, 3)}",
    "Port: {box(12, 0, 13, 1)}",
  ]
  with_map(shapes, () => {
    expect run_command("in").stdout.cut_text("Surrounded").1 == """
       by another district:
        Abbey  inside Moor

      Districts with detached pieces:
        Port  main      area 6    at (9, 0)
        Port  detached  area 1    at (12, 0)
        Port  detached  area 0.5  at (3, 1)   inside Moor

      Gaps that no district covers:
        area 1.5  at (3, 1)  beside Moor, Port

      """
  })
}

test "the inner ring is named, though the outer one has islands in the enclave" with scenarios {
  shapes: List<Text> = [
    "Outer: {box(0, 0, 11, 7)} / {box(1, 1, 10, 6)}",
    "Outer: {box(3, 3, 4, 4)}",
    "Outer: {box(5, 3, 6, 4)}",
    "Inner: {box(1, 1, 10, 6)} / {box(2, 2, 9, 5)}",
    "Core: {box(2, 2, 9, 5)} / {box(3, 3, 4, 4)} / {box(5, 3, 6, 4)}",
  ]
  with_map(shapes, () => {
    expect run_command("in").stdout.cut_text("Surrounded").1 == """
       by another district:
        Core   inside Inner
        Inner  inside Outer

      Districts with detached pieces:
        Outer  main      area 32  at (0, 0)
        Outer  detached  area 1   at (3, 3)  inside Core
        Outer  detached  area 1   at (5, 3)  inside Core

      Gaps that no district covers: none

      """
  })
}

// Q shuts in 6 pieces and gaps with X, and P shuts in 7.
test "what's shut in with several pieces of a district counts once" with scenarios {
  shapes: List<Text> = [
    "Q: {box(-9, -9, 9, 9)} / {box(-8, -8, 8, 8)}",
    "P: {box(-8, -8, 8, 8)} / {box(-7, -7, 7, 7)}",
    "X: {box(-4, 0, -3, 1)}",
    "X: {box(0, 0, 1, 1)}",
    "X: {box(4, 0, 5, 1)}",
    "P: {box(16, -4, 24, 4)} / {box(17, -3, 23, 3)}",
    "Q: {box(18, -2, 22, 2)} / {box(19, -1, 21, 1)}",
    "X: {box(19, -1, 21, 1)}",
  ]
  with_map(shapes, () => {
    expect run_command("in").stdout.cut_text("Surrounded").1 == """
       by another district:
        X  inside Q

      Districts with detached pieces:
        P  main      area 60  at (-8, -8)  inside Q
        P  detached  area 28  at (16, -4)
        Q  main      area 68  at (-9, -9)
        Q  detached  area 12  at (18, -2)  inside P
        X  main      area 4   at (19, -1)  inside Q
        X  detached  area 1   at (-4, 0)   inside P
        X  detached  area 1   at (0, 0)    inside P
        X  detached  area 1   at (4, 0)    inside P

      Gaps that no district covers:
        area 193  at (-7, -7)  beside P, X
        area 20   at (17, -3)  beside P, Q

      """
  })
}

test "a corner that's rounded off a slanted edge shows up as a gap" with scenarios {
  with_map(["A: 0,0 3,1 0,1", "B: 0,0 3,0 3,1 1,0.333333"], () => {
    report = run_command("in").stdout
    expect report.starts_with("2 districts, 0 pairs of neighbors")
    expect report.contains("area 5e-07  at (0, 0)  beside A, B")
  })
}

test "a sliver that's open to the outside of the map isn't a gap" with scenarios {
  with_map(["A: 0,0 3,1 0,1", "B: 1,0 2,0 2,0.666666 1,0.333333"], () => {
    report = run_command("in").stdout
    expect report.starts_with("2 districts, 0 pairs of neighbors")
    expect report.ends_with("Gaps that no district covers: none\n")
  })
}

test "a name can't send control characters to the terminal" with scenarios {
  with_map([`\u001b[2J\n: 0,0 1,0 0,1`], () => {
    expect run_command("in").stdout.contains("\n  \u{fffd}[2J\u{fffd}  ")
  })
}
