// Tests of --groups.
import server/scenarios { CommandResult, run_command }
import ../main { refusal, terrace, town, with_empty_disk, with_map }
import ../samples { box }

// A feature whose property `ward` is a number.
fn ward(number: Int, polygons: Str) -> Text {
  """
    \{"type": "Feature", "properties": \{"ward": {number}},
    "geometry": \{"type": "MultiPolygon", "coordinates": [{polygons}]}}
    """
}

test "groups are judged, and one that falls apart sets the exit code" with scenarios {
  with_map(town() + ["West: {box(-2, 0, -1, 1)}"], () => {
    good = "district,group\nNorth,Upper\nEast,Upper\nWest,Lower\nEast,Lower\n"
    scenarios.write_file("groups", good)
    expect run_command("in --groups groups").exit_code == 0

    scenarios.write_file("groups", good + "Spit,Shore\nNorth,Shore\nEast,Shore\n")
    result = run_command("in --groups groups")
    expect result.exit_code == 1 and result.stdout.ends_with("""
      Groups:
        Upper  hangs together
        Lower  hangs together, but its land is in 2 pieces
        Shore  falls into 2 parts: East, North | Spit

      """)

    scenarios.write_file("groups", "district,group\nSpit,Shore\nNorth,Shore\nEast,Alone\n")
    expect run_command("in --groups groups").exit_code == 1
    expect run_command("in --groups missing") == refusal(`"missing": no such file or folder`)

    scenarios.write_file("groups", good + "Sprit,Shore\n")
    expect run_command("in --groups groups")
      == refusal(`--groups: the map has no district named "Sprit"`)
  })
}

test "districts may be named by numbers, and be in several groups" with scenarios {
  features = [
    ward(10, "[[[3,0],[6,0],[6,2],[3,2],[3,0]]],[[[8,0],[9,0],[9,1],[8,1],[8,0]]]"),
    ward(2, "[[[0,0],[3,0],[3,2],[0,2],[0,0]]]"),
    ward(1, "[[[0,2],[6,2],[6,3],[0,3],[0,2]]]"),
  ]
  input = `{"type":"FeatureCollection","features":[` + features.join(",") + "]}"
  with_empty_disk(() => {
    scenarios.write_file("groups", "district,group\n10,South\n2,South\n2,All\n1,All\n10,All\n")
    expect run_command("- --name ward --groups groups", input: input) == CommandResult {
      stdout: """
        3 districts, 3 pairs of neighbors, 3 colors

        Neighbors, with the length of each shared border:
          1   color 2  2 (3), 10 (3)
          2   color 1  1 (3), 10 (2)
          10  color 3  1 (3), 2 (2)

        Touching only at corners: none

        Surrounded by another district: none

        Districts with detached pieces:
          10  main      area 6  at (3, 0)
          10  detached  area 1  at (8, 0)

        Gaps that no district covers: none

        Groups:
          South  hangs together, but its land is in 2 pieces
          All    hangs together, but its land is in 2 pieces

        """,
    }
  })
}

test "group names that look alike are refused, and nothing is saved" with scenarios {
  (rows, names) = each(
    ("Center,A\nCenter ,C\n", `"Center" and "Center "`),
    ("Center,A\ncenter,B\n", `"Center" and "center"`),
    ("Île Nord,A\nSud,B\nSud,C\n\tîle  nord,C\n", "\"Île Nord\" and \"\tîle  nord\""),
    ("Plan 1,A\nPlan\u{a0}1,C\n", "\"Plan 1\" and \"Plan\u{a0}1\""),
    ("up,A\ndown ,B\nDown,C\nUp,C\n", `"down " and "Down"`),
  )
  with_map(terrace(), () => {
    scenarios.write_file("groups", "group,district\n{rows}")
    expect run_command("in --groups groups --table out.csv --map out.svg")
      == refusal("--groups: {names} differ only in spaces or capitals")
    expect scenarios.read_file("out.csv") is none and scenarios.read_file("out.svg") is none
  })
}

test "other group names are judged, and shown as they're written" with scenarios {
  with_map(terrace(), () => {
    scenarios.write_file("groups", "group,district\nCenter ,A\nCenter ,C\n")
    expect run_command("in --groups groups") == CommandResult {
      exit_code: 1,
      stdout: run_command("in").stdout + "\nGroups:\n  Center   falls into 2 parts: A | C\n",
    }

    scenarios.write_file("groups", "group,district\nNorth East,A\nNortheast,C\n1,A\n01,C\n")
    result = run_command("in --groups groups")
    expect result.exit_code == 0 and result.stdout.ends_with("""
      Groups:
        North East  hangs together
        Northeast   hangs together
        1           hangs together
        01          hangs together

      """)
  })
}

test "capitals are paired one for one, so Straße and STRASSE are two groups" with scenarios {
  with_map(terrace(), () => {
    scenarios.write_file("groups", "group,district\nStraße,A\nSTRASSE,C\n")
    expect run_command("in --groups groups").stdout
      .ends_with("Groups:\n  Straße   hangs together\n  STRASSE  hangs together\n")
  })
}

test "districts whose names look alike are still different districts" with scenarios {
  shapes: List<Text> = [
    "North: {box(0, 0, 1, 1)}",
    "north: {box(1, 0, 2, 1)}",
    "North : {box(2, 0, 3, 1)}",
  ]
  with_map(shapes, () => {
    scenarios.write_file("groups", "group,district\nG,North\nG,North \n")
    result = run_command("in --groups groups")
    expect result.exit_code == 1 and result.stdout.starts_with("3 districts, 2 pairs")
    expect result.stdout.ends_with("Groups:\n  G  falls into 2 parts: North | North \n")

    scenarios.write_file("groups", "group,district\nG,NORTH\n")
    expect run_command("in --groups groups")
      == refusal(`--groups: the map has no district named "NORTH"`)
  })
}
