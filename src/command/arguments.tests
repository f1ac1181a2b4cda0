// Tests of the command line as a whole.
import server/scenarios { run_command }
import ../main { refusal, run_with_colors, terrace, with_empty_disk, with_map }
import ../samples { box }

// The options come from the help, so a new one is tested too.
test "any option that takes a value is refused if repeated, before a file is read" with scenarios {
  with_empty_disk(() => {
    options = run_command("--help").stdout
      .lines()
      .filter(line => line.starts_with("  --"))
      .filter_map(line => line.words().first().map(word => copy word))
    expect options.has("--name") and options.has("--map")
    for option in options {
      expected = refusal("{option} is given twice (see --help)")
      expect run_command("missing {option} 1 {option} 1") == expected
      expect run_command("{option}=1 missing {option}=2") == expected
      for other in options.filter(other => other != option) {
        expect run_command("missing {other} 1 {option} 2 {option}=3 {other} 4") == expected
      }
    }
  })
}

test "a second groups file doesn't hide the first, or let it be overwritten" with scenarios {
  with_map(terrace(), () => {
    scenarios.write_file("a.csv", "group,district\nG,A\nG,C\n")
    scenarios.write_file("b.csv", "group,district\nH,A\nH,B\n")
    expect run_command("in --groups a.csv --table a.csv --groups=b.csv")
      == refusal("--groups is given twice (see --help)")
    expect scenarios.read_file("a.csv") == "group,district\nG,A\nG,C\n"
  })
}

test "a fault in the map is reported before one in the groups file" with scenarios {
  with_map(["A: {box(0, 0, 4, 4)}", "B: {box(4, 0, 8, 4)} / {box(1, 1, 2, 2)}"], () => {
    scenarios.write_file("groups", "group,district\nG,Z\n")
    expect run_command("in --groups groups")
      == refusal("B overlaps itself, or has a hole outside it, near (1, 1)")
  })
}

test "a fault in the groups file is reported before one in the colors file" with scenarios {
  with_map(terrace(), () => {
    scenarios.write_file("groups", "group,district\n")
    expect run_with_colors("district,color\nZ,1\n", "--groups groups")
      == refusal("--groups: there are no groups")
  })
}

test "a faulty colors file is refused, even if a group falls apart" with scenarios {
  with_map(terrace(), () => {
    scenarios.write_file("groups", "group,district\nG,A\nG,C\n")
    expect run_with_colors("district,color\n", "--groups groups")
      == refusal("--colors: there are no rows")
  })
}
