// Tests of --table and --map: what's saved, and what's never overwritten.
import file_details
import server/scenarios { CommandResult, run_command }
import ../main { refusal, terrace, town, with_map }

// Names for an output, each with the file that it leads to. The last two files don't exist yet.
const spellings: List<(Text, Text)> = [
  ("in", "in"),
  ("to_in", "in"),
  ("groups", "groups"),
  ("old", "old"),
  ("./old", "old"),
  ("to_old", "old"),
  ("new", "new"),
  ("./new", "new"),
  ("to_new", "new"),
  ("other", "other"),
]

fn all_files() -> Map<Text, Text?> {
  Map.of(spellings, ((_, file)) => (copy file, scenarios.read_file(file)))
}

test "the table has each pair both ways, and no cell runs as a formula" with scenarios {
  with_map(town().map(shape => shape.replace("West", "=W, st")), () => {
    expect run_command("in --table out") == run_command("in")
    expect scenarios.read_file("out") == """
      district,neighbor,shared_length
      "'=W, st","East","2"
      "'=W, st","North","2"
      "East","'=W, st","2"
      East,North,4
      "North","'=W, st","2"
      North,East,4

      """
  })
}

test "an output that can't be saved is reported, and there's no report" with scenarios {
  option = each("--table", "--map")
  with_map(terrace(), () => {
    result = run_command("in {option} nowhere/out")
    expect result.exit_code == 3 and result.stdout.is_empty() and result.stderr.contains("nowhere")
  })
}

test "neither output replaces any input" with scenarios {
  (arguments, input) = each(
    ("in", "in"),
    ("in --groups groups", "in"),
    ("in --groups groups", "groups"),
    ("in --colors colors", "colors"),
  )
  (option, output) = (each("--table", "--map"), each("", "./") + input)
  with_map(town(), () => {
    scenarios.write_file("groups", "group,district\nUpper,North\n")
    scenarios.write_file("colors", "district,color\nNorth,1\n")
    before = scenarios.read_file(input) else panic("the input is there")
    expect run_command("{arguments} {option} {output}")
      == refusal("{output} is named twice, and would be overwritten")
    expect scenarios.read_file(input) == before
  })
}

test "a file that's named as both outputs is refused, and left as it was" with scenarios {
  before = each<Text?>(none, "last week's map")
  with_map(town(), () => {
    if before is some(contents) { scenarios.write_file("out", contents) }
    expect run_command("in --table out --map out")
      == refusal("out is named twice, and would be overwritten")
    expect scenarios.read_file("out") == before
  })
}

test "a run saves both outputs and nothing else, or is refused and saves nothing" with scenarios {
  (table, map) = (spellings[each(0..spellings.size)], spellings[each(0..spellings.size)])
  with_map(town(), () => {
    scenarios.write_file("groups", "group,district\nUpper,North\n")
    scenarios.write_file("old", "last week's map")
    file_details.make_symlink("in", "to_in")
    file_details.make_symlink("old", "to_old")
    file_details.make_symlink("new", "to_new")
    expect run_command("in --table a.csv --map a.svg").exit_code == 0

    var expected = all_files()
    are_apart = Set<Text>.of(["in", "groups", table.1, map.1]).size == 4
    if are_apart {
      expected[table.1] = scenarios.read_file("a.csv")
      expected[map.1] = scenarios.read_file("a.svg")
    }

    result = run_command("in --groups groups --table {table.0} --map {map.0}")
    expect result.exit_code == if are_apart { 0 } else { 2 }
    expect all_files() == expected
  })
}

test "on a disk that ignores case, the picture doesn't replace the table" with scenarios {
  with_map(town(), () => {
    scenarios.main_host().edit_disk(disk => { disk.ignores_case = true })
    expect run_command("in --table out --map OUT") == CommandResult {
      exit_code: 3,
      stderr: "borders: OUT would overwrite the table that was just saved\n",
    }

    expect scenarios.read_file("out") is some(saved) and saved.starts_with("district,")
  })
}
