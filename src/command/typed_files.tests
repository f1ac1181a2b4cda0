// Tests of stray quotes and line breaks, in both the groups file and the colors file.
import random
import server/scenarios { CommandResult, run_command }
import ../main { colors_in, refusal, run_with_colors, terrace, with_map }
import ../samples { box }

// Types a header and a row for each of the districts 1 to 5, with their numbers in every column. A
// few cells get stray quotes instead, and a few lines end in a CR alone.
fn typed_by_hand(column: Str, edit rng: random.Rng) -> Text {
  var header: List<Text> = [column, "district", "note"], typed = ""
  rng.shuffle(edit header)
  strays: List<Text> = if rng.below(2) == 0 { [`"`] } else { [`""`, `"as above`, `5"`] }
  sloppy = rng.below(header.size)
  for row in 0..=5 {
    var cells = header.map(name => if row == 0 { copy name } else { "{row}" })
    if rng.below(3) == 0 { cells[sloppy] = strays[rng.below(strays.size)] }
    ending = if rng.below(20) == 0 { "\r" } else { ["\n", "\r\n"][rng.below(2)] }
    typed.add(cells.join(",") + ending)
  }

  typed
}

test "ditto marks that would hide rows are refused" with scenarios {
  (option, lines, line) = each(
    ("--groups", "group,district,note\nG,A,from the draft\nG,B,\"\nG,D,\"\n", 3),
    ("--groups", "group,district\nWest,A\n\",C\n\",D\n", 3),
    ("--colors", "district,color,note\nA,1,as in print\nB,2,as in print\nC,3,\"\nD,4,\"\n", 4),
  )
  with_map(terrace() + ["D: {box(3, 0, 4, 1)}"], () => {
    scenarios.write_file("rows", lines)
    expect run_command("in {option} rows")
      == refusal("{option}: a cell has a line break, on line {line}")
  })
}

test "a district's name may have a line break, and any cell may have quotes" with scenarios {
  with_map(terrace().map(shape => shape.replace("C:", `North\nEnd:`)), () => {
    rows = ["group,district,note", `East,B,"see ""draft"", page 2"`, `East,"North`, `End",""""`]
    scenarios.write_file("groups", rows.join("\n"))
    expect run_command("in --groups groups")
      == CommandResult { stdout: run_command("in").stdout + "\nGroups:\n  East  hangs together\n" }
    expect run_with_colors("district,color\n\"North\nEnd\",7\n").stdout
      .contains("North\u{fffd}End  color 7")
  })
}

test "every row of a hand-typed file counts, or the file is refused" (seed: u64) with scenarios {
  var rng = random.new(seed)
  with_map(List.filled_by(5, i => "{i + 1}: {box(i, 0, i + 1, 1)}"), () => {
    for _ in 0..20 {
      scenarios.write_file("groups", typed_by_hand("group", edit rng))
      judged = run_command("in --groups groups")
      expect judged.exit_code == 2 or judged.stdout.count("hangs together") == 5

      kept = run_with_colors(typed_by_hand("color", edit rng))
      expect kept.exit_code == 2 or colors_in(kept.stdout).values() == [1, 2, 3, 4, 5]
    }
  })
}
