// What the tests in command/ share. They run the real main on a simulated machine.
import server/scenarios { CommandResult, run_command }
import ./samples { box, map_json }
import ./spots { Spot }

// Runs a test's commands on a machine that has these shapes in the file `in`.
pub fn with_map(shapes: [Text], scene: fn()) {
  scenarios.run(main, autostart: false, files: [("in", map_json(shapes))], scene)
}

// Runs a test's commands on a machine that has no files.
pub fn with_empty_disk(scene: fn()) { scenarios.run(main, autostart: false, scene) }

// Runs the command on the map `in`, with these lines as the file of colors.
pub fn run_with_colors(lines: Str, options: Str = "") -> CommandResult {
  scenarios.write_file("colors", lines)
  run_command("in --colors colors {options}")
}

// All that one run gives. A file is none if it wasn't saved.
pub data Outputs { result: CommandResult, table: Text?, picture: Text? }

// Runs the command on these shapes, and has it save the table and the picture under `name`.
pub fn run_saving(name: Str, shapes: [Text], options: Str = "") -> Outputs {
  result = run_command("- --table {name}.csv --map {name}.svg {options}", input: map_json(shapes))
  (table, picture) = (scenarios.read_file("{name}.csv"), scenarios.read_file("{name}.svg"))
  Outputs { result, table, picture }
}

pub fn refusal(message: Str) -> CommandResult {
  CommandResult { exit_code: 2, stderr: "borders: {message}\n" }
}

// Returns the color that a report gives each district. Each name has to be one word.
pub fn colors_in(report: Str) -> Map<Text, Int> {
  Map.of_pairs(report.lines().filter_map(line => {
    [name, "color", number, ..] = line.words().list() else return none
    (copy name, try number.to_int())
  }))
}

pub const no_findings = """
  Surrounded by another district: none

  Districts with detached pieces: none

  Gaps that no district covers: none
  """

pub const thin_warning = "thin, so it may hide a border"

pub fn town() -> List<Text> {
  [
    "North: {box(0, 2, 6, 4)}",
    "West: {box(0, 0, 2, 2)}",
    "East: 2,0 6,0 6,2 2,2",
    "Spit: 6,4 8,5 7,6",
  ]
}

// A and C touch only through B.
pub fn terrace() -> List<Text> {
  ["A: {box(0, 0, 1, 1)}", "B: {box(1, 0, 2, 1)}", "C: {box(2, 0, 3, 1)}"]
}

// Turns a spot about the origin, and rounds it to six places.
pub fn rounded(spot: Spot, angle: F64, unit: F64 = 1.0) -> Text {
  (x, y) = (unit * F64(spot.0), unit * F64(spot.1))
  [x * angle.cos() - y * angle.sin(), x * angle.sin() + y * angle.cos()]
    .map(coordinate => coordinate.to_fixed(6))
    .join(",")
}
