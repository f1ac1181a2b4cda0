// The command: reads the files, and leaves the geometry to modules that use no ports.
import cli
import file_details
import io
import system
import ./atlas { Atlas }
import ./colors_file
import ./district_file { BadFile }
import ./geojson
import ./groups { Verdict }
import ./outlines { Number, Outlines }
import ./picture
import ./report
import ./tolerance { Adjustment }

// Finds which districts of a GeoJSON map share a border, and colors them so that those differ.
data Options {
  outlines: cli.FileOrDash,  // a FeatureCollection of polygons, or - for standard input
  name: Text = "name",  // the property that names each district
  tolerance: Text?,  // first make corners and edges meet if they're within this distance
  groups: cli.File?,  // check the groups in this CSV file, whose columns are group and district
  colors: cli.File?,  // keep the colors in this CSV file, whose columns are district and color
  table: cli.File?,  // save the neighbor table here, as CSV
  map: cli.File?,  // save the colored map here, as SVG
}

Options is cli.Cli {
  outlines as "OUTLINES",
  name as "--name PROPERTY",
  tolerance as "--tolerance D",
  groups as "--groups FILE",
  colors as "--colors FILE",
  table as "--table FILE",
  map as "--map FILE"
}

type Failure = bad_input(Text) | write_failed(Text)

// Also returns which file standard input was, after `- < file`, since no argument names that one.
fn read_source(outlines: cli.FileOrDash) -> (List<u8>, io.Stat?) {
  if outlines.file() is none and io.open_stdin() is some(file) {
    return (file.read_all(), file.stat())
  }

  (io.reader_or_stdin(outlines.path()).read_all(), none)
}

// Takes the source so as to free it, since it may be very large.
fn parse_outlines(take source: List<u8>, name_property: Str) -> Outlines {
  geojson.read(source, name_property) catch e { fail Failure.bad_input(e.public_message()) }
}

fn parse_tolerance(text: Str) -> Number {
  if geojson.parse_number(text) is some(number) and number.digits.sign() > 0 { return number }
  fail Failure.bad_input(
    "--tolerance must be a number above zero, such as 0.002 or 2e-6, "
      + "with at most {geojson.max_digits} digits on each side of the decimal point"
  )
}

fn adjust(edit map: Outlines, limit: Number) -> Adjustment {
  tolerance.adjust(edit map, limit.distance(map.scale)) catch erased {
    (name, place) = (map.names[erased.district], map.scale.position(map.points[erased.at].place()))
    fail Failure.bad_input("--tolerance would erase a piece of {name} at {place}")
  }
}

fn build_atlas(take map: Outlines, limit: Number?) -> Atlas {
  adjustment = limit.map(number => adjust(edit map, number))
  atlas.of(map, adjustment) catch e { fail Failure.bad_input(e.reason) }
}

// Reads the groups file or the colors file. A refusal of its contents names the option.
fn read_district_file<T: Owned>(
  option: Str,
  file: cli.File,
  parse: fn(Str) -> T fails BadFile,
) -> T {
  source = io.read_text(file.path()) catch e { fail Failure.bad_input("{e}") }
  parse(source) catch e { fail Failure.bad_input("{option}: {e.reason}") }
}

fn check_groups(file: cli.File?, found: Atlas) -> List<Verdict> {
  named = file else return []
  read_district_file("--groups", named, source => groups.check(source, found))
}

fn keep_colors(file: cli.File, edit found: Atlas) {
  listed = read_district_file("--colors", file, source => colors_file.read(source, found.map.names))
  found.keep_colors(listed) catch same {
    (first, second) = (found.map.names[same.pair.0], found.map.names[same.pair.1])
    fail Failure.bad_input(
      "--colors: {first} and {second} are neighbors, so they can't both have color {same.color + 1}"
    )
  }
}

// Refuses an output that would replace an input, or the other output.
fn check_outputs(options: Options, redirected: io.Stat?) {
  {
    for output in [options.table, options.map] {
      file = output else continue
      if redirected is some(input)
          and io.stat(file.path()) is some(existing)
          and input.is_same_file(existing) {
        fail Failure.bad_input("{file} is standard input, and would be overwritten")
      }

      for input in [options.outlines.file(), options.groups, options.colors] {
        if input is some(kept) and io.is_same_file(file.path(), kept.path()) {
          fail named_twice(file)
        }
      }
    }

    if options.table is some(table) and options.map is some(map) and are_one_output(table, map) {
      fail named_twice(map)
    }
  } catch io.Error(e) {
    fail Failure.write_failed("{e}")
  }
}

fn named_twice(file: cli.File) -> Failure {
  :bad_input("{file} is named twice, and would be overwritten")
}

fn are_one_output(first: cli.File, second: cli.File) -> Bool {
  if io.stat(first.path()) is not none or io.stat(second.path()) is not none {
    return io.is_same_file(first.path(), second.path())
  }

  // Neither exists yet, so compare where they'd be saved.
  (a, b) = (file_details.resolve_link(first.path()), file_details.resolve_link(second.path()))
  io.is_within(a, b) and io.is_within(b, a)
}

fn save_outputs(options: Options, found: Atlas) {
  claim never (fails Failure.bad_input(_))

  {
    if options.table is some(file) {
      io.save_or_print(file.path(), add => add(report.neighbor_csv(found)))
    }

    file = options.map else return

    // On a disk that ignores case, two new names can turn out to be one file.
    if options.table is some(table) and io.is_same_file(file.path(), table.path()) {
      fail Failure.write_failed("{file} would overwrite the table that was just saved")
    }

    io.save_or_print(file.path(), add => add(picture.svg(found)))
  } catch io.Error(e) {
    fail Failure.write_failed("{e}")
  }
}

// Returns 1 if a group doesn't hang together.
fn run(options: Options) -> u8 {
  // A run that's refused hasn't saved anything.
  claim if fails Failure.bad_input(_) { io.save_or_print never called }
  claim never uses files except [files.read, io.save_or_print]

  limit = options.tolerance.map(text => parse_tolerance(text))
  (source, redirected) = read_source(options.outlines) catch e { fail Failure.bad_input("{e}") }
  var found = build_atlas(parse_outlines(source, options.name), limit)
  verdicts = check_groups(options.groups, found)
  if options.colors is some(file) { keep_colors(file, edit found) }
  check_outputs(options, redirected)
  save_outputs(options, found)
  io.with_stdout(add => add(report.text(found, verdicts))) catch e {
    fail Failure.write_failed("{e}")
  }

  if verdicts.all(verdict => verdict.hangs_together()) { 0 } else { 1 }
}

fn report_error(exit_code: u8, message: Str) -> u8 {
  io.report(exit_code, "borders: {system.unquoted_line(message)}")
}

fn main() -> u8 {
  options = cli.read<Options>("borders", reject_repeats: true) catch e {
    if e.reason is :repeated {
      return report_error(2, "{e.name} is given twice (see --help)")
    }

    return cli.report(e)
  }

  run(options) catch failure {
    match failure {
      :bad_input(message) => report_error(2, message)
      :write_failed(message) => report_error(3, message)
    }
  }
}
