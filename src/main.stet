// simplify-map MAP OUT --tolerance DISTANCE
//
// This is the only module that reads or writes anything.
import cli
import io
import system
import ./atlas { Atlas }
import ./audit
import ./geojson
import ./report
import ./rules
import ./simplify
import ./survey { Survey }
import ./tolerance { Tolerance }

// The claim on `run` covers the only way to write a file.
claim never uses files except [read_map, save_map]
claim never uses save_map except [run]

// Simplifies the regions and routes of the GeoJSON file MAP, saves the new map as OUT, and prints
// why each remaining vertex had to stay. A feature's property "tolerance" overrides --tolerance.
data Options {
  map: cli.File,
  out: cli.File,
  tolerance: Text,  // the farthest that a line may stray, in grid units, such as 10 or 2.5
}

Options is cli.Cli {
  map as "MAP", out as "OUT", tolerance as "-t --tolerance DISTANCE"
}

// The ways that a run can fail. Each one holds the message for the user.
type Failure = invalid_map(Text) | cannot_start(Text) | write_failed(Text)

fn read_map(map: Path, out: Path) -> List<u8> {
  claim never uses files except [files.read]

  if io.is_same_file(map, out) { fail Failure.cannot_start("OUT would overwrite MAP") }
  io.reader(map).read_all()
}

fn survey_input(map: Atlas) -> Survey {
  survey.of(map) catch flaw { fail Failure.invalid_map(flaw.message(map.regions)) }
}

fn save_map(out: Path, text: Str) { io.save_or_print(out, add => add(text)) }

// Both files are maps, with the same regions, towns and routes, and the second has faithful lines.
spec fn is_version_of(source: [u8], found: Survey, text: [u8], tolerance: Tolerance) -> Bool {
  geojson.atlas_in(source) is some(before)
    and geojson.atlas_in(text) is some(after)
    and after.regions == before.regions
    and after.towns == before.towns
    and after.routes == before.routes
    and after.region_tolerances == before.region_tolerances
    and after.route_tolerances == before.route_tolerances
    and rules.is_faithful(before, found.lines, after.lines, tolerance)
}

fn run(options: Options) {
  // What's saved is a faithful version of the map that was read, at each feature's own tolerance,
  // or else the one that was typed.
  claim before save_map(_, text) {
    any read_map(_, _) returned source {
      any survey_input(_) returned found {
        any limit: Tolerance {
          limit.is_written_as(options.tolerance) and is_version_of(source, found, text, limit)
        }
      }
    }
  }

  limit = Tolerance.parse(options.tolerance)
    else fail Failure.cannot_start("--tolerance must be a number from 0 up, such as 10 or 2.5")
  source = read_map(options.map.path(), options.out.path()) catch io.Error(e) {
    fail Failure.cannot_start("{e}")
  }

  document = geojson.parse(source) catch e { fail Failure.invalid_map(e.message) }
  map = document.atlas() catch e { fail Failure.invalid_map(e.message) }
  found = survey_input(map)
  outcome = simplify.run(map, found, limit)
  text = document.text_with(outcome.lines)
  if geojson.atlas_in(text) != (Atlas { ..map, lines: outcome.lines }) {
    panic("the new map didn't read back as it was written, so it wasn't saved")
  }

  if audit.find_fault(map, found, outcome.lines, limit) is some(fault) {
    panic("the new map failed its final check ({fault}), so it wasn't saved")
  }

  save_map(options.out.path(), text) catch e {
    fail Failure.write_failed("the new map wasn't saved: {e}")
  }

  io.with_stdout(add => add(report.text(map, found, outcome))) catch e {
    fail Failure.write_failed("the new map was saved, but the report is incomplete: {e}")
  }
}

// Prints the message on standard error, with any control characters escaped, and returns the code.
fn complain(exit_code: u8, message: Str) -> u8 {
  io.report(exit_code, "simplify-map: {system.unquoted_line(message)}")
}

fn main() -> u8 {
  options = cli.read<Options>("simplify-map") catch e { return cli.report(e) }
  run(options) catch failure {
    return match failure {
      :invalid_map(message) => complain(1, "invalid map: {message}")
      :cannot_start(message) => complain(2, message)
      :write_failed(message) => complain(3, message)
    }
  }

  0
}
