// simplify-map MAP OUT --tolerance DISTANCE
//
// This is the only module that reads or writes anything.
import cli
import io
import system
import ./audit
import ./geojson
import ./report
import ./simplify
import ./survey
import ./tolerance { Tolerance }

// Simplifies the regions of the GeoJSON file MAP, saves the new map as OUT, and prints why each
// remaining vertex had to stay.
data Options {
  map: cli.File,
  out: cli.File,
  tolerance: Text,  // the farthest that a border may stray, in grid units, such as 10 or 2.5
}

Options is cli.Cli {
  map as "MAP", out as "OUT", tolerance as "-t --tolerance DISTANCE"
}

// The ways that a run can fail. Each one holds the message for the user.
type Failure = invalid_map(Text) | cannot_start(Text) | write_failed(Text)

fn read_map(map: Path, out: Path) -> List<u8> {
  if io.is_same_file(map, out) { fail Failure.cannot_start("OUT would overwrite MAP") }
  io.reader(map).read_all()
}

fn run(options: Options) {
  // No map is saved unless it has passed the final check.
  claim before io.save_or_print(_, _) { audit.find_fault returned none }

  limit = Tolerance.parse(options.tolerance)
    else fail Failure.cannot_start("--tolerance must be a number from 0 up, such as 10 or 2.5")
  source = read_map(options.map.path(), options.out.path()) catch io.Error(e) {
    fail Failure.cannot_start("{e}")
  }

  document = geojson.parse(source) catch e { fail Failure.invalid_map(e.message) }
  map = document.atlas() catch e { fail Failure.invalid_map(e.message) }
  found = survey.of(map) catch flaw { fail Failure.invalid_map(flaw.message(map.regions)) }
  outcome = simplify.run(found, map.towns, limit)
  if audit.find_fault(map, found, outcome.rings, limit) is some(fault) {
    panic("the new map failed its final check ({fault}), so it wasn't saved")
  }

  text = document.text_with(outcome.rings)
  io.save_or_print(options.out.path(), add => add(text)) catch e {
    fail Failure.write_failed("the new map wasn't saved: {e}")
  }

  io.with_stdout(add => add(report.text(map, found, outcome))) catch e {
    fail Failure.write_failed("the new map was saved, but the report is incomplete: {e}")
  }
}

// Prints the message on standard error, with any control characters escaped, and returns the code.
fn complain(exit_code: u8, message: Str) -> u8 {
  io.report(exit_code, "simplify-map: {system.unquoted_line(message)}")
}

fn main() -> u8 {
  options = cli.read<Options>("simplify-map") catch e { return cli.report(e) }
  run(options) catch failure {
    return match failure {
      :invalid_map(message) => complain(1, "invalid map: {message}")
      :cannot_start(message) => complain(2, message)
      :write_failed(message) => complain(3, message)
    }
  }

  0
}
