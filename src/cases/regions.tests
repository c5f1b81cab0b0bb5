// Whole runs on maps of regions and towns.
import server/scenarios { read_file, run_command, write_file }
import ../main { refused, with_map }
import ../samples { source }

test "a twisted ring is refused, and accepted once it's untwisted" with scenarios {
  with_map(source(["Moor: 0,0 50,30 30,0 50,60"]), () => {
    crossing = `the edge of "Moor" from (30, 0) to (50, 60) crosses `
      + `the edge of "Moor" from (0, 0) to (50, 30)`
    expect run_command("in out -t 1") == refused(1, "invalid map: {crossing}")
    expect read_file("out") is none

    untwisted = source(["Moor: 0,0 30,0 50,30 50,60"])
    write_file("in", untwisted)
    expect run_command("in out -t 1").stdout.contains("Vertices: 4 before, 4 after\n")
    expect read_file("out") == untwisted
  })
}
