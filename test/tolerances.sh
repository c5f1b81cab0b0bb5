#!/bin/sh
# Runs large maps whose features have their own tolerances through the built program, $PROGRAM.
set -eu
. "$(dirname "$0")/helpers.sh"

# The squares of large.sh, fine and coarse by turns. Only the 140 outer sides that no fine square
# shares lose their last 49 vertices.
draw '
  for (i = 0; i < 70; i++) for (j = 0; j < 70; j++) {
    tolerance = (i + j) % 2 ? "20." i j : "0"
    wavy_square(i * 1000, j * 1000)
  }'
expect_vertices 1 "989101 before, 485241 after"

# Two roads share 100,000 stretches, each with a bend of 3 and a bend of 1. Their tolerances are
# 3.000… and 2.999…, to a million places, which would take hours if each vertex paid for them all.
draw '
  for (x = 0; x < 4000000; x += 40) { begin_route(); waypoint(x, 0); waypoint(x, -9); end_route() }
  for (road = 0; road < 2; road++) {
    tolerance = road ? "2." million("9") : "3." million("0")
    begin_route()
    for (x = 0; x < 4000000; x += 40) { waypoint(x, 0); waypoint(x + 10, 2); waypoint(x + 30, 3) }
    waypoint(x, 0)
    end_route()
  }'
expect_vertices 9 "400001 before, 300001 after"
