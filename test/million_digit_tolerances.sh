#!/bin/sh
# Large maps on which one or two features have a tolerance of a million digits.
set -eu
. "$(dirname "$0")/helpers.sh"

# An island whose tolerance is 9.333… to a million places, and then 250,000 more at 2.5.
draw '
  tolerance = "9." million("3"); island(-9, -9)
  tolerance = "2.5"; archipelago()'
expect_in_seconds 1 "1000004 before, 1000003 after"

# The long one may be coarser or finer than the rest, equal to them, or the same but for its last
# digit. Each is a lane with a bend of 2, which goes.
for long in '"9." million("3")' '"2.4" million("9")' '"2.5" million("0")' \
  '"2.5" million("0") "1"'; do
  draw '
    for (i = 0; i < 100000; i++) {
      tolerance = i ? "2.5" : '"$long"'
      begin_route(); waypoint(0, i * 9); waypoint(9, i * 9 + 2); waypoint(18, i * 9); end_route()
    }'
  expect_in_any_order 1 "300000 before, 200000 after"
done

# Two roads share 100,000 stretches, each with a bend of 3 and a bend of 1. Their tolerances are
# 3.000… and 2.999…, to a million places, which would take hours if each vertex paid for them all.
draw '
  for (x = 0; x < 4000000; x += 40) { begin_route(); waypoint(x, 0); waypoint(x, -9); end_route() }
  for (road = 0; road < 2; road++) {
    tolerance = road ? "2." million("9") : "3." million("0")
    begin_route()
    for (x = 0; x < 4000000; x += 40) { waypoint(x, 0); waypoint(x + 10, 2); waypoint(x + 30, 3) }
    waypoint(x, 0)
    end_route()
  }'
expect_vertices 9 "400001 before, 300001 after"
