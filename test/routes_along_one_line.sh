#!/bin/sh
# Large maps in which hundreds of routes run along a detailed line without listing its vertices.
set -eu
. "$(dirname "$0")/helpers.sh"

# 200 bus lines that list just the ends of a straight road.
draw '
  begin_route(); for (x = 0; x < 1000000; x++) waypoint(x, 0); end_route()
  for (k = 0; k < 200; k++) { begin_route(); waypoint(0, 0); waypoint(999999, 0); end_route() }'
expect_in_seconds 1 "1000000 before, 2 after"

# They run along a slanted border between two regions, either way, and each has its own two ends.
draw '
  for (side = -1; side <= 1; side += 2) {
    begin_region()
    for (x = 0; x < 500000; x++) vertex(x * 3, x * 2)
    vertex(0, side * 1000000)
    end_region()
  }
  for (k = 1; k <= 500; k++) {
    from = k % 2 ? k : 499999 - k; to = 499999 - from
    begin_route(); waypoint(from * 3, from * 2); waypoint(to * 3, to * 2); end_route()
  }'
expect_in_any_order 1 "500002 before, 1004 after"

# There's no road, but each of 500 lines lists its own 2,000 stops along the same four streets.
draw '
  for (k = 1; k <= 500; k++) {
    begin_route()
    for (street = 0; street < 4; street++) {
      waypoint(street * 300000, street % 2 * 300000)
      for (x = k; x <= 250000; x += 500) waypoint(street * 300000 + x, street % 2 ? 300000 - x : x)
    }
    waypoint(1200000, 0)
    end_route()
  }'
expect_in_seconds 1 "1000005 before, 5 after"

# One route goes back and forth along its own detailed first trip.
draw '
  begin_route()
  for (x = 0; x < 1000000; x++) waypoint(x, 0)
  for (k = 0; k < 500; k++) waypoint(k % 2 * 999999, 0)
  end_route()'
expect_in_seconds 1 "1000000 before, 2 after"
