#!/bin/sh
# Large maps in which hundreds of shortcuts each have most of the map in their way, or beside it.
# None of them can afford to look at every vertex there.
set -eu
. "$(dirname "$0")/helpers.sh"

ferries='
  for (k = 0; k < 500; k++) {
    begin_route(); waypoint(-20000, -100); waypoint(2500, 10000 + 20 * k); waypoint(25000, -100)
    end_route()
  }'

# 500 ferries that are bent around an archipelago.
draw "archipelago(); $ferries"
expect_in_seconds 100000 "1000502 before, 750502 after"

# They're bent around 500,000 tracks, so the report has to find the first of those in the file.
draw '
  for (i = 0; i < 500000; i++) {
    x = i % 1000 * 5; y = int(i / 1000) * 10
    begin_route(); waypoint(x, y); waypoint(x + 3, y); end_route()
  }'"$ferries"
expect_in_any_order 100000 "1000502 before, 1000502 after"

# The islands are within the bounds of every bend, but beside it, so the bends go one after another.
draw '
  tilt = 0.1
  archipelago()
  for (k = 0; k < 2500; k += 5) {
    begin_route()
    waypoint(-30000, -10000 - k); waypoint(-25000, 7000 - k); waypoint(30000, -10000 - k)
    end_route()
  }'
expect_in_seconds 100000 "1001500 before, 751000 after"
