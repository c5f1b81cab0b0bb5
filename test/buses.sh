#!/bin/sh
# Runs large maps through the built program, $PROGRAM, in which hundreds of routes run along a
# detailed line without listing its vertices.
set -eu
. "$(dirname "$0")/helpers.sh"

# 200 bus lines that list just the ends of a straight road.
draw '
  begin_route(); for (x = 0; x < 1000000; x++) waypoint(x, 0); end_route()
  for (k = 0; k < 200; k++) { begin_route(); waypoint(0, 0); waypoint(999999, 0); end_route() }'
expect_in_seconds 1 "1000000 before, 2 after"
