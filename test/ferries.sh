#!/bin/sh
# Runs large maps through the built program, $PROGRAM, in which hundreds of shortcuts each have most
# of the map in their way, or beside it. None of them can afford to look at every vertex there.
set -eu
. "$(dirname "$0")/helpers.sh"

ferries='
  for (k = 0; k < 500; k++) {
    begin_route(); waypoint(-20000, -100); waypoint(2500, 10000 + 20 * k); waypoint(25000, -100)
    end_route()
  }'

# 500 ferries that are bent around an archipelago.
draw "archipelago(); $ferries"
expect_in_seconds 100000 "1000502 before, 750502 after"
