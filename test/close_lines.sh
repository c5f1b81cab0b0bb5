#!/bin/sh
# Like contours.sh, for lines that no one order of simplifying them would suit.
set -eu
. "$(dirname "$0")/helpers.sh"

# 500 waves, so each line is inside its neighbor at one bend, and outside it at the next.
draw '
  tilt = 0.7
  for (k = 0; k < 500; k++) {
    begin_route()
    for (j = 0; j < 2000; j++) waypoint(j * 1e6, 1e8 * sin(j / 200) + k * 263 % 500 * 500)
    end_route()
  }'
expect_in_seconds 100000000 "1000000 before, 2500 after"

# Circles whose arcs have two farthest vertices, so that rounding picks one or the other.
draw 'for (k = 0; k < 200; k++) { begin_route(); circle(1e9 - 500 * k, 5000); end_route() }'
expect_in_seconds 1000000 "1000000 before, 25600 after"

# 800 slanted lines that are nearly straight, and whose vertices aren't abreast of each other.
draw '
  tilt = 0.7
  for (k = 0; k < 800; k++) {
    begin_route()
    for (j = 0; j < 1250; j++) waypoint((j + k * k % 997 / 997) * 1e6, k * 20 + j * j % 11)
    end_route()
  }'
expect_in_seconds 1000 "1000000 before, 1600 after"
