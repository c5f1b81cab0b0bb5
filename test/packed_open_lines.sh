#!/bin/sh
# Large maps of hundreds of routes that run side by side, much closer to each other than their own
# vertices are. Unlike circles, they can't be simplified from the inside out.
set -eu
. "$(dirname "$0")/helpers.sh"

# 500 waves, so each line is inside its neighbor at one bend, and outside it at the next.
draw '
  tilt = 0.7
  for (k = 0; k < 500; k++) {
    begin_route()
    for (j = 0; j < 2000; j++) waypoint(j * 1e6, 1e8 * sin(j / 200) + k * 263 % 500 * 500)
    end_route()
  }'
expect_in_seconds 100000000 "1000000 before, 2500 after"

# 800 slanted lines that are nearly straight, and whose vertices aren't abreast of each other.
draw '
  tilt = 0.7
  for (k = 0; k < 800; k++) {
    begin_route()
    for (j = 0; j < 1250; j++) waypoint((j + k * k % 997 / 997) * 1e6, k * 20 + j * j % 11)
    end_route()
  }'
expect_in_seconds 1000 "1000000 before, 1600 after"
