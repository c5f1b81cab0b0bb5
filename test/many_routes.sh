#!/bin/sh
# Large maps whose routes cross, meet, repeat or lie in a shortcut's way many thousands of times.
set -eu
. "$(dirname "$0")/helpers.sh"

# Wavy squares under a grid of 240 roads, with 28,560 crossings. What remains is the four ends of
# each of those, the roads' 480 ends and the squares' 3,721 corners.
draw '
  for (i = 0; i < 60; i++) for (j = 0; j < 60; j++) {
    wavy_square(i * 1000, j * 1000)
    town(i * 1000 + 500, j * 1000 + 500)
  }
  for (i = 0; i < 120; i++) {
    begin_route()
    for (k = 0; k < 1200; k++) waypoint(k * 50 + 25, i * 500 + 230 + k % 3)
    end_route()
    begin_route()
    for (k = 0; k < 1200; k++) waypoint(i * 500 + 210 + k % 3, k * 50 + 15)
    end_route()
  }'
expect_vertices 20 "1016401 before, 118441 after"

# A river that crosses one long edge 49,999 times, on a map that's nearly 64 bits wide.
draw '
  unit = 2 ^ 39
  begin_route(); waypoint(-unit, 1); waypoint(10000000 * unit, 2); end_route()
  begin_route()
  for (k = 0; k < 1000000; k++) waypoint(k * 10 * unit, (int(k / 20) % 2 * 100 - 50 + k % 3) * unit)
  end_route()'
expect_vertices 3000000000000 "1000002 before, 100002 after"

# 100,000 roads that leave one junction.
draw '
  for (i = 0; i < 100000; i++) {
    begin_route()
    waypoint(0, 0); waypoint(500000, i * 10 + 1); waypoint(1000000, i * 20)
    end_route()
  }'
expect_vertices 5 "200001 before, 100001 after"

# 1,000 bus lines that share one road, and a ferry that makes one trip 300,000 times.
draw '
  for (i = 0; i < 1000; i++) {
    begin_route(); for (k = 0; k < 700; k++) waypoint(k * 10, k % 4); end_route()
  }
  begin_route(); for (k = 0; k <= 300000; k++) waypoint(5, k % 2 * 100 + 50); end_route()'
expect_vertices 5 "702 before, 4 after"

# A region's shortcuts would jump over 250,000 tracks, and the report has to find the first.
draw '
  for (i = 250; i > -250; i--) for (j = 500; j > 0; j--) {
    begin_route(); waypoint(i * 20, j * 20); waypoint(i * 20 + 10, j * 20); end_route()
  }
  begin_region()
  vertex(-90000, 0); vertex(0, 90000); vertex(90000, 0); vertex(0, -900000)
  end_region()'
expect_vertices 95000 "500004 before, 500004 after"
grep -qF '(0, 90000) line: the shortcut would jump over features[0] at (5000, 10000)' report
