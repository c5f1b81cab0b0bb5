#!/bin/sh
# Large maps of hundreds of nested circles, which are much closer to each other than their own
# vertices are. Each is in the way of the next.
set -eu
. "$(dirname "$0")/helpers.sh"

# The contours of a cliff. Each keeps 8 vertices.
draw 'for (k = 0; k < 200; k++) { begin_route(); circle(1e9 - 500 * k, 5000); end_route() }'
expect_in_any_order 100000000 "1000000 before, 1600 after"

# The belts between them, as regions.
draw '
  for (k = 0; k < 199; k++) {
    begin_feature("Polygon")
    gap = "[["; circle(1e9 - 500 * k, 5000)
    gap = "],["; circle(1e9 - 500 * (k + 1), 5000)
    print "]]}}"
  }'
expect_in_seconds 100000000 "1000000 before, 1600 after"

# Circles whose arcs have two farthest vertices, so that rounding picks one or the other.
draw 'for (k = 0; k < 200; k++) { begin_route(); circle(1e9 - 500 * k, 5000); end_route() }'
expect_in_seconds 1000000 "1000000 before, 25600 after"
