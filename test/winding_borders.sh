#!/bin/sh
# Large maps of one region, whose border winds back and forth.
set -eu
. "$(dirname "$0")/helpers.sh"

# A zigzag that keeps growing, whose farthest vertex is always next to its end.
draw '
  begin_region()
  for (i = 0; i < 300000; i++) vertex(i * 10, i % 2 * (i + 50))
  vertex(3000000, -1000); vertex(0, -1000)
  end_region()'
expect_vertices 3 "300002 before, 300002 after"

# A comb, all of whose teeth are on the sweep line at once.
draw '
  begin_region()
  for (i = 0; i < 500001; i++) vertex(i % 2 * 2000000 + i * 7919 % 500000, i * 100)
  vertex(-1000000, 50000000); vertex(-1000000, 0)
  end_region()'
expect_vertices 1000000000 "500003 before, 3 after"

# A comb of slanted teeth, each of whose tips is within the bounds of thousands of edges.
draw '
  begin_region()
  for (i = 0; i <= 1000000; i++) {
    height = i % 2 * (1000000 + i * i % 8999993)
    vertex(i * 100 + height, height)
  }
  vertex(100000000, -1000000); vertex(0, -1000000)
  end_region()'
expect_vertices 1000000 "1000003 before, 171 after"

# A spiral of 600 turns.
draw '
  begin_region()
  for (i = 0; i < 300000; i++) polar(100000 + i * 2, i * 0.012566)
  for (i = 299999; i >= 0; i--) polar(100500 + i * 2, i * 0.012566)
  end_region()'
expect_vertices 10000000 "600000 before, 3 after"
