#!/bin/sh
# Runs a large map whose border winds back and forth through the built program, $PROGRAM.
set -eu
. "$(dirname "$0")/helpers.sh"

# A comb of slanted teeth, each of whose tips is within the bounds of thousands of edges.
draw '
  begin_region()
  for (i = 0; i <= 1000000; i++) {
    height = i % 2 * (1000000 + i * i % 8999993)
    vertex(i * 100 + height, height)
  }
  vertex(100000000, -1000000); vertex(0, -1000000)
  end_region()'
expect_vertices 1000000 "1000003 before, 171 after"
