#!/bin/sh
# Large maps with thousands of regions that share their borders.
set -eu
. "$(dirname "$0")/helpers.sh"

# Squares with wavy sides, and a town in each. Only the junctions and the map's corners remain.
draw '
  for (i = 0; i < 70; i++) for (j = 0; j < 70; j++) {
    wavy_square(i * 1000, j * 1000)
    town(i * 1000 + 500, j * 1000 + 500)
  }'
expect_vertices 20 "989101 before, 5041 after"

# With no tolerance each side keeps 49 of its vertices, so the final check has many edges to search.
expect_vertices 0 "989101 before, 492101 after"

# All of that large map reached the file.
mv new map
expect_vertices 20 "492101 before, 5041 after"

# A fan, all of whose slices meet at one junction.
draw '
  for (i = 0; i < 50000; i++) {
    begin_region()
    vertex(0, 0); vertex(500000, i * 10); vertex(1000000, i * 20)
    vertex(1000000, i * 20 + 20); vertex(500000, i * 10 + 10)
    end_region()
  }'
expect_vertices 0 "100003 before, 50002 after"

# One long edge that gains the vertices of 100,000 neighbors, with a town on each of their borders.
draw '
  begin_region(); vertex(0, 0); vertex(2000000, 2000000); vertex(0, 2000000); end_region()
  for (x = 0; x < 2000000; x += 20) {
    begin_region()
    vertex(x, x); vertex(x + 20, x); vertex(x + 20, x + 20); vertex(x + 10, x + 10)
    end_region()
    town(x + 5, x + 5)
  }'
expect_vertices 1 "300002 before, 200002 after"
