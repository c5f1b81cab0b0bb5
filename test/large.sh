#!/bin/sh
# Runs large maps through the built program, $PROGRAM. Their shapes are the ones that would take
# minutes or hours if a step were quadratic. The program checks each result before it saves it.
set -eu
. "$(dirname "$0")/helpers.sh"

# Squares with wavy sides, and a town in each. Only the junctions and the map's corners remain.
draw '
  for (i = 0; i < 70; i++) for (j = 0; j < 70; j++) {
    wavy_square(i * 1000, j * 1000)
    town(i * 1000 + 500, j * 1000 + 500)
  }'
expect_vertices 20 "989101 before, 5041 after"

# With no tolerance each side keeps 49 of its vertices, so the final check has many edges to search.
expect_vertices 0 "989101 before, 492101 after"

# All of that large map reached the file.
mv new map
expect_vertices 20 "492101 before, 5041 after"

# A zigzag that keeps growing, whose farthest vertex is always next to its end.
draw '
  begin_region()
  for (i = 0; i < 300000; i++) vertex(i * 10, i % 2 * (i + 50))
  vertex(3000000, -1000); vertex(0, -1000)
  end_region()'
expect_vertices 3 "300002 before, 300002 after"

# A comb, all of whose teeth are on the sweep line at once.
draw '
  begin_region()
  for (i = 0; i < 500001; i++) vertex(i % 2 * 2000000 + i * 7919 % 500000, i * 100)
  vertex(-1000000, 50000000); vertex(-1000000, 0)
  end_region()'
expect_vertices 1000000000 "500003 before, 3 after"

# A spiral of 600 turns.
draw '
  begin_region()
  for (i = 0; i < 300000; i++) polar(100000 + i * 2, i * 0.012566)
  for (i = 299999; i >= 0; i--) polar(100500 + i * 2, i * 0.012566)
  end_region()'
expect_vertices 10000000 "600000 before, 3 after"

# A fan, all of whose slices meet at one junction.
draw '
  for (i = 0; i < 50000; i++) {
    begin_region()
    vertex(0, 0); vertex(500000, i * 10); vertex(1000000, i * 20)
    vertex(1000000, i * 20 + 20); vertex(500000, i * 10 + 10)
    end_region()
  }'
expect_vertices 0 "100003 before, 50002 after"

# One long edge that gains the vertices of 100,000 neighbors, with a town on each of their borders.
draw '
  begin_region(); vertex(0, 0); vertex(2000000, 2000000); vertex(0, 2000000); end_region()
  for (x = 0; x < 2000000; x += 20) {
    begin_region()
    vertex(x, x); vertex(x + 20, x); vertex(x + 20, x + 20); vertex(x + 10, x + 10)
    end_region()
    town(x + 5, x + 5)
  }'
expect_vertices 1 "300002 before, 200002 after"

# Triangles that overlap along one line, and a twisted ring that comes last.
draw '
  for (i = 1; i <= 333333; i++) {
    begin_region(); vertex(-i, 0); vertex(i, 0); vertex(0, i); end_region()
  }
  begin_region(); vertex(0, -90); vertex(50, -60); vertex(30, -90); vertex(50, -30); end_region()'
edge='the edge of features[333333] from'
expect_flaw "$edge (30, -90) to (50, -30) crosses $edge (0, -90) to (50, -60)"

# A comb with an island in one of its teeth, so that the whole comb is swept again.
draw '
  begin_region()
  for (i = 0; i < 1000001; i++) vertex(i % 2 * 2000000 + i * 7919 % 500000, i * 100)
  vertex(-1000000, 100000000); vertex(-1000000, 0)
  end_region()
  begin_region(); vertex(1000000, 99); vertex(1000001, 100); vertex(1000000, 101); end_region()'
expect_flaw "features[0] and features[1] overlap at (1000000, 99)"
