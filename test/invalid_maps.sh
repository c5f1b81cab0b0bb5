#!/bin/sh
# Large maps that have to be refused. Their rings overlap, so each one is then swept again alone.
set -eu
. "$(dirname "$0")/helpers.sh"

# Triangles that overlap along one line, and a twisted ring that comes last.
draw '
  for (i = 1; i <= 333333; i++) {
    begin_region(); vertex(-i, 0); vertex(i, 0); vertex(0, i); end_region()
  }
  begin_region(); vertex(0, -90); vertex(50, -60); vertex(30, -90); vertex(50, -30); end_region()'
edge='the edge of features[333333] from'
expect_flaw "$edge (30, -90) to (50, -30) crosses $edge (0, -90) to (50, -60)"

# A comb with an island in one of its teeth, so that the whole comb is swept again.
draw '
  begin_region()
  for (i = 0; i < 1000001; i++) vertex(i % 2 * 2000000 + i * 7919 % 500000, i * 100)
  vertex(-1000000, 100000000); vertex(-1000000, 0)
  end_region()
  begin_region(); vertex(1000000, 99); vertex(1000001, 100); vertex(1000000, 101); end_region()'
expect_flaw "features[0] and features[1] overlap at (1000000, 99)"
