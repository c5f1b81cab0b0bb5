#!/bin/sh
# Runs large maps whose borders wind back and forth through the built program, $PROGRAM.
set -eu
. "$(dirname "$0")/helpers.sh"

# A comb of slanted teeth, each of whose tips is within the bounds of thousands of edges.
draw '
  begin_region()
  for (i = 0; i <= 1000000; i++) {
    height = i % 2 * (1000000 + i * i % 8999993)
    vertex(i * 100 + height, height)
  }
  vertex(100000000, -1000000); vertex(0, -1000000)
  end_region()'
expect_vertices 1000000 "1000003 before, 171 after"

# A spiral of 600 turns with towns all along its arm, where one shortcut grows a vertex at a time.
draw '
  begin_region()
  for (i = 0; i < 300000; i++) polar(100000 + i * 2, i * 0.012566)
  for (i = 299999; i >= 0; i--) polar(100500 + i * 2, i * 0.012566)
  end_region()
  for (i = 5; i < 300000; i += 10) {
    town((100250 + i * 2) * cos(i * 0.012566), (100250 + i * 2) * sin(i * 0.012566))
  }'
expect_vertices 10000000 "600000 before, 85 after"
