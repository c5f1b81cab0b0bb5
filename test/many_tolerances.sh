#!/bin/sh
# A large map whose regions have thousands of different tolerances of their own.
set -eu
. "$(dirname "$0")/helpers.sh"

# Wavy squares, fine and coarse by turns. Only the 140 outer sides that no fine square shares
# lose their last 49 vertices.
draw '
  for (i = 0; i < 70; i++) for (j = 0; j < 70; j++) {
    tolerance = (i + j) % 2 ? "20." i j : "0"
    wavy_square(i * 1000, j * 1000)
  }'
expect_vertices 1 "989101 before, 485241 after"
