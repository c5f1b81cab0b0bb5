#!/bin/sh
# Runs large maps with one very long tolerance among many short ones through the built program,
# $PROGRAM.
set -eu
. "$(dirname "$0")/helpers.sh"

# An island whose tolerance is 9.333… to a million places, and then 250,000 more at 2.5.
draw '
  tolerance = "9." million("3"); island(-9, -9)
  tolerance = "2.5"; archipelago()'
expect_in_seconds 1 "1000004 before, 1000003 after"
