#!/bin/sh
# A large map is simplified in under a minute whichever way it's turned, with or without towns, and
# at any tolerance. The program checks each result before it saves it.
#
# This takes some minutes, so the gate doesn't run it. Usage: slow/shapes.sh PROGRAM
set -eu
. "$(dirname "$0")/../test/helpers.sh"
PROGRAM=$(realpath "$1")
folder=$(mktemp -d)
trap 'rm -r "$folder"' EXIT
cd "$folder"

# Each shape has about 600,000 vertices, and 30,000 towns if has_towns is set.
comb='
  begin_region()
  for (i = 0; i <= 600000; i++) {
    vertex(i * 100, i % 2 * (is_ragged ? 1000000 + i * i % 8999993 : 10000000))
  }
  vertex(60000000, -1000000); vertex(0, -1000000)
  end_region()
  for (i = 1; has_towns && i < 600000; i += 20) town(i * 100, (1000000 + i * i % 8999993) / 2)'
spiral='
  begin_region()
  for (i = 0; i < 300000; i++) polar(100000 + i, i * 0.006283)
  for (i = 299999; i >= 0; i--) polar(100500 + i, i * 0.006283)
  end_region()
  for (i = 5; has_towns && i < 300000; i += 10) {
    town((100250 + i) * cos(i * 0.006283), (100250 + i) * sin(i * 0.006283))
  }'
spiral_road='
  begin_route()
  for (i = 0; i < 600000; i++) {
    waypoint((100000 + i) * cos(i * 0.003), (100000 + i) * sin(i * 0.003))
  }
  end_route()
  for (i = 5; has_towns && i < 600000; i += 20) {
    town((101000 + i) * cos(i * 0.003), (101000 + i) * sin(i * 0.003))
  }'
wandering_road='
  begin_route()
  for (i = 0; i < 600000; i++) {
    heading += (i * i % 10007 / 10007 - 0.5) * 0.6
    x += 1000 * cos(heading); y += 1000 * sin(heading)
    waypoint(x, y)
    xs[i] = x; ys[i] = y
  }
  end_route()
  for (i = 5; has_towns && i < 600000; i += 20) town(xs[i] + 300, ys[i])'
staggered_contours='
  for (k = 0; k < 200; k++) {
    begin_route(); circle(1e9 - k * 77 % 200 * 1000, 3000, k * k % 199 / 199); end_route()
  }
  for (i = 0; has_towns && i < 30000; i++) town(i * 30000, 0)'

# A spiral of 600 turns with towns all along its arm, where one shortcut grows a vertex at a time.
draw '
  begin_region()
  for (i = 0; i < 300000; i++) polar(100000 + i * 2, i * 0.012566)
  for (i = 299999; i >= 0; i--) polar(100500 + i * 2, i * 0.012566)
  end_region()
  for (i = 5; i < 300000; i += 10) {
    town((100250 + i * 2) * cos(i * 0.012566), (100250 + i * 2) * sin(i * 0.012566))
  }'
expect_vertices 10000000 "600000 before, 85 after"

failures=0

try_shape() {
  for tilt in 0 0.7; do
    for has_towns in 0 1; do
      draw "tilt = $tilt; has_towns = $has_towns; $2"
      for tolerance in 1000 1000000 1000000000; do
        start=$(date +%s)
        code=0
        timeout 60 "$PROGRAM" map new --tolerance "$tolerance" > report || code=$?
        [ "$code" = 0 ] || failures=$((failures + 1))
        seconds=$(($(date +%s) - start))
        echo "$1, tilt $tilt, towns $has_towns, tolerance $tolerance: exit $code after $seconds s"
      done
    done
  done
}

try_shape "even comb" "$comb"
try_shape "ragged comb" "is_ragged = 1; $comb"
try_shape "spiral of 300 turns" "$spiral"
try_shape "spiral road" "$spiral_road"
try_shape "wandering road" "$wandering_road"
try_shape "staggered contours" "$staggered_contours"
echo "$failures failed"
[ "$failures" = 0 ]
