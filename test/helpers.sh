# What the scripts that run large maps through the built program, $PROGRAM, have in common. Each map
# has a shape that would take minutes or hours if some step were quadratic. The program checks each
# result before it saves it, so a script only looks at the count of vertices and the time.

# Runs the awk code in $1, which draws a map by calling the functions below, and saves that as the
# file "map". It may first set tilt, which turns the map by that many radians. While tolerance is
# set, each feature has it as a property.
draw() {
  awk '
    function begin_feature(type) {
      printf "%s{\"type\":\"Feature\",", comma
      if (tolerance != "") printf "\"properties\":{\"tolerance\":%s},", tolerance
      printf "\"geometry\":{\"type\":\"%s\",\"coordinates\":", type
      comma = ","
    }
    function position(x, y) {
      return sprintf("[%.0f,%.0f]", x * cos(tilt) - y * sin(tilt), x * sin(tilt) + y * cos(tilt))
    }
    function town(x, y) { begin_feature("Point"); print position(x, y) "}}" }
    function begin_region() { begin_feature("Polygon"); printf "[["; first = "" }
    function vertex(x, y) { if (first == "") first = position(x, y); printf "%s,", position(x, y) }
    function end_region() { print first "]]}}" }
    function begin_route() { begin_feature("LineString"); gap = "[" }
    function waypoint(x, y) { printf "%s%s", gap, position(x, y); gap = "," }
    function end_route() { print "]}}" }
    function polar(radius, angle) { vertex(radius * cos(angle), radius * sin(angle)) }
    function circle(radius, count, phase,  j, angle) {
      for (j = 0; j <= count; j++) {
        angle = (j % count + phase) * 6.283185307179586 / count
        waypoint(radius * cos(angle), radius * sin(angle))
      }
    }
    function island(x, y) {
      begin_region(); vertex(x, y); vertex(x + 5, y); vertex(x + 5, y + 5); vertex(x, y + 5)
      end_region()
    }
    function archipelago(  i) {
      for (i = 0; i < 250000; i++) island(i % 500 * 10, int(i / 500) * 10)
    }
    function wavy_square(x, y,  k) {
      begin_region()
      for (k = 0; k < 100; k++) vertex(x + k * 10, y + k % 4)
      for (k = 0; k < 100; k++) vertex(x + 1000 + k % 4, y + k * 10)
      for (k = 100; k > 0; k--) vertex(x + k * 10, y + 1000 + k % 4)
      for (k = 100; k > 0; k--) vertex(x + k % 4, y + k * 10)
      end_region()
    }
    function million(text) {
      while (length(text) < 1000000) text = text text
      return substr(text, 1, 1000000)
    }
    BEGIN {
      print "{\"type\":\"FeatureCollection\",\"features\":["
      '"$1"'
      print "]}"
    }' > map
}

expect_vertices() {
  timeout 120 "$PROGRAM" map new --tolerance "$1" > report
  grep -qxF "Vertices: $2" report || { echo "expected '$2', but got:"; head -6 report; exit 1; }
}

# Like expect_vertices, for a map that should take 15 s at most. The limit is on processor time, and
# is twice that, since scripts run side by side and the machine may be slow.
expect_in_seconds() {
  (ulimit -t 30; expect_vertices "$@") || { echo "that map was wrong, or took over 30 s"; exit 1; }
}

# Runs expect_in_seconds with the map's features as they were drawn, reversed and shuffled.
expect_in_any_order() {
  mv map drawn
  for order in cat tac "shuf --random-source=drawn"; do
    { head -1 drawn; sed '1d; $d; s/^,//' drawn | $order | sed '2,$s/^/,/'; tail -1 drawn; } > map
    expect_in_seconds "$@"
  done
}

expect_flaw() {
  code=0
  timeout 120 "$PROGRAM" map refused --tolerance 1 2> message || code=$?
  [ "$code" = 1 ] && [ ! -e refused ] || { echo "expected a refusal, but got $code"; exit 1; }
  echo "simplify-map: invalid map: $1" | diff - message
}
