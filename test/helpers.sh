# What the scripts that run large maps through $PROGRAM have in common.

# Runs the awk code in $1, which draws a map by calling begin_region, vertex and end_region,
# begin_route, waypoint and end_route, and town. It may first set tilt, which turns the map by that
# many radians. While tolerance is set, each feature has it as a property.
draw() {
  awk '
    function begin_feature(type) {
      printf "%s{\"type\":\"Feature\",", comma
      if (tolerance != "") printf "\"properties\":{\"tolerance\":%s},", tolerance
      printf "\"geometry\":{\"type\":\"%s\",\"coordinates\":", type
      comma = ","
    }
    function position(x, y) {
      return sprintf("[%.0f,%.0f]", x * cos(tilt) - y * sin(tilt), x * sin(tilt) + y * cos(tilt))
    }
    function town(x, y) { begin_feature("Point"); print position(x, y) "}}" }
    function begin_region() { begin_feature("Polygon"); printf "[["; first = "" }
    function vertex(x, y) { if (first == "") first = position(x, y); printf "%s,", position(x, y) }
    function end_region() { print first "]]}}" }
    function begin_route() { begin_feature("LineString"); gap = "[" }
    function waypoint(x, y) { printf "%s%s", gap, position(x, y); gap = "," }
    function end_route() { print "]}}" }
    function polar(radius, angle) { vertex(radius * cos(angle), radius * sin(angle)) }
    BEGIN {
      printf "{\"type\":\"FeatureCollection\",\"features\":["
      '"$1"'
      print "]}"
    }' > map
}

expect_vertices() {
  timeout 120 "$PROGRAM" map new --tolerance "$1" > report
  grep -qxF "Vertices: $2" report || { echo "expected '$2', but got:"; head -6 report; exit 1; }
}

expect_flaw() {
  code=0
  timeout 120 "$PROGRAM" map refused --tolerance 1 2> message || code=$?
  [ "$code" = 1 ] && [ ! -e refused ] || { echo "expected a refusal, but got $code"; exit 1; }
  echo "simplify-map: invalid map: $1" | diff - message
}
