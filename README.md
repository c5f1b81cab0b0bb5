# simplify-map

simplify-map is a command for a cartographer who has a detailed map of adjoining regions, and needs
a lighter one with far fewer vertices. The map may have towns, roads and rivers too. You give it a
tolerance, which is the farthest that any line may stray from its course, and it removes the
vertices that it safely can. Neighbors keep identical borders, no lines newly cross or touch, no
island collapses, and every town stays in its region and on its side of each road.

## Simplifying a map
Run these two commands in the project's folder. The first builds the program. The second reads a
small map of three districts, simplifies it with a tolerance of 5, and saves the new map as
tmp/light.geojson.

    stet build -o tmp/simplify-map
    tmp/simplify-map examples/districts.geojson tmp/light.geojson --tolerance 5

It also prints a report, which says why each remaining vertex had to stay. The report begins:

    Regions: 3
    Towns: 1
    Borders: 5 (2 shared)
    Vertices: 22 before, 14 after
    Junctions, which always stay: 2
    Blocked removals: 12 (7 tolerance, 1 line, 3 collapse, 1 town)

    Border between "West" and "East", from (50, 0) to (50, 60):
      (54, 30) town: the shortcut would move "Millford" at (52, 30) out of "West"

A *junction* is a vertex that always stays, such as one where three borders meet. A *stretch* runs
from one junction to the next, and it's a *border* if it bounds a region. A *shortcut* is the
straight edge that would replace one or more of a stretch's vertices. Here the vertex (54, 30)
stayed because the shortcut past it would have put Millford in the wrong district.

The program tries long shortcuts first, as in the Douglas-Peucker method, and then single vertices
until none can go. So no one vertex of the result could be removed safely, though another choice of
vertices might be smaller.

The exit code is 1 for an invalid map, 2 for a wrong command line or a map that can't be read, and 3
if the new map or the report can't be written.

## What a map is
A map is a GeoJSON FeatureCollection. Each Polygon or MultiPolygon is a *region*, each Point is a
*town*, and each LineString or MultiLineString is a *route*, such as a road or a river. Any other
geometry is refused, and so is a null one. A region's outlines and holes are its *rings*, and a
*line* is a ring or one unbroken part of a route. The property `name` is used in messages. Only the
vertices of the lines change in the new map.

Coordinates are signed 64-bit integers. The tolerance is a plain decimal number in the same units,
such as `10` or `0.5`, and forms such as `.5` and `1e3` are refused.

- Regions may have holes and islands, enclose each other and touch at points.
- A map is refused if borders cross, regions overlap, a ring touches itself, a hole isn't inside its
  polygon, or two rings of one region share an edge.
- Neighbors needn't list the same vertices along the border that they share.
- **A town exactly on a border belongs to every region that it touches,** and stays exactly on that
  border. No other town ends up on one. A town outside all the regions stays outside.
- A route may run anywhere, and may cross, touch or follow borders, other routes and itself. It
  encloses no region, and a map may have routes alone. Each of its parts needs two distinct
  positions.
- A stretch that routes and borders share is simplified once, so a river stays on the border that it
  forms. A route keeps its ends, the vertices where it turns straight back, and the four vertices
  around each crossing, so a bridge never moves.
- A town exactly on a route stays on it, and no other town ends up on one.

## Giving a feature its own tolerance
A region or a route may have the property `tolerance`. All of its lines are then simplified at that
distance in place of `--tolerance`, whether it's finer or coarser:

    { "type": "Feature",
      "properties": { "name": "High Street", "tolerance": 0.5 },
      "geometry": { "type": "LineString", "coordinates": [[0, 20], [20, 22], [40, 20]] } }

- The value is a JSON number that's written as a plain decimal from 0 up, of any length. Every digit
  counts, and the new map has it just as it was written.
- Without the property, or with `null`, a feature uses `--tolerance`, which is always required.
- Any other value, such as `-1`, `1e3`, `"5"` or `true`, makes the map invalid. On a town the
  property is ignored.
- **A shared stretch gets the finest tolerance of the regions and routes that run along it,**
  including those that use `--tolerance`. So a coarse moor stays detailed where it borders a fine
  district. Lines that only cross or meet at a point don't affect each other's tolerance, and a road
  that lies inside a region keeps its own.

## How fast it is
A million vertices take a few seconds and 300 to 700 MB, even with tens of thousands of crossings,
or with hundreds of lines along, around or beside each other. Lines that are packed a thousand times
closer than their own vertices are the slowest of those, at 5 to 25 s. That speed has three limits:

- **Thousands of long lines that run side by side, or that all cross each other, can take minutes.**
  For example, 333,333 long, slanted strips take about 50 s, and a spiral of 6,000 turns takes from
  two minutes to over five.
- **A tolerance of thousands of digits can take minutes,** if the distances of very many vertices
  match it to some 80 places, since all of its digits may then be needed. The answer is still exact.
  Otherwise even a million digits add little time.
- A route gains each junction that it runs through. So many routes along a road with many junctions
  make a new map that's larger than the old one, and take time to match.

## What is proved and what is only tested
### Proved for all inputs
- A tolerance is exactly the decimal number in its text, and any plain decimal is accepted. Two
  tolerances are compared without rounding.
- The tests of which side of a line a point is on, whether it's on a segment, whether two segments
  cross and whether a point is within the tolerance of a segment never round or overflow.
- Each shortcut that's taken is within its stretch's tolerance of every original vertex that it
  skips.
- The test of whether a shortcut would pass over a point, run into it or leave it behind is exact.
- If a map is refused because two edges cross, the two in the message do cross. That they're edges
  of the regions named is only tested.
- The point that's worked out for a crossing is exactly on both lines, and such points are compared
  with each other and with lines without rounding.

### Checked on every run, by a check that's proved
Before the new map is saved, its text is read back and compared with the input, and nothing else
writes a file. If this final check fails, that's a bug: nothing is saved, and the exit code is 101.
The check is proved to pass only if all of this is true of the two maps, as the program reads them:

- The new map has the same towns, the same regions, polygons and holes, and the same routes and
  parts. Each region and route has the same tolerance of its own, if it had one.
- The vertices that a line keeps are in their old order, and a part of a route keeps its ends. Any
  vertex that a line gains is exactly on its old course.
- Every spot on a new edge is within the tolerance of the edges that it replaced, and every spot on
  an old line is within the tolerance of the new one. That's the feature's own tolerance, or else
  `--tolerance`, whatever its neighbors were given.
- Each town is inside, outside or on each ring just as it was, and so is each vertex that remains.
- No shortcut on a route passes over a town or a vertex that remains, runs into one or leaves one
  behind.
- A vertex that's removed is removed from every line.

The rules below are proved too, but each of them relies on earlier work that's only tested. They all
need the program to have found each vertex that lies in the middle of an edge. It adds such a vertex
to that edge, or on some very large maps leaves it out of all the lines that run along the edge.

- A shared stretch stays the same in each of its lines. A vertex stays if lines part ways there, or
  if a route turns straight back. That goes for the vertices that are left out, too: every line that
  listed one ran straight on through it, and all of them in the same direction or its opposite.
- No two borders cross, and no ring's vertex is in the middle of a border's edge. This also needs a
  map whose borders cross to have been refused.
- Routes cross borders, each other and themselves at just the same edges as before, and no vertex of
  any line is in the middle of an edge. This also needs every crossing to have been found, and the
  four vertices around it kept.

### Checked on every run, by code that's only tested
The new map goes through the same checks as the input. It has to be valid, so no regions overlap,
and to have the same junctions and the same regions on the sides of each border. Nothing that's
proved would catch a strip of water whose two shores had collapsed into one edge, or a crossing that
had lost one of its four vertices.

### Only tested
- The map is read correctly, which includes finding each feature's `tolerance` and refusing a wrong
  one. The properties and the unused members are copied, and the checked text reaches the file.
- No stretch is simplified at a finer tolerance than its features ask for.
- Every invalid map is refused and no other, the flaw that's reported is really in the regions
  named, and each place where lines touch or cross is found.
- Each route passes through the same regions in the same order.
- The new map always passes the final check, each ring still runs the same way around, and no more
  vertices could go.
- Each reported reason is true and is the first that applies, what it names is at the place that it
  gives, and the report's counts are right.
- The program is as fast as this page says, on the large maps in test/. The command
  `slow/shapes.sh tmp/simplify-map` tries more of them, and isn't part of `stet test`. Memory is
  only measured by hand.

The tests compare the geometry with a plain model on random maps, with and without routes. Those
maps are also magnified to fill 64 bits, and sheared until their lines are nearly parallel. The
model looks for each reported flaw in small maps that were spoiled at random, and judges what the
final check lets through of maps that were thinned at random. It also judges maps whose features
were given tolerances at random, bays that are crowded with borders and routes, and closely packed
lines.

To check all of this yourself, run `stet prove` and then `stet test --scripts`. The rules that the
final check is proved against are in src/rules.stet, and NOTES.md has the finer points of behavior.
