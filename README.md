# simplify-map

Makes a lighter version of a map of adjoining regions, with its roads and rivers. Neighbors keep
identical borders and the same junctions, no lines newly cross or touch, no island collapses, and
every town stays in its region and on its side of each road.

    stet build -o tmp/simplify-map
    tmp/simplify-map examples/districts.geojson tmp/light.geojson --tolerance 5

That saves the new map, and prints why each remaining vertex had to stay. The report begins:

    Regions: 3
    Towns: 1
    Borders: 5 (2 shared)
    Vertices: 22 before, 14 after
    Junctions, which always stay: 2
    Blocked removals: 12 (7 tolerance, 1 line, 3 collapse, 1 town)

    Border between "West" and "East", from (50, 0) to (50, 60):
      (54, 30) town: the shortcut would move "Millford" at (52, 30) out of "West"

The exit code is 1 for an invalid map, 2 for a wrong command line or a map that can't be read, and 3
if the new map or the report can't be written. A million vertices take a few seconds and 300 to
700 MB, even with tens of thousands of crossings, or with hundreds of lines along, around or beside
each other. Lines that are packed a thousand times closer than their own vertices are the slowest of
those, at 5 to 25 s. A route gains each junction that it runs through, so many routes along a road
with many junctions make a new map that's larger than the old one, and take time to match.

**That speed doesn't cover thousands of long lines that run side by side, or that all cross each
other.** Those can take minutes. For example, 333,333 long, slanted strips take about 50 s, and a
spiral of 6,000 turns takes from two minutes to over five.

## Maps
A map is a GeoJSON FeatureCollection. Each Polygon or MultiPolygon is a region, each Point is a
town, each LineString or MultiLineString is a route, and the property `name` is used in messages.
Any other geometry is refused, and so is a null one. Coordinates are signed 64-bit integers, and the
tolerance is a plain decimal number in the same units, such as `10` or `0.5`. Forms such as `.5` and
`1e3` are refused. Only the vertices of rings and routes change in the new map.

- Regions may have holes and islands, enclose each other and touch at points.
- A map is refused if borders cross, regions overlap, a ring touches itself, a hole isn't inside its
  polygon, or two rings of one region share an edge.
- Neighbors needn't list the same vertices along the border that they share.
- **A town exactly on a border belongs to every region that it touches,** and stays exactly on that
  border. No other town ends up on one. A town outside all the regions stays outside.
- A route may run anywhere, and may cross, touch or follow borders, other routes and itself. It
  encloses no region, and a map may have routes alone. Each of its parts needs two distinct
  positions.
- A stretch that routes and borders share is simplified once, so a river stays on the border that it
  forms. A route keeps its ends, the vertices where it turns straight back, and the four vertices
  around each crossing, so a bridge never moves.
- A town exactly on a route stays on it, and no other town ends up on one.

Long shortcuts are tried first, as in the Douglas-Peucker method, and then single vertices until
none can go. So no one vertex of the result could be removed safely, though another choice of
vertices might be smaller.

## A feature's own tolerance
A region or a route may have the property `tolerance`. All of its rings or parts are then simplified
at that distance in place of `--tolerance`, whether it's finer or coarser:

    { "type": "Feature",
      "properties": { "name": "High Street", "tolerance": 0.5 },
      "geometry": { "type": "LineString", "coordinates": [[0, 20], [20, 22], [40, 20]] } }

- The value is a JSON number that's written as a plain decimal from 0 up. Every digit counts, and
  the new map has it just as it was written. Even a million digits add little time, except at a
  vertex whose distance matches the tolerance to some 80 places, where they may all be needed. So
  thousands of digits can take minutes if very many vertices match them. The answer is still exact.
- Without the property, or with `null`, a feature uses `--tolerance`, which is always required.
- Any other value, such as `-1`, `1e3`, `"5"` or `true`, makes the map invalid. On a town the
  property is ignored.
- **A shared stretch gets the finest tolerance of the regions and routes that run along it,**
  including those that use `--tolerance`. So a coarse moor stays detailed where it borders a fine
  district. A road that only crosses a region, or lies inside it, keeps its own tolerance.

## How far it can be trusted
**Proved,** for all inputs:
- A tolerance is exactly the decimal number in its text, and any plain decimal is accepted. Two
  tolerances are compared without rounding.
- The tests of which side of a line a point is on, whether it's on a segment, whether two segments
  cross and whether a point is within the tolerance of a segment never round or overflow.
- Each shortcut that's taken is within its stretch's tolerance of every original vertex that it
  skips.
- The test of whether a shortcut would pass over a point, run into it or leave it behind is exact.
- If a map is refused because two edges cross, the two in the message do cross. That they're edges
  of the regions named is only tested.
- The point that's worked out for a crossing is exactly on both lines, and such points are compared
  with each other and with lines without rounding.

**Checked on every run, by a check that's proved.** The new map's text is read back and compared
with the input before it's saved, and nothing else writes a file. If this final check fails, that's
a bug: nothing is saved, and the exit code is 101. It's proved to pass only if all of this is true
of the two maps, as the program reads them (src/rules.stet):
- The new map has the same towns, the same regions, polygons and holes, and the same routes and
  parts. Each region and route has the same tolerance of its own, if it had one.
- Each ring and each part of a route keeps its vertices in order, and a part keeps its ends. Any
  vertices that they gain are exactly on their old lines.
- Every spot on a new edge is within the tolerance of the stretch that it replaced, and every spot
  on an old ring or route is within the tolerance of the new one. That's the feature's own
  tolerance, or else `--tolerance`, whatever its neighbors were given.
- Each town is inside, outside or on each ring just as it was, and so is each vertex that remains.
- No shortcut on a route passes over a town or a vertex that remains, runs into one or leaves one
  behind.
- A vertex that's removed is removed from every ring and route, so a shared stretch stays the same
  in each. A vertex stays if lines part ways there, or if a route turns straight back.
- No two borders cross, and no ring's vertex is in the middle of a border's edge.
- Routes cross borders, each other and themselves at just the same edges as before, and no vertex of
  any line is in the middle of an edge.

The last three rules are proved only if some earlier work was right, and that work is only tested.
All three need each vertex that lay in the middle of an edge to have been added to that edge, or
taken out of every line if that edge ran along them. The second also needs a
map whose borders cross to have been refused. The third needs every crossing to have been found, and
the four vertices around it kept.

**Checked on every run, by code that's only tested.** The new map goes through the same checks as
the input. It has to be valid, so no regions overlap, and to have the same junctions and the same
regions on the sides of each border. Nothing that's proved would catch a strip of water whose two
shores had collapsed into one edge, or a crossing that had lost one of its four vertices.

**Only tested:**
- Reading a map, which includes finding each feature's `tolerance` and refusing a wrong one, copying
  the properties and the members that aren't used, and putting the checked text in the file.
- That no stretch is simplified at a finer tolerance than its features ask for.
- That every invalid map is refused and no other, that the flaw that's reported is really in the
  regions named, and that each place where lines touch or cross is found.
- That each route passes through the same regions in the same order.
- That the new map always passes the final check, that each ring still runs the same way around,
  and that no more vertices could go.
- That each reported reason is true and is the first that applies, that what it names is at the
  place that it gives, and the report's counts.
- The speed, on the large maps in test/. `slow/shapes.sh tmp/simplify-map` tries more of them, and
  isn't part of `stet test`. Memory is only measured by hand.

The geometry is compared with a plain model on random maps, with and without routes, which are also
magnified to fill 64 bits and sheared until their lines are nearly parallel. The model looks for
each reported flaw too, in small maps that were spoiled at random, and judges what the final check
lets through of maps that were thinned at random. It also judges maps whose features were given
tolerances at random, bays that are crowded with borders and routes, and closely packed lines.
