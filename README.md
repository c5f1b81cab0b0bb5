# simplify-map

Makes a lighter version of a map of adjoining regions. Neighbors keep identical borders and the same
junctions, no lines cross or newly touch, no island collapses, and every town stays in its region.

    stet build -o tmp/simplify-map
    tmp/simplify-map examples/districts.geojson tmp/light.geojson --tolerance 5

That saves the new map, and prints why each remaining vertex had to stay. The report begins:

    Regions: 3
    Towns: 1
    Borders: 5 (2 shared)
    Vertices: 22 before, 14 after
    Junctions, which always stay: 2
    Blocked removals: 12 (7 tolerance, 1 line, 3 collapse, 1 town)

    Border between "West" and "East", from (50, 0) to (50, 60):
      (54, 30) town: the shortcut would move "Millford" at (52, 30) out of "West"

The exit code is 1 for an invalid map, 2 for a wrong command line or a map that can't be read, and 3
if the new map or the report can't be written. A million vertices take a few seconds and 300 to
500 MB. A map where thousands of long lines run side by side, as in a tight spiral, can take minutes.
NOTES.md has the cases.

## Maps
A map is a GeoJSON FeatureCollection. Each Polygon or MultiPolygon is a region, each Point is a town,
and the property `name` is used in messages. Coordinates are signed 64-bit integers, and the
tolerance is a decimal number in the same units. Only the rings change in the new map.

- Regions may have holes and islands, enclose each other and touch at points.
- A map is refused if edges cross, regions overlap, a ring touches itself, a hole isn't inside its
  polygon, or two rings of one region share an edge.
- Neighbors needn't list the same vertices along the border that they share.
- **A town exactly on a border belongs to every region that it touches,** and stays exactly on that
  border. No other town ends up on one. A town outside all the regions stays outside.

Long shortcuts are tried first, as in the Douglas-Peucker method, and then single vertices until none
can go. So no one vertex of the result could be removed safely, though another choice of vertices
might be smaller.

## How far it can be trusted
**Proved,** for all inputs:
- The tolerance is exactly the decimal number that was typed, and any plain decimal is accepted.
- The tests of which side of a line a point is on, whether it's on a segment, whether two segments
  cross and whether a point is within the tolerance of a segment never round or overflow.
- Each shortcut that's taken is within the tolerance of every original vertex that it skips.
- What a shortcut does to a point is what a plain count over every edge would give, and the final
  check's search skips no town or vertex that it affects.
- Two edges that are reported as crossing do cross.

**Checked on every run, by a check that's proved.** The new map's text is read back and compared
with the input before it's saved, and nothing else writes a file. If the check fails, that's a bug,
and the program stops with 101. It's proved to pass only if all of this is true (src/rules.stet):
- The new map has the same towns, and the same regions, polygons and holes.
- Each ring keeps its vertices in order. Any that it gains are exactly on its old edges.
- Every spot on a new edge is within the tolerance of the stretch that it replaced, and every spot
  on an old ring is within the tolerance of the new one.
- Each town is inside, outside or on each ring just as it was, and so is each vertex that remains.
- A vertex that goes, goes from every ring, and was joined to the same two vertices in each. So the
  junctions stay, and neighbors keep the same vertices along their border.
- No two edges cross, and no vertex is in the middle of an edge, if that was so before any vertex
  was removed.

The last two start from the input's rings with their neighbors' vertices added. That none of those
vertices was missed, and that no edges crossed to begin with, is up to the sweep that validates the
input, which is only tested. The others don't rely on the sweep. All of them are about the two files
as this program's reader sees them, and the reader is only tested.

**Checked on every run, by that sweep:** the new map is valid, has no new junction, and has the same
regions on the sides of each border. Only this part of the final check would catch two borders that
had collapsed into one edge.

**Only tested:**
- Reading a map, copying the members that aren't used, and putting the checked text in the file.
- The sweep: that it refuses every invalid map and no other, and that the flaw that it reports is
  really in the regions named.
- That the simplifier's map passes the final check, that each ring still runs the same way around,
  and that no more vertices could go.
- That each reported reason is true and is the first that applies, and the report's counts.
- The speed, on the large maps in test/. `slow/shapes.sh tmp/simplify-map` tries more of them, and
  isn't part of `stet test`.

The geometry is compared with a plain model on random maps, which are also magnified to fill 64 bits
and sheared until their lines are nearly parallel. The model looks for each reported flaw too, in
small maps that were spoiled at random, and judges what the final check lets through of maps that
were thinned at random.
