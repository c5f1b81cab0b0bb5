# simplify-map

Makes a lighter version of a map of adjoining regions. Neighbors keep identical borders and the same
junctions, no lines cross or newly touch, no island collapses, and every town stays in its region.

    stet build -o tmp/simplify-map
    tmp/simplify-map examples/districts.geojson tmp/light.geojson --tolerance 5

That saves the new map, and prints why each remaining vertex had to stay. The report begins:

    Regions: 3
    Towns: 1
    Borders: 5 (2 shared)
    Vertices: 22 before, 14 after
    Junctions, which always stay: 2
    Blocked removals: 12 (7 tolerance, 1 line, 3 collapse, 1 town)

    Border between "West" and "East", from (50, 0) to (50, 60):
      (54, 30) town: the shortcut would move "Millford" at (52, 30) out of "West"

The exit code is 1 for an invalid map, 2 for a wrong command line or a map that can't be read, and 3
if the new map or the report can't be written. A million vertices take a few seconds and about 350 MB.

## Maps
A map is a GeoJSON FeatureCollection. Each Polygon or MultiPolygon is a region, each Point is a town,
and the property `name` is used in messages. Coordinates are signed 64-bit integers, and the
tolerance is a decimal number in the same units. Only the rings change in the new map.

- Regions may have holes and islands, enclose each other and touch at points.
- A map is refused if edges cross, regions overlap, a ring touches itself, a hole isn't inside its
  polygon, or two rings of one region share an edge.
- Neighbors needn't list the same vertices along the border that they share.
- **A town exactly on a border belongs to every region that it touches,** and stays exactly on that
  border. No other town ends up on one. A town outside all the regions stays outside.

Long shortcuts are tried first, as in the Douglas-Peucker method, and then single vertices until none
can go. So no one vertex of the result could be removed safely, though another choice of vertices
might be smaller.

## How far it can be trusted
**Proved,** for all inputs:
- The tests of which side of a line a point is on, whether it's on a segment, whether two segments
  cross and whether a point is within the tolerance of a segment never round or overflow.
- Each shortcut that's taken is within the tolerance of every original vertex that it skips.
- Nothing is saved until the final check has passed. That check passes only if each new ring is
  within the tolerance of all its original vertices, and has no vertex that wasn't on it.

**Checked on every run,** by that final check: the new map is valid, and has the same junctions and
the same neighbors along each border, with every town in the same place. If it fails, that's a bug,
and the program stops with 101.

**Only tested:** reading the map and the tolerance, and writing the map; adding a neighbor's vertices
to an edge, which comes first; the check of a map's validity, junctions and towns, which the final
check uses too; that an invalid map really has the flaw that's reported; the refusals other than the
tolerance; and that each reported reason is true. The geometry is compared with a plain model on
random maps, which are also magnified to fill 64 bits and sheared until their lines are nearly
parallel. The model looks for each reported flaw too, in small maps that were spoiled at random.
