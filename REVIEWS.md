# Reviews

## 2027-01-06, of a951037
Two bugs were found. Neither makes the saved map wrong.

### Bug 1: the report names a border where there's only a route
Run this map with `--tolerance 10`:

    {"type":"FeatureCollection","features":[
    {"type":"Feature","properties":{"name":"Main"},"geometry":{"type":"Polygon",
     "coordinates":[[[0,0],[50,10],[100,0],[100,100],[0,100],[0,0]]]}},
    {"type":"Feature","properties":{"name":"Isle"},"geometry":{"type":"Polygon",
     "coordinates":[[[50,2],[56,2],[52,5],[50,2]]]}},
    {"type":"Feature","properties":{"name":"Ferry"},"geometry":{"type":"LineString",
     "coordinates":[[30,1],[40,1]]}}]}

**Right answer:** the shortcut across Main's bay would jump over both Isle and Ferry. A route is
named only if no border is jumped over (NOTES.md), so the reason should end `jump over the border at
(50, 2)`, or at another of Isle's vertices. Rule 7 says that each reason is true.

**What it did:** it printed this, though no border is at (30, 1), which is just an end of Ferry:

    (50, 10) line: the shortcut would jump over the border at (30, 1)

The same thing happened in 17 of the random maps below.

### Bug 2: 200 close, nested lines take two minutes
This Python prints 200 circles of 5,000 vertices each, like the contours of a cliff. Run that map
with `--tolerance 100000000`:

    import json
    from math import cos, sin, pi
    def circle(r):
        line = [[round(r * f(2 * pi * j / 5000)) for f in (cos, sin)] for j in range(5000)]
        return {"type": "LineString", "coordinates": line + line[:1]}
    features = [{"type": "Feature", "geometry": circle(10**9 - 500 * i)} for i in range(200)]
    print(json.dumps({"type": "FeatureCollection", "features": features}))

**Right answer:** a result in seconds. Rule 9 promises that for a million vertices, and leaves out
only *thousands* of lines side by side.

**What it did:** it took 117 s with nothing else running. Beside other runs, it took 78 s at
`--tolerance 1000000`, and 127 s as 200 ring-shaped regions with no routes. 400 circles of 2,500
vertices, 1,000 apart, were stopped after 200 s. The 200 circles take 31 s if the innermost is listed
first. The lines have to be very close for their size: with a radius of 1,000,000 and 100 or 1,000
between them, they take 5 to 11 s.

### Known gaps, for the owner to decide
- **A long tolerance that many vertices match.** One route of a million vertices, half of them
  exactly 5/13 from its chord, took 56 s with 5/13 written to 100,000 places, and 1.5 s with 7
  places. Both left just its two ends, as they should. README.md names this gap, but rule 9 doesn't
  allow for it. It takes a map that's built for the purpose. Should rule 9 leave it out?

The owner has already settled the other two that were tried. 3,000 straight roads that each cross
3,000 others took 33 s, and a sliver left between two neighbors was kept as water, with no warning.

### What else was tried, and held
- 23,000 random maps, judged by a separate checker in exact arithmetic. They had holes, islands,
  towns, mixed tolerances, and routes that cross, follow, loop and double back. Half were magnified
  or sheared to nearly 64 bits. It checked each feature's tolerance, shared stretches, junctions,
  crossings, towns, the direction of rings, the counts of vertices and junctions, each reason, and
  that no more vertices could go.
- About 100 odd files: `tolerance` twice, escaped, nested or of the wrong type, odd names,
  coordinates at and past the limits or nearly whole, unused members, and files that were empty, cut
  short, doubled or not UTF-8.
- OUT as a link or a hard link to MAP, a link elsewhere, a folder, a full disk and standard output.
- Over 20 other large maps, most of a million vertices: stairs, zigzags, 250,000 islands with their
  own tolerances, 250,000 holes, a grid of roads, 1,000 routes on one road, and a coarse coast
  beside a fine road. None took over 13 s.

## 2027-01-07, of ddc4b42
Three more bugs were found, all in speed, and each on an unusual map. No wrong answer was found. The
code hasn't changed since the review above, so its bugs 1 and 2 are still open.

Each bug's map is written to the file `map` by this Python, followed by the bug's own call of
`save`. Each has about a million vertices and no crossings, and was timed with nothing else running.

    import json
    def feature(kind, coordinates, **properties):
        geometry = {"type": kind, "coordinates": coordinates}
        return {"type": "Feature", "properties": properties, "geometry": geometry}
    def island(x, y, **properties):
        ring = [[x, y], [x + 5, y], [x + 5, y + 5], [x, y + 5], [x, y]]
        return feature("Polygon", [ring], **properties)
    def islands(**properties):
        return [island(i % 500 * 10, i // 500 * 10, **properties) for i in range(250000)]
    def save(features):
        text = json.dumps({"type": "FeatureCollection", "features": features})
        open("map", "w").write(text.replace('"LONG"', "9." + "3" * 10**6))

### Bug 3: 200 straight routes along one detailed road take 94 s and 3.5 GB
Run this map with `--tolerance 1`:

    road = feature("LineString", [[x, 0] for x in range(10**6)])
    save([road] + [feature("LineString", [[0, 0], [10**6 - 1, 0]])] * 200)

**Right answer:** a result in seconds (rule 9), in the 300 to 700 MB that README.md gives. The 200
routes add just 400 positions to the file, and every line ends up with two vertices.

**What it did:** it took 94 s and 3.5 GB. The road alone takes 1 s and 233 MB. Each route adds about
half a second and 16 MB, so a few hundred more would fill a laptop's memory. Beside other runs,
1,000 routes on a road of just 50,000 vertices took 24 s and 789 MB.

### Bug 4: 500 routes of three vertices, bent around an archipelago, take 69 s
Run this map with `--tolerance 100000`:

    bends = [[2500, 10000 + 20 * i] for i in range(500)]
    save(islands() + [feature("LineString", [[-20000, -100], b, [25000, -100]]) for b in bends])

**Right answer:** a result in seconds. Rule 9 leaves out only *thousands* of lines side by side.

**What it did:** it took 69 s. With `--tolerance 1000` it takes 5 s, and keeps just as many
vertices. Beside other runs, 100 routes on a map much like it took 23 s. Unlike in bug 2, the routes
have just one vertex each that could go, and nearly all of the map's vertices are on the islands.

### Bug 5: one long tolerance takes 149 s if its feature is listed first
Run this map with `--tolerance 1`. Its first island's tolerance is 9.333… to a million places:

    save([island(-9, -9, tolerance="LONG")] + islands(tolerance=2.5))

**Right answer:** a result in seconds (rule 9). README.md says that "even a million digits add
little time", except at a vertex whose distance matches the tolerance. None comes near it here, so
this isn't the known gap above.

**What it did:** it took 149 s. The same map takes 4 s with that island listed last. Beside other
runs, it took 14 s with 100,000 places, and 5 s with 0.333… in place of 9.333….

### What else was tried, and held
- **Refusals (rule 8).** 75,000 small random maps, two thirds of them invalid, with holes and
  polygons that touch, repeat, nest and stray. A separate exact checker judged whether each should
  be refused, and whether the flaw was really at the place and in the regions named.
- **Rule 11.** Those maps, about 1,000 larger ones and four of a million points gave the same map
  and report as a build of 8ff86c6, from before the ticket. The four took about as long in each.
- 2,000 random maps of up to 60,000 vertices, with ragged borders, tangled routes and towns, half
  with mixed tolerances. None panicked. Each result was accepted as input in its turn, with the
  counts of vertices and junctions that its report gave.
- About 45 odd files: a byte-order mark, CRLF, half a surrogate pair, a map inside another's
  properties, members nested 200,000 deep, `properties` twice or not an object, and huge exponents.
- Named pipes, dangling and looping links, names that are long or not UTF-8, MAP as standard input
  and OUT at once, MAP replaced during a run, two runs with one OUT, and runs killed part way.
  OUT was always whole, and kept its permissions. With `/dev/stdout` as OUT the report follows the
  map, so a second run that reads that pipe refuses it, and saves nothing.
- About 20 other maps of up to a million vertices: close river banks, half a million towns along a
  coast or at one point, mileposts on a straight road, and a noisy ring that fills 64 bits. None
  took over 11 s. A ring of five million vertices took 31 s, and 30 tolerances of a million digits
  each took 20 s.
