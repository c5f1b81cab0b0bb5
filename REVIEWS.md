# Reviews

## 2027-01-06, of a951037
Two bugs were found. Neither makes the saved map wrong.

### Bug 1: the report names a border where there's only a route
Run this map with `--tolerance 10`:

    {"type":"FeatureCollection","features":[
    {"type":"Feature","properties":{"name":"Main"},"geometry":{"type":"Polygon",
     "coordinates":[[[0,0],[50,10],[100,0],[100,100],[0,100],[0,0]]]}},
    {"type":"Feature","properties":{"name":"Isle"},"geometry":{"type":"Polygon",
     "coordinates":[[[50,2],[56,2],[52,5],[50,2]]]}},
    {"type":"Feature","properties":{"name":"Ferry"},"geometry":{"type":"LineString",
     "coordinates":[[30,1],[40,1]]}}]}

**Right answer:** the shortcut across Main's bay would jump over both Isle and Ferry. A route is
named only if no border is jumped over (NOTES.md), so the reason should end `jump over the border at
(50, 2)`, or at another of Isle's vertices. Rule 7 says that each reason is true.

**What it did:** it printed this, though no border is at (30, 1), which is just an end of Ferry:

    (50, 10) line: the shortcut would jump over the border at (30, 1)

The same thing happened in 17 of the random maps below.

### Bug 2: 200 close, nested lines take two minutes
This Python prints 200 circles of 5,000 vertices each, like the contours of a cliff. Run that map
with `--tolerance 100000000`:

    import json
    from math import cos, sin, pi
    def circle(r):
        line = [[round(r * f(2 * pi * j / 5000)) for f in (cos, sin)] for j in range(5000)]
        return {"type": "LineString", "coordinates": line + line[:1]}
    features = [{"type": "Feature", "geometry": circle(10**9 - 500 * i)} for i in range(200)]
    print(json.dumps({"type": "FeatureCollection", "features": features}))

**Right answer:** a result in seconds. Rule 9 promises that for a million vertices, and leaves out
only *thousands* of lines side by side.

**What it did:** it took 117 s with nothing else running. Beside other runs, it took 78 s at
`--tolerance 1000000`, and 127 s as 200 ring-shaped regions with no routes. 400 circles of 2,500
vertices, 1,000 apart, were stopped after 200 s. The 200 circles take 31 s if the innermost is listed
first. The lines have to be very close for their size: with a radius of 1,000,000 and 100 or 1,000
between them, they take 5 to 11 s.

### Known gaps, for the owner to decide
- **A long tolerance that many vertices match.** One route of a million vertices, half of them
  exactly 5/13 from its chord, took 56 s with 5/13 written to 100,000 places, and 1.5 s with 7
  places. Both left just its two ends, as they should. README.md names this gap, but rule 9 doesn't
  allow for it. It takes a map that's built for the purpose. Should rule 9 leave it out?

The owner has already settled the other two that were tried. 3,000 straight roads that each cross
3,000 others took 33 s, and a sliver left between two neighbors was kept as water, with no warning.

### What else was tried, and held
- 23,000 random maps, judged by a separate checker in exact arithmetic. They had holes, islands,
  towns, mixed tolerances, and routes that cross, follow, loop and double back. Half were magnified
  or sheared to nearly 64 bits. It checked each feature's tolerance, shared stretches, junctions,
  crossings, towns, the direction of rings, the counts of vertices and junctions, each reason, and
  that no more vertices could go.
- About 100 odd files: `tolerance` twice, escaped, nested or of the wrong type, odd names,
  coordinates at and past the limits or nearly whole, unused members, and files that were empty, cut
  short, doubled or not UTF-8.
- OUT as a link or a hard link to MAP, a link elsewhere, a folder, a full disk and standard output.
- Over 20 other large maps, most of a million vertices: stairs, zigzags, 250,000 islands with their
  own tolerances, 250,000 holes, a grid of roads, 1,000 routes on one road, and a coarse coast
  beside a fine road. None took over 13 s.
