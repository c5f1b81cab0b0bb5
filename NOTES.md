# Notes

## Open questions
None.

## Rules that must always hold
1. No region or route strays from its original course by more than the tolerance that it was given.
2. Lines that shared a stretch still share it, vertex for vertex, whether they're neighbors or a
   river and its border. The junctions are the same as before, and no gap or overlap appears.
3. No borders cross. Lines cross and touch exactly where they did before and nowhere else, and none
   jumps over another. So each route passes through the same regions in the same order.
4. No island, hole, region, gap or closed route collapses, and no two stretches end up on one edge.
5. Every town stays in its region, and on its side of each route. A town on a border or a route
   stays on it, and no other town ends up on one.
6. Every test of side, intersection and distance is exact, whatever the coordinates and however long
   the tolerance.
7. Each vertex that remains is a junction, or is reported with a true reason why it couldn't go.
   Whatever the report says is in a shortcut's way really is at the place named.
8. The flaw that a map is refused for is really in it, in the regions and at the place named. An
   overlap or a stray hole is only reported if the rings concerned neither cross nor touch
   themselves.
9. A map of a million vertices is simplified or refused in seconds and under 1 GB, in whatever order
   its features are listed, within the limits on speed that README.md gives.

## Other rules that a user would notice
Reading a map:
- A whole coordinate may be written with a point or an exponent, as in `3.000` or `1.5E7`, unless
  its value has more than 15 digits, so that a float might have rounded it.
- Rings may run either way, and keep their direction. A vertex that's repeated at once counts once.
- An empty polygon, a route with no parts or a third coordinate makes the map invalid.
- A `tolerance` of `-0` is invalid too. One that isn't JSON at all, such as `.5`, is a syntax error.
- If a feature has `name` or `tolerance` twice, only the last one is looked at.
- A feature with no name is called by its position, as in `features[3]`. Names needn't be unique.
- Ground that no region covers is water, so it's accepted and kept, even if it was left by accident.
- If a map has several flaws, only one is reported, and always the same one. Routes never cause or
  hide a flaw in the regions.
- A ring that crosses or touches itself is reported by two edges that cross, or by the point where
  it touches itself. That goes for holes and shared borders too.

Simplifying it:
- A vertex exactly at the tolerance is allowed. A tolerance of 0 removes only vertices that lie on a
  straight line.
- A vertex in the middle of any edge is added to that edge before anything is removed, so a ring or
  a route can gain a vertex. If that would add over a million vertices to a map with routes, only
  the junctions are added, and the other such vertices are left out of every line.
- A junction is a point where three or more lines meet, counting a shared line once. So is each end
  of a route's part, even a closed one, each vertex where a part turns straight back, and each of
  the four ends of two edges that cross. No vertex is added at a crossing, but edges that cross at a
  third line's vertex gain that vertex, and then just meet there.
- A shortcut passes over a town or a vertex if it and the path that it replaces go around that
  point, even twice. So a route that spirals around a town keeps its turns.

The report:
- It counts a vertex once, however many rings and routes have it. `Routes` counts features, and is
  left out if there are none. `Borders` counts the stretches that bound a region.
- A stretch that bounds a region is listed as a border, even if a route follows it. Stretches of
  route alone come after those, in the file's order and then along the route. Each stretch runs from
  its lesser end, and one that has nothing left but its junctions isn't listed.
- If several reasons block a removal, it gives the first of tolerance, collapse, line and town. A
  town that blocks a stretch of route alone would move across, onto or off the route.
- A shortcut that would jump over a border names a vertex of a border that it would jump over, even
  if it would jump over routes too. One that would jump over routes alone names a route. Wherever
  several routes could be named, it's the first in the file.

The new map:
- Members that the program doesn't use are copied unchanged, so a `bbox` may no longer be tight.
- OUT is replaced all at once or not at all, and may not be the same file as MAP.
