# Notes

## Open questions
None.

## Rules that must always hold
1. No region or route strays from its original course by more than the tolerance that it was given.
   That's its property `tolerance`, or else `--tolerance`.
2. Neighbors have the same border, vertex for vertex, and the same junctions as before. No gap or
   overlap appears.
3. No borders cross. No lines, of borders or routes, cross or touch that didn't before, and none
   jumps over another.
4. No island, hole, region or closed route collapses, and no two stretches end up on one edge.
5. Every town stays in its region, and on its side of each route. A town on a border or a route
   stays on it, and no other town ends up on one.
6. Every test of side, intersection and distance is exact, whatever the coordinates.
7. Each vertex that remains is a junction, or is reported with a true reason why it couldn't go.
   Whatever the report says is in a shortcut's way really is at the place named.
8. The flaw that a map is refused for is really in it, in the regions and at the place named. An
   overlap or a stray hole is only reported if the rings concerned neither cross nor touch
   themselves.
9. A map of a million vertices, with tens of thousands of crossings, is simplified or refused in
   seconds and under 1 GB, in whatever order its features are listed, and also with hundreds of
   lines along, around or beside each other. That doesn't cover thousands of long lines that run
   side by side, or that all cross each other, or a tolerance of thousands of digits that very many
   vertices match to some 80 places. The answer is still exact there.
10. Each route meets the same borders and routes at exactly the same crossings and junctions as
    before, and passes through the same regions in the same order. A river that was a border still
    is, vertex for vertex.
11. Speed on an unusual map is never paid for by an ordinary one, which stays as fast and keeps no
    more than 1% more vertices. Where speed needs it, a map may keep another choice of vertices.

## Other rules that a user would notice
- A vertex exactly at the tolerance is allowed. A tolerance of 0 removes only vertices that lie on a
  straight line.
- A stretch that several regions or routes share is simplified at the finest of their tolerances,
  since rules 1, 2 and 10 allow nothing coarser. One without the property counts there with
  `--tolerance`. Lines that only cross or meet at a point don't affect each other's tolerance.
- A feature's `tolerance` is `null`, or a JSON number that `--tolerance` would accept, of any
  length. Anything else, even `-0` or `1e0`, makes the map invalid. If it's there twice, only the
  last one is looked at, and on a town it's never looked at. One that isn't JSON at all, such as
  `.5`, is a syntax error.
- A vertex in the middle of any edge, of a ring or a route, is added to that edge before anything is
  removed, so a ring or a route can gain a vertex. Junctions are found after that, so edges that
  cross at a third line's vertex just meet there.
- If that would add over a million vertices to a map with routes, only the junctions are added. The
  other vertices in the middle of an edge are then the first to be removed, from every line.
- A junction is a point where three or more lines meet, counting a shared line once. So is each end
  of a route's part, even a closed one, each vertex where a part turns straight back, and each of
  the four ends of two edges that cross. No vertex is added at a crossing.
- A shortcut passes over a town or a vertex if it and the stretch that it replaces go around that
  point, even twice. So a route that spirals around a town keeps its turns.
- A route with no parts, or with a part that has fewer than 2 distinct positions, makes the map
  invalid. Routes never cause or hide a flaw in the regions.
- Ground that no region covers is water, so it's accepted and kept, even if it was left by accident.
  It can't collapse, any more than an island can.
- Rings may run either way, and keep their direction. A vertex that's repeated at once counts once.
- If several reasons block a removal, the report gives the first of tolerance, collapse, line and
  town. It leaves out a stretch that has nothing left but its junctions.
- The report counts a vertex once, however many rings and routes have it. `Routes` counts features,
  and is left out if there are none. `Borders` counts the stretches that bound a region, cut at all
  junctions.
- A stretch that bounds a region is listed as a border, even if a route follows it. Stretches of
  route alone come after those, in the file's order and then along the route. Each runs from its
  lesser end, as a border does, and a town that blocks one would move across, onto or off the route.
- A shortcut that would jump over a border names a vertex of a border that it would jump over, even
  if it would jump over routes too. One that would jump over routes alone names a route. Wherever
  several routes could be named, it's the first in the file.
- A feature with no name is called by its position, as in `features[3]`. Names needn't be unique.
  If a feature has two, the last one counts.
- Any other kind of geometry, an empty polygon or a third coordinate makes the map invalid.
- A ring that crosses or touches itself is reported by two edges that cross, or by the point where
  it touches itself. That goes for holes and shared borders too.
- If a map has several flaws, only one is reported, and always the same one.
- A whole coordinate may be written with a point or an exponent, as in `3.000` or `1.5E7`, unless
  its value has more than 15 digits, so that a float might have rounded it.
- Members that the program doesn't use are copied unchanged, so a `bbox` may no longer be tight.
- OUT is replaced all at once or not at all, and may not be the same file as MAP.
