# Notes

## Open question
**Does rule 9 have to hold where thousands of long lines run side by side?** It doesn't today. A
search beside one of them looks at many of the others, so the time grows faster than the map.
- A million vertices in 333,333 long, slanted strips take about 50 s, even at a tolerance of 20.
- A spiral of 600,000 vertices and 6,000 turns takes about 110 s at a tolerance of 10^6, and over
  300 s at 10^9 if it has 30,000 towns in its arm. With 600 turns, that takes about 30 s.

The likely mend is to keep the whole map as triangles and walk from one to the next, in place of
searching an index of points. The final check's search would then need a new proof. The rule stands
until the owner decides.

## Rules that must always hold
1. No border strays from its original course by more than the tolerance.
2. Neighbors have the same border, vertex for vertex, and the same junctions as before. No gap or
   overlap appears.
3. No lines cross, and none touch that didn't touch before.
4. No island, hole or region collapses.
5. Every town stays in its region. A town on a border stays on that border, and no other town ends
   up on one.
6. Every test of side, intersection and distance is exact, whatever the coordinates.
7. Each vertex that remains is a junction, or is reported with a true reason why it couldn't go.
8. The flaw that a map is refused for is really in it, in the regions and at the place named. An
   overlap or a stray hole is only reported if the rings concerned neither cross nor touch
   themselves.
9. A map of a million vertices is simplified, or refused, in seconds.

## Other rules that a user would notice
- A vertex exactly at the tolerance is allowed. A tolerance of 0 removes only vertices that lie on a
  straight line.
- A junction is a point where three or more lines meet.
- A vertex in the middle of a neighbor's edge is added to that neighbor's ring before anything is
  removed, so a ring can gain a vertex.
- Ground that no region covers is water, so it's accepted and kept, even if it was left by accident.
  It can't collapse, any more than an island can.
- Rings may run either way, and keep their direction. A vertex that's repeated at once counts once.
- If several reasons block a removal, the report gives the first of tolerance, collapse, line and
  town. It leaves out a border that has nothing left but its junctions.
- The report counts a vertex once, however many rings have it.
- A feature with no name is called by its position, as in `features[3]`. Names needn't be unique.
  If a feature has two, the last one counts.
- Any other kind of geometry, an empty polygon or a third coordinate makes the map invalid.
- A ring that crosses or touches itself is reported by two edges that cross, or by the point where
  it touches itself. That goes for holes and shared borders too.
- If a map has several flaws, only one is reported, and always the same one.
- A whole coordinate may be written with a point or an exponent, as in `3.000` or `1.5E7`, unless
  its value has more than 15 digits, so that a float might have rounded it.
- Members that the program doesn't use are copied unchanged, so a `bbox` may no longer be tight.
- OUT is replaced all at once or not at all, and may not be the same file as MAP.
