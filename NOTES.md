# Notes

## Open questions about the spec
- Is ground that no region covers a mistake in the input? It's taken to be a lake or the sea, so
  it's accepted and kept. A gap that was left by accident isn't noticed.
- How huge may a coordinate be? Any signed 64-bit integer is accepted.

## Rules that must always hold
1. No border strays from its original course by more than the tolerance.
2. Neighbors have the same border, vertex for vertex, and the same junctions as before. No gap or
   overlap appears.
3. No lines cross, and none touch that didn't touch before.
4. No island, hole or region collapses.
5. Every town stays in its region. A town on a border stays on that border, and no other town ends
   up on one.
6. Every test of side, intersection and distance is exact, whatever the coordinates.
7. Each vertex that remains is a junction, or is reported with a true reason why it couldn't go.
