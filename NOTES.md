# Notes

## Open questions
- **Can the records say how deep a dig went?** The spec only has them explain drops, so a record is an area and its dates. A hole that was dug and refilled between two surveys is then invisible, and the refill keeps the older dates. The viewer warns wherever digging is recorded but the surface didn't drop.
- **What does a survey below the liner mean?** It may be noise on bare liner, or a wrong file. It counts as no waste there, since overstating the depth is what puts a drill through the liner, and the viewer warns at that spot.
- **How is settling shared out?** The spec doesn't say, so every layer loses the same fraction. Settling under new fill can't be told from less fill, so only the net change between two surveys counts.

## Rules that must always hold
1. The layers at a spot add up exactly to the distance from the liner to the latest surveyed surface.
2. Recorded digging takes the newest layers first, and leaves what's under the cut as it was.
3. Settling only thins layers. It never thickens, reorders or redates one.
4. A drop is digging only if the records have digging at that spot, between the two surveys that show the drop.
5. A layer's dates run from the last survey that saw the spot to the one that found the layer, so a missing survey widens them.
6. What I read is the spot and the layer under my cursor, at any zoom.
7. A file that's damaged or doesn't line up with the liner is refused, and never drawn as if it were right.
