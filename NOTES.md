# Notes

## Open questions about the spec
- **What are coordinates?** The spec says only that directions are integers. Points are pairs of Ints too, over the whole 64-bit range, so that every comparison is exact. A caller with floats picks a unit, such as millimeters.
- **Is a point on the boundary inside?** Here it is, since the outline is made of points that were visited.
- **What is "width"?** Here it's the narrowest gap between two parallel lines that hold every point, at any angle, and not the extent along x.
- **Does "merge freely" cover summaries with different directions?** Here such a merge is refused, even if one summary is empty, or has all of the other's directions. The alternative is to keep just the directions that they share, which would loosen the bounds without saying so.
- **Should the number of directions have a limit?** Here only memory limits it. `Directions.spread` accepts up to 2³¹ − 1 for each quadrant, and measuring with a million takes over 400 MB. So a caller who reads that number from outside has to limit it. The alternative is to refuse any above a limit that the owner chooses.

## Rules that must always hold
1. Every point that I've added lies within the outer polygon.
2. Every vertex of the inner polygon is a point that I added.
3. The same points give me the same summary, in whatever order they arrive and however they're split up and merged.
4. I'm told "inside" or "outside" only when that's true of the full convex outline, and I'm told "undecided" only between the two polygons.
5. The true width, diameter and area are never below their lower bounds or above their upper ones, even by a rounding error, and even as the range is printed.
6. A summary keeps one point for each direction, however long the stream is.
7. Asking for my extent never crashes or hangs my program.

## Other rules
- An empty summary has a width, diameter and area of 0, and every point is outside it.
- When points tie in a direction, the one on the left as you face that way is kept, so it's a corner of the full outline.
- Directions that point the same way count as one, and their order doesn't matter. So summaries merge even if their directions were written differently.
