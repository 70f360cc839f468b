# Notes

## Open questions about the spec
None.

## Rules that must always hold
1. Every point that I've added lies within the outer polygon.
2. Every vertex of the inner polygon is a point that I added.
3. The same points in the same directions give me the same summary, in whatever order they arrive and however they're split up, merged and thinned. It's the one that I'd get by starting over.
4. I'm told "inside", "outside", "near" or "apart" only when that's true of the full convex outlines at my margin, and I'm told "undecided" only when the polygons don't settle it.
5. The true width, diameter and area, and the true distance to a point or between two outlines, are never below their lower bounds or above their upper ones, even by a rounding error, and even as the range is printed.
6. A summary keeps one point for each direction, however long the stream is.
7. Asking for my extent, a distance or a verdict never crashes or hangs my program, for any coordinates, directions or margin. Nor does making a direction in the checked way, by `Direction.of`.
8. Thinning never changes the summary that I started from.
9. Whether a thinning is refused depends on the two sets of directions alone.
10. If new directions include all the old ones, a verdict on the same points that was settled stays the same.

## Other rules
- When points tie in a direction, the one on the left as you face that way is kept, so it's a corner of the full outline.
- A merge of different directions is refused even if one summary is empty, or has all of the other's directions.
- For `MoreDirections`, the new directions are counted after repeats are dropped.
