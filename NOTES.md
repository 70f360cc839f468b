# Notes

## Open questions about the spec
None.

## Rules that must always hold
1. Every point that I've added lies within the outer polygon.
2. Every vertex of the inner polygon is a point that I added.
3. The same points give me the same summary, in whatever order they arrive and however they're split up, merged and thinned.
4. I'm told "inside", "outside", "near" or "apart" only when that's true of the full convex outlines at my margin, and I'm told "undecided" only when the polygons don't settle it.
5. The true width, diameter and area, and the true distance to a point or between two outlines, are never below their lower bounds or above their upper ones, even by a rounding error, and even as the range is printed.
6. A summary keeps one point for each direction, however long the stream is.
7. Asking for my extent, a distance or a verdict never crashes or hangs my program, for any coordinates, directions or margin.
8. Thinning never changes the summary that I started from.
9. Whether a thinning is refused depends on the two sets of directions alone. One that works gives the summary that I'd get by starting over.
10. If new directions include all the old ones, a verdict on the same points that was settled stays the same.
11. Making a direction in the checked way, by `Direction.of`, never stops my program.

## Other rules
- Coordinates are whole 64-bit numbers.
- The boundary is inside.
- Width is the narrowest gap between two parallel lines that hold every point, at any angle.
- A merge of different directions is refused, even if one summary is empty, or has all of the other's directions.
- Thinning to more directions than a summary has is refused, even if it's empty. They're counted after repeats are dropped, and an equal number is allowed.
- Any other thinning is refused exactly when the summary lacks a new direction, even if it's empty. The failure names the first such direction, counterclockwise from the positive x axis, in lowest terms.
- Only memory limits the number of directions.
- Distance is the shortest straight line, at any angle. It's 0 when two things touch or cross, or one holds the other.
- A distance's lower bound comes from the outer polygons, and its upper bound from the inner ones. Each is the nearest float on its safe side.
- A margin is a whole number from 0 to the largest coordinate. Verdicts compare it with the exact distances, and a distance that equals it is within it.
- Any two summaries can be compared, whatever their directions. Swapping them changes no answer.
- A question takes time in proportion to the number of directions, or for two summaries, to the sum of theirs.
- An empty summary has a width, diameter and area of 0, and no distance from anything. At any margin, every point is outside it and every summary is apart from it.
- When points tie in a direction, the one on the left as you face that way is kept, so it's a corner of the full outline.
- Directions that point the same way count as one, and their order doesn't matter. So summaries merge even if their directions were written differently.
