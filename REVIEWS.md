# Reviews

## 2027-01-08, at eab9f97
**No bug found.**

### What I tried
All of it ran through a separate program that imports the package.
- **20,000 summaries against a new, exact model.** They had many ties, points in or nearly in line, no points, coordinates at the ends of Int, and nearly parallel directions. Every polygon, bound, printed range, thinning and refusal matched, and so did the verdicts at the margins on each side of a distance.
- **The same stream in other ways:** shuffled, doubled, split and merged, merged with itself, and restored from JSON. The summaries were equal. JSON that's cut short, or has a zero or oversized direction, is refused. Code that forges or edits a summary's fields doesn't compile.
- **Large input.** With a circle in 80,000 directions, each question took under 0.2 s, about four times as long as in 20,000. With a triangle in four million, each took under 0.3 s.
- **README's three examples and its speeds,** which are as it says, and the demo.

### Known gaps, for the owner to decide
README.md or NOTES.md names each of these, or one like it.
1. **A thinning that works on trial data can be refused on real data, when it's too late to start over.** In 100 directions, the corners of a 40 by 30 box thin to 8. Add an oval lap of 100 by 10 m, in millimeters, and it fails with `UnknownReach`. That lap won't go from 360 or 1,000 directions to 16 either. Refusing is sound, but nothing warns the caller when the directions are chosen. This is the open question in NOTES.md.
2. **Thinning is sometimes refused though only one answer is possible.** (±1, 0) and (0, ±1) in 12 directions won't thin to 8, since the summary "may not have kept the farthest point in the direction (1, 1)". Yet the only other whole point in its outer polygon is (0, 0).
3. **Restoring a summary in directions that it lacked gives wrong answers, with no warning.** Keep (±10, 0), (0, ±10) and (6, 6) in 12 directions, and add its `inner()` to a new summary in 8. That calls (6, 6) outside, though it was visited. README warns against this, but it's the obvious way round gap 1, and saving is left to the caller.
4. **An empty summary passes every clearance check.** If a robot's log or its zone got no points, `proximity` says `:apart`, for which README's example prints "It kept clear." The ticket on distances asked for that verdict.
5. **An unchecked number from outside can stop the caller's program.** `Directions.spread(2147483647)` runs out of memory. A negative margin panics in the caller, and so do `spread(0)`, the direction (0, 0) and a component of −2³¹.
6. **A bound that's printed by itself can be on the wrong side.** For a diameter of exactly 2⁶⁰, `low` prints as 1152921504606847000, which is 24 too high. The whole `Bounds` prints correctly.

## 2027-01-08, at 2856930
**No bug found.** This review looked where the one above didn't, again through an importing program.

### What I tried
- **Long mixed histories.** 200,000 random steps on four summaries matched a new, exact model that keeps every point. They included adding after thinning, thinning twice, carrying on after a refusal, changing a copy, and feeding a summary its own points.
- **Other builds.** Those steps print the same bytes from optimized, development, JavaScript and WebAssembly builds.
- **Every small case.** Each subset of a 3 by 3 grid, in each subset of the 8 spread directions, gave the right polygons and sizes, or the right refusal.
- **A long run.** 50 million points on a growing spiral, with questions and a thinning every 200, peaked at 1.8 MB, as 100,000 points did.
- **Several cores.** 200 parts were built and compared with one shared summary at the same time. They gave the same answers as they do one at a time, and merged to the whole.
- **Awkward directions.** `Directions.of` takes about 0.1 s at most for a million, whether sorted, reversed, shuffled or repeated. With 40,000 nearly parallel ones and as many vertices at the ends of Int, ten questions took 0.6 s, four times as long as with 10,000.
- **What's only tested.** Every spread up to `spread(2000)` has the gaps and includes the spreads that README says. `approximate()` is good to 15 digits, and `Bounds` still print rounded outward inside a list, a record or a log.
- **Shipping.** `stet release` passes, and a caller can prove its own claim that a point it added isn't outside after a merge.

### More known gaps, for the owner to decide
README.md or NOTES.md names or implies each of these.

7. **Each part of a log can be apart from a zone that the robot drove through.** In 8 directions, the zone is the square (±1000, ±1000). One log has (−5000, 0) and (−2000, 0), and the next has (2000, 0) and (5000, 0). At a margin of 500 each is `:apart`, for which README's example prints "It kept clear." Merged, they're `:near`. All three verdicts are true of the outlines, but README doesn't say to merge first, or to start each log with the last position of the one before.
8. **More directions can settle less.** One lane is (0, 0) and (100000, 100000), and another is 1,000 higher. At a margin of 500 they're `:apart` in 8 directions, and `:undecided` in 100, since `spread(n)` has no diagonals when n is odd. README only says that more "usually" give tighter bounds.
9. **Merging first can make a thinning fail.** In 12 directions, one summary has (0, 0) and another has (10, 10). Each thins to 8, and then they merge. Merged first, they fail to thin, with `UnknownReach`. This is gap 1 by another route. NOTES.md's rule 3, that it doesn't matter how points are "split up, merged and thinned", holds only where no thinning is refused.
10. **A saved summary can be damaged with no warning.** A point at x = 2⁵³ + 1 comes back from JavaScript's `JSON.parse` as 2⁵³, and the restored summary calls the real point outside. README asks for a format that keeps Ints exact. Positions in millimeters never get that large.
11. **A robot that drove round a zone is near it at every margin.** The square (±10000, ±10000) is `:near` the zone of gap 7 at a margin of 0, though its sides are 9 m away. The ticket on distances asked for that, and README warns of it.
