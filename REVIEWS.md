# Reviews

## 2027-01-08, at eab9f97
**No bug found.**

### What I tried
All of it ran through a separate program that imports the package.
- **20,000 summaries against a new, exact model.** They had many ties, points in or nearly in line, no points, coordinates at the ends of Int, and nearly parallel directions. Every polygon, bound, printed range, thinning and refusal matched, and so did the verdicts at the margins on each side of a distance.
- **The same stream in other ways:** shuffled, doubled, split and merged, merged with itself, and restored from JSON. The summaries were equal. JSON that's cut short, or has a zero or oversized direction, is refused. Code that forges or edits a summary's fields doesn't compile.
- **Large input.** With a circle in 80,000 directions, each question took under 0.2 s, about four times as long as in 20,000. With a triangle in four million, each took under 0.3 s.
- **README's three examples and its speeds,** which are as it says, and the demo.

### Known gaps, for the owner to decide
README.md or NOTES.md names each of these, or one like it.
1. **A thinning that works on trial data can be refused on real data, when it's too late to start over.** In 100 directions, the corners of a 40 by 30 box thin to 8. Add an oval lap of 100 by 10 m, in millimeters, and it fails with `UnknownReach`. That lap won't go from 360 or 1,000 directions to 16 either. Refusing is sound, but nothing warns the caller when the directions are chosen. This is the open question in NOTES.md.
2. **Thinning is sometimes refused though only one answer is possible.** (±1, 0) and (0, ±1) in 12 directions won't thin to 8, since the summary "may not have kept the farthest point in the direction (1, 1)". Yet the only other whole point in its outer polygon is (0, 0).
3. **Restoring a summary in directions that it lacked gives wrong answers, with no warning.** Keep (±10, 0), (0, ±10) and (6, 6) in 12 directions, and add its `inner()` to a new summary in 8. That calls (6, 6) outside, though it was visited. README warns against this, but it's the obvious way round gap 1, and saving is left to the caller.
4. **An empty summary passes every clearance check.** If a robot's log or its zone got no points, `proximity` says `:apart`, for which README's example prints "It kept clear." The ticket on distances asked for that verdict.
5. **An unchecked number from outside can stop the caller's program.** `Directions.spread(2147483647)` runs out of memory. A negative margin panics in the caller, and so do `spread(0)`, the direction (0, 0) and a component of −2³¹.
6. **A bound that's printed by itself can be on the wrong side.** For a diameter of exactly 2⁶⁰, `low` prints as 1152921504606847000, which is 24 too high. The whole `Bounds` prints correctly.
