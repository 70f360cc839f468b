# outline

This Stet package is for programs that need the extent of a stream of positions, and can't keep every position. A robot's logger, for example, can ask how much ground the robot has ranged over, whether a point is within that ground, and whether it kept clear of a forbidden zone.

You choose some directions, and a **summary** keeps only the farthest point in each, however long the stream is. Summaries from different robots or days can be merged.

The answers are about the stream's **full outline**, which is the convex shape that a rubber band would make round all of its points. The kept points form an **inner polygon**, the lines through them form an **outer polygon**, and the full outline lies between the two. So a size or a distance comes as a range that holds the true one, and a verdict is `:undecided` when the two polygons don't settle it.

## Getting started
Add the package to your program with `stet add DIR geometry/outline`, where DIR is this folder. Your program proves again that the package can't panic, which takes about half a minute the first time.

Put this in src/main.stet, and run it with `stet run src/main.stet`. The comments show what it prints.

```stet
import geometry/outline { Directions, Outline, Point }

fn main() {
  directions = Directions.spread(2)  // Two in each quadrant: the axes and the diagonals.
  var today = Outline.new(directions), yesterday = Outline.new(directions)
  today.add(Point { x: 0, y: 0 })
  today.add(Point { x: 40, y: 0 })
  yesterday.add_all([Point { x: 5, y: 5 }, Point { x: 0, y: 30 }])
  today.merge(yesterday)

  Console.print("{today.inner().size} and {today.outer().size} vertices")  // 3 and 4 vertices
  Console.print("{today.area()}")  // 600 to 750
  Console.print("{today.diameter()}")  // 50 to 50
  Console.print("{today.locate(Point { x: 10, y: 10 })}")  // inside
  Console.print("{today.locate(Point { x: 10, y: 28 })}")  // undecided
  Console.print("{today.locate(Point { x: 30, y: 30 })}")  // outside
}
```

demo/main.stet maps where two robots have been. To see it, run `stet build demo/main.stet -o tmp/demo && tmp/demo`.

## Units
A point's coordinates are any Ints, which are whole 64-bit numbers, so pick a small unit such as millimeters. Lengths and margins are in the same unit, and areas are in its square. The y axis points up.

## Printing bounds
A size or a distance comes as `Bounds { low, high }`, which are floats that were rounded outward. Printed `Bounds` are rounded outward too, so the decimals still hold the true value. **If you print `low` or `high` by itself, it's rounded either way,** like any float, and may end up on the wrong side.

## Checking clearance
Did a robot keep half a meter clear of a forbidden zone? Ask for their `proximity` at that **margin**. Positions here are in millimeters.

```stet
import geometry/outline { Directions, Outline, Point }

fn clearance(robot: Outline, zone: Outline) -> Text {
  if robot.inner().is_empty() or zone.inner().is_empty() { return "There was nothing to check." }

  match robot.proximity(zone, 500) {
    :apart => "It kept clear."
    :near => "Its outline came within half a meter."
    :undecided => "These directions can't tell."
  }
}

fn main() {
  var robot = Outline.new(Directions.spread(2)), zone = Outline.new(Directions.spread(1))
  robot.add_all([Point { x: 0, y: 0 }, Point { x: 4000, y: 0 }, Point { x: 0, y: 3000 }])
  for (x, y) in [(3000, 3000), (5000, 3000), (5000, 5000), (3000, 5000)] { zone.add(Point { x, y }) }

  Console.print(clearance(robot, zone))  // It kept clear.
  if robot.distance_to(zone) is some(bounds) {
    Console.print("{bounds}")  // 1414.2135623730946 to 1800
  }
}
```

**Check for empty summaries first,** as the example does, or a dead logger or a missing zone would pass. At any margin, every summary is apart from an empty one, and every point is outside it.

Only `:apart` shows that it kept clear, and **"apart" covers only the logged positions and the ground between them.** A robot can cross the zone after one log ends and before the next begins, and each log is still apart from it. So merge a journey's logs first, or start each log with the last position of the one before.

**"Near" speaks of the outlines, and doesn't mean that the robots themselves came close.** An outline fills in all the ground between its positions, and knows nothing of time. So a robot that drove round the zone at a safe distance is near it, and so are two robots that used one aisle on different days.

A distance is the shortest straight line, at any angle. It's 0 when two things touch or cross, or one holds the other. Any two summaries can be compared, whatever their directions, and swapping them changes no answer.

## Choosing directions
`Directions.spread(n)` gives 4n directions, spread roughly evenly, and `Directions.of` takes a list of your own. More directions usually give tighter bounds.

**If new directions include all the old ones, a verdict on the same points that was settled stays the same.** So when you're told `:undecided` too often, add to the directions that you have. `spread(n)` includes `spread(m)` when n is a multiple of m, and `Directions.of(a.list + b.list)` includes both `a` and `b`.

Just having more of them can settle less. Two diagonal lanes can be `:apart` in 8 directions and `:undecided` in 100, which lack the diagonals. In 104, which include the 8, they're `:apart` again.

## Thinning a summary
A clearance check may need more directions than you want to archive. Thin the fine summary, and then it merges into a coarse one.

```stet
import geometry/outline { Directions, Outline, Point }

fn main() {
  var today = Outline.new(Directions.spread(64)), archive = Outline.new(Directions.spread(2))
  for (x, y) in [(10, 0), (0, 10), (-10, 0), (-7, -7), (0, -10)] { today.add(Point { x, y }) }
  archive.add_all([Point { x: 0, y: 0 }, Point { x: 40, y: 0 }, Point { x: 0, y: 30 }])

  // From 256 directions to 8. `today` keeps all of its own.
  coarse = today.thinned(archive.directions) catch refusal {
    Log.line("{refusal}")
    return
  }

  archive.merge(coarse)
  Console.print("{archive.area()}")  // 1020 to 1432
}
```

**Thinning works exactly when the summary has every new direction.** Its points make no difference, so you can try your choice on an empty summary before the robot sets out. A spread of 256 directions includes those of 16 and 8, but one of 12 or 100 doesn't include the 8. To suit any archive, start with `Directions.of(fine.list + archive.directions.list)`.

In a direction that the summary lacks, the farthest point may be gone. So thinning fails with `UnknownReach`, since a guess could leave real positions outside the new outer polygon. **Don't get round that by adding `inner()` to a new summary in those directions.** It's just such a guess, and nothing will warn you.

## Saving a summary
To save a summary or send it elsewhere, write its `directions.list` and its `inner()`. Adding those points to a new `Outline` with the same directions gives the same summary. If you want other directions, restore it first and then [thin it](#thinning-a-summary).

**Use a format that keeps Ints exact.** JavaScript's `JSON.parse`, for one, rounds those beyond 2⁵³, and a summary that's restored from rounded points can call a real position outside.

## Numbers from outside
A margin, a spread's size or a direction that's out of range panics in the caller, though a negative literal for a margin doesn't compile. So when the numbers come from a settings file or a user, make each with its `of`, which takes any Ints.

| Call | What it does |
|-|-|
| `Margin.of(n)` | Returns n as a margin, or `none` if it's negative. |
| `PerQuadrant.of(n)` | Returns n as a size for `spread`, or `none` unless it's from 1 to 2³¹ − 1. |
| `Direction.of(x, y)` | Returns that direction, or `none` if both numbers are 0 or either is beyond ±(2³¹ − 1). That range keeps the outer polygon's vertices exact. |

```stet
import geometry/outline { Direction, Directions, Margin, PerQuadrant }

type BadSetting = margin | spread | direction

fn set_up(millimeters: Int, count: Int, x: Int, y: Int) -> (Margin, Directions) {
  margin = Margin.of(millimeters) else fail BadSetting.margin
  per_quadrant = PerQuadrant.of(count) else fail BadSetting.spread
  extra = Direction.of(x, y) else fail BadSetting.direction
  (margin, Directions.of(Directions.spread(per_quadrant).list + [extra]))
}

fn main() {
  (margin, directions) = set_up(500, 2, 0, 0) catch refusal {
    Console.print("Check the settings: {refusal}")  // Check the settings: direction
    return
  }

  Console.print("Keeping {margin} mm clear, in {directions.list.size} directions")
}
```

**Put a limit of your own on a spread's size.** Only memory limits the number of directions, and `PerQuadrant.of` doesn't know how much you have, so it accepts a spread that's too large to fit.

## Speed and memory
Memory, and the time of each call on a summary, are proportional to the number of directions. For two summaries, the time is proportional to the sum of their directions. Thinning takes one binary search for each new direction.

With 16 directions, a summary adds or locates about ten million points a second, and answers about 50,000 questions of distance or margin. Measuring one with four million takes over 400 MB.

## Calls
| Call | What it does |
|-|-|
| `Directions.spread(n)` | Returns 4n directions. Each gap, which is the angle from one to the next, is 0.63 to 1.28 times an even share. |
| `Directions.of(list)` | Makes a set from your own, such as `Direction { x: 2, y: -1 }`. Their order doesn't matter, and those that point the same way count as one. It fails with `Unbounded` if they leave a gap of a half turn or more. |
| `Outline.new(directions)` | Starts an empty summary. |
| `add(point)`, `add_all(points)` | Adds to the stream. |
| `merge(other)` | Adds another summary's stream. It fails with `DifferentDirections`, and changes nothing, unless they have the same directions. |
| `thinned(directions)` | Returns the summary of the same stream in those directions, and leaves this one as it was. It fails with `MoreDirections` if there are more of them than this one has, or else with `UnknownReach` if this one lacks any of them. That names the first one missing, counterclockwise from the positive x axis, in lowest terms. |
| `inner()` | Returns the inner polygon's vertices, as `Point`s. They run counterclockwise and never repeat, so a segment has two, a point has one, and an empty summary has none. |
| `outer()` | Returns the outer polygon's vertices in the same way, as exact fractions: `Corner { x, y, denominator }`. A corner's `approximate()` gives two floats for drawing. |
| `width()`, `diameter()`, `area()` | Returns `Bounds`, from the inner polygon's size up to the outer one's. An empty summary's are 0. The width is the least breadth between two parallel lines that hold every point, at any angle. |
| `locate(point)` | Returns `:inside`, `:outside` or `:undecided`. The boundary counts as inside. |
| `distance_to_point(point)` | Returns `Bounds?`, from the point's distance to the outer polygon up to its distance to the inner one. It's `none` if the summary is empty. |
| `locate_within(point, margin)` | Returns `:inside` if the point is at most `margin` from the inner polygon, `:outside` if it's more than that from the outer one, and otherwise `:undecided`. A margin of 0 is the same as `locate`. |
| `distance_to(other)` | Returns `Bounds?`, from the distance between two summaries' outer polygons up to that between their inner ones. It's `none` if either summary is empty. |
| `proximity(other, margin)` | Returns `:near` if the inner polygons are at most `margin` apart, `:apart` if the outer ones are more than that apart, and otherwise `:undecided`. A margin of 0 asks whether they meet. |

## What's proved
These hold for any points and any directions.

**The polygons**
- Every point that was added lies within the outer polygon.
- The outer polygon is no larger than its lines make it. No vertex is beyond any line, and it holds exactly the `Point`s that no line cuts off.
- Every inner vertex is a point that was added, and a farthest point in each direction is among them.
- Both polygons are convex and go once counterclockwise, with no repeats and no three vertices in line.

**Merging and saving**
- The same points in the same directions give equal summaries, whatever their order or repeats, and however they were split up and merged.
- A summary never stores more than one point for each direction.
- A summary that's rebuilt from its `directions.list` and its `inner()` is the same summary.

**Thinning**
- A thinned summary equals the one that you'd get by starting over in its directions, so everything here holds of it too.
- Thinning works exactly when the summary has every new direction, so a trial on an empty summary tells whether it will work on any other in those directions.
- A larger set is refused with `MoreDirections`. Any other refusal names the first direction that's missing.
- Thinning to the same set gives an equal summary, and an empty summary that's thinned stays empty.

**Sizes and distances**
- The true width, diameter and area are within their bounds, and so is the true distance to a point or between two outlines. No bound is negative or NaN.
- A size's lower bound is within one float of the inner polygon's size, and its upper bound is within one float of the outer polygon's. An area's may be 2⁻²⁰⁰ farther out.
- A distance's lower bound is the outer polygons' distance, rounded down to a float. Its upper bound is the inner polygons' distance, rounded up. The answer is `none` exactly when a summary is empty.
- Take any point that was added to one summary, and any that was added to another. They're at least as far apart as the lower bound of `distance_to`. If `proximity` says `:apart`, they're more than the margin apart.

**Verdicts**
- You're told `:inside`, `:outside`, `:near` or `:apart` only when that's true of the full convex outlines, at your margin if you gave one.
- `locate` says `:inside` exactly for the points of the inner polygon, and `:outside` exactly for those beyond the outer one.
- `locate_within` and `proximity` say `:undecided` only when the polygons' exact distances don't settle it.
- `locate_within` agrees with `locate` at a margin of 0, and `proximity` gives the same verdict either way round.
- A verdict of `locate`, `locate_within` or `proximity` that isn't `:undecided` stays the same for the same points and margin, in directions that include all the old ones. For `proximity`, either summary may gain directions, or both.

**Directions**
- `Direction.of` refuses exactly (0, 0) and the pairs with a number beyond ±(2³¹ − 1). Any other pair comes back as it was given.
- A set of directions goes once round in order of angle, and every gap is less than a half turn.
- `Directions.of` refuses exactly the lists that fit in one half of the plane. Otherwise the set has just the directions that were given, once each and in lowest terms.
- Two sets that point the same ways are equal, however they were made, so their summaries merge.
- `Directions.spread(n)` has 4n directions, including the axes. For n above 1, the tangent of each gap is between 1/(n − 1) and 2/(n − 1).

**Crashes and hangs**
- Nothing in the package panics or overflows, given enough memory. Every thinning ends, and so does every question of size, distance or margin.

**What the proofs leave out**
- Your own code can still panic as it makes an argument that's [out of range](#numbers-from-outside).
- The bounds are proved as floats. How they're printed is only tested.
- Thinning from 256 spread directions to 16 always works because the first set includes the second. Which spreads include which is only tested.
- Arithmetic on large numbers comes from Stet's `big` package, whose claims are proved separately.

A promise about one call is a claim on that call, mostly in outline.stet and directions.stet. The others are laws in proved.stet, under the same headings as here. To read a file without its proofs, run `stet doc measure.stet --code`.

Most of the claims' terms are defined in three files, which call none of the code that they judge: terms.stet for the geometry, ratio.stet for a float's exact value, and sizes.stet for the true sizes and distances. There, the true area is that of the largest convex polygon whose vertices were all added. The true distance is the width of the widest straight strip that fits between two sets of points, or 0 if none does.

## What's only tested
- The bounds are finite. They're also compared with a slow, exact model that keeps every point, on generated streams and at the ends of Int's range.
- The widest strip is as wide as the shortest line between the outlines is long: the model finds distances by that line.
- Swapping two summaries doesn't change the bounds on their distance.
- Printed `Bounds` are rounded outward, by no more than two floats.
- A spread's gaps are 0.63 to 1.28 times an even share.
- `spread(n)` includes `spread(m)` when n is a multiple of m.
- The two counts in `MoreDirections`, and the words of a refusal to thin.
- A summary that's saved as JSON comes back the same.
- A corner's `approximate()` gives its coordinates to about 15 digits.
- This page's examples print what they say. The clearance example says that there was nothing to check exactly when the log or the zone is empty. test/readme.sh runs them.
- Measuring stays quick at a large size. test/importer.sh adds the package to a new program, and measures 8,000 vertices in 40,000 directions. It also asks the four questions of distance and margin about circles in 20,000 directions, and thins summaries in 20,000 and a million directions to half as many.
