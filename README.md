# outline

A Stet package that keeps the extent of a stream of points in the plane, without keeping the stream. It stores only the farthest point in each of a fixed set of directions. Those points form an **inner polygon**, and the lines through them form an **outer polygon**. The stream's full convex outline lies between the two, which bounds its width, diameter and area.

Add it to a program with `stet add DIR geometry/outline`, where DIR is this folder.

```stet
import geometry/outline { Directions, Outline, Point }

fn main() {
  directions = Directions.spread(2)  // Two in each quadrant: the axes and the diagonals.
  var today = Outline.new(directions), yesterday = Outline.new(directions)
  today.add(Point { x: 0, y: 0 })
  today.add(Point { x: 40, y: 0 })
  yesterday.add_all([Point { x: 5, y: 5 }, Point { x: 0, y: 30 }])
  today.merge(yesterday)

  Console.print("{today.inner().size} and {today.outer().size} vertices")  // 3 and 4 vertices
  Console.print("{today.area()}")  // 600 to 750
  Console.print("{today.diameter()}")  // 50 to 50
  Console.print("{today.locate(Point { x: 10, y: 10 })}")  // inside
  Console.print("{today.locate(Point { x: 10, y: 28 })}")  // undecided
  Console.print("{today.locate(Point { x: 30, y: 30 })}")  // outside
}
```

demo/main.stet maps where two robots have been. To see it, run `stet build demo/main.stet -o tmp/demo && tmp/demo`.

## Calls
| Call | What it does |
|-|-|
| `Directions.spread(n)` | Returns 4n directions, spread roughly evenly: each gap is 0.63 to 1.28 times an even share. More directions usually give tighter bounds. |
| `Directions.of(list)` | Makes a set from your own, such as `Direction { x: 2, y: -1 }`. It fails with `Unbounded` if they leave a gap of a half turn or more. |
| `Outline.new(directions)` | Starts an empty summary. |
| `add(point)`, `add_all(points)` | Adds to the stream. |
| `merge(other)` | Adds another summary's stream. It fails with `DifferentDirections`, and changes nothing, unless they have the same directions. |
| `inner()` | Returns the inner polygon's vertices, as `Point`s. |
| `outer()` | Returns the outer polygon's vertices, as exact fractions: `Corner { x, y, denominator }`. A corner's `approximate()` gives two floats for drawing. |
| `width()`, `diameter()`, `area()` | Returns `Bounds { low, high }`, which are floats that were rounded outward. The width is the narrowest gap between two parallel lines, at any angle. |
| `locate(point)` | Returns `:inside`, `:outside` or `:undecided`. The boundary counts as inside. |

A point's coordinates are any Ints, so pick a unit such as millimeters. A direction's components are within ±(2³¹ − 1), which keeps every corner exact. Vertices run counterclockwise, with y pointing up, and never repeat: a segment has two, a point has one, and an empty summary has none.

Printed `Bounds` are rounded outward too, so the decimals still hold the true size. If you print `low` or `high` by itself, it's rounded either way, like any float.

To save a summary or send it elsewhere, write its `directions.list` and its `inner()`, in any format that keeps Ints exact. Adding those points to a new `Outline` with those directions gives the same summary.

Memory, and the time of each call on a summary, are proportional to the number of directions. With 16, it adds or locates about ten million points a second.

## What's proved
For any points and any directions:
- Every point that was added lies within the outer polygon. That polygon is no larger than its lines make it: no vertex is beyond any line, and it holds exactly the `Point`s that no line cuts off.
- Every vertex that `inner()` returns is a point that was added, and a farthest point in each direction is among them.
- Both polygons are convex and go once counterclockwise, with no repeats and no three vertices in line.
- The same points give equal summaries, whatever their order or repeats, and however they were split up and merged.
- `locate` says `:inside` or `:outside` only when that's true of the full convex outline. It says `:inside` exactly for the points of the inner polygon, and `:outside` exactly for those beyond the outer one. So it says `:undecided` only between them.
- The true width, diameter and area are within their bounds, by the floats' exact values, and no bound is negative or NaN.
- Each lower bound is within one float of the inner polygon's size, and each upper bound is within one float of the outer polygon's. An area may be 2⁻²⁰⁰ farther out.
- A summary never stores more than one point for each direction.
- A summary that's rebuilt from its `directions.list` and its `inner()` is the same summary.
- A set of directions goes once round in order of angle, with no gap of a half turn. `Directions.of` refuses exactly the lists that fit in one half of the plane. Otherwise the set has just the directions that were given.
- Two sets that point the same ways are equal, however they were made, so their summaries merge.
- `Directions.spread(n)` has 4n directions, including the axes. For n above 1, the tangent of each gap is between 1/(n − 1) and 2/(n − 1).
- No call panics or overflows, given enough memory, and measuring always ends.

The claims are written in the terms of three files, which call none of the code that they judge: terms.stet for the geometry, ratio.stet for a float's exact value, and sizes.stet for the true sizes. There, the true area is that of the largest convex polygon whose vertices were all added. The proofs rely on what Stet's `big` package claims of its arithmetic.

A program that adds the package proves again that it can't panic, which takes about half a minute the first time. To read a file without its proofs, run `stet doc measure.stet --code`.

## What's only tested
- The bounds are finite. They're also compared with a slow, exact model that keeps every point, on generated streams and at the ends of Int's range.
- Printed `Bounds` are rounded outward, by no more than two floats.
- A spread's gaps are 0.63 to 1.28 times an even share.
- A summary that's saved as JSON comes back the same.
- A corner's `approximate()` gives its coordinates to about 15 digits.
- Measuring stays quick at a large size. test/importer.sh adds the package to a new program, and measures 8,000 vertices in 40,000 directions.
