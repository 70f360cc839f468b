// The geometry that the claims are written in. It's never compiled, its arithmetic is exact, and it
// calls none of the code that it describes.

import ./plane { Direction, Point }

// How far a point is along the vector (x, y), times that vector's length.
pub spec fn along(x: Int, y: Int, point: Point) -> Int { x * point.x + y * point.y }

// Whether `point` is short of `kept` in this direction, or level with it and not to its left.
pub spec fn is_behind(point: Point, kept: Point, direction: Direction) -> Bool {
  (x, y) = (direction.x, direction.y)
  along(x, y, point) < along(x, y, kept)
    or (along(x, y, point) == along(x, y, kept) and along(-y, x, point) <= along(-y, x, kept))
}

// Whether `kept` is one of the points, and has them all behind it.
pub spec fn is_farthest(kept: Point, direction: Direction, points: [Point]) -> Bool {
  points.has(kept) and every point in points { is_behind(point, kept, direction) }
}
