// The geometry that the claims are written in. It's never compiled, its arithmetic is exact, and it
// calls none of the code that it describes.

import ./corner { Corner }
import ./plane { Direction, Point }

// A vector of any size.
pub spec data Vector { x: Int, y: Int }

pub spec fn ahead(direction: Direction) -> Vector { Vector { x: direction.x, y: direction.y } }

spec fn leftward(direction: Direction) -> Vector { Vector { x: -direction.y, y: direction.x } }

// How far a point is along a heading, times that heading's length.
pub spec fn along(heading: Vector, point: Point) -> Int {
  heading.x * point.x + heading.y * point.y
}

// Whether `point` is strictly farther than `other` in this direction.
pub spec fn is_beyond(point: Point, other: Point, direction: Direction) -> Bool {
  along(ahead(direction), point) > along(ahead(direction), other)
}

// Whether `point` is short of `kept` in this direction, or level with it and not to its left.
pub spec fn is_behind(point: Point, kept: Point, direction: Direction) -> Bool {
  is_beyond(kept, point, direction)
    or (not is_beyond(point, kept, direction)
      and along(leftward(direction), point) <= along(leftward(direction), kept))
}

// Whether `kept` is one of the points, and has them all behind it.
pub spec fn is_farthest(kept: Point, direction: Direction, points: [Point]) -> Bool {
  points.has(kept) and every point in points { is_behind(point, kept, direction) }
}

// Whether `query` is in the convex outline of the points, or on its boundary: there's no heading in
// which it's beyond them all.
pub spec fn is_within(query: Point, points: [Point]) -> Bool {
  every heading: Vector {
    any point in points { along(heading, query) <= along(heading, point) }
  }
}

// How far a corner is beyond a point along a heading, times a positive number.
pub spec fn lead(heading: Vector, corner: Corner, point: Point) -> Int {
  heading.x * corner.x + heading.y * corner.y - corner.denominator * along(heading, point)
}

// Whether `corner` is on the line that runs across `direction` through `point`.
pub spec fn is_on_line(corner: Corner, direction: Direction, point: Point) -> Bool {
  lead(ahead(direction), corner, point) == 0
}

pub spec fn is_same_place(a: Corner, b: Corner) -> Bool {
  a.x * b.denominator == b.x * a.denominator and a.y * b.denominator == b.y * a.denominator
}

// The same as `is_within`, for a polygon whose vertices are fractions.
pub spec fn is_within_corners(query: Point, corners: [Corner]) -> Bool {
  every heading: Vector {
    any corner in corners { lead(heading, corner, query) >= 0 }
  }
}

// Twice the area of a triangle, which is negative if its corners run clockwise.
pub spec fn signed_area(a: Point, b: Point, c: Point) -> Int {
  (b.x - a.x) * (c.y - a.y) - (b.y - a.y) * (c.x - a.x)
}
