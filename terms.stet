// The geometry that the claims are written in. It's never compiled, its arithmetic is exact, and it
// calls none of the code that it describes.

import ./corner { Corner }
import ./plane { Direction, Point }

// A vector of any size.
pub spec data Vector { x: Int, y: Int }

pub spec fn place(point: Point) -> Vector { Vector { x: point.x, y: point.y } }

pub spec fn places(points: [Point]) -> [Vector] { points.map(point => place(point)) }

// The same points, as fractions.
pub spec fn corners_at(points: [Point]) -> [Corner] {
  points.map(point => Corner { x: point.x, y: point.y })
}

pub spec fn ahead(direction: Direction) -> Vector { Vector { x: direction.x, y: direction.y } }

// It's positive if `to` is less than a half turn counterclockwise from `from`.
pub spec fn turn(from: Vector, to: Vector) -> Int { from.x * to.y - from.y * to.x }

pub spec fn dot(a: Vector, b: Vector) -> Int { a.x * b.x + a.y * b.y }

pub spec fn Vector.minus(self, other: Vector) -> Vector {
  Vector { x: @x - other.x, y: @y - other.y }
}

pub spec fn Vector.times(self, factor: Int) -> Vector { Vector { x: @x * factor, y: @y * factor } }

pub spec fn Vector.left(self) -> Vector { Vector { x: -@y, y: @x } }

pub spec fn squared_length(vector: Vector) -> Int { dot(vector, vector) }

pub spec fn is_same_way(a: Vector, b: Vector) -> Bool { turn(a, b) == 0 and dot(a, b) > 0 }

// Whether each of `others` points the same way as one in the list.
pub spec fn has_ways_of(list: [Direction], others: [Direction]) -> Bool {
  every other in others {
    any direction in list { is_same_way(ahead(direction), ahead(other)) }
  }
}

// Whether a direction is in lowest terms.
pub spec fn is_shortest(direction: Direction) -> Bool {
  opaque
  direction.x.gcd(direction.y) == 1
}

// Whether its angle is less than a half turn. Angles run counterclockwise from the positive x axis.
pub spec fn is_upward(heading: Vector) -> Bool {
  heading.y > 0 or (heading.y == 0 and heading.x > 0)
}

// Whether `a` has a smaller angle than `b`.
pub spec fn comes_before(a: Vector, b: Vector) -> Bool {
  if is_upward(a) == is_upward(b) { turn(a, b) > 0 } else { is_upward(a) }
}

// Whether the angles only grow, so that the list can't repeat a direction or go round twice.
pub spec fn is_in_angle_order(list: [Direction]) -> Bool {
  every j in 0..list.size {
    every i in 0..j { comes_before(ahead(list[i]), ahead(list[j])) }
  }
}

// Whether each direction is followed by one that's less than a half turn counterclockwise from it.
pub spec fn leaves_no_gap(list: [Direction]) -> Bool {
  list.size >= 3
    and turn(ahead(list[list.size - 1]), ahead(list[0])) > 0
    and every i in 1..list.size { turn(ahead(list[i - 1]), ahead(list[i])) > 0 }
}

// Whether the directions all fit in one half of the plane, counting its edge.
pub spec fn is_one_sided(list: [Direction]) -> Bool {
  any edge: Vector { is_left_of(list, edge) }
}

pub spec fn is_left_of(list: [Direction], edge: Vector) -> Bool {
  (edge.x != 0 or edge.y != 0) and every direction in list { turn(edge, ahead(direction)) >= 0 }
}

// Whether the angle from `a` to `b` is close to a quarter turn over n. Its tangent is between
// 1 / (n - 1) and 2 / (n - 1), so it's a right angle if n is 1.
pub spec fn is_even_gap(a: Vector, b: Vector, n: Int) -> Bool {
  turn(a, b) > 0 and dot(a, b) <= (n - 1) * turn(a, b) <= 2 * dot(a, b)
}

// How far a point is along a heading, times that heading's length.
pub spec fn along(heading: Vector, point: Point) -> Int {
  heading.x * point.x + heading.y * point.y
}

// Whether `point` is strictly farther than `other` in this direction.
pub spec fn is_beyond(point: Point, other: Point, direction: Direction) -> Bool {
  along(ahead(direction), point) > along(ahead(direction), other)
}

// Whether `point` is short of `kept` in this direction, or level with it and not to its left.
pub spec fn is_behind(point: Point, kept: Point, direction: Direction) -> Bool {
  is_beyond(kept, point, direction)
    or (not is_beyond(point, kept, direction)
      and along(ahead(direction).left(), point) <= along(ahead(direction).left(), kept))
}

// Whether `kept` is one of the points, and has them all behind it.
pub spec fn is_farthest(kept: Point, direction: Direction, points: [Point]) -> Bool {
  points.has(kept) and every point in points { is_behind(point, kept, direction) }
}

// Whether `query` is in the convex outline of the points, or on its boundary: there's no heading in
// which it's beyond them all.
pub spec fn is_within(query: Point, points: [Point]) -> Bool {
  every heading: Vector {
    any point in points { along(heading, query) <= along(heading, point) }
  }
}

// The same as `is_within`, for vectors.
pub spec fn is_spanned(query: Vector, vertices: [Vector]) -> Bool {
  every heading: Vector {
    any vertex in vertices { dot(heading, query) <= dot(heading, vertex) }
  }
}

// How far a corner is beyond a point along a heading, times a positive number.
pub spec fn lead(heading: Vector, corner: Corner, point: Point) -> Int {
  heading.x * corner.x + heading.y * corner.y - corner.denominator * along(heading, point)
}

// Whether `corner` is on the line that runs across `direction` through `point`.
pub spec fn is_on_line(corner: Corner, direction: Direction, point: Point) -> Bool {
  lead(ahead(direction), corner, point) == 0
}

pub spec fn is_same_place(a: Corner, b: Corner) -> Bool {
  a.x * b.denominator == b.x * a.denominator and a.y * b.denominator == b.y * a.denominator
}

// The vector from one corner to another, times both of their denominators.
pub spec fn numerators(from: Corner, to: Corner) -> Vector {
  opaque
  Vector {
    x: to.x * from.denominator - from.x * to.denominator,
    y: to.y * from.denominator - from.y * to.denominator,
  }
}

// The same as `is_within`, for a polygon whose vertices are fractions.
pub spec fn is_within_corners(query: Point, corners: [Corner]) -> Bool {
  every heading: Vector {
    any corner in corners { lead(heading, corner, query) >= 0 }
  }
}

// The same as `is_within_corners`, for a query that's a fraction too.
pub spec fn is_enclosed(query: Corner, corners: [Corner]) -> Bool {
  opaque
  every heading: Vector {
    any corner in corners { dot(heading, numerators(query, corner)) >= 0 }
  }
}

// Twice the area of a triangle, which is negative if its corners run clockwise.
pub spec fn signed_area(a: Vector, b: Vector, c: Vector) -> Int { turn(b.minus(a), c.minus(a)) }

// Whether the vertices go once counterclockwise round a convex polygon, with no repeats and no
// three in line. A segment, a point and an empty list count too.
pub spec fn is_convex(vertices: [Vector]) -> Bool {
  every k in 0..vertices.size {
    every j in 0..k {
      vertices[j] != vertices[k]
        and every i in 0..j { signed_area(vertices[i], vertices[j], vertices[k]) > 0 }
    }
  }
}

// Whether only 1 divides all three of its numbers.
pub spec fn is_in_lowest_terms(corner: Corner) -> Bool {
  every divisor in 2..=corner.denominator {
    corner.x % divisor != 0 or corner.y % divisor != 0 or corner.denominator % divisor != 0
  }
}

// A polygon's fractions all become whole if it's enlarged this many times.
pub spec fn scale_of(corners: [Corner]) -> Int {
  opaque

  claim result > 0

  last = corners.last() else return 1
  scale_of(corners[..corners.size - 1]) * last.denominator
}

pub spec fn enlarge(corner: Corner, scale: Int) -> Vector {
  opaque
  Vector { x: corner.x, y: corner.y }.times(scale / corner.denominator)
}

// The same polygon with whole coordinates, and `scale_of(corners)` times as large.
pub spec fn enlarged(corners: [Corner]) -> [Vector] {
  corners.map(corner => enlarge(corner, scale_of(corners)))
}
