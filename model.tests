// Slow, plain geometry on every point of a stream, for tests to compare the package with. It uses
// integers of any size, and none of the package's arithmetic.

import big { Integer }
import ./corner { Corner }
import ./plane { Point }

pub data Place { x: Integer, y: Integer }

pub fn place(point: Point) -> Place {
  Place { x: Integer.from_int(point.x), y: Integer.from_int(point.y) }
}

pub fn places(points: [Point]) -> List<Place> { points.map(point => place(point)) }

pub fn Place.times(self, scale: Integer) -> Place { Place { x: @x.mul(scale), y: @y.mul(scale) } }

// A polygon that's been enlarged `scale` times, so that its coordinates are whole.
pub data Enlarged { vertices: List<Place>, scale: Integer }

pub fn enlarged(corners: [Corner]) -> Enlarged {
  var vertices = List<Place>(), scale = Integer.from_int(1)
  for corner in corners {
    denominator = Integer.from_int(corner.denominator)
    numerators = Place { x: Integer.from_i128(corner.x), y: Integer.from_i128(corner.y) }
    vertices = vertices.map(vertex => vertex.times(denominator)) + [numerators.times(scale)]
    scale = scale.mul(denominator)
  }

  Enlarged { vertices, scale }
}

// Twice the area of a triangle, which is negative if its corners run clockwise.
pub fn turn(a: Place, b: Place, c: Place) -> Integer {
  b.x.sub(a.x).mul(c.y.sub(a.y)).sub(b.y.sub(a.y).mul(c.x.sub(a.x)))
}

pub fn squared_distance(a: Place, b: Place) -> Integer {
  b.x.sub(a.x).pow(2).add(b.y.sub(a.y).pow(2))
}

// The vertices of the convex outline, counterclockwise, found by gift wrapping.
pub fn hull(all: [Place]) -> List<Place> {
  var start = all.first() else return []
  for other in all {
    by_x = other.x.compare(start.x)
    if by_x < 0 or (by_x == 0 and other.y.compare(start.y) < 0) { start = other }
  }

  var vertices = List<Place>(), current = start
  loop {
    vertices.push(current)
    var next = current
    for other in all {
      side = turn(current, next, other).sign()
      is_farther = squared_distance(current, other).compare(squared_distance(current, next)) > 0
      if side < 0 or (side == 0 and is_farther) { next = other }
    }

    if next == start { return vertices }
    current = next
  }
}

// A point is in a convex outline if adding it changes nothing.
pub fn hull_has(vertices: [Place], query: Place) -> Bool {
  hull(vertices + [query]) == hull(vertices)
}

// Whether two lists are the same ring, wherever each starts.
pub fn is_same_ring(a: [Place], b: [Place]) -> Bool {
  first = a.first() else return b.is_empty()
  start = b.find(first) else return false
  a == b[start..] + b[..start]
}

expect hull(places([])) == []

test "the model's hull leaves out inner points, repeats and points on a side" {
  (a, b, c) = (Point { x: 0, y: 0 }, Point { x: 4, y: 0 }, Point { x: 0, y: 4 })
  all = places([Point { x: 2, y: 2 }, c, Point { x: 1, y: 1 }, b, a, c])
  expect hull(all) == places([a, b, c])
}
