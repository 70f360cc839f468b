// Slow, plain geometry on every point of a stream, for tests to compare the package with. It uses
// integers of any size, and none of the package's arithmetic.

import big { Integer }
import ./corner { Corner }
import ./plane { Point }

pub data Place { x: Integer, y: Integer }

pub fn place(point: Point) -> Place {
  Place { x: Integer.from_int(point.x), y: Integer.from_int(point.y) }
}

pub fn places(points: [Point]) -> List<Place> { points.map(point => place(point)) }

pub fn Place.times(self, scale: Integer) -> Place { Place { x: @x.mul(scale), y: @y.mul(scale) } }

fn Place.minus(self, other: Place) -> Place { Place { x: @x.sub(other.x), y: @y.sub(other.y) } }

// A polygon that's been enlarged `scale` times, so that its coordinates are whole.
pub data Enlarged { vertices: List<Place>, scale: Integer }

pub fn enlarged(corners: [Corner]) -> Enlarged {
  var vertices = List<Place>(), scale = Integer.from_int(1)
  for corner in corners {
    denominator = Integer.from_int(corner.denominator)
    numerators = Place { x: Integer.from_i128(corner.x), y: Integer.from_i128(corner.y) }
    vertices = vertices.map(vertex => vertex.times(denominator)) + [numerators.times(scale)]
    scale = scale.mul(denominator)
  }

  Enlarged { vertices, scale }
}

// Twice the area of a triangle, which is negative if its corners run clockwise.
pub fn turn(a: Place, b: Place, c: Place) -> Integer {
  b.x.sub(a.x).mul(c.y.sub(a.y)).sub(b.y.sub(a.y).mul(c.x.sub(a.x)))
}

pub fn squared_span(a: Place, b: Place) -> Integer { b.x.sub(a.x).pow(2).add(b.y.sub(a.y).pow(2)) }

// The vertices of the convex outline, counterclockwise, found by gift wrapping.
pub fn hull(all: [Place]) -> List<Place> {
  var start = all.first() else return []
  for other in all {
    by_x = other.x.compare(start.x)
    if by_x < 0 or (by_x == 0 and other.y.compare(start.y) < 0) { start = other }
  }

  var vertices = List<Place>(), current = start
  loop {
    vertices.push(current)
    var next = current
    for other in all {
      side = turn(current, next, other).sign()
      is_farther = squared_span(current, other).compare(squared_span(current, next)) > 0
      if side < 0 or (side == 0 and is_farther) { next = other }
    }

    if next == start { return vertices }
    current = next
  }
}

// A point is in a convex outline if adding it changes nothing.
pub fn hull_has(vertices: [Place], query: Place) -> Bool {
  hull(vertices + [query]) == hull(vertices)
}

// Whether two lists are the same ring, wherever each starts.
pub fn is_same_ring(a: [Place], b: [Place]) -> Bool {
  first = a.first() else return b.is_empty()
  start = b.find(first) else return false
  a == b[start..] + b[..start]
}

pub data Ratio { top: Integer, bottom: Integer }

pub fn Ratio.is_at_most(self, other: Ratio) -> Bool {
  @top.mul(other.bottom).compare(other.top.mul(@bottom)) <= 0
}

pub fn Ratio.squared(self) -> Ratio { Ratio { top: @top.pow(2), bottom: @bottom.pow(2) } }

// Reads a float's exact value from its bits. Every float is a whole multiple of 2^-1074.
pub fn ratio_of(number: F64) -> Ratio {
  require number.is_finite(), number >= 0.0

  (exponent, stored) = (Int(number.bits() >> 52), Int(number.bits() % (1 << 52)))
  mantissa = if exponent == 0 { stored } else { stored + (1 << 52) }
  Ratio {
    top: Integer.from_int(mantissa).shl(max(exponent - 1, 0)),
    bottom: Integer.from_int(1).shl(1074),
  }
}

pub fn square_of(length: F64) -> Ratio { ratio_of(length).squared() }

// Reads a decimal's exact value, as a person would. It may have an exponent, as 1.5e-7 does.
fn ratio_of_text(text: Str) -> Ratio {
  (number, suffix) = text.cut('e')
  (whole, after_point) = number.cut('.')
  decimals = after_point else ""
  digits = Integer.parse_decimal(whole + decimals) else panic("it's a decimal")
  exponent = ((suffix else "0").to_int() else panic("it's a decimal")) - decimals.size
  ten = Integer.from_int(10)
  Ratio { top: digits.mul(ten.pow(max(exponent, 0))), bottom: ten.pow(max(-exponent, 0)) }
}

// Reads a range such as "1.5 to 2".
pub fn range_of_text(text: Str) -> (Ratio, Ratio) {
  [low, "to", high] = text.words().list() else panic("it's a range")
  (ratio_of_text(low), ratio_of_text(high))
}

pub fn outline_of(points: [Point]) -> Enlarged {
  Enlarged { vertices: hull(places(points)), scale: Integer.from_int(1) }
}

pub fn area(polygon: Enlarged) -> Ratio {
  var top = Integer.from_int(0)
  for i, a in polygon.vertices {
    b = polygon.vertices[(i + 1) % polygon.vertices.size]
    top = top.add(a.x.mul(b.y)).sub(a.y.mul(b.x))
  }

  Ratio { top, bottom: polygon.scale.pow(2).mul_int(2) }
}

pub fn squared_diameter(polygon: Enlarged) -> Ratio {
  top = largest(polygon.vertices.flat_map(a => polygon.vertices.map(b => squared_span(a, b))))
  Ratio { top, bottom: polygon.scale.pow(2) }
}

// The narrowest pair of parallel lines has one along a side.
pub fn squared_width(polygon: Enlarged) -> Ratio {
  var narrowest = ratio_of(0.0)
  if polygon.vertices.size < 2 { return narrowest }
  for i, a in polygon.vertices {
    b = polygon.vertices[(i + 1) % polygon.vertices.size]
    breadth = Ratio {
      top: largest(polygon.vertices.map(c => turn(a, b, c))).pow(2),
      bottom: squared_span(a, b).mul(polygon.scale.pow(2)),
    }

    if i == 0 or breadth.is_at_most(narrowest) { narrowest = breadth }
  }

  narrowest
}

// The square of the shortest line from one polygon to the other. Those lines, drawn from the
// origin, end in the convex outline of the lines between vertices.
pub fn squared_distance(a: Enlarged, b: Enlarged) -> Ratio {
  ends = hull(a.vertices.flat_map(from => {
    b.vertices.map(to => to.times(a.scale).minus(from.times(b.scale)))
  }))

  origin = place(Point { x: 0, y: 0 })
  if hull_has(ends, origin) { return ratio_of(0.0) }
  var least = squared_distance_to_side(origin, ends[0], ends[0])
  for i, from in ends {
    here = squared_distance_to_side(origin, from, ends[(i + 1) % ends.size])
    if here.is_at_most(least) { least = here }
  }

  Ratio { top: least.top, bottom: least.bottom.mul(a.scale.mul(b.scale).pow(2)) }
}

// An end is the nearest point unless the triangle's angle there is acute.
fn squared_distance_to_side(query: Place, a: Place, b: Place) -> Ratio {
  (to_a, to_b) = (squared_span(query, a), squared_span(query, b))
  side = squared_span(a, b)
  if to_a.add(side).compare(to_b) <= 0 { return Ratio { top: to_a, bottom: Integer.from_int(1) } }
  if to_b.add(side).compare(to_a) <= 0 { return Ratio { top: to_b, bottom: Integer.from_int(1) } }
  Ratio { top: turn(a, b, query).pow(2), bottom: side }
}

fn largest(sizes: [Integer]) -> Integer {
  var most = Integer.from_int(0)
  for size in sizes {
    if size.compare(most) > 0 { most = size }
  }

  most
}

expect hull(places([])) == []

test "the model's hull leaves out inner points, repeats and points on a side" {
  (a, b, c) = (Point { x: 0, y: 0 }, Point { x: 4, y: 0 }, Point { x: 0, y: 4 })
  all = places([Point { x: 2, y: 2 }, c, Point { x: 1, y: 1 }, b, a, c])
  expect hull(all) == places([a, b, c])
}
