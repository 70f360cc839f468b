// How a polygon of fractions is related to its enlargement, whose coordinates are whole.

import ../corner { Corner }
import ../plane { Point }
import ../terms {
  Vector, dot, enlarge, enlarged, is_same_place, is_spanned, is_within_corners, lead, numerators,
  place, places, scale_of,
}
import ./spans { has_all, holds_enlarged }

// Whether `vector` is `corner`, enlarged `scale` times.
pub spec fn is_enlarged(vector: Vector, corner: Corner, scale: Int) -> Bool {
  scale > 0
    and vector.x * corner.denominator == corner.x * scale
    and vector.y * corner.denominator == corner.y * scale
}

pub proof fn enlarging_is_exact(corners: [Corner], corner: Corner) {
  require corners.has(corner)
  claim is_enlarged(enlarge(corner, scale_of(corners)), corner, scale_of(corners))

  scale_is_a_multiple(corners, corner)
}

proof fn scale_is_a_multiple(corners: [Corner], corner: Corner) {
  require corners.has(corner)
  claim scale_of(corners) / corner.denominator * corner.denominator == scale_of(corners)

  (others, last) = (corners[..corners.size - 1], corners[corners.size - 1])
  if corner != last { scale_is_a_multiple(others, corner) }
}

pub proof fn enlarging_keeps_lead(
  heading: Vector,
  vector: Vector,
  corner: Corner,
  point: Point,
  scale: Int,
) {
  require is_enlarged(vector, corner, scale)

  spec ahead_by = dot(heading, vector) - dot(heading, place(point).times(scale))
  claim (ahead_by >= 0) == (lead(heading, corner, point) >= 0)
  claim (ahead_by <= 0) == (lead(heading, corner, point) <= 0)

  prove ahead_by * corner.denominator == lead(heading, corner, point) * scale
}

pub proof fn offset_enlarges(
  from: Corner,
  large_from: Vector,
  to: Corner,
  large_to: Vector,
  scale: Int,
) {
  require is_enlarged(large_from, from, scale), is_enlarged(large_to, to, scale)
  claim numerators(from, to).times(scale)
    == large_to.minus(large_from).times(from.denominator * to.denominator)
}

pub proof fn enlarging_keeps_order(corners: [Corner], heading: Vector, from: Int, to: Int) {
  require 0 <= from < corners.size, 0 <= to < corners.size

  spec polygon = enlarged(corners)
  spec small = dot(heading, numerators(corners[from], corners[to]))
  spec large = dot(heading, polygon[to]) - dot(heading, polygon[from])
  claim (small > 0) == (large > 0) and (small < 0) == (large < 0)

  (a, b, scale) = (corners[from], corners[to], scale_of(corners))
  enlarging_is_exact(corners, a)
  enlarging_is_exact(corners, b)
  offset_enlarges(a, polygon[from], b, polygon[to], scale)
  multiples_agree(
    heading,
    numerators(a, b),
    scale,
    polygon[from],
    polygon[to],
    a.denominator * b.denominator,
  )
}

proof fn multiples_agree(heading: Vector, step: Vector, m: Int, from: Vector, to: Vector, n: Int) {
  require m > 0, n > 0, step.times(m) == to.minus(from).times(n)

  spec rise = dot(heading, to) - dot(heading, from)
  claim (dot(heading, step) > 0) == (rise > 0) and (dot(heading, step) < 0) == (rise < 0)

  prove dot(heading, step) * m == rise * n
}

pub proof fn enlarging_keeps_apart(vector: Vector, a: Corner, b: Corner, scale: Int) {
  require is_enlarged(vector, a, scale), is_enlarged(vector, b, scale)
  claim is_same_place(a, b)
}

pub proof fn whole_corners_stay(corners: [Corner], points: [Point]) {
  require corners.size == points.size
  require every i in 0..points.size { corners[i] == Corner { x: points[i].x, y: points[i].y } }
  claim scale_of(corners) == 1 and enlarged(corners) == places(points)

  whole_corners_have_no_scale(corners)
}

proof fn whole_corners_have_no_scale(corners: [Corner]) {
  require every corner in corners { corner.denominator == 1 }
  claim scale_of(corners) == 1

  if corners.size > 0 { whole_corners_have_no_scale(corners[..corners.size - 1]) }
}

// What's claimed of the two polygons, in terms of whole coordinates.
pub proof fn polygons_nest(seen: [Point], inner: [Point], outer: [Corner]) {
  require every vertex in inner { seen.has(vertex) }
  require every point in seen { is_within_corners(point, outer) }
  claim has_all(places(seen), places(inner))
  claim holds_enlarged(enlarged(outer), places(seen), scale_of(outer))

  prove every i in 0..seen.size {
    is_spanned(places(seen)[i].times(scale_of(outer)), enlarged(outer))
  } by {
    enlarging_keeps_within(seen[i], outer)
  }
}

proof fn enlarging_keeps_within(point: Point, corners: [Corner]) {
  spec large = place(point).times(scale_of(corners))

  require is_within_corners(point, corners)

  claim is_spanned(large, enlarged(corners))

  prove every heading: Vector {
    any vertex in enlarged(corners) { dot(heading, large) <= dot(heading, vertex) }
  } by {
    if corners.find_where(corner => lead(heading, corner, point) >= 0) is some(i) {
      enlarging_is_exact(corners, corners[i])
      enlarging_keeps_lead(heading, enlarged(corners)[i], corners[i], point, scale_of(corners))
    }
  }
}
