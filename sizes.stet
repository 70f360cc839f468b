// What the true sizes of a set of points are, and the true distance between two sets. These
// definitions say nothing of directions, calipers or floats. Lengths are squared, so that they stay
// exact.

import ./corner { Corner }
import ./plane { Point }
import ./ratio { Ratio }
import ./terms {
  Vector, dot, enlarged, is_convex, numerators, places, scale_of, signed_area, squared_length,
}

pub spec fn squared_span(a: Vector, b: Vector) -> Ratio {
  Ratio { top: squared_length(b.minus(a)) }
}

pub spec fn diameter_is_at_least(points: [Vector], squared: Ratio) -> Bool {
  squared.top == 0 or any a in points {
    any b in points { squared.is_at_most(squared_span(a, b)) }
  }
}

pub spec fn diameter_is_at_most(points: [Vector], squared: Ratio) -> Bool {
  every a in points {
    every b in points { squared_span(a, b).is_at_most(squared) }
  }
}

// How far apart `a` and `b` are along a heading.
pub spec fn squared_spread(heading: Vector, a: Vector, b: Vector) -> Ratio {
  spread = dot(heading, b) - dot(heading, a)
  Ratio { top: spread * spread, bottom: squared_length(heading) }
}

// Whether two of the points are this far apart, along any heading at all.
pub spec fn width_is_at_least(points: [Vector], squared: Ratio) -> Bool {
  squared.top == 0 or every heading: Vector {
    squared_length(heading) == 0 or spreads_at_least(points, heading, squared)
  }
}

pub spec fn spreads_at_least(points: [Vector], heading: Vector, squared: Ratio) -> Bool {
  any a in points {
    any b in points { squared.is_at_most(squared_spread(heading, a, b)) }
  }
}

// Whether there's a heading along which no two of the points are farther apart than this.
pub spec fn width_is_at_most(points: [Vector], squared: Ratio) -> Bool {
  any heading: Vector {
    squared_length(heading) > 0 and spreads_at_most(points, heading, squared)
  }
}

pub spec fn spreads_at_most(points: [Vector], heading: Vector, squared: Ratio) -> Bool {
  every a in points {
    every b in points { squared_spread(heading, a, b).is_at_most(squared) }
  }
}

// Twice the area of a convex polygon's vertices up to `last`, as a fan of triangles.
pub spec fn fan_area(polygon: [Vector], last: Int) -> Int {
  if last < 1 or last >= polygon.size { return 0 }
  fan_area(polygon, last - 1) + signed_area(polygon[0], polygon[last - 1], polygon[last])
}

pub spec fn area_of(polygon: [Vector]) -> Ratio {
  Ratio { top: fan_area(polygon, polygon.size - 1), bottom: 2 }
}

// The same as `area_of`, for a polygon whose vertices are fractions.
pub spec fn area_of_corners(corners: [Corner]) -> Ratio {
  area_of(enlarged(corners)).over(Ratio { top: scale_of(corners) * scale_of(corners) })
}

// Whether a convex polygon has only these points for vertices. The largest is their convex outline.
pub spec fn is_polygon_of(polygon: [Point], points: [Point]) -> Bool {
  is_convex(places(polygon)) and every vertex in polygon { points.has(vertex) }
}

pub spec fn area_is_at_least(points: [Point], limit: Ratio) -> Bool {
  any polygon: List<Point> {
    is_polygon_of(polygon, points) and limit.is_at_most(area_of(places(polygon)))
  }
}

pub spec fn area_is_at_most(points: [Point], limit: Ratio) -> Bool {
  every polygon: List<Point> {
    not is_polygon_of(polygon, points) or area_of(places(polygon)).is_at_most(limit)
  }
}

// How far `to` is ahead of `from` along a heading, which is 0 if it isn't ahead.
pub spec fn squared_lead(heading: Vector, from: Corner, to: Corner) -> Ratio {
  opaque

  claim result.top >= 0 and result.bottom > 0

  (ahead, under) = (dot(heading, numerators(from, to)), from.denominator * to.denominator)
  if ahead <= 0 { return Ratio { top: 0 } }
  Ratio { top: ahead * ahead, bottom: squared_length(heading) * (under * under) }
}

// Whether a straight strip of this width, at some angle, fits between two sets of points. The
// widest strip runs across the shortest line between their convex outlines, and is as wide as that
// line is long.
pub spec fn distance_is_at_least(ours: [Corner], theirs: [Corner], squared: Ratio) -> Bool {
  any heading: Vector { strip_is_at_least(ours, theirs, heading, squared) }
}

pub spec fn strip_is_at_least(
  ours: [Corner],
  theirs: [Corner],
  heading: Vector,
  squared: Ratio,
) -> Bool {
  every a in ours {
    every b in theirs { squared.is_at_most(squared_lead(heading, a, b)) }
  }
}

// Whether no wider strip fits between them, at any angle. It's false if either set is empty.
pub spec fn distance_is_at_most(ours: [Corner], theirs: [Corner], squared: Ratio) -> Bool {
  every heading: Vector { strip_is_at_most(ours, theirs, heading, squared) }
}

pub spec fn strip_is_at_most(
  ours: [Corner],
  theirs: [Corner],
  heading: Vector,
  squared: Ratio,
) -> Bool {
  any a in ours {
    any b in theirs { squared_lead(heading, a, b).is_at_most(squared) }
  }
}
