// Facts about a point that's within the convex outline of some others.

import ../plane { Point }
import ../terms { Vector, dot, is_spanned, is_within, place, places, signed_area }
import ./vectors { area_is_depth, outward }

// The position of a vertex that's farthest along a heading.
pub spec fn top(vertices: [Vector], heading: Vector) -> Int {
  opaque

  require vertices.size > 0
  claim 0 <= result < vertices.size
  claim every i in 0..vertices.size { dot(heading, vertices[i]) <= dot(heading, vertices[result]) }

  last = vertices.size - 1
  if last == 0 { return 0 }
  best = top(vertices[..last], heading)
  if dot(heading, vertices[last]) > dot(heading, vertices[best]) { last } else { best }
}

pub proof fn within_is_spanned(query: Point, points: [Point]) {
  require is_within(query, points)
  claim is_spanned(place(query), places(points))
}

pub proof fn stays_below_top(query: Vector, vertices: [Vector], heading: Vector) {
  require is_spanned(query, vertices)
  claim vertices.size > 0 and dot(heading, query) <= dot(heading, vertices[top(vertices, heading)])
}

pub proof fn stays_left(query: Vector, vertices: [Vector], a: Vector, b: Vector) {
  require is_spanned(query, vertices),
    every i in 0..vertices.size { signed_area(a, b, vertices[i]) >= 0 }
  claim signed_area(a, b, query) >= 0

  stays_below_top(query, vertices, outward(a, b))
  area_is_depth(a, b, query)
  area_is_depth(a, b, vertices[top(vertices, outward(a, b))])
}

// Whether a polygon holds all of the points, once they've been enlarged `scale` times.
pub spec fn holds_enlarged(polygon: [Vector], points: [Vector], scale: Int) -> Bool {
  scale > 0 and every point in points { is_spanned(point.times(scale), polygon) }
}

pub spec fn has_all(points: [Vector], some_points: [Vector]) -> Bool {
  every point in some_points { points.has(point) }
}
