// Why two convex outlines are no farther apart than anything that they hold.

import ../corner { Corner }
import ../plane { Point }
import ../ratio { Ratio }
import ../sizes {
  distance_is_at_least, distance_is_at_most, squared_lead, squared_span, strip_is_at_least,
  strip_is_at_most,
}
import ../terms {
  Vector, corners_at, dot, is_enclosed, is_within, is_within_corners, lead, numerators, place,
  squared_length, turn,
}
import ./distances { lead_grows, quotient }

// Whether all of `held` is in the convex outline of the vertices.
pub spec fn covers(vertices: [Corner], held: [Corner]) -> Bool {
  every spot in held { is_enclosed(spot, vertices) }
}

pub proof fn outer_covers(outer: [Corner], points: [Point]) {
  require every point in points { is_within_corners(point, outer) }
  claim covers(outer, corners_at(points))
}

pub proof fn more_points_cover(points: [Point], held: [Point]) {
  require every point in held { points.has(point) }
  claim covers(corners_at(points), corners_at(held))
}

// Whether `a` is no farther from `b` than `c` is from `d`.
pub spec fn is_no_farther(a: [Corner], b: [Corner], c: [Corner], d: [Corner]) -> Bool {
  every limit: Ratio {
    limit.bottom < 0
      or ((distance_is_at_least(c, d, limit) or not distance_is_at_least(a, b, limit))
        and (distance_is_at_most(a, b, limit) or not distance_is_at_most(c, d, limit)))
  }
}

pub proof fn covers_are_no_farther(a: [Corner], b: [Corner], in_a: [Corner], in_b: [Corner]) {
  require covers(a, in_a), covers(b, in_b)
  claim is_no_farther(a, b, in_a, in_b)

  prove every limit: Ratio {
    every heading: Vector {
      if limit.bottom >= 0 {
        (strip_is_at_least(in_a, in_b, heading, limit)
            or not strip_is_at_least(a, b, heading, limit))
          and (strip_is_at_most(a, b, heading, limit)
            or not strip_is_at_most(in_a, in_b, heading, limit))
      }
    }
  } by {
    covers_narrow_strip(a, b, in_a, in_b, heading, limit)
  }
}

proof fn covers_narrow_strip(
  a: [Corner],
  b: [Corner],
  in_a: [Corner],
  in_b: [Corner],
  heading: Vector,
  limit: Ratio,
) {
  require covers(a, in_a), covers(b, in_b), limit.bottom >= 0
  claim if strip_is_at_least(a, b, heading, limit) { strip_is_at_least(in_a, in_b, heading, limit) }
  claim if strip_is_at_most(in_a, in_b, heading, limit) { strip_is_at_most(a, b, heading, limit) }

  back = heading.times(-1)
  prove every from in in_a {
    every to in in_b {
      strip_is_at_most(a, b, heading, squared_lead(heading, from, to))
    }
  } by {
    if a.first_where(vertex => dot(heading, numerators(from, vertex)) >= 0) is some(front)
        and b.first_where(vertex => dot(back, numerators(to, vertex)) >= 0) is some(rear) {
      lead_grows(heading, from, front, rear, to)
    }
  }
}

pub proof fn within_is_no_distance(query: Point, vertices: [Corner]) {
  spec target = corners_at([query])
  claim distance_is_at_most(vertices, target, Ratio { top: 0 })
    == is_within_corners(query, vertices)

  prove every heading: Vector {
    strip_is_at_most(vertices, target, heading, Ratio { top: 0 })
      == any vertex in vertices { lead(heading, vertex, query) >= 0 }
  } by {
    prove every vertex in vertices {
      (squared_lead(heading, vertex, target[0]).top == 0) == (lead(heading, vertex, query) >= 0)
    }
  }
}

pub proof fn corners_keep_within(query: Point, points: [Point], same: [Point]) {
  require every point in points { same.has(point) }
  require every point in same { points.has(point) }
  claim is_within_corners(query, corners_at(same)) == is_within(query, points)

  prove is_within(query, same) == is_within(query, points)
}

pub proof fn pair_bounds_distance(
  ours: [Point],
  theirs: [Point],
  a: Point,
  b: Point,
  limit: Ratio,
) {
  require ours.has(a), theirs.has(b), limit.bottom >= 0

  spec span = squared_span(place(a), place(b))
  claim if distance_is_at_least(corners_at(ours), corners_at(theirs), limit) {
    limit.is_at_most(span)
  }

  claim if span.is_at_most(limit) {
    distance_is_at_most(corners_at(ours), corners_at(theirs), limit)
  }

  prove every heading: Vector {
    strip_is_at_most(corners_at(ours), corners_at(theirs), heading, span)
  } by {
    lead_is_at_most_span(heading, a, b)
  }
}

proof fn lead_is_at_most_span(heading: Vector, a: Point, b: Point) {
  spec from = Corner { x: a.x, y: a.y }
  spec to = Corner { x: b.x, y: b.y }
  claim squared_lead(heading, from, to).is_at_most(squared_span(place(a), place(b)))

  shadow_is_no_longer(heading, numerators(from, to))
}

proof fn shadow_is_no_longer(heading: Vector, step: Vector) {
  claim quotient(dot(heading, step), squared_length(heading), 1)
    .is_at_most(Ratio { top: squared_length(step) })

  prove squared_length(heading) * squared_length(step)
    == dot(heading, step) * dot(heading, step) + turn(heading, step) * turn(heading, step)
}
