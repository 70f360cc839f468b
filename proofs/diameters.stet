// Why the calipers find a polygon's diameter, and why that bounds the diameter of what it holds.

import ../ratio { Ratio }
import ../ring { predecessor, successor }
import ../sizes { diameter_is_at_least, diameter_is_at_most, squared_span }
import ../terms { Vector, dot, is_convex, turn }
import ./ratios { order_is_transitive, scaling_keeps_ratios_in_order }
import ./sides {
  falls_after_last_top, has_area, is_opposite, is_top, last_top, peak_is_highest, side,
  sides_flank_top,
}
import ./spans { has_all, holds_enlarged, stays_below_top, top }
import ./vectors { dots_cancel }

// Whether neither end of side `i` is farther than a limit from vertex `far`.
pub spec fn ends_are_near(polygon: [Vector], i: Int, far: Int, squared: Int) -> Bool {
  0 <= i < polygon.size
    and 0 <= far < polygon.size
    and squared_span(polygon[i], polygon[far]).top <= squared
    and squared_span(polygon[successor(i, polygon.size)], polygon[far]).top <= squared
}

pub proof fn opposites_give_diameter(polygon: [Vector], far: [Size], longest: Int) {
  require is_convex(polygon), far.size == polygon.size, longest >= 0
  require polygon.size < 3 or every i in 0..far.size { is_opposite(polygon, i, far[i]) }
  require every i in 0..far.size { ends_are_near(polygon, i, far[i], longest) }
  claim diameter_is_at_most(polygon, Ratio { top: longest })

  prove every i in 0..polygon.size {
    every j in 0..polygon.size { squared_span(polygon[i], polygon[j]).top <= longest }
  } by {
    if polygon.size >= 3 and polygon[i] != polygon[j] {
      // The two vertices that are farthest along this line, each way, are at least as far apart.
      heading = polygon[j].minus(polygon[i])
      (a, b) = (last_top(polygon, heading), last_top(polygon, heading.times(-1)))
      tops_are_opposite(polygon, heading)
      only_one_is_opposite(polygon, a, far[a], b)
      only_one_is_opposite(polygon, b, far[b], a)
      outer_pair_is_longer(polygon[i], polygon[j], polygon[b], polygon[a])
    }
  }
}

proof fn tops_are_opposite(polygon: [Vector], heading: Vector) {
  require has_area(polygon), heading.x != 0 or heading.y != 0

  spec a = last_top(polygon, heading)
  spec b = last_top(polygon, heading.times(-1))
  claim is_opposite(polygon, a, b) or is_opposite(polygon, b, a)

  back = heading.times(-1)
  falls_after_last_top(polygon, heading)
  falls_after_last_top(polygon, back)

  // Whichever side the calipers reach first has the other vertex for its opposite.
  if turn(side(polygon, a), side(polygon, b)) <= 0 {
    first_side_has_opposite(polygon, heading, back, a, b)
  } else {
    first_side_has_opposite(polygon, back, heading, b, a)
  }
}

// If the calipers turn left from `a` and `b`, and reach the side at `a` first, they still touch
// `b`.
proof fn first_side_has_opposite(polygon: [Vector], heading: Vector, back: Vector, a: Int, b: Int) {
  require has_area(polygon),
    back == heading.times(-1),
    is_top(polygon, heading, a),
    is_top(polygon, back, b)
  require dot(heading, side(polygon, a)) < 0, turn(side(polygon, a), side(polygon, b)) <= 0
  claim is_opposite(polygon, a, b)

  sides_flank_top(polygon, heading, a, b)
  sides_flank_top(polygon, back, b, a)
  prove dot(back, polygon[successor(a, polygon.size)]) <= dot(back, polygon[b])
  step = polygon[b].minus(polygon[a])
  falling_turns_add_up(side(polygon, a), step, side(polygon, predecessor(b, polygon.size)), heading)
}

proof fn falling_turns_add_up(a: Vector, b: Vector, c: Vector, heading: Vector) {
  require dot(heading, a) < 0,
    dot(heading, b) < 0,
    dot(heading, c) <= 0,
    turn(a, b) >= 0,
    turn(b, c) > 0
  claim turn(a, c) > 0

  dots_cancel(a, b, c, heading)
}

proof fn only_one_is_opposite(polygon: [Vector], i: Int, far: Int, other: Int) {
  require has_area(polygon), is_opposite(polygon, i, far)
  claim if is_opposite(polygon, i, other) { far == other }

  if is_opposite(polygon, i, other) {
    peak_is_highest(polygon, i, far, other)
    peak_is_highest(polygon, i, other, far)
  }
}

proof fn outer_pair_is_longer(from: Vector, to: Vector, behind: Vector, beyond: Vector) {
  spec heading = to.minus(from)

  require dot(heading, to) <= dot(heading, beyond)
  require dot(heading.times(-1), from) <= dot(heading.times(-1), behind)

  claim squared_span(from, to).top
    <= squared_span(behind, beyond).top
    == squared_span(beyond, behind).top

  step = beyond.minus(behind)
  prove dot(heading, heading) <= dot(heading, step)
}

pub proof fn diameter_bounds_widen(points: [Vector], low: Ratio, exact: Ratio, high: Ratio) {
  require diameter_is_at_least(points, exact),
    diameter_is_at_most(points, exact),
    exact.is_between(low, high)
  claim diameter_is_at_least(points, low) and diameter_is_at_most(points, high)
}

pub proof fn diameter_grows_with_points(inner: [Vector], points: [Vector], low: Ratio) {
  require has_all(points, inner), diameter_is_at_least(inner, low)
  claim diameter_is_at_least(points, low)
}

pub proof fn diameter_is_held(points: [Vector], outer: [Vector], scale: Int, high: Ratio) {
  require holds_enlarged(outer, points, scale),
    diameter_is_at_most(outer, high.scaled(scale)),
    high.bottom >= 0
  claim diameter_is_at_most(points, high)

  prove every a in points {
    every b in points { squared_span(a, b).is_at_most(high) }
  } by {
    (from, to) = (a.times(scale), b.times(scale))
    heading = to.minus(from)
    stays_below_top(to, outer, heading)
    stays_below_top(from, outer, heading.times(-1))
    (behind, beyond) = (outer[top(outer, heading.times(-1))], outer[top(outer, heading)])
    outer_pair_is_longer(from, to, behind, beyond)
    prove squared_span(a, b).scaled(scale) == squared_span(from, to)
    order_is_transitive(squared_span(from, to), squared_span(behind, beyond), high.scaled(scale))
    scaling_keeps_ratios_in_order(squared_span(a, b), high, scale)
  }
}
