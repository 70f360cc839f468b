// Why the calipers find a polygon's width, and why that bounds the width of what it holds.

import ../ratio { Ratio }
import ../ring { predecessor, successor }
import ../sizes {
  spreads_at_least, spreads_at_most, squared_spread, width_is_at_least, width_is_at_most,
}
import ../terms { Vector, dot, is_convex, squared_length, turn }
import ./ratios { order_is_transitive, scaling_keeps_ratios_in_order }
import ./sides {
  falls_after_last_top, has_area, height, is_left_of_side, is_opposite, is_top, last_top,
  peak_is_highest, side, sides_flank_top,
}
import ./spans { has_all, holds_enlarged, stays_below_top, top }
import ./vectors { area_is_depth, dots_cancel, length_is_positive, outward, signs_multiply }

// The square of the distance from side `i`'s line to vertex `k`.
pub spec fn breadth(polygon: [Vector], i: Int, k: Int) -> Ratio {
  opaque

  require 0 <= i < polygon.size, 0 <= k < polygon.size

  Ratio {
    top: height(polygon, i, k) * height(polygon, i, k),
    bottom: squared_length(side(polygon, i)),
  }
}

// Whether each of the first `count` sides is at least this far from its opposite vertex.
pub spec fn breadths_are_at_least(
  polygon: [Vector],
  far: [Size],
  count: Int,
  least: Ratio,
) -> Bool {
  count <= far.size and least.bottom > 0 and every i in 0..count {
    is_opposite(polygon, i, far[i])
      and breadth(polygon, i, far[i]).bottom > 0
      and least.is_at_most(breadth(polygon, i, far[i]))
  }
}

pub proof fn least_breadth_can_shrink(
  polygon: [Vector],
  far: [Size],
  count: Int,
  least: Ratio,
  less: Ratio,
) {
  require breadths_are_at_least(polygon, far, count, least), less.bottom > 0, less.is_at_most(least)
  claim breadths_are_at_least(polygon, far, count, less)
}

pub proof fn breadth_holds_polygon(polygon: [Vector], i: Int, far: Int) {
  require has_area(polygon), is_opposite(polygon, i, far)
  claim width_is_at_most(polygon, breadth(polygon, i, far))

  (from, to) = (polygon[i], polygon[successor(i, polygon.size)])
  heading = outward(from, to)
  length_is_positive(heading)
  prove every a in 0..polygon.size {
    every b in 0..polygon.size {
      squared_spread(heading, polygon[a], polygon[b]).is_at_most(breadth(polygon, i, far))
    }
  } by {
    breadth_holds_pair(polygon, i, far, a, b)
  }
}

proof fn breadth_holds_pair(polygon: [Vector], i: Int, far: Int, a: Int, b: Int) {
  require has_area(polygon),
    is_opposite(polygon, i, far),
    0 <= a < polygon.size,
    0 <= b < polygon.size

  spec heading = outward(polygon[i], polygon[successor(i, polygon.size)])
  claim squared_spread(heading, polygon[a], polygon[b]).is_at_most(breadth(polygon, i, far))

  (from, to, most) = (polygon[i], polygon[successor(i, polygon.size)], height(polygon, i, far))
  is_left_of_side(polygon, i, a)
  is_left_of_side(polygon, i, b)
  peak_is_highest(polygon, i, far, a)
  peak_is_highest(polygon, i, far, b)
  area_is_depth(from, to, polygon[a])
  area_is_depth(from, to, polygon[b])
  spread_is_limited(heading, polygon[a], polygon[b], most)
}

proof fn spread_is_limited(heading: Vector, a: Vector, b: Vector, most: Int) {
  require -most <= dot(heading, b) - dot(heading, a) <= most
  claim squared_spread(heading, a, b)
    .is_at_most(Ratio { top: most * most, bottom: squared_length(heading) })

  spread = dot(heading, b) - dot(heading, a)
  mul_monotonic(spread * spread, most * most, squared_length(heading))
}

pub proof fn segment_has_no_width(polygon: [Vector]) {
  require polygon.size < 3, is_convex(polygon)
  claim width_is_at_most(polygon, Ratio { top: 0 })

  heading = sides.across(polygon)
  length_is_positive(heading)
  prove squared_length(heading) > 0 and spreads_at_most(polygon, heading, Ratio { top: 0 })
}

// Calipers that only touch two vertices close as they turn, until one of them lies along a side.
pub proof fn no_breadth_is_narrower(polygon: [Vector], far: [Size], least: Ratio) {
  require has_area(polygon), breadths_are_at_least(polygon, far, polygon.size, least)
  claim width_is_at_least(polygon, least)

  prove every heading: Vector {
    squared_length(heading) == 0 or spreads_at_least(polygon, heading, least)
  } by {
    back = heading.times(-1)
    (a, b) = (last_top(polygon, heading), last_top(polygon, back))
    falls_after_last_top(polygon, heading)
    prove dot(back, polygon[successor(a, polygon.size)]) <= dot(back, polygon[b])
    if meets_side_first(polygon, heading, a, b) {
      closing_reaches_a_breadth(polygon, far, least, heading, a, b)
    } else {
      closing_reaches_a_breadth(polygon, far, least, back, b, a)
    }
  }
}

// Whether vertex `a` is the farthest along a heading, and `b` is the farthest back.
spec fn is_grip(polygon: [Vector], heading: Vector, a: Int, b: Int) -> Bool {
  is_top(polygon, heading, a)
    and is_top(polygon, heading.times(-1), b)
    and dot(heading, polygon[a]) > dot(heading, polygon[b])
}

spec fn closes_leftward(polygon: [Vector], heading: Vector, a: Int, b: Int) -> Bool {
  require 0 <= a < polygon.size, 0 <= b < polygon.size

  turn(polygon[a].minus(polygon[b]), heading) >= 0
}

// Whether the calipers, as they close, meet a side at `a` no later than one at `b`.
spec fn meets_side_first(polygon: [Vector], heading: Vector, a: Int, b: Int) -> Bool {
  require 0 <= a < polygon.size, 0 <= b < polygon.size

  if closes_leftward(polygon, heading, a, b) {
    turn(side(polygon, a), side(polygon, b)) <= 0
  } else {
    turn(side(polygon, predecessor(a, polygon.size)), side(polygon, predecessor(b, polygon.size)))
      >= 0
  }
}

proof fn closing_reaches_a_breadth(
  polygon: [Vector],
  far: [Size],
  least: Ratio,
  heading: Vector,
  a: Int,
  b: Int,
) {
  require has_area(polygon), breadths_are_at_least(polygon, far, polygon.size, least)
  require is_grip(polygon, heading, a, b), meets_side_first(polygon, heading, a, b)
  claim least.is_at_most(squared_spread(heading, polygon[b], polygon[a]))

  i = if closes_leftward(polygon, heading, a, b) { a } else { predecessor(a, polygon.size) }
  closing_keeps_grip(polygon, heading, a, b, i)
  peak_is_highest(polygon, i, b, far[i])
  peak_is_highest(polygon, i, far[i], b)
  prove breadth(polygon, i, b) == breadth(polygon, i, far[i])
}

proof fn closing_keeps_grip(polygon: [Vector], heading: Vector, a: Int, b: Int, i: Int) {
  require has_area(polygon),
    is_grip(polygon, heading, a, b),
    meets_side_first(polygon, heading, a, b)
  require i
    == if closes_leftward(polygon, heading, a, b) { a } else { predecessor(a, polygon.size) }
  claim turn(side(polygon, i), side(polygon, predecessor(b, polygon.size))) >= 0
  claim turn(side(polygon, i), side(polygon, b)) <= 0
  claim breadth(polygon, i, b).is_at_most(squared_spread(heading, polygon[b], polygon[a]))

  (back, base) = (heading.times(-1), side(polygon, i))
  (rise, fall) = (polygon[a].minus(polygon[b]), polygon[b].minus(polygon[a]))
  sides_flank_top(polygon, heading, a, b)
  sides_flank_top(polygon, back, b, a)
  is_left_of_side(polygon, i, b)
  if i == a {
    rising_sides_converge(
      side(polygon, a),
      side(polygon, predecessor(b, polygon.size)),
      polygon[a],
      polygon[b],
      back,
    )
  } else {
    rising_sides_converge(side(polygon, b), base, polygon[b], polygon[a], heading)
  }

  signs_multiply(turn(rise, heading), dot(heading, base))
  turning_closes(heading, base, polygon[b], polygon[a])
}

proof fn rising_sides_converge(
  first: Vector,
  last: Vector,
  from: Vector,
  to: Vector,
  heading: Vector,
) {
  require dot(heading, first) >= 0, dot(heading, last) >= 0, dot(heading, to) > dot(heading, from)
  require turn(first, to.minus(from)) >= 0, turn(last, from.minus(to)) >= 0
  claim turn(first, last) >= 0 and turn(last, first) <= 0

  rise = to.minus(from)
  prove turn(rise, last) >= 0 and dot(heading, rise) > 0
  dots_cancel(first, rise, last, heading)
  signs_multiply(turn(first, last), dot(heading, rise))
}

proof fn turning_closes(heading: Vector, base: Vector, from: Vector, to: Vector) {
  spec across = turn(base, from.minus(to))

  require across >= 0, turn(to.minus(from), heading) * dot(heading, base) <= 0

  claim Ratio { top: across * across, bottom: squared_length(base) }.is_at_most(
    squared_spread(heading, from, to)
  )

  rise = to.minus(from)
  prove across == turn(rise, base) and dot(heading, to) - dot(heading, from) == dot(heading, rise)
  turning_loses_a_square(heading, base, rise)
}

proof fn turning_loses_a_square(heading: Vector, base: Vector, rise: Vector) {
  spec across = turn(rise, base)
  spec spread = dot(heading, rise)

  require across >= 0, turn(rise, heading) * dot(heading, base) <= 0

  claim across * across * squared_length(heading) <= spread * spread * squared_length(base)

  tilt = dot(heading, base)
  prove spread * spread * squared_length(base) - across * across * squared_length(heading)
    == squared_length(rise.times(tilt)) + 2 * (across * -(turn(rise, heading) * tilt))
}

pub proof fn width_bounds_widen(points: [Vector], low: Ratio, exact: Ratio, high: Ratio) {
  require width_is_at_least(points, exact),
    width_is_at_most(points, exact),
    exact.is_between(low, high)
  claim width_is_at_least(points, low) and width_is_at_most(points, high)

  prove every heading: Vector {
    (spreads_at_least(points, heading, low) or not spreads_at_least(points, heading, exact))
      and (spreads_at_most(points, heading, high) or not spreads_at_most(points, heading, exact))
  }
}

pub proof fn width_grows_with_points(inner: [Vector], points: [Vector], low: Ratio) {
  require has_all(points, inner), width_is_at_least(inner, low)
  claim width_is_at_least(points, low)
}

pub proof fn width_is_held(points: [Vector], outer: [Vector], scale: Int, high: Ratio) {
  require holds_enlarged(outer, points, scale),
    width_is_at_most(outer, high.scaled(scale)),
    high.bottom >= 0
  claim width_is_at_most(points, high)

  prove every heading: Vector {
    if squared_length(heading) > 0 and spreads_at_most(outer, heading, high.scaled(scale)) {
      spreads_at_most(points, heading, high)
    }
  } by {
    spread_is_held(points, outer, scale, heading, high)
  }
}

proof fn spread_is_held(
  points: [Vector],
  outer: [Vector],
  scale: Int,
  heading: Vector,
  high: Ratio,
) {
  require holds_enlarged(outer, points, scale), spreads_at_most(outer, heading, high.scaled(scale))
  require squared_length(heading) > 0, high.bottom >= 0
  claim spreads_at_most(points, heading, high)

  prove every a in points {
    every b in points { squared_spread(heading, a, b).is_at_most(high) }
  } by {
    (from, to, back) = (a.times(scale), b.times(scale), heading.times(-1))

    // Both points are between the outer polygon's extremes.
    stays_below_top(from, outer, heading)
    stays_below_top(from, outer, back)
    stays_below_top(to, outer, heading)
    stays_below_top(to, outer, back)
    (behind, beyond) = (outer[top(outer, back)], outer[top(outer, heading)])
    spread_is_limited(heading, from, to, dot(heading, beyond) - dot(heading, behind))
    order_is_transitive(
      squared_spread(heading, from, to),
      squared_spread(heading, behind, beyond),
      high.scaled(scale),
    )
    scaling_keeps_ratios_in_order(squared_spread(heading, a, b), high, scale)
  }
}
