// Why a convex polygon has at least the area of any convex polygon that it holds.
//
// Each side of the outer polygon has a *contact*, which is the held vertex that's nearest to its
// line. As the sides go round, so do their contacts, and so they sweep the held polygon's whole
// area. But each step sweeps no more of that than the outer polygon has room for.

import ../plane { Point }
import ../ratio { Ratio }
import ../ring { successor }
import ../sizes { area_is_at_least, area_is_at_most, area_of, fan_area, is_polygon_of }
import ../terms { Vector, dot, is_convex, is_spanned, places, signed_area, turn }
import ./sides {
  falls_after_last_top, fan_grows_by_height, has_area, is_left_of_side, is_top, last_top,
  one_is_not_level,
}
import ./spans { holds_enlarged, stays_below_top, top }
import ./vectors { outward, signs_multiply }

pub proof fn area_grows_with_points(inner: List<Point>, points: [Point], low: Ratio) {
  require is_polygon_of(inner, points),
    low.is_at_most(area_of(places(inner))),
    inner.size <= Size.max_items()
  claim area_is_at_least(points, low)
}

pub proof fn area_is_held(points: [Point], outer: [Vector], scale: Int, high: Ratio) {
  require is_convex(outer), holds_enlarged(outer, places(points), scale)
  require area_of(outer).is_at_most(high.scaled(scale)), high.bottom >= 0
  claim area_is_at_most(points, high)

  prove every polygon: List<Point> {
    if is_polygon_of(polygon, points) { area_of(places(polygon)).is_at_most(high) }
  } by {
    small = places(polygon)
    large = small.map(vertex => vertex.times(scale))

    enlarging_keeps_shape(small, large, scale)
    held_area_is_no_larger(large, outer)
  }
}

spec fn is_enlargement(small: [Vector], large: [Vector], scale: Int) -> Bool {
  scale > 0
    and large.size == small.size
    and every i in 0..small.size { large[i] == small[i].times(scale) }
}

proof fn enlarging_keeps_shape(small: [Vector], large: [Vector], scale: Int) {
  require is_enlargement(small, large, scale), is_convex(small)
  claim is_convex(large) and area_of(large) == area_of(small).scaled(scale)

  fan_enlarges(small, large, scale, small.size - 1)
  prove every k in 0..small.size {
    every j in 0..k { large[j] != large[k] }
  }

  prove every k in 0..small.size {
    every j in 0..k {
      every i in 0..j { signed_area(large[i], large[j], large[k]) > 0 }
    }
  } by {
    triangle_enlarges(small[i], small[j], small[k], scale)
  }
}

proof fn fan_enlarges(small: [Vector], large: [Vector], scale: Int, last: Int) {
  require is_enlargement(small, large, scale), last < small.size
  claim fan_area(large, last) == fan_area(small, last) * scale * scale

  if last >= 1 {
    fan_enlarges(small, large, scale, last - 1)
    triangle_enlarges(small[0], small[last - 1], small[last], scale)
  }
}

proof fn triangle_enlarges(a: Vector, b: Vector, c: Vector, scale: Int) {
  require scale > 0

  spec large = signed_area(a.times(scale), b.times(scale), c.times(scale))
  claim large == signed_area(a, b, c) * scale * scale
  claim (large > 0) == (signed_area(a, b, c) > 0)
}

spec fn holds(outer: [Vector], held: [Vector]) -> Bool {
  every i in 0..held.size { is_spanned(held[i], outer) }
}

proof fn held_area_is_no_larger(held: [Vector], outer: [Vector]) {
  require is_convex(held), is_convex(outer), holds(outer, held)
  claim area_of(held).top <= area_of(outer).top

  if held.size < 3 { return }
  if outer.size < 3 {
    segment_holds_no_triangle(outer, held[0], held[1], held[2])
  } else {
    contacts_sweep_all(held, outer)
    sweep_fits(held, outer, outer.size - 1)
    step_fits(held, outer, outer.size - 1)
  }
}

proof fn segment_holds_no_triangle(segment: [Vector], a: Vector, b: Vector, c: Vector) {
  require segment.size < 3, is_convex(segment)
  require is_spanned(a, segment), is_spanned(b, segment), is_spanned(c, segment)
  claim signed_area(a, b, c) <= 0

  heading = sides.across(segment)
  prove every point in [a, b, c] { dot(heading, point) == dot(heading, segment[0]) } by {
    // The point is on neither side of the segment's line.
    stays_below_top(point, segment, heading)
    stays_below_top(point, segment, heading.times(-1))
  }

  if signed_area(a, b, c) > 0 { one_is_not_level(b.minus(a), c.minus(a), heading) }
}

// The heading that's straight out across side `i`.
spec fn normal(polygon: [Vector], i: Int) -> Vector {
  require 0 <= i < polygon.size

  outward(polygon[i], polygon[successor(i, polygon.size)])
}

spec fn contact(held: [Vector], outer: [Vector], i: Int) -> Int {
  opaque

  require held.size > 0, 0 <= i < outer.size
  claim is_top(held, normal(outer, i), result)

  top(held, normal(outer, i))
}

// Twice the area of the fan's triangles, going counterclockwise from one vertex to another.
spec fn arc_area(polygon: [Vector], from: Int, to: Int) -> Int {
  fan_area(polygon, to) - fan_area(polygon, from) + if to < from { area_of(polygon).top } else { 0 }
}

// Twice the area that the contacts sweep in their first `steps` steps.
spec fn swept(held: [Vector], outer: [Vector], steps: Int) -> Int {
  require held.size > 0, 0 <= steps <= outer.size

  if steps == 0 { return 0 }
  last = steps - 1
  swept(held, outer, last)
    + arc_area(held, contact(held, outer, last), contact(held, outer, successor(last, outer.size)))
}

// The contacts aren't all the same, so they have to go all the way round to return to the first.
proof fn contacts_sweep_all(held: [Vector], outer: [Vector]) {
  require has_area(held), has_area(outer)
  claim swept(held, outer, outer.size) >= area_of(held).top

  first = contact(held, outer, 0)
  (start, second) = (held[first], held[successor(first, held.size)])
  falls_after_last_top(outer, normal(held, first))
  other = last_top(outer, normal(held, first))
  prove dot(normal(outer, other), second) > dot(normal(outer, other), start)
  contacts_rise_or_wrap(held, outer, other, outer.size)
}

proof fn contacts_rise_or_wrap(held: [Vector], outer: [Vector], other: Int, steps: Int) {
  require held.size > 0, area_of(held).top >= 0, 0 <= other < outer.size, 0 <= steps <= outer.size

  spec first = contact(held, outer, 0)
  spec last = contact(held, outer, successor(steps - 1, outer.size))
  spec wrapped = swept(held, outer, steps) - (fan_area(held, last) - fan_area(held, first))
  claim wrapped >= area_of(held).top
    or (wrapped == 0
      and first <= last
      and (other > steps or first <= contact(held, outer, other) <= last))

  if steps > 0 { contacts_rise_or_wrap(held, outer, other, steps - 1) }
}

// Twice the triangle from the held polygon's first vertex to outer vertex `i` and its contact.
spec fn spoke(held: [Vector], outer: [Vector], i: Int) -> Int {
  opaque

  require held.size > 0, 0 <= i < outer.size

  signed_area(held[0], outer[i], held[contact(held, outer, i)])
}

proof fn sweep_fits(held: [Vector], outer: [Vector], steps: Int) {
  require has_area(held), has_area(outer), holds(outer, held), 0 <= steps < outer.size
  claim swept(held, outer, steps) + spoke(held, outer, 0) - spoke(held, outer, steps)
    <= fan_area(outer, steps) + signed_area(held[0], outer[0], outer[steps])

  if steps > 0 {
    sweep_fits(held, outer, steps - 1)
    step_fits(held, outer, steps - 1)
    triangle_splits(held[0], outer[0], outer[steps - 1], outer[steps])
  }
}

proof fn triangle_splits(origin: Vector, a: Vector, b: Vector, c: Vector) {
  claim signed_area(a, b, c)
    == signed_area(origin, a, b) + signed_area(origin, b, c) - signed_area(origin, a, c)
}

proof fn step_fits(held: [Vector], outer: [Vector], i: Int) {
  require has_area(held), has_area(outer), holds(outer, held), 0 <= i < outer.size

  spec j = successor(i, outer.size)
  spec from = contact(held, outer, i)
  spec to = contact(held, outer, j)
  claim arc_area(held, from, to) + spoke(held, outer, i) - spoke(held, outer, j)
    <= signed_area(held[0], outer[i], outer[j])

  is_behind_side(outer, i, held[from])
  is_behind_side(outer, j, held[to])
  sides.sides_turn_left(outer, i)
  arc_fits_corner(held, normal(outer, i), from, normal(outer, j), to, outer[j])
  triangle_splits(held[0], outer[i], outer[j], held[from])
}

proof fn is_behind_side(polygon: [Vector], i: Int, point: Vector) {
  require is_convex(polygon), is_spanned(point, polygon), 0 <= i < polygon.size
  claim dot(normal(polygon, i), point)
    <= dot(normal(polygon, i), polygon[i])
    == dot(normal(polygon, i), polygon[successor(i, polygon.size)])

  side_is_top(polygon, i)
}

proof fn side_is_top(polygon: [Vector], i: Int) {
  require is_convex(polygon), 0 <= i < polygon.size
  claim is_top(polygon, normal(polygon, i), successor(i, polygon.size))

  end = polygon[successor(i, polygon.size)]
  prove every k in 0..polygon.size {
    dot(normal(polygon, i), polygon[k]) <= dot(normal(polygon, i), end)
  } by {
    is_left_of_side(polygon, i, k)
  }
}

// A corner that's beyond two lines which touch a polygon is beyond every side between them.
proof fn arc_fits_corner(
  polygon: [Vector],
  u: Vector,
  from: Int,
  v: Vector,
  to: Int,
  corner: Vector,
) {
  require is_convex(polygon), turn(u, v) > 0, is_top(polygon, u, from), is_top(polygon, v, to)
  require dot(u, corner) >= dot(u, polygon[from]), dot(v, corner) >= dot(v, polygon[to])
  decreases if from <= to { to - from } else { to - from + polygon.size }
  claim arc_area(polygon, from, to)
    <= signed_area(polygon[0], corner, polygon[to]) - signed_area(polygon[0], corner, polygon[from])

  if from != to {
    second = successor(from, polygon.size)
    is_left_of_side(polygon, from, to)
    if second != to {
      side_still_rises(u, v, polygon[from], polygon[second], polygon[to])
    }

    corner_is_beyond_side(u, v, polygon[from], polygon[second], corner)
    kite_covers_triangle(polygon[0], polygon[from], polygon[second], corner)
    if second > 0 { fan_grows_by_height(polygon, from) }
    if second != to {
      side_is_top(polygon, from)
      arc_fits_corner(polygon, normal(polygon, from), second, v, to, corner)
    }
  }
}

proof fn kite_covers_triangle(origin: Vector, a: Vector, b: Vector, corner: Vector) {
  require dot(outward(a, b), corner) >= dot(outward(a, b), b)
  claim signed_area(a, b, origin) <= signed_area(origin, corner, b) - signed_area(origin, corner, a)
}

proof fn side_still_rises(u: Vector, v: Vector, a: Vector, b: Vector, c: Vector) {
  require turn(u, v) > 0, signed_area(a, b, c) > 0
  require dot(u, b) <= dot(u, a), dot(u, c) <= dot(u, a), dot(v, a) <= dot(v, c)
  claim dot(v, b) > dot(v, a)

  (to_b, to_c) = (b.minus(a), c.minus(a))
  prove turn(u, v) * turn(to_b, to_c) == dot(u, to_b) * dot(v, to_c) - dot(u, to_c) * dot(v, to_b)
  signs_multiply(turn(u, v), turn(to_b, to_c))
  signs_multiply(dot(u, to_c), dot(v, to_b))
}

proof fn corner_is_beyond_side(u: Vector, v: Vector, a: Vector, b: Vector, corner: Vector) {
  require turn(u, v) > 0,
    dot(u, b) <= dot(u, a) <= dot(u, corner),
    dot(v, a) <= dot(v, b) <= dot(v, corner)
  claim dot(outward(a, b), corner) >= dot(outward(a, b), b)

  (between, step) = (outward(a, b), corner.minus(a))
  vectors.dots_cancel(u, between, v, step)
  signs_multiply(turn(u, v), dot(between, step))
}
