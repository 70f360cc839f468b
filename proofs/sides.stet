// Facts about the sides of a convex polygon.

import ../ring { predecessor, successor }
import ../sizes { fan_area }
import ../terms { Vector, dot, is_convex, signed_area, turn }
import ./spans { top }
import ./vectors { outward, turns_cancel }

pub spec fn has_area(polygon: [Vector]) -> Bool { polygon.size >= 3 and is_convex(polygon) }

// The side that starts at vertex `i`.
pub spec fn side(polygon: [Vector], i: Int) -> Vector {
  require 0 <= i < polygon.size

  polygon[successor(i, polygon.size)].minus(polygon[i])
}

// How far vertex `k` is to the left of side `i`, times that side's length.
pub spec fn height(polygon: [Vector], i: Int, k: Int) -> Int {
  require 0 <= i < polygon.size, 0 <= k < polygon.size

  signed_area(polygon[i], polygon[successor(i, polygon.size)], polygon[k])
}

pub proof fn is_left_of_side(polygon: [Vector], i: Int, k: Int) {
  require is_convex(polygon), 0 <= i < polygon.size, 0 <= k < polygon.size
  claim if k == i or k == successor(i, polygon.size) {
    height(polygon, i, k) == 0
  } else {
    height(polygon, i, k) > 0
  }

  claim height(polygon, i, k)
    == turn(side(polygon, i), polygon[k].minus(polygon[successor(i, polygon.size)]))
}

pub proof fn fan_grows_by_height(polygon: [Vector], i: Int) {
  require 0 <= i < polygon.size - 1
  claim fan_area(polygon, i + 1) == fan_area(polygon, i) + height(polygon, i, 0)
}

pub proof fn sides_turn_left(polygon: [Vector], i: Int) {
  require has_area(polygon), 0 <= i < polygon.size
  claim turn(side(polygon, i), side(polygon, successor(i, polygon.size))) > 0
}

// Whether the height above side `i` rises as far as vertex `far`, and no farther.
pub spec fn is_opposite(polygon: [Vector], i: Int, far: Int) -> Bool {
  0 <= i < polygon.size
    and 0 <= far < polygon.size
    and turn(side(polygon, i), side(polygon, predecessor(far, polygon.size))) > 0
    and turn(side(polygon, i), side(polygon, far)) <= 0
}

// A vertex that's as high as both of its neighbors is the highest of all.
pub proof fn peak_is_highest(polygon: [Vector], i: Int, peak: Int, k: Int) {
  require has_area(polygon), 0 <= i < polygon.size, 0 <= peak < polygon.size, 0 <= k < polygon.size
  require turn(side(polygon, i), side(polygon, predecessor(peak, polygon.size))) >= 0
  require turn(side(polygon, i), side(polygon, peak)) <= 0
  claim height(polygon, i, k) <= height(polygon, i, peak)
  claim if is_opposite(polygon, i, peak) and k != peak and k != successor(peak, polygon.size) {
    height(polygon, i, k) < height(polygon, i, peak)
  }

  step = polygon[k].minus(polygon[peak])
  sides_turn_left(polygon, predecessor(peak, polygon.size))
  is_left_of_side(polygon, predecessor(peak, polygon.size), k)
  is_left_of_side(polygon, peak, k)
  falls_from_peak(
    side(polygon, i),
    side(polygon, predecessor(peak, polygon.size)),
    side(polygon, peak),
    step,
  )
}

proof fn falls_from_peak(base: Vector, up: Vector, down: Vector, step: Vector) {
  require turn(up, down) > 0, turn(base, up) >= 0, turn(base, down) <= 0
  require turn(up, step) >= 0, turn(down, step) >= 0
  claim turn(base, step) <= 0
  claim if turn(base, up) > 0 and turn(down, step) > 0 { turn(base, step) < 0 }

  turns_cancel(base, up, down, step)
}

// Whether the search for side `i`'s opposite vertex has reached `far` without passing it.
pub spec fn is_climbing(polygon: [Vector], i: Int, far: Int) -> Bool {
  0 <= i < polygon.size
    and 0 <= far < polygon.size
    and (far == successor(i, polygon.size)
      or turn(side(polygon, i), side(polygon, predecessor(far, polygon.size))) > 0)
}

// The search either moves on, or has found the opposite vertex, where the next search can start.
pub proof fn climb_goes_on(polygon: [Vector], i: Int, far: Int) {
  require has_area(polygon), is_climbing(polygon, i, far)
  claim if height(polygon, i, successor(far, polygon.size)) > height(polygon, i, far) {
    is_climbing(polygon, i, successor(far, polygon.size))
  } else {
    is_opposite(polygon, i, far) and is_climbing(polygon, successor(i, polygon.size), far)
  }

  j = successor(i, polygon.size)
  sides_turn_left(polygon, i)
  if is_opposite(polygon, i, far) and far != successor(j, polygon.size) {
    is_left_of_side(polygon, i, far)
    is_left_of_side(polygon, j, far)
    is_left_of_side(polygon, predecessor(far, polygon.size), j)
    still_rises(
      side(polygon, i),
      side(polygon, j),
      side(polygon, predecessor(far, polygon.size)),
      polygon[j],
      polygon[far],
    )
  }
}

proof fn still_rises(old_base: Vector, base: Vector, up: Vector, from: Vector, far: Vector) {
  spec step = far.minus(from)

  require turn(old_base, base) > 0, turn(old_base, up) > 0, turn(old_base, step) > 0
  require turn(base, step) > 0, turn(up, from.minus(far)) >= 0

  claim turn(base, up) > 0

  turns_cancel(old_base, base, up, step)
}

pub spec fn is_top(polygon: [Vector], heading: Vector, at: Int) -> Bool {
  0 <= at < polygon.size
    and every k in 0..polygon.size { dot(heading, polygon[k]) <= dot(heading, polygon[at]) }
}

// The vertex that's farthest along a heading. If a side is level there, it's the end of that side.
pub spec fn last_top(polygon: [Vector], heading: Vector) -> Int {
  opaque

  require polygon.size > 0
  claim is_top(polygon, heading, result)

  first = top(polygon, heading)
  if dot(heading, polygon[successor(first, polygon.size)]) < dot(heading, polygon[first]) {
    first
  } else {
    successor(first, polygon.size)
  }
}

pub proof fn falls_after_last_top(polygon: [Vector], heading: Vector) {
  require has_area(polygon), heading.x != 0 or heading.y != 0
  claim dot(heading, side(polygon, last_top(polygon, heading))) < 0

  first = top(polygon, heading)
  second = successor(first, polygon.size)
  sides_turn_left(polygon, first)
  one_is_not_level(side(polygon, first), side(polygon, second), heading)
}

pub proof fn one_is_not_level(a: Vector, b: Vector, heading: Vector) {
  require turn(a, b) > 0, heading.x != 0 or heading.y != 0
  claim dot(heading, a) != 0 or dot(heading, b) != 0

  prove heading.x * turn(a, b) == dot(heading, a) * b.y - dot(heading, b) * a.y
  prove heading.y * turn(a, b) == dot(heading, b) * a.x - dot(heading, a) * b.x
}

// What's known of the two sides that meet at a top vertex, and of the way from there to vertex `k`.
pub proof fn sides_flank_top(polygon: [Vector], heading: Vector, at: Int, k: Int) {
  require has_area(polygon), is_top(polygon, heading, at), 0 <= k < polygon.size

  spec up = side(polygon, predecessor(at, polygon.size))
  spec down = side(polygon, at)
  spec step = polygon[k].minus(polygon[at])
  claim turn(up, down) > 0 and dot(heading, up) >= 0 and dot(heading, down) <= 0
  claim turn(up, step) >= 0 and turn(down, step) >= 0
  claim k == at or k == successor(at, polygon.size) or turn(down, step) > 0
  claim k == at or k == predecessor(at, polygon.size) or turn(up, step) > 0

  sides_turn_left(polygon, predecessor(at, polygon.size))
  is_left_of_side(polygon, predecessor(at, polygon.size), k)
  is_left_of_side(polygon, at, k)
}

// A heading in which a segment or a point has no extent.
pub spec fn across(segment: [Vector]) -> Vector {
  opaque

  require segment.size < 3, is_convex(segment)
  claim result.x != 0 or result.y != 0
  claim every i in 0..segment.size { dot(result, segment[i]) == dot(result, segment[0]) }

  if segment.size == 2 { outward(segment[0], segment[1]) } else { Vector { x: 1, y: 0 } }
}
