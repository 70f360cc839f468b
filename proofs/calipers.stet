// Why calipers that turn once round find the widest strip between two polygons.
//
// They grip the same two vertices from one stop to the next, so every strip on that arc is the lead
// of one vertex over the other. The arcs join up to cover every heading.

import ../corner { Corner }
import ../ratio { Ratio }
import ../ring { successor }
import ../sizes { distance_is_at_least, squared_lead, strip_is_at_most }
import ../terms { Vector, dot, enlarged, is_convex, numerators, squared_length, turn }
import ./distances { lead_grows, limit_can_grow, turning_away_shrinks_lead }
import ./scaling { enlarging_keeps_order }
import ./sides { is_left_of_side, is_top }
import ./vectors { dots_cancel, length_is_positive, turns_cancel }

// A heading, and the position of a vertex in each polygon.
pub spec data Grip { heading: Vector, ours: Int, theirs: Int }

pub spec fn are_convex(ours: [Corner], theirs: [Corner]) -> Bool {
  is_convex(enlarged(ours)) and is_convex(enlarged(theirs))
}

// Whether the vertices are the front of our polygon and the back of theirs.
pub spec fn grips(ours: [Corner], theirs: [Corner], grip: Grip) -> Bool {
  squared_length(grip.heading) > 0
    and is_top(enlarged(ours), grip.heading, grip.ours)
    and is_top(enlarged(theirs), grip.heading.times(-1), grip.theirs)
}

// Whether it's from none to a quarter of a turn to the left.
pub spec fn is_slight_turn(from: Vector, to: Vector) -> Bool {
  squared_length(from) > 0 and squared_length(to) > 0 and dot(from, to) >= 0 and turn(from, to) >= 0
}

// An arc has its first heading, and not its last.
pub spec fn is_in_arc(heading: Vector, first: Vector, last: Vector) -> Bool {
  turn(first, heading) >= 0 and turn(heading, last) > 0
}

proof fn slight_turn_splits(first: Vector, middle: Vector, last: Vector) {
  require is_slight_turn(first, last), is_in_arc(middle, first, last)
  claim is_slight_turn(first, middle) and is_slight_turn(middle, last) and turn(first, last) > 0

  dots_cancel(first, middle, last, first)
  dots_cancel(first, middle, last, last)
  prove turn(first, last) * dot(first, middle) > 0
  prove turn(first, last) * dot(last, middle) >= 0
  length_is_positive(middle)
}

// A vertex stays in front as the heading turns left, until the next one passes it.
proof fn stays_in_front(polygon: [Vector], i: Int, from: Vector, to: Vector) {
  require is_convex(polygon), is_top(polygon, from, i), is_slight_turn(from, to)
  require dot(to, polygon[successor(i, polygon.size)]) <= dot(to, polygon[i])
  claim is_top(polygon, to, i)

  prove every k in 0..polygon.size { dot(to, polygon[k]) <= dot(to, polygon[i]) } by {
    if k != i and k != successor(i, polygon.size) {
      is_left_of_side(polygon, i, k)
      third_stays_behind(from, to, polygon[i], polygon[successor(i, polygon.size)], polygon[k])
    }
  }
}

proof fn third_stays_behind(u: Vector, v: Vector, a: Vector, b: Vector, c: Vector) {
  require is_slight_turn(u, v), turn(b.minus(a), c.minus(a)) > 0
  require dot(u, b) <= dot(u, a), dot(u, c) <= dot(u, a), dot(v, b) <= dot(v, a)
  claim dot(v, c) <= dot(v, a)

  step_stays_backward(u, v, b.minus(a), c.minus(a))
}

proof fn step_stays_backward(u: Vector, v: Vector, edge: Vector, step: Vector) {
  require is_slight_turn(u, v), turn(edge, step) > 0
  require dot(u, edge) <= 0, dot(u, step) <= 0, dot(v, edge) <= 0
  claim dot(v, step) <= 0

  if turn(u, v) > 0 {
    prove turn(u, v) * turn(edge, step) == dot(u, edge) * dot(v, step) - dot(u, step) * dot(v, edge)
  } else {
    prove dot(u, u) * dot(v, step) == dot(u, v) * dot(u, step) + turn(u, v) * turn(u, step)
  }
}

proof fn top_holds_between(polygon: [Vector], i: Int, first: Vector, middle: Vector, last: Vector) {
  require is_top(polygon, first, i), is_top(polygon, last, i)
  require turn(first, last) > 0, is_in_arc(middle, first, last)
  claim is_top(polygon, middle, i)

  prove every k in 0..polygon.size { dot(middle, polygon[k]) <= dot(middle, polygon[i]) } by {
    order_holds_between(first, middle, last, polygon[k], polygon[i])
  }
}

proof fn order_holds_between(first: Vector, middle: Vector, last: Vector, a: Vector, b: Vector) {
  require turn(first, last) > 0, is_in_arc(middle, first, last)
  require dot(first, a) <= dot(first, b), dot(last, a) <= dot(last, b)
  claim dot(middle, a) <= dot(middle, b)

  prove turn(first, last) * (dot(middle, b) - dot(middle, a))
    == turn(first, middle) * (dot(last, b) - dot(last, a))
      + turn(middle, last) * (dot(first, b) - dot(first, a))
}

// How many vertices are beyond a level, along a heading.
spec fn count_beyond(polygon: [Vector], heading: Vector, level: Int) -> Int {
  opaque

  claim 0 <= result <= polygon.size

  last = polygon.last() else return 0
  count_beyond(polygon[..polygon.size - 1], heading, level)
    + if dot(heading, last) > level { 1 } else { 0 }
}

proof fn rising_leaves_fewer(polygon: [Vector], heading: Vector, low: Int, high: Int, at: Int) {
  spec passed = count_beyond(polygon, heading, low) - count_beyond(polygon, heading, high)
  claim if low < high { passed >= 0 }
  claim if low < high and 0 <= at < polygon.size and dot(heading, polygon[at]) == high {
    passed > 0
  }

  if polygon.size > 0 {
    rising_leaves_fewer(polygon[..polygon.size - 1], heading, low, high, at)
  }
}

spec fn count_ahead(polygon: [Vector], heading: Vector, i: Int) -> Int {
  require 0 <= i < polygon.size

  count_beyond(polygon, heading, dot(heading, polygon[i]))
}

// A limit on the stops to come. Each reaches `end`, or moves to a vertex that's farther that way.
pub spec fn stops_left(ours: [Corner], theirs: [Corner], grip: Grip, end: Vector) -> Int {
  require 0 <= grip.ours < ours.size, 0 <= grip.theirs < theirs.size

  count_ahead(enlarged(ours), end, grip.ours)
    + count_ahead(enlarged(theirs), end.times(-1), grip.theirs)
    + if turn(grip.heading, end) > 0 { 1 } else { 0 }
}

// Whether the calipers can go from one grip to another on their way to `end`, and miss no vertex.
pub spec fn is_next_stop(
  ours: [Corner],
  theirs: [Corner],
  from: Grip,
  to: Grip,
  end: Vector,
) -> Bool {
  is_slight_turn(from.heading, to.heading)
    and is_slight_turn(to.heading, end)
    and (to.heading == end or turn(to.heading, end) > 0)
    and grips(ours, theirs, Grip { ..from, heading: to.heading })
    and grips(ours, theirs, to)
    and stops_left(ours, theirs, to, end) < stops_left(ours, theirs, from, end)
}

// The heading that's straight out across the side that starts at vertex `i`.
pub spec fn exit(corners: [Corner], i: Int) -> Vector {
  require 0 <= i < corners.size

  numerators(corners[successor(i, corners.size)], corners[i]).left()
}

// The next vertex passes vertex `i` just as the heading passes that side's exit.
proof fn passes_at_exit(corners: [Corner], i: Int, heading: Vector) {
  require 0 <= i < corners.size

  spec polygon = enlarged(corners)
  spec next = successor(i, corners.size)
  spec rise = dot(heading, polygon[next]) - dot(heading, polygon[i])
  claim (rise > 0) == (turn(exit(corners, i), heading) > 0)
  claim (rise < 0) == (turn(exit(corners, i), heading) < 0)

  enlarging_keeps_order(corners, heading, next, i)
}

proof fn exit_leaves_fewer(corners: [Corner], i: Int, end: Vector) {
  require 0 <= i < corners.size

  spec polygon = enlarged(corners)
  spec j = successor(i, corners.size)
  claim if turn(exit(corners, i), end) > 0 {
    count_ahead(polygon, end, j) < count_ahead(polygon, end, i)
  }

  passes_at_exit(corners, i, end)
  rising_leaves_fewer(polygon, end, dot(end, polygon[i]), dot(end, polygon[j]), j)
}

proof fn front_holds_to_exit(corners: [Corner], i: Int, from: Vector, to: Vector) {
  require is_convex(enlarged(corners)), is_top(enlarged(corners), from, i), is_slight_turn(from, to)
  require turn(exit(corners, i), to) <= 0
  claim is_top(enlarged(corners), to, i)
  claim if to == exit(corners, i) { is_top(enlarged(corners), to, successor(i, corners.size)) }

  passes_at_exit(corners, i, to)
  stays_in_front(enlarged(corners), i, from, to)
}

// The first of `end` and the two exits, with the vertices that are gripped from there on.
pub spec fn first_stop(ours: [Corner], theirs: [Corner], grip: Grip, end: Vector) -> Grip {
  require 0 <= grip.ours < ours.size, 0 <= grip.theirs < theirs.size

  (our_exit, their_exit) = (exit(ours, grip.ours), exit(theirs, grip.theirs).times(-1))
  if turn(our_exit, end) > 0 and turn(their_exit, our_exit) <= 0 {
    Grip { ..grip, heading: our_exit, ours: successor(grip.ours, ours.size) }
  } else if turn(their_exit, end) > 0 {
    Grip { ..grip, heading: their_exit, theirs: successor(grip.theirs, theirs.size) }
  } else {
    Grip { ..grip, heading: end }
  }
}

pub proof fn next_stop_grips(ours: [Corner], theirs: [Corner], grip: Grip, end: Vector) {
  require are_convex(ours, theirs), grips(ours, theirs, grip)
  require is_slight_turn(grip.heading, end), turn(grip.heading, end) > 0
  claim is_next_stop(ours, theirs, grip, first_stop(ours, theirs, grip, end), end)

  (from, to) = (grip.heading, first_stop(ours, theirs, grip, end).heading)
  passes_at_exit(ours, grip.ours, from)
  passes_at_exit(theirs, grip.theirs, from.times(-1))
  first_is_past_no_exit(from, exit(ours, grip.ours), exit(theirs, grip.theirs), end, to)
  front_holds_to_exit(ours, grip.ours, from, to)
  front_holds_to_exit(theirs, grip.theirs, from.times(-1), to.times(-1))
  exit_leaves_fewer(ours, grip.ours, end)
  exit_leaves_fewer(theirs, grip.theirs, end.times(-1))
}

proof fn first_is_past_no_exit(
  from: Vector,
  ours: Vector,
  theirs: Vector,
  end: Vector,
  first: Vector,
) {
  spec back = theirs.times(-1)

  require is_slight_turn(from, end), turn(from, end) > 0
  require turn(ours, from) <= 0, turn(theirs, from.times(-1)) <= 0
  require first
    == if turn(ours, end) > 0 and turn(back, ours) <= 0 {
      ours
    } else if turn(back, end) > 0 {
      back
    } else {
      end
    }

  claim is_slight_turn(from, first) and is_slight_turn(first, end)
  claim is_slight_turn(from.times(-1), first.times(-1))
  claim turn(ours, first) <= 0 and turn(theirs, first.times(-1)) <= 0

  if first != end { slight_turn_splits(from, first, end) }
  stops_are_ordered(from, ours, back, end)
  stops_are_ordered(from, back, ours, end)
}

proof fn stops_are_ordered(from: Vector, a: Vector, b: Vector, end: Vector) {
  require turn(from, end) > 0, turn(from, a) >= 0, turn(from, b) >= 0
  claim if turn(a, end) > 0 and turn(b, end) <= 0 { turn(b, a) <= 0 }

  turns_cancel(from, b, a, end)
}

// Whether no strip on an arc is wider than a limit.
pub spec fn arc_is_covered(
  ours: [Corner],
  theirs: [Corner],
  first: Vector,
  last: Vector,
  limit: Ratio,
) -> Bool {
  every heading: Vector {
    not is_in_arc(heading, first, last) or strip_is_at_most(ours, theirs, heading, limit)
  }
}

pub spec fn nearest_in_arc(step: Vector, first: Vector, last: Vector) -> Vector {
  if turn(first, step) <= 0 { first } else if turn(step, last) > 0 { step } else { last }
}

proof fn nearest_has_widest_lead(
  from: Corner,
  to: Corner,
  first: Vector,
  other: Vector,
  last: Vector,
) {
  require is_slight_turn(first, last), is_in_arc(other, first, last)

  spec nearest = nearest_in_arc(numerators(from, to), first, last)
  claim squared_lead(other, from, to).is_at_most(squared_lead(nearest, from, to))

  slight_turn_splits(first, other, last)
  if dot(other, numerators(from, to)) > 0 {
    length_is_positive(numerators(from, to))
    turning_away_shrinks_lead(nearest, other, from, to)
  }
}

proof fn grip_measures_strip(ours: [Corner], theirs: [Corner], grip: Grip) {
  require grips(ours, theirs, grip)

  spec strip = squared_lead(grip.heading, ours[grip.ours], theirs[grip.theirs])
  claim distance_is_at_least(ours, theirs, strip)

  prove every i in 0..ours.size {
    every j in 0..theirs.size {
      strip.is_at_most(squared_lead(grip.heading, ours[i], theirs[j]))
    }
  } by {
    enlarging_keeps_order(ours, grip.heading, i, grip.ours)
    enlarging_keeps_order(theirs, grip.heading.times(-1), j, grip.theirs)
    lead_grows(grip.heading, ours[i], ours[grip.ours], theirs[grip.theirs], theirs[j])
  }
}

pub proof fn stop_adds_strip(
  ours: [Corner],
  theirs: [Corner],
  start: Vector,
  grip: Grip,
  stop: Vector,
  before: Ratio,
) {
  require grips(ours, theirs, grip), grips(ours, theirs, Grip { ..grip, heading: stop })
  require is_slight_turn(grip.heading, stop),
    arc_is_covered(ours, theirs, start, grip.heading, before)

  spec from = ours[grip.ours]
  spec to = theirs[grip.theirs]
  spec nearest = nearest_in_arc(numerators(from, to), grip.heading, stop)
  spec strip = squared_lead(nearest, from, to)

  require before.bottom > 0

  spec widest = before.max(strip)
  claim distance_is_at_least(ours, theirs, strip)
    and arc_is_covered(ours, theirs, start, stop, widest)

  if nearest != grip.heading and nearest != stop {
    slight_turn_splits(grip.heading, nearest, stop)

    // Vertices that are gripped at both ends of an arc are gripped all along it.
    top_holds_between(enlarged(ours), grip.ours, grip.heading, nearest, stop)
    top_holds_between(
      enlarged(theirs),
      grip.theirs,
      grip.heading.times(-1),
      nearest.times(-1),
      stop.times(-1),
    )
  }

  grip_measures_strip(ours, theirs, Grip { ..grip, heading: nearest })
  prove every heading: Vector {
    if is_in_arc(heading, start, stop) { strip_is_at_most(ours, theirs, heading, widest) }
  } by {
    if is_in_arc(heading, start, grip.heading) {
      limit_can_grow(ours, theirs, heading, before, widest)
    } else {
      nearest_has_widest_lead(from, to, grip.heading, heading, stop)
    }
  }
}

// The heading after some quarter turns from the positive x axis.
pub spec fn axis(quarters: Int) -> Vector {
  match quarters {
    1 => Vector { x: 0, y: 1 }
    2 => Vector { x: -1, y: 0 }
    3 => Vector { x: 0, y: -1 }
    else => Vector { x: 1, y: 0 }
  }
}

// How many whole quarter turns a heading is from the positive x axis, or 4 if it has no length.
spec fn quadrant(heading: Vector) -> Int {
  if heading.x > 0 and heading.y >= 0 { return 0 }
  if heading.y > 0 { return 1 }
  if heading.x < 0 { return 2 }
  if heading.y < 0 { 3 } else { 4 }
}

pub spec fn quarters_are_covered(
  ours: [Corner],
  theirs: [Corner],
  count: Int,
  limit: Ratio,
) -> Bool {
  every heading: Vector {
    quadrant(heading) >= count or strip_is_at_most(ours, theirs, heading, limit)
  }
}

pub proof fn quarters_join(
  ours: [Corner],
  theirs: [Corner],
  count: Int,
  before: Ratio,
  strip: Ratio,
) {
  require 0 <= count < 4, quarters_are_covered(ours, theirs, count, before)
  require arc_is_covered(ours, theirs, axis(count), axis(count + 1), strip)
  require before.bottom > 0, strip.bottom > 0

  spec widest = before.max(strip)
  claim quarters_are_covered(ours, theirs, count + 1, widest)
}
