// The exact distance between two convex polygons, whose vertices run counterclockwise with no
// repeats and no three in line. Either may be a segment or a point.
//
// Across any heading there's a *strip* from the front of our polygon to the back of theirs, whose
// width is 0 unless theirs is wholly ahead. The widest strip gives the distance. So polygons that
// touch, cross or hold one another need no case of their own, since no strip fits between them.

must not panic

import big { Integer }
import ./corner { Corner }
import ./fraction { Bounds, Fraction }
import ./offsets { Heading, Offset, offset }
import ./proofs/calipers {
  Grip, arc_is_covered, are_convex, axis, exit, first_stop, grips, is_slight_turn, nearest_in_arc,
  next_stop_grips, quarters_are_covered, quarters_join, stop_adds_strip, stops_left,
}
import ./proofs/distances { distance_is_unique, no_heading_has_no_strip, quotient }
import ./proofs/scaling { enlarging_keeps_order }
import ./proofs/sides { is_top }
import ./ratio { Ratio, square_of }
import ./ring { after }
import ./sizes { distance_is_at_least, distance_is_at_most, squared_lead }
import ./terms { Vector, dot, enlarged, numerators, squared_length, turn }

// A distance, in the same unit as the coordinates.
pub type Margin = Int where it >= 0

// Returns the nearest float on each side of the distance.
pub fn distance(ours: [Corner], theirs: [Corner]) -> Bounds {
  require ours.size > 0, theirs.size > 0
  proved require are_convex(ours, theirs)
  claim are_nearest_floats(ours, theirs, result)

  squared = squared_distance(ours, theirs)
  bounds = squared.root_bounds()

  // Each bound compares with the true distance as it does with `squared`.
  proof distance_is_unique(ours, theirs, squared.value(), square_of(bounds.low))
  proof distance_is_unique(ours, theirs, squared.value(), square_of(bounds.high))
  bounds
}

// Whether both bounds are the distance, or else they're neighbors and it's strictly between them.
pub spec fn are_nearest_floats(ours: [Corner], theirs: [Corner], bounds: Bounds) -> Bool {
  (low, high) = (square_of(bounds.low), square_of(bounds.high))
  is_at_an_end = distance_is_at_most(ours, theirs, low) or distance_is_at_least(ours, theirs, high)
  bounds.are_tight()
    and distance_is_at_least(ours, theirs, low)
    and distance_is_at_most(ours, theirs, high)
    and (bounds.are_equal() or not is_at_an_end)
}

// Whether `low` is the nearest float that isn't above the distance.
pub spec fn is_rounded_down(low: F64, ours: [Corner], theirs: [Corner]) -> Bool {
  any around: Bounds {
    are_nearest_floats(ours, theirs, around) and identical(around.low, low)
  }
}

// Whether `high` is the nearest float that isn't below the distance.
pub spec fn is_rounded_up(high: F64, ours: [Corner], theirs: [Corner]) -> Bool {
  any around: Bounds {
    are_nearest_floats(ours, theirs, around) and identical(around.high, high)
  }
}

// Whether the exact distance is at most `margin`.
pub fn are_within(ours: [Corner], theirs: [Corner], margin: Margin) -> Bool {
  require ours.size > 0, theirs.size > 0
  proved require are_convex(ours, theirs)
  claim result == distance_is_at_most(ours, theirs, Ratio { top: margin }.squared())

  squared = squared_distance(ours, theirs)
  limit = Fraction(Integer.from_int(margin), Integer.from_int(1)).squared()
  proof distance_is_unique(ours, theirs, squared.value(), limit.value())
  squared.compare(limit) <= 0
}

// Two lines across a heading. One touches the front of our polygon, at vertex `ours`, and the other
// touches the back of theirs, at vertex `theirs`.
data Calipers { heading: Heading, ours: Size, theirs: Size }

spec fn Calipers.grip(self, ours: [Corner], theirs: [Corner]) -> Bool {
  grips(ours, theirs, @value())
}

spec fn Calipers.value(self) -> Grip {
  Grip { heading: @heading.value(), ours: @ours, theirs: @theirs }
}

// Turns the calipers once round. Their vertices only move forward, so the time is in proportion to
// the sum of the polygons' sizes.
fn squared_distance(ours: [Corner], theirs: [Corner]) -> Fraction {
  require ours.size > 0, theirs.size > 0
  proved require are_convex(ours, theirs)
  claim terminates
  claim distance_is_at_least(ours, theirs, result.value())
  claim distance_is_at_most(ours, theirs, result.value()) by {
    no_heading_has_no_strip(ours, theirs, result.value())
  }

  start = Heading.along_x()
  var widest = Fraction.zero()
  var calipers = Calipers {
    heading: start,
    ours: front(ours, start),
    theirs: front(theirs, start.reversed()),
  }

  // They go a quarter turn at a time, since `is_before` can't put a whole turn in order.
  for quarter in 0..4 {
    // `widest` is a strip between the polygons, and none in the quarters so far is wider.
    invariant distance_is_at_least(ours, theirs, widest.value())
      and quarters_are_covered(ours, theirs, quarter, widest.value())
    invariant calipers.grip(ours, theirs) and calipers.heading.value() == axis(quarter)

    strip = calipers.turn_quarter(ours, theirs)
    proof quarters_join(ours, theirs, quarter, widest.value(), strip.value())
    widest = widest.max(strip)
  }

  widest
}

// Returns the position of a vertex that's farthest along a heading.
fn front(vertices: [Corner], heading: Heading) -> Size {
  require vertices.size > 0
  claim is_top(enlarged(vertices), heading.value(), result)

  var best: Size = 0
  for i in 1..vertices.size {
    invariant best < i and every k in 0..i {
      dot(heading.value(), enlarged(vertices)[k]) <= dot(heading.value(), enlarged(vertices)[best])
    }

    proof enlarging_keeps_order(vertices, heading.value(), best, i)
    if heading.dot(offset(vertices[best], vertices[i]).heading()).sign() > 0 { best = i }
  }

  best
}

// Makes a quarter turn to the left, and returns the square of the widest strip on the way.
fn Calipers.turn_quarter(edit self, ours: [Corner], theirs: [Corner]) -> Fraction {
  require @ours < ours.size, @theirs < theirs.size
  proved require are_convex(ours, theirs) and @grip(ours, theirs)
  claim @heading.value() == (old @heading).value().left() and @grip(ours, theirs)
  claim distance_is_at_least(ours, theirs, result.value())
  claim arc_is_covered(ours, theirs, (old @heading).value(), @heading.value(), result.value())

  spec start = @heading.value()
  end = @heading.left()
  var widest = Fraction.zero()
  most_stops = ours.size + theirs.size + 1  // One for each side, and one at the end.
  for stops in 0..most_stops {
    // `widest` is a strip between the polygons, and none that the calipers have passed is wider.
    invariant distance_is_at_least(ours, theirs, widest.value())
      and arc_is_covered(ours, theirs, start, @heading.value(), widest.value())

    // They still touch both polygons, and haven't gone past `end`.
    invariant @grip(ours, theirs) and is_slight_turn(@heading.value(), end.value())
    invariant @heading.value() == end.value() or turn(@heading.value(), end.value()) > 0
    invariant stops + stops_left(ours, theirs, @value(), end.value()) <= most_stops

    if not @heading.is_before(end) { break }
    next = @next_stop(ours, theirs, end)
    proof next_stop_grips(ours, theirs, @value(), end.value())
    proof stop_adds_strip(ours, theirs, start, @value(), next.heading.value(), widest.value())
    widest = widest.max(widest_strip(ours[@ours], theirs[@theirs], @heading, next.heading))
    self = next
  }

  widest
}

// Returns the calipers once they've turned to `end`, or before that to where a line lies along a
// side. That line moves on to the side's other vertex.
fn Calipers.next_stop(self, ours: [Corner], theirs: [Corner], end: Heading) -> Calipers {
  require @ours < ours.size, @theirs < theirs.size
  claim result.value() == first_stop(ours, theirs, @value(), end.value())

  (out_of_ours, into_theirs) = (out_across(ours, @ours), out_across(theirs, @theirs).reversed())
  if out_of_ours.is_before(end) and not into_theirs.is_before(out_of_ours) {
    Calipers { heading: out_of_ours, ours: after(@ours, ours.size), theirs: @theirs }
  } else if into_theirs.is_before(end) {
    Calipers { heading: into_theirs, ours: @ours, theirs: after(@theirs, theirs.size) }
  } else {
    Calipers { heading: end, ours: @ours, theirs: @theirs }
  }
}

// The heading straight out across the side that starts at vertex `i`. A single point's has no
// length, so it isn't before any other, and the calipers never stop there.
fn out_across(vertices: [Corner], i: Size) -> Heading {
  require i < vertices.size
  claim result.value() == exit(vertices, i)

  offset(vertices[after(i, vertices.size)], vertices[i]).heading().left()
}

// The square of the widest strip from one vertex to another, along the headings from `first` to
// `last`. It's along the one that's nearest to pointing straight there.
fn widest_strip(from: Corner, to: Corner, first: Heading, last: Heading) -> Fraction {
  claim result.value()
    == squared_lead(nearest_in_arc(numerators(from, to), first.value(), last.value()), from, to)

  step = offset(from, to)
  straight = step.heading()
  nearest = if not first.is_before(straight) {
    first
  } else if straight.is_before(last) {
    straight
  } else {
    last
  }

  squared_length_along(nearest, step)
}

// The square of how far a step goes along a heading, or 0 if it doesn't go forward.
fn squared_length_along(heading: Heading, step: Offset) -> Fraction {
  spec vector = Vector { x: step.x.value(), y: step.y.value() }
  spec under = step.denominator.value()
  proved require under > 0
  claim result.value()
    == quotient(dot(heading.value(), vector), squared_length(heading.value()), under)

  ahead = heading.dot(step.heading())
  if ahead.sign() <= 0 { return Fraction.zero() }
  Fraction(ahead.mul(ahead), heading.dot(heading).mul(step.denominator.mul(step.denominator)))
}
