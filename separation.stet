// The exact distance between two convex polygons, whose vertices run counterclockwise with no
// repeats and no three in line. Either may be a segment or a point.
//
// Along any heading there's a *gap* from the front of our polygon to the back of theirs, which is 0
// unless theirs is wholly ahead. The distance is the widest gap. So polygons that touch, cross or
// hold one another need no case of their own, since they have no gap at any angle.

must not panic

import big { Integer }
import ./corner { Corner }
import ./fraction { Bounds, Fraction }
import ./offsets { Heading, offset }
import ./ring { after }

// A distance, in the same unit as the coordinates.
pub type Margin = Int where it >= 0

// Returns the nearest float on each side of the distance.
pub fn distance(ours: [Corner], theirs: [Corner]) -> Bounds {
  require ours.size > 0, theirs.size > 0

  squared_distance(ours, theirs).root_bounds()
}

// Whether the exact distance is at most `margin`.
pub fn are_within(ours: [Corner], theirs: [Corner], margin: Margin) -> Bool {
  require ours.size > 0, theirs.size > 0

  limit = Fraction(Integer.from_int(margin), Integer.from_int(1)).squared()
  squared_distance(ours, theirs).compare(limit) <= 0
}

// Two lines across a heading. One touches the front of our polygon, at vertex `ours`, and the other
// touches the back of theirs, at vertex `theirs`.
data Calipers { heading: Heading, ours: Size, theirs: Size }

// Turns the calipers once round. Their vertices only move forward, so the time is in proportion to
// the sum of the polygons' sizes.
fn squared_distance(ours: [Corner], theirs: [Corner]) -> Fraction {
  require ours.size > 0, theirs.size > 0

  start = Heading.along_x()
  var widest = Fraction.zero()
  var calipers = Calipers {
    heading: start,
    ours: front(ours, start),
    theirs: front(theirs, start.reversed()),
  }

  // They go a quarter turn at a time, since `is_before` can't put a whole turn in order.
  for _ in 0..4 { widest = widest.max(calipers.turn_quarter(ours, theirs)) }

  widest
}

// Returns the position of a vertex that's farthest along a heading.
fn front(vertices: [Corner], heading: Heading) -> Size {
  require vertices.size > 0

  var best: Size = 0
  for i in 1..vertices.size {
    if heading.dot(offset(vertices[best], vertices[i]).heading()).sign() > 0 { best = i }
  }

  best
}

// Makes a quarter turn to the left, and returns the square of the widest gap on the way.
fn Calipers.turn_quarter(edit self, ours: [Corner], theirs: [Corner]) -> Fraction {
  require @ours < ours.size, @theirs < theirs.size

  end = @heading.left()
  var widest = Fraction.zero()
  while @heading.is_before(end) {
    next = @next_stop(ours, theirs, end)
    widest = widest.max(widest_gap(ours[@ours], theirs[@theirs], @heading, next.heading))
    self = next
  }

  widest
}

// Returns the calipers once they've turned to `end`, or before that to where a line lies along a
// side. That line moves on to the side's other vertex.
fn Calipers.next_stop(self, ours: [Corner], theirs: [Corner], end: Heading) -> Calipers {
  require @ours < ours.size, @theirs < theirs.size

  (our_next, their_next) = (after(@ours, ours.size), after(@theirs, theirs.size))

  // A single point's side has no length, so its heading isn't before any other.
  out_of_ours = offset(ours[our_next], ours[@ours]).heading().left()
  into_theirs = offset(theirs[@theirs], theirs[their_next]).heading().left()
  if out_of_ours.is_before(end) and not into_theirs.is_before(out_of_ours) {
    Calipers { heading: out_of_ours, ours: our_next, theirs: @theirs }
  } else if into_theirs.is_before(end) {
    Calipers { heading: into_theirs, ours: @ours, theirs: their_next }
  } else {
    Calipers { heading: end, ours: @ours, theirs: @theirs }
  }
}

// The square of the widest gap from one vertex to another, along the headings from `first` to
// `last`. It's along the one that's nearest to pointing straight there.
fn widest_gap(from: Corner, to: Corner, first: Heading, last: Heading) -> Fraction {
  step = offset(from, to)
  straight = step.heading()
  nearest = if not first.is_before(straight) {
    first
  } else if straight.is_before(last) {
    straight
  } else {
    last
  }

  ahead = nearest.dot(straight)
  if ahead.sign() <= 0 { return Fraction.zero() }
  Fraction(ahead.mul(ahead), nearest.dot(nearest).mul(step.denominator.mul(step.denominator)))
}
