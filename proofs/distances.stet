// Facts about the strips between two sets of points.

import ../corner { Corner }
import ../ratio { Ratio }
import ../sizes { distance_is_at_least, distance_is_at_most, squared_lead, strip_is_at_most }
import ../terms { Vector, dot, numerators, squared_length, turn }

pub proof fn no_heading_has_no_strip(ours: [Corner], theirs: [Corner], limit: Ratio) {
  require ours.size > 0, theirs.size > 0, limit.top >= 0
  claim strip_is_at_most(ours, theirs, Vector { x: 0, y: 0 }, limit)
}

pub proof fn limit_can_grow(
  ours: [Corner],
  theirs: [Corner],
  heading: Vector,
  limit: Ratio,
  more: Ratio,
) {
  require limit.bottom > 0, more.bottom >= 0, limit.is_at_most(more)
  require strip_is_at_most(ours, theirs, heading, limit)
  claim strip_is_at_most(ours, theirs, heading, more)
}

// A distance that's known exactly settles whether it's at least, or at most, any other.
pub proof fn distance_is_unique(ours: [Corner], theirs: [Corner], exact: Ratio, other: Ratio) {
  require distance_is_at_least(ours, theirs, exact), distance_is_at_most(ours, theirs, exact)
  require exact.bottom > 0, other.bottom >= 0
  claim distance_is_at_least(ours, theirs, other) == other.is_at_most(exact)
  claim distance_is_at_most(ours, theirs, other) == exact.is_at_most(other)

  if distance_is_at_least(ours, theirs, other) { bounds_are_in_order(ours, theirs, other, exact) }
}

proof fn bounds_are_in_order(ours: [Corner], theirs: [Corner], low: Ratio, high: Ratio) {
  require distance_is_at_least(ours, theirs, low), distance_is_at_most(ours, theirs, high)
  require low.bottom >= 0, high.bottom >= 0
  claim low.is_at_most(high)
}

// The same as `squared_lead`, in terms of three numbers, which the prover handles much faster.
pub spec fn quotient(ahead: Int, length: Int, under: Int) -> Ratio {
  opaque
  if ahead <= 0 {
    Ratio { top: 0 }
  } else {
    Ratio { top: ahead * ahead, bottom: length * (under * under) }
  }
}

pub proof fn distance_is_mutual(ours: [Corner], theirs: [Corner], limit: Ratio) {
  claim distance_is_at_most(ours, theirs, limit) == distance_is_at_most(theirs, ours, limit)

  if distance_is_at_most(ours, theirs, limit) { strips_reverse(ours, theirs, limit) }
}

proof fn strips_reverse(ours: [Corner], theirs: [Corner], limit: Ratio) {
  require distance_is_at_most(ours, theirs, limit)
  claim distance_is_at_most(theirs, ours, limit)

  prove every heading: Vector { strip_is_at_most(theirs, ours, heading, limit) } by {
    back = heading.times(-1)
    prove strip_is_at_most(ours, theirs, back, limit)
    prove every a in ours {
      every b in theirs { squared_lead(back, a, b) == squared_lead(heading, b, a) }
    }
  }
}

// A lead only grows if its start moves back and its end moves ahead.
pub proof fn lead_grows(heading: Vector, behind: Corner, from: Corner, to: Corner, beyond: Corner) {
  require dot(heading, numerators(behind, from)) >= 0
  require dot(heading.times(-1), numerators(beyond, to)) >= 0
  claim squared_lead(heading, from, to).is_at_most(squared_lead(heading, behind, beyond))

  (short, long) = (dot(heading, numerators(from, to)), dot(heading, numerators(behind, beyond)))
  (under_short, under_long) =
    (from.denominator * to.denominator, behind.denominator * beyond.denominator)
  leads_add_up(heading, behind, from, to, beyond)
  if short > 0 {
    squares_keep_order(short, under_short, long, under_long, squared_length(heading))
  }
}

proof fn leads_add_up(heading: Vector, a: Corner, b: Corner, c: Corner, d: Corner) {
  claim dot(heading, numerators(a, d)) * (b.denominator * c.denominator)
    == dot(heading, numerators(a, b)) * (c.denominator * d.denominator)
      + dot(heading, numerators(b, c)) * (a.denominator * d.denominator)
      + dot(heading.times(-1), numerators(d, c)) * (a.denominator * b.denominator)
}

proof fn squares_keep_order(a: Int, under_a: Int, b: Int, under_b: Int, length: Int) {
  require a > 0, under_a > 0, under_b > 0, length >= 0, a * under_b <= b * under_a
  claim quotient(a, length, under_a).is_at_most(quotient(b, length, under_b))
}

// A lead only shrinks as its heading turns away from the line between its ends.
pub proof fn turning_away_shrinks_lead(best: Vector, other: Vector, from: Corner, to: Corner) {
  spec step = numerators(from, to)

  require squared_length(best) > 0, dot(best, other) >= 0
  require (turn(best, other) >= 0 and turn(best, step) <= 0)
    or (turn(best, other) <= 0 and turn(best, step) >= 0)

  claim squared_lead(other, from, to).is_at_most(squared_lead(best, from, to))

  under = from.denominator * to.denominator
  if dot(other, step) > 0 { shadow_shrinks(best, other, step, under) }
}

proof fn shadow_shrinks(best: Vector, other: Vector, step: Vector, under: Int) {
  spec short = dot(other, step)
  spec long = dot(best, step)

  require squared_length(best) > 0, dot(best, other) >= 0, short > 0, under >= 0
  require turn(best, other) * turn(best, step) <= 0

  claim quotient(short, squared_length(other), under)
    .is_at_most(quotient(long, squared_length(best), under))

  (length, cosine, sine) = (squared_length(best), dot(best, other), turn(best, other))
  prove length * squared_length(other) == cosine * cosine + sine * sine
  cosine_shrinks(short, long, cosine, length, squared_length(other), under)
}

proof fn cosine_shrinks(short: Int, long: Int, cosine: Int, m: Int, n: Int, under: Int) {
  require m > 0,
    short > 0,
    cosine >= 0,
    under >= 0,
    m * short <= cosine * long,
    cosine * cosine <= m * n
  claim quotient(short, n, under).is_at_most(quotient(long, m, under))

  prove long > 0
  prove (m * short) * (m * short) <= (cosine * long) * (cosine * long)

  mul_monotonic(short * short * m, long * long * n, under * under)
}
