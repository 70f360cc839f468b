// Laws about several summaries. This file is only here for its proofs.

import ./outline { Outline, Point }
import ./terms { is_behind }
import ./plane { Direction }

// However each was built, summaries of the same set of points are equal. With the claims on `add`,
// `add_all` and `merge`, this says that order, repeats and grouping never matter.
pub proof fn order_never_matters(a: Outline, in_a: [Point], b: Outline, in_b: [Point]) {
  require a.directions == b.directions, a.summarizes(in_a), b.summarizes(in_b)
  require every point in in_a { in_b.has(point) }
  require every point in in_b { in_a.has(point) }
  claim a == b

  prove every i in 0..a.farthest.size { a.farthest[i] == b.farthest[i] } by {
    only_one_is_farthest(a.farthest[i], b.farthest[i], a.directions.list[i])
  }
}

// A summary is also the summary of the points that it kept, so those are all that need be saved.
pub proof fn kept_points_are_enough(outline: Outline, seen: [Point]) {
  require outline.summarizes(seen)
  claim outline.summarizes(outline.farthest)
}

proof fn only_one_is_farthest(a: Point, b: Point, direction: Direction) {
  require is_behind(a, b, direction), is_behind(b, a, direction)
  claim a == b
}
