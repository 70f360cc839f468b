// The promises in README.md's "What's proved" that aren't claims on a single call or type. They're
// under the same headings here, in the same order. This file is only here for its proofs.

part proofs/refining

import ./outline { Bounds, Direction, Directions, Margin, Outline, Point, Proximity }
import ./proofs/distances { distance_is_mutual }
import ./proofs/extremes { only_one_is_farthest }
import ./proofs/gaps { no_gap_encloses }
import ./proofs/nesting { covers, covers_are_no_farther, more_points_cover, pair_bounds_distance }
import ./proofs/shortest { same_ways_are_members }
import ./ratio { Ratio, square_of }
import ./sizes { squared_span }
import ./terms { ahead, comes_before, corners_at, has_ways_of, place }

// ---- Merging and saving ----

// However each was built, summaries of the same set of points are equal. With the claims on `add`,
// `add_all` and `merge`, this says that order, repeats and grouping never matter.
pub proof fn order_never_matters(a: Outline, in_a: [Point], b: Outline, in_b: [Point]) {
  require a.directions == b.directions, a.summarizes(in_a), b.summarizes(in_b)
  require every point in in_a { in_b.has(point) }
  require every point in in_b { in_a.has(point) }
  claim a == b

  prove every i in 0..a.farthest.size { a.farthest[i] == b.farthest[i] } by {
    only_one_is_farthest(a.farthest[i], b.farthest[i], a.directions.list[i])
  }
}

// A summary comes back from its list of directions and its inner polygon.
pub fn restored(outline: Outline) -> Outline {
  claim succeeds and result == outline

  proof no_gap_encloses(outline.directions.list)
  directions = Directions.of(outline.directions.list)
  proof same_ways_make_equal_sets(directions, outline.directions)

  vertices = outline.inner()
  var rebuilt = Outline.new(directions)
  rebuilt.add_all(vertices)

  // A summary is also the summary of the points that it kept, so those are all that need be saved.
  prove outline.summarizes(outline.farthest)
  proof order_never_matters(rebuilt, vertices, outline, outline.farthest)
  rebuilt
}

// ---- Thinning ----

// Thinning gives what starting over would have, and never leaves a position outside.
pub fn thinning_loses_nothing(points: List<Point>, fine: Directions, coarse: Directions) -> Bool {
  claim if succeeds { result }

  var log = Outline.new(fine), started_over = Outline.new(coarse)
  log.add_all(points)
  started_over.add_all(points)
  thinned = log.thinned(coarse)
  proof order_never_matters(thinned, points, started_over, points)
  thinned == started_over and points.all(point => thinned.locate(point) != :outside)
}

// A trial on an empty summary tells whether a thinning will work, whatever points come later.
pub fn trial_predicts_thinning(log: Outline, coarse: Directions) -> Bool {
  claim result

  can_thin(Outline.new(log.directions), coarse) == can_thin(log, coarse)
}

fn can_thin(log: Outline, directions: Directions) -> Bool {
  _ = log.thinned(directions) catch _ { return false }
  true
}

// Thinning to some of a summary's own directions is never refused, however they were written.
pub fn thinned_to_subset(outline: Outline, directions: Directions) -> Outline {
  proved require has_ways_of(outline.directions.list, directions.list)
  claim succeeds

  spec own = outline.directions.list
  proof same_ways_are_members(own, directions.list)
  proof pigeonhole(directions.list, direction => direction, own)
  outline.thinned(directions)
}

// Thinning to the same set gives an equal summary.
pub fn thinned_to_own_directions(outline: Outline) -> Outline {
  claim succeeds and result == outline

  thinned = thinned_to_subset(outline, outline.directions)
  prove outline.summarizes(outline.farthest)
  proof order_never_matters(thinned, outline.farthest, outline, outline.farthest)
  thinned
}

// An empty summary that's thinned stays empty.
pub fn empty_stays_empty(fine: Directions, coarse: Directions) -> Outline {
  proved require has_ways_of(fine.list, coarse.list)
  claim succeeds and result == Outline.new(coarse)

  thinned_to_subset(Outline.new(fine), coarse)
}

// ---- Sizes and distances ----

// No two positions were ever closer than we're told. This is in terms of the plain distance between
// two points, so it doesn't rest on how sizes.stet defines the distance between outlines.
pub fn positions_are_no_closer_than_reported(
  a: Outline,
  in_a: List<Point>,
  b: Outline,
  in_b: List<Point>,
  margin: Margin,
) -> (Bounds?, Proximity) {
  proved require a.summarizes(in_a) and b.summarizes(in_b)
  claim every ours in in_a {
    every theirs in in_b {
      result.0 is some(bounds)
        and square_of(bounds.low).is_at_most(squared_span(place(ours), place(theirs)))
    }
  } by {
    if result.0 is some(bounds) {
      pair_bounds_distance(in_a, in_b, ours, theirs, square_of(bounds.low))
    }
  }

  claim every ours in in_a {
    every theirs in in_b {
      if result.1 == :apart {
        squared_span(place(ours), place(theirs)).top > margin * margin
      }
    }
  } by {
    pair_bounds_distance(in_a, in_b, ours, theirs, Ratio { top: margin }.squared())
  }

  (a.distance_to(b), a.proximity(b, margin))
}

// ---- Verdicts ----

// Swapping two summaries doesn't change the verdict.
pub fn proximity_is_mutual(a: Outline, b: Outline, margin: Margin) -> Bool {
  claim result

  (one_way, other_way) = (a.proximity(b, margin), b.proximity(a, margin))
  spec limit = Ratio { top: margin }.squared()
  proof distance_is_mutual(a.outer(), b.outer(), limit)
  proof distance_is_mutual(corners_at(a.inner()), corners_at(b.inner()), limit)
  one_way == other_way
}

// Whether both summarize this stream, and `fine` has all of `coarse`'s directions.
pub spec fn refines(fine: Outline, coarse: Outline, seen: [Point]) -> Bool {
  fine.summarizes(seen)
    and coarse.summarizes(seen)
    and has_ways_of(fine.directions.list, coarse.directions.list)
}

// A verdict of `locate`, once it's settled, stays the same in directions that include the old ones.
pub fn settled_locate_stays(
  coarse: Outline,
  fine: Outline,
  seen: List<Point>,
  query: Point,
) -> Bool {
  proved require refines(fine, coarse, seen)
  claim result

  (before, after) = (coarse.locate(query), fine.locate(query))
  proof lines_are_kept(coarse, fine, seen)
  before == :undecided or after == before
}

// So does a verdict of `locate_within`, at any margin.
pub fn settled_locate_within_stays(
  coarse: Outline,
  fine: Outline,
  seen: List<Point>,
  query: Point,
  margin: Margin,
) -> Bool {
  proved require refines(fine, coarse, seen)
  claim result

  (before, after) = (coarse.locate_within(query, margin), fine.locate_within(query, margin))
  spec target = corners_at([query])
  proof polygons_close_in(coarse, fine, seen)
  proof covers_are_no_farther(coarse.outer(), target, fine.outer(), target)
  proof covers_are_no_farther(corners_at(fine.inner()), target, corners_at(coarse.inner()), target)
  before == :undecided or after == before
}

// So does a verdict of `proximity`, whether one summary gains directions or both do.
pub fn settled_proximity_stays(
  a: Outline,
  fine_a: Outline,
  in_a: List<Point>,
  b: Outline,
  fine_b: Outline,
  in_b: List<Point>,
  margin: Margin,
) -> Bool {
  proved require refines(fine_a, a, in_a) and refines(fine_b, b, in_b)
  claim result

  (before, after) = (a.proximity(b, margin), fine_a.proximity(fine_b, margin))
  proof polygons_close_in(a, fine_a, in_a)
  proof polygons_close_in(b, fine_b, in_b)
  proof covers_are_no_farther(a.outer(), b.outer(), fine_a.outer(), fine_b.outer())
  proof covers_are_no_farther(
    corners_at(fine_a.inner()),
    corners_at(fine_b.inner()),
    corners_at(a.inner()),
    corners_at(b.inner()),
  )
  before == :undecided or after == before
}

// ---- Directions ----

// However each was made, sets that point the same ways are equal, so their summaries can merge.
pub proof fn same_ways_make_equal_sets(a: Directions, b: Directions) {
  require has_ways_of(a.list, b.list), has_ways_of(b.list, a.list)
  claim a == b

  same_ways_are_members(a.list, b.list)
  same_ways_are_members(b.list, a.list)
  same_members_sorted(a.list, b.list, (first, second) => comes_before(ahead(first), ahead(second)))
}
