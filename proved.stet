// Laws about several summaries. This file is only here for its proofs.

import ./outline { Direction, Directions, Outline, Point }
import ./proofs/gaps { no_gap_encloses }
import ./proofs/shortest { shortest_never_tie }
import ./terms { ahead, comes_before, has_ways_of, is_behind, is_same_way }

// However each was built, summaries of the same set of points are equal. With the claims on `add`,
// `add_all` and `merge`, this says that order, repeats and grouping never matter.
pub proof fn order_never_matters(a: Outline, in_a: [Point], b: Outline, in_b: [Point]) {
  require a.directions == b.directions, a.summarizes(in_a), b.summarizes(in_b)
  require every point in in_a { in_b.has(point) }
  require every point in in_b { in_a.has(point) }
  claim a == b

  prove every i in 0..a.farthest.size { a.farthest[i] == b.farthest[i] } by {
    only_one_is_farthest(a.farthest[i], b.farthest[i], a.directions.list[i])
  }
}

// However each was made, sets that point the same ways are equal, so their summaries can merge.
pub proof fn same_ways_make_equal_sets(a: Directions, b: Directions) {
  require has_ways_of(a.list, b.list), has_ways_of(b.list, a.list)
  claim a == b

  prove every ours in a.list {
    every theirs in b.list {
      if is_same_way(ahead(ours), ahead(theirs)) or is_same_way(ahead(theirs), ahead(ours)) {
        ours == theirs
      }
    }
  } by {
    shortest_never_tie(ours, theirs)
  }

  same_members_sorted(a.list, b.list, (first, second) => comes_before(ahead(first), ahead(second)))
}

// A summary is also the summary of the points that it kept, so those are all that need be saved.
pub proof fn kept_points_are_enough(outline: Outline, seen: [Point]) {
  require outline.summarizes(seen)
  claim outline.summarizes(outline.farthest)
}

// A summary comes back from its list of directions and its inner polygon.
pub fn restored(outline: Outline) -> Outline {
  claim succeeds and result == outline

  proof no_gap_encloses(outline.directions.list)
  directions = Directions.of(outline.directions.list)
  proof same_ways_make_equal_sets(directions, outline.directions)

  vertices = outline.inner()
  var rebuilt = Outline.new(directions)
  rebuilt.add_all(vertices)
  prove outline.summarizes(outline.farthest)
  proof order_never_matters(rebuilt, vertices, outline, outline.farthest)
  rebuilt
}

proof fn only_one_is_farthest(a: Point, b: Point, direction: Direction) {
  require is_behind(a, b, direction), is_behind(b, a, direction)
  claim a == b
}
