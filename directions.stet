// The fixed set of directions in which an outline keeps points. A *gap* is the angle from one
// direction to the next.

must not panic

part proofs/directions

import ./plane { Component, Direction }
import ./proofs/gaps { gap_leaves_one_side, no_gap_encloses }
import ./proofs/shortest { shortest_never_tie }
import ./ring { after, successor }
import ./terms {
  Vector, ahead, comes_before, dot, is_even_gap, is_in_angle_order, is_left_of, is_one_sided,
  is_shortest, leaves_no_gap, turn,
}

// The list runs counterclockwise from the positive x axis, and has each direction once, in lowest
// terms. So two sets are equal however they were written.
pub type Directions { pub readonly list: List<Direction> }
  claim leaves_no_gap(@list) and is_in_angle_order(@list)
  claim every direction in @list { is_shortest(direction) }

pub Directions is Equal

// The directions leave a gap of a half turn or more, so lines across them wouldn't enclose
// anything.
pub data Unbounded {}

Unbounded is Shown {
  fn text(self) -> Text { "the directions leave a gap of a half turn or more" }
}

pub type PerQuadrant = Component where it >= 1

// Makes a set from directions in any order. Those that point the same way count as one.
pub fn Directions.of(directions: [Direction]) -> Directions fails Unbounded {
  claim fails == is_one_sided(directions)
  claim if succeeds {
    every given in directions { result.list.has(given.reduced()) }
  }

  claim if succeeds {
    every kept in result.list { directions.map(given => given.reduced()).has(kept) }
  }

  var list = directions.map(direction => direction.reduced())
  proof angles_can_be_sorted(list)
  list.sort_with(has_smaller_angle)
  list.dedup()
  proof distinct_angles_are_in_order(list)
  proof reducing_keeps_sides(directions, list)
  proof if leaves_no_gap(list) { no_gap_encloses(list) } else { gap_leaves_one_side(list) }
  if not has_no_gap(list) { fail Unbounded {} }
  Directions { list }
}

// Returns `4 * per_quadrant` directions, spread roughly evenly and including the axes. With 1 the
// outer polygon is the bounding box, and 2 adds the diagonals.
pub fn Directions.spread(per_quadrant: PerQuadrant) -> Directions {
  claim result.list.size == 4 * per_quadrant
  claim result.list[0] == Direction { x: 1, y: 0 }
    and result.list[per_quadrant] == Direction { x: 0, y: 1 }
    and result.list[2 * per_quadrant] == Direction { x: -1, y: 0 }
    and result.list[3 * per_quadrant] == Direction { x: 0, y: -1 }
  claim every i, direction in result.list {
    is_even_gap(ahead(direction), ahead(result.list[successor(i, result.list.size)]), per_quadrant)
  }

  list = List.filled_by(4 * per_quadrant, step => on_diamond(step, per_quadrant).reduced())
  proof diamond_is_even(list, per_quadrant)
  proof diamond_has_axes(per_quadrant)
  Directions { list }
}

// Returns a direction's position in the list, or none if it isn't there. The direction should be in
// lowest terms.
pub fn position_of(directions: Directions, direction: Direction) -> Size? {
  claim (result is none) == not directions.list.has(direction)
  claim if result is some(at) {
    at < directions.list.size and directions.list[at] == direction
  }

  at = directions.list.partition_point(ours => has_smaller_angle(ours, direction))
  if directions.list.get(at) == direction { at } else { none }
}

// Returns the point that's `step` steps counterclockwise round the diamond |x| + |y| = radius.
fn on_diamond(step: Size, radius: PerQuadrant) -> Direction {
  require step < 4 * radius

  if step < 2 * radius {
    Direction { x: radius - step, y: min(step, 2 * radius - step) }
  } else {
    Direction { x: step - 3 * radius, y: max(2 * radius - step, step - 4 * radius) }
  }
}

// Whether each direction is followed by one that's less than a half turn counterclockwise from it.
fn has_no_gap(list: [Direction]) -> Bool {
  claim result == leaves_no_gap(list)

  list.size >= 3 and every i in 0..list.size { list[i].cross(list[after(i, list.size)]) > 0 }
}

fn has_smaller_angle(a: Direction, b: Direction) -> Bool {
  claim result == comes_before(ahead(a), ahead(b))

  if is_in_upper_half(a) == is_in_upper_half(b) { a.cross(b) > 0 } else { is_in_upper_half(a) }
}

// The upper half includes the positive x axis, and not the negative one.
fn is_in_upper_half(direction: Direction) -> Bool {
  direction.y > 0 or (direction.y == 0 and direction.x > 0)
}
