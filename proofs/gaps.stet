// Why directions enclose something exactly when they leave no gap of a half turn.

import ../plane { Direction }
import ../ring { successor }
import ../terms {
  Vector, ahead, comes_before, is_in_angle_order, is_one_sided, is_left_of, leaves_no_gap, turn,
}

// Whether `heading` is between direction `i` and the next one.
pub spec fn flanks(list: [Direction], i: Int, heading: Vector) -> Bool {
  0 <= i < list.size
    and turn(ahead(list[i]), heading) >= 0
    and turn(ahead(list[successor(i, list.size)]), heading) <= 0
}

// Otherwise the directions would all be on one side of the heading, where turning left can never
// lead back to the start.
pub proof fn some_pair_flanks(list: [Direction], heading: Vector) {
  require leaves_no_gap(list)
  claim any i in 0..list.size { flanks(list, i, heading) }

  if every i in 0..list.size { not flanks(list, i, heading) } {
    last = list.size - 1
    prove every i in 0..list.size { is_same_side(ahead(list[0]), ahead(list[i]), heading) } by {
      stays_right(list, heading, i, last)
    }

    turns_add_up(list, heading, last)
  }
}

spec fn is_same_side(a: Vector, b: Vector, heading: Vector) -> Bool {
  (turn(a, heading) > 0 and turn(b, heading) > 0) or (turn(a, heading) < 0 and turn(b, heading) < 0)
}

proof fn stays_right(list: [Direction], heading: Vector, from: Int, to: Int) {
  require 0 <= from <= to < list.size, every i in 0..list.size { not flanks(list, i, heading) }
  claim if from < to and turn(ahead(list[from]), heading) >= 0 {
    turn(ahead(list[to]), heading) > 0
  }

  if from < to { stays_right(list, heading, from, to - 1) }
}

proof fn turns_add_up(list: [Direction], heading: Vector, to: Int) {
  require leaves_no_gap(list), 1 <= to < list.size
  require every i in 0..list.size { is_same_side(ahead(list[0]), ahead(list[i]), heading) }
  claim turn(ahead(list[0]), ahead(list[to])) > 0

  if to > 1 {
    turns_add_up(list, heading, to - 1)
    two_turns_add_up(ahead(list[0]), ahead(list[to - 1]), ahead(list[to]), heading)
  }
}

proof fn two_turns_add_up(a: Vector, b: Vector, c: Vector, heading: Vector) {
  require is_same_side(a, b, heading), is_same_side(a, c, heading), turn(a, b) > 0, turn(b, c) > 0
  claim turn(a, c) > 0

  prove turn(a, c) * turn(b, heading)
    == turn(a, b) * turn(c, heading) + turn(b, c) * turn(a, heading)
}

pub proof fn no_gap_encloses(list: [Direction]) {
  require leaves_no_gap(list)
  claim not is_one_sided(list)

  prove every edge: Vector { not is_left_of(list, edge) } by {
    // Two neighbors flank the heading that's straight to the right, so one of them is on that side.
    heading = Vector { x: edge.y, y: -edge.x }
    some_pair_flanks(list, heading)
    prove every i in 0..list.size {
      if flanks(list, i, heading) { not is_left_of(list, edge) }
    } by {
      left_pair_flanks_left(ahead(list[i]), ahead(list[successor(i, list.size)]), heading, edge)
    }
  }
}

proof fn left_pair_flanks_left(a: Vector, b: Vector, heading: Vector, edge: Vector) {
  require turn(a, b) > 0, turn(a, heading) >= 0, turn(b, heading) <= 0
  claim if turn(edge, a) >= 0 and turn(edge, b) >= 0 { turn(edge, heading) >= 0 }

  prove turn(a, b) * turn(edge, heading)
    == turn(a, heading) * turn(edge, b) - turn(b, heading) * turn(edge, a)
}

// They're all to the left of the direction that ends the gap.
pub proof fn gap_leaves_one_side(list: [Direction]) {
  require is_in_angle_order(list), not leaves_no_gap(list)
  claim is_one_sided(list)

  if list.size == 0 {
    prove is_left_of(list, Vector { x: 1, y: 0 })
  } else {
    prove every i in 0..list.size {
      if is_gap_after(list, i) { is_one_sided(list) }
    } by {
      gap_ends_at_edge(list, i)
    }
  }
}

spec fn is_gap_after(list: [Direction], i: Int) -> Bool {
  0 <= i < list.size and turn(ahead(list[i]), ahead(list[successor(i, list.size)])) <= 0
}

proof fn gap_ends_at_edge(list: [Direction], i: Int) {
  require is_in_angle_order(list), is_gap_after(list, i)

  spec edge = ahead(list[successor(i, list.size)])
  claim is_left_of(list, edge)

  prove every k in 0..list.size { turn(edge, ahead(list[k])) >= 0 } by {
    rest_is_within_half_turn(ahead(list[i]), edge, ahead(list[k]))
  }
}

proof fn rest_is_within_half_turn(u: Vector, v: Vector, w: Vector) {
  require turn(u, v) <= 0, u.x != 0 or u.y != 0, v.x != 0 or v.y != 0
  claim if comes_before(u, v) and comes_before(v, w) { turn(v, w) >= 0 }
  claim if comes_before(v, w) and comes_before(w, u) { turn(v, w) >= 0 }
  claim if comes_before(w, u) and comes_before(u, v) { turn(v, w) >= 0 }

  prove turn(u, v) * w.y + turn(v, w) * u.y + turn(w, u) * v.y == 0
}
