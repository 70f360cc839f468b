// Why each way to point has just one direction in lowest terms.

import ../corner { Corner, lowest_terms_are_unique, multiple_divides }
import ../plane { Direction }
import ../terms { ahead, comes_before, has_ways_of, is_same_way, is_shortest, is_upward, turn }
import ./vectors { signs_multiply }

pub proof fn dividing_leaves_shortest(long: Direction, short: Direction) {
  require ahead(short).times(long.x.gcd(long.y)) == ahead(long)
  claim is_shortest(short)

  (removed, left) = (long.x.gcd(long.y), short.x.gcd(short.y))

  // Their product divides both components, and no divisor is greater than `removed`.
  multiple_divides(long.x, short.x / left, removed * left)
  multiple_divides(long.y, short.y / left, removed * left)
}

pub proof fn shortest_never_tie(a: Direction, b: Direction) {
  require is_shortest(a), is_shortest(b)
  claim a == b or comes_before(ahead(a), ahead(b)) or comes_before(ahead(b), ahead(a))

  if is_upward(ahead(a)) == is_upward(ahead(b)) and turn(ahead(a), ahead(b)) == 0 {
    // Their components have the same signs, so they meet the diamond at the same place.
    signs_multiply(a.x, b.y)
    signs_multiply(a.y, b.x)
    lowest_terms_are_unique(on_unit_diamond(a), on_unit_diamond(b))
  }
}

pub proof fn same_ways_are_members(list: [Direction], others: [Direction]) {
  require every ours in list { is_shortest(ours) }
  require every theirs in others { is_shortest(theirs) }
  require has_ways_of(list, others)
  claim every theirs in others { list.has(theirs) } by {
    prove every ours in list {
      if is_same_way(ahead(ours), ahead(theirs)) { ours == theirs }
    } by {
      shortest_never_tie(ours, theirs)
    }
  }
}

// Where a direction meets the diamond |x| + |y| = 1.
spec fn on_unit_diamond(direction: Direction) -> Corner {
  Corner { x: direction.x, y: direction.y, denominator: direction.x.abs() + direction.y.abs() }
}
