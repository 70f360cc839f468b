part of directions

// Any third heading comes after the first of two, or before the second.
proof fn angles_are_ordered(a: Vector, b: Vector, c: Vector) {
  require a.x != 0 or a.y != 0, b.x != 0 or b.y != 0, c.x != 0 or c.y != 0
  claim if comes_before(a, c) { comes_before(a, b) or comes_before(b, c) }
  claim if comes_before(a, b) and comes_before(b, c) { comes_before(a, c) }

  prove turn(a, c) * b.y == turn(a, b) * c.y + turn(b, c) * a.y

  cases is_upward(a), is_upward(b), is_upward(c)
}

proof fn angles_can_be_sorted(list: [Direction]) {
  claim is_strict_weak_order(list, has_smaller_angle)

  prove every a in list {
    every b in list {
      every c in list {
        not has_smaller_angle(a, c) or has_smaller_angle(a, b) or has_smaller_angle(b, c)
      }
    }
  } by {
    angles_are_ordered(ahead(a), ahead(b), ahead(c))
  }
}

proof fn neighbors_give_order(list: [Direction]) {
  require every i in 1..list.size { comes_before(ahead(list[i - 1]), ahead(list[i])) }
  claim is_in_angle_order(list)

  prove every j in 0..list.size {
    every i in 0..j { comes_before(ahead(list[i]), ahead(list[j])) }
  } by {
    order_carries_on(list, i, j)
  }
}

proof fn order_carries_on(list: [Direction], from: Int, to: Int) {
  require 0 <= from < to < list.size
  require every i in 1..list.size { comes_before(ahead(list[i - 1]), ahead(list[i])) }
  claim comes_before(ahead(list[from]), ahead(list[to]))

  if from < to - 1 {
    order_carries_on(list, from, to - 1)
    angles_are_ordered(ahead(list[from]), ahead(list[to - 1]), ahead(list[to]))
  }
}
