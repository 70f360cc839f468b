part of directions

// Any third heading comes after the first of two, or before the second.
proof fn angles_are_ordered(a: Vector, b: Vector, c: Vector) {
  require a.x != 0 or a.y != 0, b.x != 0 or b.y != 0, c.x != 0 or c.y != 0
  claim if comes_before(a, c) { comes_before(a, b) or comes_before(b, c) }
  claim if comes_before(a, b) and comes_before(b, c) { comes_before(a, c) }

  prove turn(a, c) * b.y == turn(a, b) * c.y + turn(b, c) * a.y
}

proof fn angles_can_be_sorted(list: [Direction]) {
  claim is_strict_weak_order(list, has_smaller_angle)
}

proof fn distinct_angles_are_in_order(list: [Direction]) {
  require every direction in list { is_shortest(direction) }
  require every i in 1..list.size {
    list[i - 1] != list[i] and not comes_before(ahead(list[i]), ahead(list[i - 1]))
  }

  claim is_in_angle_order(list)

  prove every i in 1..list.size { comes_before(ahead(list[i - 1]), ahead(list[i])) } by {
    shortest_never_tie(list[i - 1], list[i])
  }

  neighbors_give_order(list)
}

proof fn neighbors_give_order(list: [Direction]) {
  require every i in 1..list.size { comes_before(ahead(list[i - 1]), ahead(list[i])) }
  claim is_in_angle_order(list)

  prove every j in 0..list.size {
    every i in 0..j { comes_before(ahead(list[i]), ahead(list[j])) }
  } by {
    order_carries_on(list, i, j)
  }
}

proof fn order_carries_on(list: [Direction], from: Int, to: Int) {
  require 0 <= from < to < list.size
  require every i in 1..list.size { comes_before(ahead(list[i - 1]), ahead(list[i])) }
  claim comes_before(ahead(list[from]), ahead(list[to]))

  if from < to - 1 {
    order_carries_on(list, from, to - 1)
    angles_are_ordered(ahead(list[from]), ahead(list[to - 1]), ahead(list[to]))
  }
}

proof fn reducing_keeps_sides(given: [Direction], list: [Direction]) {
  require every direction in given { list.has(direction.reduced()) }
  require every kept in list { given.map(direction => direction.reduced()).has(kept) }
  claim is_one_sided(list) == is_one_sided(given)

  prove every edge: Vector { is_left_of(list, edge) == is_left_of(given, edge) } by {
    prove every direction in given {
      (turn(edge, ahead(direction)) >= 0) == (turn(edge, ahead(direction.reduced())) >= 0)
    }
  }
}

proof fn diamond_is_even(list: [Direction], radius: PerQuadrant) {
  require list.size == 4 * radius
  require every i in 0..list.size { list[i] == on_diamond(i, radius).reduced() }
  claim leaves_no_gap(list) and is_in_angle_order(list)
  claim every i in 0..list.size {
    is_even_gap(ahead(list[i]), ahead(list[successor(i, list.size)]), radius)
  }

  prove every i in 0..list.size {
    is_even_gap(ahead(list[i]), ahead(list[successor(i, list.size)]), radius)
  } by {
    step_is_even(i, successor(i, list.size), radius, list[i], list[successor(i, list.size)])
  }

  neighbors_give_order(list)
}

proof fn diamond_has_axes(radius: PerQuadrant) {
  claim on_diamond(0, radius).reduced() == Direction { x: 1, y: 0 }
  claim on_diamond(radius, radius).reduced() == Direction { x: 0, y: 1 }
  claim on_diamond(2 * radius, radius).reduced() == Direction { x: -1, y: 0 }
  claim on_diamond(3 * radius, radius).reduced() == Direction { x: 0, y: -1 }
}

proof fn step_is_even(from: Size, to: Size, radius: PerQuadrant, a: Direction, b: Direction) {
  require from < 4 * radius, to < 4 * radius, to == from + 1 or (to == 0 and from == 4 * radius - 1)
  require a == on_diamond(from, radius).reduced(), b == on_diamond(to, radius).reduced()
  claim is_even_gap(ahead(a), ahead(b), radius)
  claim to == 0 or comes_before(ahead(a), ahead(b))

  (long_a, long_b) = (on_diamond(from, radius), on_diamond(to, radius))
  side_step_is_even(ahead(long_a), ahead(long_b), radius)
  length_is_ignored(ahead(a), long_a.x.gcd(long_a.y), ahead(b), long_b.x.gcd(long_b.y), radius)
}

// Whether it's one step from `a` to `b` along the diamond's upper right side.
spec fn is_first_side_step(a: Vector, b: Vector, radius: Int) -> Bool {
  0 <= a.y < radius and a.x == radius - a.y and b.x == a.x - 1 and b.y == a.y + 1
}

spec fn rightward(vector: Vector) -> Vector { Vector { x: vector.y, y: -vector.x } }

spec fn is_side_step(a: Vector, b: Vector, radius: Int) -> Bool {
  is_first_side_step(a, b, radius)
    or is_first_side_step(rightward(a), rightward(b), radius)
    or is_first_side_step(a.times(-1), b.times(-1), radius)
    or is_first_side_step(rightward(a.times(-1)), rightward(b.times(-1)), radius)
}

proof fn side_step_is_even(a: Vector, b: Vector, radius: Int) {
  require is_side_step(a, b, radius)
  claim is_even_gap(a, b, radius)

  // Each side of the diamond is the first one, turned.
  first_side_is_even(a, b, radius)
  first_side_is_even(rightward(a), rightward(b), radius)
  first_side_is_even(a.times(-1), b.times(-1), radius)
  first_side_is_even(rightward(a.times(-1)), rightward(b.times(-1)), radius)
}

// The dot product of neighbors is largest at the ends of a side, and about half that in its middle.
proof fn first_side_is_even(a: Vector, b: Vector, radius: Int) {
  claim if is_first_side_step(a, b, radius) { is_even_gap(a, b, radius) }

  if is_first_side_step(a, b, radius) {
    // The tangent is the first of these over the second, which has a form for each of its limits.
    prove turn(a, b) == radius
    prove dot(a, b) == (radius - 1) * radius - 2 * (a.y * b.x)
    prove 2 * dot(a, b) == radius * radius - 1 + (b.x - a.y) * (b.x - a.y)
  }
}

proof fn length_is_ignored(a: Vector, times_a: Int, b: Vector, times_b: Int, n: Int) {
  require times_a > 0, times_b > 0, is_even_gap(a.times(times_a), b.times(times_b), n)
  claim is_even_gap(a, b, n)
  claim comes_before(a, b) == comes_before(a.times(times_a), b.times(times_b))

  both = times_a * times_b
  prove both > 0
}
