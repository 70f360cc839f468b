// Why the farthest points in a set of directions make a convex polygon. Both of an outline's
// polygons are of this kind.

import ../plane { Direction, Point }
import ../ring { is_picked, neighbors_differ }
import ../terms {
  Vector, ahead, comes_before, dot, is_behind, is_convex, is_in_angle_order, signed_area, turn,
}

// Whether `a` is farther than `b` along a heading, or level with it and not to its right.
pub spec fn leads(heading: Vector, a: Vector, b: Vector) -> Bool {
  dot(heading, a) > dot(heading, b)
    or (dot(heading, a) == dot(heading, b) and turn(heading, a) >= turn(heading, b))
}

// Whether the directions go round once, and each one's point leads all the others.
pub spec fn are_extremes(ring: [Vector], list: [Direction]) -> Bool {
  is_in_angle_order(list) and ring.size == list.size and every i in 0..ring.size {
    every j in 0..ring.size { leads(ahead(list[i]), ring[i], ring[j]) }
  }
}

pub spec fn turns_left_or_repeats(a: Vector, b: Vector, c: Vector) -> Bool {
  signed_area(a, b, c) > 0 or a == b or b == c or a == c
}

// The same as `is_convex`, for a list that may have repeats.
pub spec fn keeps_left(ring: [Vector]) -> Bool {
  every k in 0..ring.size {
    every j in 0..k {
      every i in 0..j { turns_left_or_repeats(ring[i], ring[j], ring[k]) }
    }
  }
}

pub proof fn extremes_keep_left(ring: [Vector], list: [Direction]) {
  require are_extremes(ring, list)
  claim keeps_left(ring)

  prove every k in 0..ring.size {
    every j in 0..k {
      every i in 0..j { turns_left_or_repeats(ring[i], ring[j], ring[k]) }
    }
  } by {
    extremes_turn_left(ring, list, i, j, k)
  }
}

// Any of the extremes, taken in order, make a convex polygon if no two neighbors are equal.
pub proof fn picked_extremes_are_convex(
  vertices: [Vector],
  ring: [Vector],
  at: [Int],
  list: [Direction],
) {
  require are_extremes(ring, list), is_picked(vertices, ring, at), neighbors_differ(vertices)
  claim is_convex(vertices)

  prove every k in 0..vertices.size {
    every j in 0..k { vertices[j] != vertices[k] }
  } by {
    if j + 1 < k and k + 1 < vertices.size {
      repeats_are_in_one_run(ring, list, at[j], at[j + 1], at[k], at[k + 1])
    }

    if j + 1 < k and j > 0 {
      repeats_are_in_one_run(ring, list, at[j], at[j + 1], at[k], at[j - 1])
    }
  }

  prove every k in 0..vertices.size {
    every j in 0..k {
      every i in 0..j { signed_area(vertices[i], vertices[j], vertices[k]) > 0 }
    }
  } by {
    extremes_turn_left(ring, list, at[i], at[j], at[k])
  }
}

proof fn extremes_turn_left(ring: [Vector], list: [Direction], i: Int, j: Int, k: Int) {
  require are_extremes(ring, list), 0 <= i < j < k < ring.size
  claim turns_left_or_repeats(ring[i], ring[j], ring[k])

  three_leaders_turn_left(ahead(list[i]), ahead(list[j]), ahead(list[k]), ring[i], ring[j], ring[k])
}

// If a point leads in two directions, it leads all the way between them on one side or the other.
proof fn repeats_are_in_one_run(
  ring: [Vector],
  list: [Direction],
  i: Int,
  j: Int,
  k: Int,
  other: Int,
) {
  require are_extremes(ring, list),
    0 <= i < j < k < ring.size,
    0 <= other < i or k < other < ring.size
  claim if ring[i] == ring[k] { ring[j] == ring[i] or ring[other] == ring[i] }

  (u, v, w, z) = (ahead(list[i]), ahead(list[j]), ahead(list[k]), ahead(list[other]))
  if ring[i] == ring[k] {
    angles_go_round(u, v, w)
    if other < i { angles_go_round(z, u, w) } else { angles_go_round(u, w, z) }
    if turn(u, w) >= 0 {
      leads_in_between(u, v, w, ring[i], ring[j])
    } else {
      leads_in_between(w, z, u, ring[i], ring[other])
    }
  }
}

spec fn turns_twice(u: Vector, v: Vector, w: Vector) -> Bool { turn(u, v) > 0 and turn(v, w) > 0 }

// Of the three gaps between three headings, at least two are less than a half turn.
pub proof fn angles_go_round(u: Vector, v: Vector, w: Vector) {
  require comes_before(u, v), comes_before(v, w), w.x != 0 or w.y != 0
  claim turns_twice(u, v, w) or turns_twice(v, w, u) or turns_twice(w, u, v)

  prove turn(u, v) * w.y + turn(v, w) * u.y + turn(w, u) * v.y == 0
}

proof fn three_leaders_turn_left(u: Vector, v: Vector, w: Vector, a: Vector, b: Vector, c: Vector) {
  require comes_before(u, v), comes_before(v, w), w.x != 0 or w.y != 0
  require leads(u, a, b),
    leads(u, a, c),
    leads(v, b, a),
    leads(v, b, c),
    leads(w, c, a),
    leads(w, c, b)
  claim turns_left_or_repeats(a, b, c)

  angles_go_round(u, v, w)
  if a != b and b != c and a != c {
    if turns_twice(u, v, w) { middle_sticks_out(u, v, w, a, b, c) }
    if turns_twice(v, w, u) { middle_sticks_out(v, w, u, b, c, a) }
    if turns_twice(w, u, v) { middle_sticks_out(w, u, v, c, a, b) }
  }
}

proof fn middle_sticks_out(u: Vector, v: Vector, w: Vector, a: Vector, b: Vector, c: Vector) {
  require turns_twice(u, v, w), a != b, b != c, a != c
  require leads(u, a, b),
    leads(u, a, c),
    leads(v, b, a),
    leads(v, b, c),
    leads(w, c, a),
    leads(w, c, b)
  claim signed_area(a, b, c) > 0

  // How far `a` and `c` fall short of `b` along its heading. Each case writes the area as a sum of
  // two products, of which neither is negative and one is positive.
  (short_a, short_c) = (dot(v, b) - dot(v, a), dot(v, b) - dot(v, c))
  takes_the_lead(u, v, a, b)
  takes_the_lead(v, w, b, c)
  if short_a < short_c {
    prove turn(u, v) * signed_area(a, b, c)
      == (dot(u, a) - dot(u, b)) * (short_c - short_a) + (dot(u, a) - dot(u, c)) * short_a
  } else {
    prove turn(v, w) * signed_area(a, b, c)
      == (dot(w, c) - dot(w, a)) * short_c + (dot(w, c) - dot(w, b)) * (short_a - short_c)
    takes_the_lead(w, v.times(-1), c, a)
  }
}

proof fn leads_in_between(u: Vector, v: Vector, w: Vector, a: Vector, b: Vector) {
  require turns_twice(u, v, w), turn(u, w) >= 0, leads(u, a, b), leads(w, a, b), leads(v, b, a)
  claim a == b

  if a != b {
    takes_the_lead(u, v, a, b)
    step = b.minus(a)
    prove turn(v, w) * dot(u, step) < 0
      and turn(u, v) * dot(w, step) <= 0
      and turn(u, w) * dot(v, step) >= 0
  }
}

// A point that takes the lead as the heading turns left wasn't level before, or it would have led.
proof fn takes_the_lead(u: Vector, v: Vector, a: Vector, b: Vector) {
  require turn(u, v) > 0, leads(u, a, b), dot(v, b) >= dot(v, a), a != b
  claim dot(u, a) > dot(u, b)

  step = b.minus(a)
  prove dot(u, u) * dot(v, step) == dot(u, v) * dot(u, step) + turn(u, v) * turn(u, step)
  prove dot(u, u) > 0
  if dot(u, step) == 0 {
    prove turn(u, step) == 0
    prove dot(u, u) * step.x == u.x * dot(u, step) - u.y * turn(u, step)
    prove dot(u, u) * step.y == u.y * dot(u, step) + u.x * turn(u, step)
  }
}

// A point that's farthest along two headings wins any tie in the first.
pub proof fn wins_ties(u: Vector, v: Vector, a: Vector, b: Vector) {
  require turn(u, v) > 0, dot(u, a) >= dot(u, b), dot(v, a) >= dot(v, b)
  claim leads(u, a, b)

  if not leads(u, a, b) { takes_the_lead(u, v, b, a) }
}

pub proof fn only_one_is_farthest(a: Point, b: Point, direction: Direction) {
  require is_behind(a, b, direction), is_behind(b, a, direction)
  claim a == b
}
