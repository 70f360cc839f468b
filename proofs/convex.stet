part of convex

// A point that's in a triangle's bounding box, and isn't to the right of any side, is within it.
proof fn sides_and_box_enclose(a: Point, b: Point, c: Point, query: Point) {
  require signed_area(place(a), place(b), place(query)) >= 0
  require signed_area(place(b), place(c), place(query)) >= 0
  require signed_area(place(c), place(a), place(query)) >= 0
  require min(a.x, min(b.x, c.x)) <= query.x <= max(a.x, max(b.x, c.x))
  require min(a.y, min(b.y, c.y)) <= query.y <= max(a.y, max(b.y, c.y))
  claim is_within(query, [a, b, c])

  prove [a, b, c].has(a) and [a, b, c].has(b) and [a, b, c].has(c)
  prove every heading: Vector {
    along(heading, query) <= max(along(heading, a), max(along(heading, b), along(heading, c)))
  } by {
    origin = place(query)
    area_has_any_start(origin, place(a), place(b))
    area_has_any_start(origin, place(b), place(c))
    area_has_any_start(origin, place(c), place(a))
    one_is_ahead(place(a).minus(origin), place(b).minus(origin), place(c).minus(origin), heading)
  }
}

// The same, with the point moved to the origin.
proof fn one_is_ahead(a: Vector, b: Vector, c: Vector, heading: Vector) {
  require turn(a, b) >= 0, turn(b, c) >= 0, turn(c, a) >= 0
  require min(a.x, min(b.x, c.x)) <= 0 <= max(a.x, max(b.x, c.x))
  require min(a.y, min(b.y, c.y)) <= 0 <= max(a.y, max(b.y, c.y))
  claim dot(heading, a) >= 0 or dot(heading, b) >= 0 or dot(heading, c) >= 0

  prove turn(b, c) * dot(heading, a) + turn(c, a) * dot(heading, b) + turn(a, b) * dot(heading, c)
    == 0

  if dot(heading, a) < 0 and dot(heading, b) < 0 and dot(heading, c) < 0 {
    signs_agree(a, b, heading)
    signs_agree(b, c, heading)
  }
}

proof fn signs_agree(a: Vector, b: Vector, heading: Vector) {
  require turn(a, b) == 0, dot(heading, a) < 0, dot(heading, b) < 0
  claim (a.x > 0) == (b.x > 0) and (a.x < 0) == (b.x < 0)
  claim (a.y > 0) == (b.y > 0) and (a.y < 0) == (b.y < 0)

  prove a.x * dot(heading, b) == b.x * dot(heading, a)
  prove a.y * dot(heading, b) == b.y * dot(heading, a)
}

spec fn is_in_triangle(query: Vector, a: Vector, b: Vector, c: Vector) -> Bool {
  is_spanned(query, [a, b, c])
}

// Whether a point is in triangle `k` of the fan that spreads from the first vertex.
spec fn is_in_blade(query: Vector, ring: [Vector], k: Int) -> Bool {
  0 < k < ring.size and is_in_triangle(query, ring[0], ring[k - 1], ring[k])
}

proof fn sides_and_box_hold(a: Vector, b: Vector, c: Vector, query: Vector) {
  require signed_area(a, b, c) >= 0, is_in_triangle(query, a, b, c)
  claim signed_area(a, b, query) >= 0
    and signed_area(b, c, query) >= 0
    and signed_area(c, a, query) >= 0
  claim min(a.x, min(b.x, c.x)) <= query.x <= max(a.x, max(b.x, c.x))
  claim min(a.y, min(b.y, c.y)) <= query.y <= max(a.y, max(b.y, c.y))

  area_has_any_start(a, b, c)
  stays_left(query, [a, b, c], a, b)
  stays_left(query, [a, b, c], b, c)
  stays_left(query, [a, b, c], c, a)
  stays_below_top(query, [a, b, c], Vector { x: 1, y: 0 })
  stays_below_top(query, [a, b, c], Vector { x: 0, y: 1 })
  stays_below_top(query, [a, b, c], Vector { x: -1, y: 0 })
  stays_below_top(query, [a, b, c], Vector { x: 0, y: -1 })
}

proof fn never_turns_right(ring: [Vector], i: Int, j: Int, k: Int) {
  require keeps_left(ring), 0 <= i <= j <= k < ring.size
  claim signed_area(ring[i], ring[j], ring[k]) >= 0
  claim signed_area(ring[j], ring[k], ring[i]) >= 0 and signed_area(ring[k], ring[i], ring[j]) >= 0
}

// A point of the polygon is in the last triangle of the fan, or in the polygon without it.
proof fn fan_covers(ring: [Vector], query: Vector) {
  require ring.size >= 2, keeps_left(ring), is_spanned(query, ring)
  claim any k in 1..ring.size { is_in_blade(query, ring, k) }

  last = ring.size - 1
  if not is_in_blade(query, ring, last) {
    if last > 1 {
      if signed_area(ring[0], ring[last - 1], ring[last]) > 0 {
        trim_wide_blade(ring, query)
      } else {
        trim_flat_blade(ring, query)
      }

      fan_covers(ring[..last], query)
    }
  }
}

proof fn trim_wide_blade(ring: [Vector], query: Vector) {
  spec last = ring.size - 1

  require last >= 2, keeps_left(ring), is_spanned(query, ring), not is_in_blade(query, ring, last)
  require signed_area(ring[0], ring[last - 1], ring[last]) > 0

  claim is_spanned(query, ring[..last])

  (a, b, c) = (ring[0], ring[last - 1], ring[last])
  prove every i in 0..ring.size { signed_area(b, c, ring[i]) >= 0 } by {
    if i < last { never_turns_right(ring, i, last - 1, last) }
  }

  prove every i in 0..ring.size { signed_area(c, a, ring[i]) >= 0 } by {
    never_turns_right(ring, 0, i, last)
  }

  // Two of the blade's sides are the polygon's own, so only the third can cut the point off.
  stays_left(query, ring, b, c)
  stays_left(query, ring, c, a)
  if signed_area(a, b, query) > 0 { sides_enclose(a, b, c, query) }
  prove every heading: Vector {
    any vertex in ring[..last] { dot(heading, query) <= dot(heading, vertex) }
  } by {
    areas_are_weights(a, b, c, query, heading)
  }
}

// Either the last vertex is a repeat, or the whole polygon is the segment that the blade covers.
proof fn trim_flat_blade(ring: [Vector], query: Vector) {
  spec last = ring.size - 1

  require last >= 2, keeps_left(ring), is_spanned(query, ring), not is_in_blade(query, ring, last)
  require signed_area(ring[0], ring[last - 1], ring[last]) <= 0

  claim is_spanned(query, ring[..last])

  (a, b, c) = (ring[0], ring[last - 1], ring[last])
  prove turns_left_or_repeats(a, b, c)
  if a == b and b != c {
    prove every i in 0..ring.size { ring[i] == a or ring[i] == c } by {
      if 0 < i < last { never_turns_right(ring, i, last - 1, last) }
    }
  }
}

proof fn sides_enclose(a: Vector, b: Vector, c: Vector, query: Vector) {
  require signed_area(a, b, query) > 0, signed_area(b, c, query) >= 0, signed_area(c, a, query) >= 0
  require signed_area(a, b, c) > 0
  claim is_in_triangle(query, a, b, c)

  prove every heading: Vector {
    dot(heading, query) <= max(dot(heading, a), max(dot(heading, b), dot(heading, c)))
  } by {
    areas_are_weights(a, b, c, query, heading)
  }
}

// A point is the average of a triangle's vertices, each weighted by the area that's opposite it.
proof fn areas_are_weights(a: Vector, b: Vector, c: Vector, query: Vector, heading: Vector) {
  require signed_area(a, b, c) > 0, signed_area(b, c, query) >= 0, signed_area(c, a, query) >= 0
  claim if dot(heading, query) > max(dot(heading, a), dot(heading, b)) {
    (signed_area(a, b, query) > 0) == (dot(heading, query) <= dot(heading, c))
  }

  (of_a, of_b, of_c) =
    (signed_area(b, c, query), signed_area(c, a, query), signed_area(a, b, query))
  level = dot(heading, query)
  prove of_a + of_b + of_c == signed_area(a, b, c)
  prove of_a * (level - dot(heading, a)) + of_b * (level - dot(heading, b))
    == of_c * (dot(heading, c) - level)
}
