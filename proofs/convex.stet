part of convex

// A point that's in a triangle's bounding box, and isn't to the right of any side, is within it.
proof fn sides_and_box_enclose(a: Point, b: Point, c: Point, query: Point) {
  require signed_area(place(a), place(b), place(query)) >= 0
  require signed_area(place(b), place(c), place(query)) >= 0
  require signed_area(place(c), place(a), place(query)) >= 0
  require min(a.x, min(b.x, c.x)) <= query.x <= max(a.x, max(b.x, c.x))
  require min(a.y, min(b.y, c.y)) <= query.y <= max(a.y, max(b.y, c.y))
  claim is_within(query, [a, b, c])

  prove [a, b, c].has(a) and [a, b, c].has(b) and [a, b, c].has(c)
  prove every heading: Vector {
    along(heading, query) <= max(along(heading, a), max(along(heading, b), along(heading, c)))
  } by {
    origin = place(query)
    area_has_any_start(origin, place(a), place(b))
    area_has_any_start(origin, place(b), place(c))
    area_has_any_start(origin, place(c), place(a))
    one_is_ahead(place(a).minus(origin), place(b).minus(origin), place(c).minus(origin), heading)
  }
}

// The same, with the point moved to the origin.
proof fn one_is_ahead(a: Vector, b: Vector, c: Vector, heading: Vector) {
  require turn(a, b) >= 0, turn(b, c) >= 0, turn(c, a) >= 0
  require min(a.x, min(b.x, c.x)) <= 0 <= max(a.x, max(b.x, c.x))
  require min(a.y, min(b.y, c.y)) <= 0 <= max(a.y, max(b.y, c.y))
  claim dot(heading, a) >= 0 or dot(heading, b) >= 0 or dot(heading, c) >= 0

  prove turn(b, c) * dot(heading, a) + turn(c, a) * dot(heading, b) + turn(a, b) * dot(heading, c)
    == 0

  if dot(heading, a) < 0 and dot(heading, b) < 0 and dot(heading, c) < 0 {
    signs_agree(a, b, heading)
    signs_agree(b, c, heading)
  }
}

proof fn signs_agree(a: Vector, b: Vector, heading: Vector) {
  require turn(a, b) == 0, dot(heading, a) < 0, dot(heading, b) < 0
  claim (a.x > 0) == (b.x > 0) and (a.x < 0) == (b.x < 0)
  claim (a.y > 0) == (b.y > 0) and (a.y < 0) == (b.y < 0)

  prove a.x * dot(heading, b) == b.x * dot(heading, a)
  prove a.y * dot(heading, b) == b.y * dot(heading, a)
}
