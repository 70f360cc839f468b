part of convex

// A point that's in a triangle's bounding box, and isn't to the right of any side, is within it.
proof fn sides_and_box_enclose(a: Point, b: Point, c: Point, query: Point) {
  require signed_area(a, b, query) >= 0
  require signed_area(b, c, query) >= 0
  require signed_area(c, a, query) >= 0
  require min(a.x, min(b.x, c.x)) <= query.x <= max(a.x, max(b.x, c.x))
  require min(a.y, min(b.y, c.y)) <= query.y <= max(a.y, max(b.y, c.y))
  claim is_within(query, [a, b, c])

  prove every h: Vector {
    along(h, query) <= max(along(h, a), max(along(h, b), along(h, c)))
  } by {
    not_all_behind(h, offset(query, a), offset(query, b), offset(query, c))
  }
}

spec fn offset(from: Point, to: Point) -> Vector { Vector { x: to.x - from.x, y: to.y - from.y } }

// The same for one heading, with the query moved to the origin.
proof fn not_all_behind(h: Vector, a: Vector, b: Vector, c: Vector) {
  require a.x * b.y >= a.y * b.x, b.x * c.y >= b.y * c.x, c.x * a.y >= c.y * a.x
  require min(a.x, min(b.x, c.x)) <= 0 <= max(a.x, max(b.x, c.x))
  require min(a.y, min(b.y, c.y)) <= 0 <= max(a.y, max(b.y, c.y))
  claim h.x * a.x + h.y * a.y >= 0 or h.x * b.x + h.y * b.y >= 0 or h.x * c.x + h.y * c.y >= 0
}
