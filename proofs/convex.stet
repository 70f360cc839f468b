part of convex

// A point that's in a triangle's bounding box, and isn't to the right of any side, is within it.
proof fn sides_and_box_enclose(a: Point, b: Point, c: Point, query: Point) {
  require signed_area(a, b, query) >= 0
  require signed_area(b, c, query) >= 0
  require signed_area(c, a, query) >= 0
  require min(a.x, min(b.x, c.x)) <= query.x <= max(a.x, max(b.x, c.x))
  require min(a.y, min(b.y, c.y)) <= query.y <= max(a.y, max(b.y, c.y))
  claim is_within(query, [a, b, c])
}
