// Exact tests of whether a point is in a convex polygon.

must not panic

part proofs/convex

import ./plane { Point }
import ./proofs/extremes { keeps_left, turns_left_or_repeats }
import ./proofs/spans { stays_below_top, stays_left, within_is_spanned }
import ./proofs/vectors { area_has_any_start }
import ./terms { Vector, along, dot, is_spanned, is_within, place, places, signed_area, turn }

// Whether a point is in a convex polygon or on its boundary. The vertices run counterclockwise, and
// may repeat or all be in line.
pub fn polygon_has(vertices: [Point], query: Point) -> Bool {
  require vertices.size >= 2
  claim if result { is_within(query, vertices) }
  claim if keeps_left(places(vertices)) and is_within(query, vertices) { result } by {
    within_is_spanned(query, vertices)
    fan_covers(places(vertices), place(query))
  }

  for i in 1..vertices.size {
    invariant if keeps_left(places(vertices)) {
      every k in 1..i { not is_in_blade(place(query), places(vertices), k) }
    }

    proof if keeps_left(places(vertices)) { never_turns_right(places(vertices), 0, i - 1, i) }
    if triangle_has(vertices[0], vertices[i - 1], vertices[i], query) { return true }
  }

  false
}

fn triangle_has(a: Point, b: Point, c: Point, query: Point) -> Bool {
  claim if result { is_within(query, [a, b, c]) } by { sides_and_box_enclose(a, b, c, query) }
  claim if signed_area(place(a), place(b), place(c)) >= 0
      and is_in_triangle(place(query), place(a), place(b), place(c)) {
    result
  } by {
    sides_and_box_hold(place(a), place(b), place(c), place(query))
  }

  // Without the box, a flat triangle would take in the whole of its line.
  min(a.x, min(b.x, c.x)) <= query.x <= max(a.x, max(b.x, c.x))
    and min(a.y, min(b.y, c.y)) <= query.y <= max(a.y, max(b.y, c.y))
    and not turns_right(a, b, query)
    and not turns_right(b, c, query)
    and not turns_right(c, a, query)
}

fn turns_right(a: Point, b: Point, c: Point) -> Bool {
  claim result == (signed_area(place(a), place(b), place(c)) < 0)

  // Each term fits in an i128, but their sum may not. If the first two overflow, they have the same
  // sign, and the third is too small to change it.
  first = cross(a, b)
  partial = first.checked_add(cross(b, c)) else return first < 0
  partial < cross(a, c)
}

fn cross(a: Point, b: Point) -> i128 { i128(a.x) * b.y - i128(a.y) * b.x }
