part of outline

// A spot that's behind every line is within the polygon of their crossings. Any heading is between
// two neighboring directions, and their crossing is at least as far along it as the spot.
proof fn lines_enclose(outline: Outline, corners: [Corner], spot: Corner) {
  require outline.farthest.size > 0, are_crossings(corners, outline)
  require outline.has_behind_every_line(spot)
  claim is_enclosed(spot, corners)

  (kept, list) = (outline.farthest, outline.directions.list)
  prove every heading: Vector {
    any vertex in corners { dot(heading, numerators(spot, vertex)) >= 0 }
  } by {
    some_pair_flanks(list, heading)
    prove every i in 0..list.size {
      if flanks(list, i, heading) { dot(heading, numerators(spot, corners[i])) >= 0 }
    } by {
      next = successor(i, list.size)

      // The crossing is on both of its lines, and the spot is behind each.
      line_is_ahead(list[i], kept[i], corners[i], spot)
      line_is_ahead(list[next], kept[next], corners[i], spot)
      leads_between(ahead(list[i]), ahead(list[next]), heading, numerators(spot, corners[i]))
    }
  }
}

proof fn line_is_ahead(direction: Direction, kept: Point, vertex: Corner, spot: Corner) {
  require is_on_line(vertex, direction, kept), lead(ahead(direction), spot, kept) <= 0
  claim dot(ahead(direction), numerators(spot, vertex)) >= 0

  heading = ahead(direction)
  prove dot(heading, numerators(spot, vertex))
    == spot.denominator * lead(heading, vertex, kept)
      - vertex.denominator * lead(heading, spot, kept)
}

proof fn leads_between(a: Vector, b: Vector, heading: Vector, step: Vector) {
  require turn(a, b) > 0, turn(a, heading) >= 0, turn(b, heading) <= 0
  require dot(a, step) >= 0, dot(b, step) >= 0
  claim dot(heading, step) >= 0

  prove turn(a, b) * dot(heading, step)
    == turn(a, heading) * dot(b, step) - turn(b, heading) * dot(a, step)
}

proof fn enclosed_point_is_within(point: Point, vertices: [Corner]) {
  require is_enclosed(Corner { x: point.x, y: point.y }, vertices)
  claim is_within_corners(point, vertices)
}

proof fn kept_are_extremes(outline: Outline) {
  require outline.farthest.size > 0
  claim are_extremes(places(outline.farthest), outline.directions.list)

  (kept, list) = (outline.farthest, outline.directions.list)
  prove every i in 0..kept.size {
    every j in 0..kept.size { leads(ahead(list[i]), place(kept[i]), place(kept[j])) }
  }
}

proof fn inner_is_convex(outline: Outline, inner: [Point]) {
  require is_picked(inner, outline.farthest, run_starts(outline.farthest)), neighbors_differ(inner)
  claim is_convex(places(inner))

  if inner.size > 0 {
    kept_are_extremes(outline)
    picked_extremes_are_convex(
      places(inner),
      places(outline.farthest),
      run_starts(outline.farthest),
      outline.directions.list,
    )
  }
}

// No direction is between two neighbors, so no line can cut off their crossing.
proof fn crossing_is_behind_every_line(outline: Outline, i: Size, vertex: Corner) {
  spec kept = outline.farthest
  spec list = outline.directions.list
  spec next = successor(i, list.size)

  require i < kept.size,
    is_on_line(vertex, list[i], kept[i]),
    is_on_line(vertex, list[next], kept[next])

  claim outline.has_behind_every_line(vertex)

  (u, v) = (ahead(list[i]), ahead(list[next]))
  prove turn(u, v) > 0
  prove is_behind(kept[next], kept[i], list[i]) and is_behind(kept[i], kept[next], list[next])
  lead_shrinks(u, vertex, kept[next], kept[i])
  lead_shrinks(v, vertex, kept[i], kept[next])
  prove every k in 0..kept.size { lead(ahead(list[k]), vertex, kept[k]) <= 0 } by {
    w = ahead(list[k])
    none_is_between(list, i, k)
    prove is_behind(kept[i], kept[k], list[k]) and is_behind(kept[next], kept[k], list[k])
    lead_shrinks(w, vertex, kept[i], kept[k])
    lead_shrinks(w, vertex, kept[next], kept[k])
    trails_elsewhere(u, v, w, vertex, kept[i], kept[next])
  }
}

proof fn none_is_between(list: [Direction], i: Size, k: Size) {
  require is_in_angle_order(list), i < list.size, k < list.size

  spec next = successor(i, list.size)
  claim turn(ahead(list[k]), ahead(list[i])) >= 0 or turn(ahead(list[next]), ahead(list[k])) >= 0

  (u, v, w) = (ahead(list[i]), ahead(list[next]), ahead(list[k]))

  // Direction `k` may come before the pair, after it, or within a pair that wraps around.
  if k < i < next { angles_go_round(w, u, v) }
  if i < next < k { angles_go_round(u, v, w) }
  if next < k < i { angles_go_round(v, w, u) }
}

proof fn lead_shrinks(heading: Vector, vertex: Corner, near: Point, far: Point) {
  require along(heading, near) <= along(heading, far)
  claim lead(heading, vertex, far) <= lead(heading, vertex, near)
  claim if along(heading, near) < along(heading, far) {
    lead(heading, vertex, far) < lead(heading, vertex, near)
  }
}

proof fn trails_elsewhere(
  u: Vector,
  v: Vector,
  w: Vector,
  vertex: Corner,
  on_u: Point,
  on_v: Point,
) {
  require turn(u, v) > 0, turn(w, u) >= 0 or turn(v, w) >= 0
  require lead(u, vertex, on_u) == 0, lead(v, vertex, on_u) >= 0
  require lead(v, vertex, on_v) == 0, lead(u, vertex, on_v) >= 0
  claim lead(w, vertex, on_u) <= 0 or lead(w, vertex, on_v) <= 0

  prove turn(u, v) * lead(w, vertex, on_u)
      + turn(v, w) * lead(u, vertex, on_u)
      + turn(w, u) * lead(v, vertex, on_u)
    == 0
  prove turn(u, v) * lead(w, vertex, on_v)
      + turn(v, w) * lead(u, vertex, on_v)
      + turn(w, u) * lead(v, vertex, on_v)
    == 0

  signs_multiply(turn(u, v), lead(w, vertex, on_u))
}

proof fn line_separates(outline: Outline, vertices: [Corner], point: Point) {
  require outline.cuts_off(point),
    every vertex in vertices { outline.has_behind_every_line(vertex) }
  claim not is_within_corners(point, vertices)
}

// Whether each corner is where one of the lines meets the next.
spec fn are_crossings(corners: [Corner], outline: Outline) -> Bool {
  (kept, list) = (outline.farthest, outline.directions.list)
  corners.size == kept.size and every i in 0..kept.size {
    is_on_line(corners[i], list[i], kept[i])
      and is_on_line(corners[i], list[successor(i, list.size)], kept[successor(i, list.size)])
  }
}

proof fn crossings_match_lines(outline: Outline, corners: [Corner], vertices: [Corner]) {
  require are_crossings(corners, outline)
  require every vertex in vertices { corners.has(vertex) }
  require every vertex in corners { vertices.has(vertex) }
  claim every vertex in vertices { outline.has_behind_every_line(vertex) }
  claim every point: Point {
    is_within_corners(point, vertices)
      == (outline.farthest.size > 0 and not outline.cuts_off(point))
  }

  claim every spot: Corner {
    if outline.farthest.size > 0 and outline.has_behind_every_line(spot) {
      is_enclosed(spot, vertices)
    }
  }

  prove every spot: Corner {
    if outline.farthest.size > 0 and outline.has_behind_every_line(spot) {
      is_enclosed(spot, vertices)
    }
  } by {
    lines_enclose(outline, corners, spot)
  }

  prove every i in 0..corners.size { outline.has_behind_every_line(corners[i]) } by {
    crossing_is_behind_every_line(outline, i, corners[i])
  }

  prove every point: Point {
    is_within_corners(point, vertices)
      == (outline.farthest.size > 0 and not outline.cuts_off(point))
  } by {
    if outline.cuts_off(point) {
      line_separates(outline, vertices, point)
    } else if outline.farthest.size > 0 {
      lines_enclose(outline, corners, Corner { x: point.x, y: point.y })
      enclosed_point_is_within(point, corners)
    }
  }
}

proof fn stream_is_never_cut_off(outline: Outline, seen: [Point]) {
  require outline.summarizes(seen)
  claim every point in seen { outline.farthest.size > 0 and not outline.cuts_off(point) }
}

proof fn outer_is_convex(outline: Outline, corners: [Corner], vertices: [Corner]) {
  require are_crossings(corners, outline), every vertex in corners { is_in_lowest_terms(vertex) }
  require is_picked(vertices, corners, run_starts(corners)), neighbors_differ(vertices)
  require every vertex in corners { vertices.has(vertex) }
  claim is_convex(enlarged(vertices))

  if vertices.size > 0 {
    (list, scale, polygon) = (outline.directions.list, scale_of(vertices), enlarged(vertices))
    ring = corners.map(vertex => enlarge(vertex, scale))
    prove every i in 0..ring.size {
      every j in 0..ring.size { leads(ahead(list[i]), ring[i], ring[j]) }
    } by {
      enlarging_is_exact(vertices, corners[i])
      enlarging_is_exact(vertices, corners[j])
      crossing_is_behind_every_line(outline, j, corners[j])
      crossing_leads(outline, i, corners[i], corners[j], scale)
    }

    prove every i in 0..vertices.size {
      every j in 0..vertices.size {
        if polygon[i] == polygon[j] { vertices[i] == vertices[j] }
      }
    } by {
      enlarging_is_exact(vertices, vertices[i])
      enlarging_is_exact(vertices, vertices[j])
      enlarging_keeps_apart(polygon[i], vertices[i], vertices[j], scale)
      corner.lowest_terms_are_unique(vertices[i], vertices[j])
    }

    picked_extremes_are_convex(polygon, ring, run_starts(corners), list)
  }
}

proof fn crossing_leads(outline: Outline, i: Size, vertex: Corner, other: Corner, scale: Int) {
  spec kept = outline.farthest
  spec list = outline.directions.list
  spec next = successor(i, list.size)

  require i < kept.size,
    is_on_line(vertex, list[i], kept[i]),
    is_on_line(vertex, list[next], kept[next])
  require outline.has_behind_every_line(other)
  require is_enlarged(enlarge(vertex, scale), vertex, scale),
    is_enlarged(enlarge(other, scale), other, scale)

  claim leads(ahead(list[i]), enlarge(vertex, scale), enlarge(other, scale))

  (u, v, a, b) = (ahead(list[i]), ahead(list[next]), enlarge(vertex, scale), enlarge(other, scale))
  enlarging_keeps_lead(u, a, vertex, kept[i], scale)
  enlarging_keeps_lead(u, b, other, kept[i], scale)
  enlarging_keeps_lead(v, a, vertex, kept[next], scale)
  enlarging_keeps_lead(v, b, other, kept[next], scale)
  wins_ties(u, v, a, b)
}

// The same as `Outline.summarizes`, where a point is a stream by itself.
spec fn Target.summarizes(self, seen: [Point]) -> Bool {
  match self {
    :point(point) => seen == [point]
    :summary(other) => other.summarizes(seen)
  }
}

proof fn polygons_bound_distance(a: Outline, in_a: List<Point>, b: Target, in_b: List<Point>) {
  require a.summarizes(in_a), b.summarizes(in_b)
  require in_a.size <= Size.max_items(), in_b.size <= Size.max_items()
  claim is_no_farther(a.outer(), b.outer(), corners_at(in_a), corners_at(in_b))
  claim is_no_farther(corners_at(in_a), corners_at(in_b), a.inner_corners(), b.inner_corners())

  // Each outer polygon covers its stream.
  outer_covers(a.outer(), in_a)
  outer_covers(b.outer(), in_b)
  covers_are_no_farther(a.outer(), b.outer(), corners_at(in_a), corners_at(in_b))

  // Each stream covers its inner polygon.
  more_points_cover(in_a, a.inner())
  more_points_cover(in_b, if b is :summary(other) { other.inner() } else { in_b })
  covers_are_no_farther(corners_at(in_a), corners_at(in_b), a.inner_corners(), b.inner_corners())
}
