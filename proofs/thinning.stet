// Why a summary knows its stream's farthest point wherever its two polygons reach equally far.

part of outline

// Whether adding the point would change nothing, so that it may have been in the stream.
spec fn Outline.allows(self, point: Point) -> Bool {
  every i, kept in @farthest { is_behind(point, kept, @directions.list[i]) }
}

// Whether `best` was kept, and has behind it every point that may have been in the stream.
spec fn Outline.is_unbeatable(self, best: Point, direction: Direction) -> Bool {
  @farthest.has(best) and every point: Point {
    if @allows(point) { is_behind(point, best, direction) }
  }
}

// A direction between two neighbors is settled exactly when their lines cross at the first's point.
proof fn crossing_settles_gap(outline: Outline, i: Size, direction: Direction) {
  spec kept = outline.farthest
  spec list = outline.directions.list
  spec next = successor(i, list.size)

  require i < kept.size, is_between(ahead(list[i]), ahead(direction), ahead(list[next]))

  claim outline.has_slack(direction) == is_beyond(kept[next], kept[i], list[next])
  claim outline.has_slack(direction) or outline.is_unbeatable(kept[i], direction)

  (u, v) = (list[i], list[next])
  if is_beyond(kept[next], kept[i], v) {
    vertex = corner.crossing(u, kept[i], v, kept[next])
    crossing_is_behind_every_line(outline, i, vertex)
    prove every point in kept { lead(ahead(direction), vertex, point) > 0 } by {
      crossing_sticks_out(u, direction, v, vertex, kept[i], kept[next], point)
    }
  } else {
    prove every point: Point {
      if outline.allows(point) { is_behind(point, kept[i], direction) }
    } by {
      stays_behind_between(u, direction, v, kept[i], point)
    }

    prove every spot: Corner {
      if outline.has_behind_every_line(spot) { not is_past(spot, kept, direction) }
    } by {
      leads_blend(ahead(u), ahead(direction), ahead(v), spot, kept[i])
    }
  }
}

proof fn stays_behind_between(u: Direction, w: Direction, v: Direction, best: Point, point: Point) {
  require turn(ahead(u), ahead(v)) > 0, is_between(ahead(u), ahead(w), ahead(v))
  require not is_beyond(point, best, u), not is_beyond(point, best, v)
  claim is_behind(point, best, w)

  leads_blend(ahead(u), ahead(w), ahead(v), Corner { x: point.x, y: point.y }, best)
  wins_ties(ahead(w), ahead(v), place(best), place(point))
}

proof fn crossing_sticks_out(
  u: Direction,
  w: Direction,
  v: Direction,
  vertex: Corner,
  on_u: Point,
  on_v: Point,
  point: Point,
) {
  require turn(ahead(u), ahead(v)) > 0, is_between(ahead(u), ahead(w), ahead(v))
  require is_on_line(vertex, u, on_u), is_on_line(vertex, v, on_v), is_beyond(on_v, on_u, v)
  require is_behind(point, on_u, u), is_behind(point, on_v, v)
  claim lead(ahead(w), vertex, point) > 0

  // The point isn't on both lines, or it would have won its tie with `on_u`.
  if not is_beyond(on_v, point, v) {
    takes_the_lead(ahead(u), ahead(v), place(on_u), place(point))
  }

  leads_blend(ahead(u), ahead(w), ahead(v), vertex, point)
}

// A lead along a heading that's between two others is a weighted sum of the leads along those.
proof fn leads_blend(u: Vector, w: Vector, v: Vector, spot: Corner, point: Point) {
  spec by_u = lead(u, spot, point)
  spec by_v = lead(v, spot, point)

  require turn(u, v) > 0, is_between(u, w, v)

  claim if by_u <= 0 and by_v <= 0 { lead(w, spot, point) <= 0 }
  claim if by_u >= 0 and by_v >= 0 and by_u + by_v > 0 { lead(w, spot, point) > 0 }

  prove turn(u, v) * lead(w, spot, point) == turn(w, v) * by_u + turn(u, w) * by_v
}
