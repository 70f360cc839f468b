part of outline

// A point that's behind every line is within the polygon of their crossings. Any heading is between
// two neighboring directions, and their crossing is at least as far along it as the point.
proof fn lines_enclose(list: [Direction], kept: [Point], corners: [Corner], point: Point) {
  require leaves_no_gap(list), kept.size == list.size, corners.size == list.size
  require every i in 0..list.size { not is_beyond(point, kept[i], list[i]) }
  require every i in 0..list.size {
    is_on_line(corners[i], list[i], kept[i])
      and is_on_line(corners[i], list[after(i, list.size)], kept[after(i, list.size)])
  }

  claim is_within_corners(point, corners)

  prove every heading: Vector {
    any vertex in corners { lead(heading, vertex, point) >= 0 }
  } by {
    some_pair_flanks(list, heading)
    prove every i in 0..list.size {
      if flanks(list, i, heading) { lead(heading, corners[i], point) >= 0 }
    } by {
      next = after(i, list.size)
      leads_between(ahead(list[i]), ahead(list[next]), heading, corners[i], point)
    }
  }
}

// Whether `heading` is between direction `i` and the next one.
spec fn flanks(list: [Direction], i: Int, heading: Vector) -> Bool {
  0 <= i < list.size
    and turn(ahead(list[i]), heading) >= 0
    and turn(ahead(list[if i + 1 < list.size { i + 1 } else { 0 }]), heading) <= 0
}

proof fn leads_between(a: Vector, b: Vector, heading: Vector, vertex: Corner, point: Point) {
  require turn(a, b) > 0, turn(a, heading) >= 0, turn(b, heading) <= 0
  require lead(a, vertex, point) >= 0, lead(b, vertex, point) >= 0
  claim lead(heading, vertex, point) >= 0

  prove turn(a, b) * lead(heading, vertex, point)
    == turn(a, heading) * lead(b, vertex, point) - turn(b, heading) * lead(a, vertex, point)
}

// Otherwise the directions would all be on one side of the heading, where turning left can never
// lead back to the start.
proof fn some_pair_flanks(list: [Direction], heading: Vector) {
  require leaves_no_gap(list)
  claim any i in 0..list.size { flanks(list, i, heading) }

  if every i in 0..list.size { not flanks(list, i, heading) } {
    last = list.size - 1
    prove every i in 0..list.size { is_same_side(ahead(list[0]), ahead(list[i]), heading) } by {
      stays_right(list, heading, i, last)
    }

    turns_add_up(list, heading, last)
  }
}

spec fn is_same_side(a: Vector, b: Vector, heading: Vector) -> Bool {
  (turn(a, heading) > 0 and turn(b, heading) > 0) or (turn(a, heading) < 0 and turn(b, heading) < 0)
}

proof fn stays_right(list: [Direction], heading: Vector, from: Int, to: Int) {
  require 0 <= from <= to < list.size, every i in 0..list.size { not flanks(list, i, heading) }
  claim if from < to and turn(ahead(list[from]), heading) >= 0 {
    turn(ahead(list[to]), heading) > 0
  }

  if from < to { stays_right(list, heading, from, to - 1) }
}

proof fn turns_add_up(list: [Direction], heading: Vector, to: Int) {
  require leaves_no_gap(list), 1 <= to < list.size
  require every i in 0..list.size { is_same_side(ahead(list[0]), ahead(list[i]), heading) }
  claim turn(ahead(list[0]), ahead(list[to])) > 0

  if to > 1 {
    turns_add_up(list, heading, to - 1)
    two_turns_add_up(ahead(list[0]), ahead(list[to - 1]), ahead(list[to]), heading)
  }
}

proof fn two_turns_add_up(a: Vector, b: Vector, c: Vector, heading: Vector) {
  require is_same_side(a, b, heading), is_same_side(a, c, heading), turn(a, b) > 0, turn(b, c) > 0
  claim turn(a, c) > 0

  prove turn(a, c) * turn(b, heading)
    == turn(a, b) * turn(c, heading) + turn(b, c) * turn(a, heading)
}

proof fn kept_are_extremes(outline: Outline) {
  require outline.farthest.size > 0
  claim are_extremes(places(outline.farthest), outline.directions.list)

  (kept, list) = (outline.farthest, outline.directions.list)
  prove every i in 0..kept.size {
    every j in 0..kept.size { leads(ahead(list[i]), place(kept[i]), place(kept[j])) }
  } by {
    prove is_behind(kept[j], kept[i], list[i])
  }
}

proof fn inner_is_convex(outline: Outline, inner: [Point]) {
  require is_picked(inner, outline.farthest, run_starts(outline.farthest)), neighbors_differ(inner)
  claim is_convex(places(inner))

  if inner.size > 0 {
    kept_are_extremes(outline)
    picked_extremes_are_convex(
      places(inner),
      places(outline.farthest),
      run_starts(outline.farthest),
      outline.directions.list,
    )
  }
}
