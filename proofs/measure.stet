part of measure

// Whether an area or a squared length is `large` in the enlarged polygon.
spec fn enlarges_to(size: Fraction, vertices: [Corner], large: Ratio) -> Bool {
  large.bottom > 0 and size.value().scaled(scale_of(vertices)).is_same_as(large)
}

proof fn offsets_enlarge(vertices: [Corner], a: Size, b: Size, c: Size) {
  require a < vertices.size, b < vertices.size, c < vertices.size

  spec polygon = enlarged(vertices)
  spec u = numerators(vertices[a], vertices[b])
  spec v = numerators(vertices[a], vertices[c])
  spec under_u = vertices[a].denominator * vertices[b].denominator
  spec under_v = vertices[a].denominator * vertices[c].denominator
  spec large_u = polygon[b].minus(polygon[a])
  spec large_v = polygon[c].minus(polygon[a])
  claim products_agree(u, v, under_u * under_v, large_u, large_v, scale_of(vertices))

  scale = scale_of(vertices)
  enlarging_is_exact(vertices, vertices[a])
  enlarging_is_exact(vertices, vertices[b])
  enlarging_is_exact(vertices, vertices[c])
  offset_enlarges(vertices[a], polygon[a], vertices[b], polygon[b], scale)
  offset_enlarges(vertices[a], polygon[a], vertices[c], polygon[c], scale)
}

spec fn products_agree(
  u: Vector,
  v: Vector,
  bottom: Int,
  large_u: Vector,
  large_v: Vector,
  scale: Int,
) -> Bool {
  bottom > 0
    and turn(u, v) * scale * scale == turn(large_u, large_v) * bottom
    and dot(u, v) * scale * scale == dot(large_u, large_v) * bottom
    and (turn(u, v) >= 0) == (turn(large_u, large_v) >= 0)
}

proof fn side_has_length(vertices: [Corner], from: Size, to: Size, squared: Fraction) {
  spec polygon = enlarged(vertices)

  require is_convex(polygon), from < vertices.size, to < vertices.size, from != to
  require enlarges_to(squared, vertices, Ratio {
    top: squared_length(polygon[to].minus(polygon[from])),
  })

  claim squared.value().top > 0 and squared_length(polygon[to].minus(polygon[from])) > 0

  length_is_positive(polygon[to].minus(polygon[from]))
}

proof fn heights_decide_climb(
  vertices: [Corner],
  i: Size,
  far: Size,
  here: Fraction,
  there: Fraction,
) {
  spec polygon = enlarged(vertices)
  spec next = successor(far, polygon.size)

  require is_convex(polygon), i < vertices.size, far < vertices.size
  require enlarges_to(here, vertices, Ratio { top: height(polygon, i, far) })
  require enlarges_to(there, vertices, Ratio { top: height(polygon, i, next) })

  claim if vertices.size >= 3 and is_climbing(polygon, i, far) {
    if there.value().is_at_most(here.value()) {
      is_opposite(polygon, i, far) and is_climbing(polygon, successor(i, polygon.size), far)
    } else {
      is_climbing(polygon, i, next)
    }
  }

  compare_enlarged(
    there.value(),
    Ratio { top: height(polygon, i, next) },
    here.value(),
    Ratio { top: height(polygon, i, far) },
    scale_of(vertices),
  )
  if vertices.size >= 3 and is_climbing(polygon, i, far) { climb_goes_on(polygon, i, far) }
}

proof fn rounding_keeps_diameter(
  vertices: [Corner],
  squared: Fraction,
  exact: Ratio,
  bounds: Bounds,
) {
  spec polygon = enlarged(vertices)
  spec scale = scale_of(vertices)
  spec low = square_of(bounds.low)
  spec high = square_of(bounds.high)

  require enlarges_to(squared, vertices, exact), squared.value().is_between(low, high)
  require diameter_is_at_least(polygon, exact), diameter_is_at_most(polygon, exact)

  claim diameter_is_at_least(polygon, low.scaled(scale))
  claim diameter_is_at_most(polygon, high.scaled(scale))

  bounds_enlarge(squared.value(), low, high, exact, scale)
  diameter_bounds_widen(polygon, low.scaled(scale), exact, high.scaled(scale))
}

proof fn rounding_keeps_width(vertices: [Corner], squared: Fraction, exact: Ratio, bounds: Bounds) {
  spec polygon = enlarged(vertices)
  spec scale = scale_of(vertices)
  spec low = square_of(bounds.low)
  spec high = square_of(bounds.high)

  require enlarges_to(squared, vertices, exact), squared.value().is_between(low, high)
  require width_is_at_least(polygon, exact), width_is_at_most(polygon, exact)

  claim width_is_at_least(polygon, low.scaled(scale))
  claim width_is_at_most(polygon, high.scaled(scale))

  bounds_enlarge(squared.value(), low, high, exact, scale)
  width_bounds_widen(polygon, low.scaled(scale), exact, high.scaled(scale))
}

proof fn breadth_enlarges(
  vertices: [Corner],
  i: Size,
  far: Size,
  triangle: Fraction,
  base: Fraction,
) {
  spec polygon = enlarged(vertices)

  require i < vertices.size, far < vertices.size
  require enlarges_to(triangle, vertices, Ratio { top: height(polygon, i, far) })
  require enlarges_to(base, vertices, Ratio { top: squared_length(sides.side(polygon, i)) })

  claim triangle.value()
    .squared()
    .over(base.value())
    .scaled(scale_of(vertices))
    .is_same_as(breadth(polygon, i, far))
  claim breadth(polygon, i, far).bottom == squared_length(sides.side(polygon, i))

  quotient_enlarges(
    triangle.value(),
    height(polygon, i, far),
    base.value(),
    squared_length(sides.side(polygon, i)),
    scale_of(vertices),
  )
}

// Whether low / unit and high / unit bound an area that's `large` in the enlarged polygon.
spec fn sums_hold(low: Int, high: Int, unit: Int, large: Int, scale: Int) -> Bool {
  0 <= low <= high and low * scale * scale <= large * unit <= high * scale * scale
}

proof fn rounded_triangle_holds(
  triangle: Ratio,
  down: Int,
  up: Int,
  unit: Int,
  large: Int,
  scale: Int,
) {
  spec low = Ratio { top: down, bottom: unit }
  spec high = Ratio { top: up, bottom: unit }

  require scale > 0, down <= up, triangle.is_between(low, high)
  require triangle.scaled(scale).is_same_as(Ratio { top: large })

  claim sums_hold(down, up, unit, large, scale)
}

proof fn rounding_keeps_area(
  least: Ratio,
  most: Ratio,
  unit: Int,
  exact: Ratio,
  bounds: Bounds,
  scale: Int,
) {
  spec low = value_of(bounds.low)
  spec high = value_of(bounds.high)

  require scale > 0, unit > 0, least.bottom == 2 * unit, most.bottom == 2 * unit, exact.bottom == 2
  require sums_hold(least.top, most.top, unit, exact.top, scale)
  require low.is_at_most(least), most.is_at_most(high)

  claim low.scaled(scale).is_at_most(exact) and exact.is_at_most(high.scaled(scale))

  order_is_transitive(low.scaled(scale), least.scaled(scale), exact)
  order_is_transitive(exact, most.scaled(scale), high.scaled(scale))
}

// The two sums differ by at most one unit for each triangle, and a list has fewer than 2^57 items.
proof fn sums_stay_close(vertices: [Corner], least: Ratio, most: Ratio, above: F64, below: F64) {
  spec doubled = area_of(enlarged(vertices)).top
  spec exact = area_of_corners(vertices)

  require least.bottom == most.bottom, least.bottom >= 1 << 257, most.top <= least.top + (1 << 57)
  require sums_hold(2 * least.top, 2 * most.top, least.bottom, doubled, scale_of(vertices))
  require least.is_at_most(value_of(above)), value_of(below).is_at_most(most)

  claim exact.is_nearly_at_most(value_of(above)) and value_of(below).is_nearly_at_most(exact)

  // The area is between two sums that are within a hair of each other.
  prove exact.is_between(least, most)
  prove most.is_nearly_at_most(least)
  nearness_carries_on(exact, most, least, value_of(above))
  nearness_carries_on(value_of(below), most, least, exact)
}
