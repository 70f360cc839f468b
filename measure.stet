// The size of a convex polygon, whose vertices run counterclockwise with no repeats and no three in
// line. Nothing is rounded to the nearest, so the true size is always within its bounds.
//
// A *span* is the line between two vertices, and the diameter is the longest span. The *breadth* at
// a side is how far the polygon reaches from that side's line, and the width is the least breadth.

must not panic

part proofs/measure

import big { Integer, power }
import ./corner { Corner }
import ./fraction { Bounds, Fraction }
import ./offsets { offset }
import ./proofs/diameters { diameter_bounds_widen, ends_are_near, opposites_give_diameter }
import ./proofs/ratios {
  bounds_enlarge, compare_enlarged, nearness_carries_on, order_is_transitive, quotient_enlarges,
}
import ./proofs/scaling { enlarging_is_exact, offset_enlarges }
import ./proofs/sides {
  climb_goes_on, fan_grows_by_height, height, is_climbing, is_left_of_side, is_opposite,
}
import ./proofs/vectors { length_is_positive }
import ./proofs/widths {
  breadth, breadth_holds_polygon, breadths_are_at_least, least_breadth_can_shrink,
  no_breadth_is_narrower, segment_has_no_width, width_bounds_widen,
}
import ./ratio { Ratio, is_size, is_within_one_float, square_of, value_of }
import ./ring { after, predecessor, successor }
import ./sizes {
  area_of, area_of_corners, diameter_is_at_least, diameter_is_at_most, fan_area, squared_span,
  width_is_at_least, width_is_at_most,
}
import ./terms { Vector, dot, enlarged, is_convex, numerators, scale_of, squared_length, turn }

// A triangle of Corners has an area of at least 2^-190, so this keeps more of its bits than a float
// can.
const area_fraction_bits = 256

pub fn area(vertices: [Corner]) -> Bounds {
  spec polygon = enlarged(vertices)
  spec scale = scale_of(vertices)
  proved require is_convex(polygon)
  claim is_size(result.low) and is_size(result.high)
  claim value_of(result.low).scaled(scale).is_at_most(area_of(polygon))
  claim area_of(polygon).is_at_most(value_of(result.high).scaled(scale))
  claim any above: F64 {
    is_within_one_float(result.low, above)
      and area_of_corners(vertices).is_nearly_at_most(value_of(above))
  }

  claim any below: F64 {
    is_within_one_float(below, result.high)
      and value_of(below).is_nearly_at_most(area_of_corners(vertices))
  }

  // An exact sum's denominator would grow with every vertex, and take quadratic time. So the
  // triangles are added up in fixed point, once rounded down and once rounded up.
  var low = Integer.from_int(0), high = Integer.from_int(0)
  spec unit = power(2, area_fraction_bits)
  for i in 2..vertices.size {
    invariant sums_hold(low.value(), high.value(), unit, fan_area(polygon, i - 1), scale)
    invariant high.value() <= low.value() + i - 2

    triangle = doubled_area(vertices, i - 1, 0)
    (down, up) = triangle.in_fixed_point(area_fraction_bits)
    proof rounded_triangle_holds(
      triangle.value(),
      down.value(),
      up.value(),
      unit,
      height(polygon, i - 1, 0),
      scale,
    )
    proof fan_grows_by_height(polygon, i - 1)
    (low, high) = (low.add(down), high.add(up))
  }

  denominator = Integer.from_int(2).shl(area_fraction_bits)
  (least, most) = (Fraction(low, denominator), Fraction(high, denominator))
  (around_least, around_most) = (least.bounds(), most.bounds())
  bounds = Bounds { low: around_least.low, high: around_most.high }
  proof sums_stay_close(vertices, least.value(), most.value(), around_least.high, around_most.low)
  proof rounding_keeps_area(least.value(), most.value(), unit, area_of(polygon), bounds, scale)
  bounds
}

pub fn diameter(vertices: [Corner]) -> Bounds {
  spec polygon = enlarged(vertices)
  proved require is_convex(polygon)
  claim result.are_tight()
  claim diameter_is_at_least(polygon, square_of(result.low).scaled(scale_of(vertices)))
  claim diameter_is_at_most(polygon, square_of(result.high).scaled(scale_of(vertices)))

  far = opposites(vertices)
  var longest = Fraction.zero()
  spec var exact = Ratio { top: 0 }
  for i in 0..vertices.size {
    // `longest` is the span between two vertices, and no pair that's been tried is longer.
    invariant enlarges_to(longest, vertices, exact) and exact.top >= 0 and exact.bottom == 1
    invariant diameter_is_at_least(polygon, exact)
    invariant every k in 0..i { ends_are_near(polygon, k, far[k], exact.top) }

    for end in [i, after(i, vertices.size)] {
      squared = squared_span_between(vertices, end, far[i])
      spec span = squared_span(polygon[end], polygon[far[i]])
      proof compare_enlarged(squared.value(), span, longest.value(), exact, scale_of(vertices))
      if squared.compare(longest) > 0 {
        longest = squared
        spec exact = span
      }
    }
  }

  bounds = longest.root_bounds()
  proof opposites_give_diameter(polygon, far, exact.top)
  proof rounding_keeps_diameter(vertices, longest, exact, bounds)
  bounds
}

pub fn width(vertices: [Corner]) -> Bounds {
  spec polygon = enlarged(vertices)
  proved require is_convex(polygon)
  claim result.are_tight()
  claim width_is_at_least(polygon, square_of(result.low).scaled(scale_of(vertices)))
  claim width_is_at_most(polygon, square_of(result.high).scaled(scale_of(vertices)))

  var narrowest = Fraction.zero()
  spec var exact = Ratio { top: 0 }
  if vertices.size >= 3 {
    far = opposites(vertices)
    for i in 0..vertices.size {
      // `narrowest` is the least of the breadths so far, and the polygon fits in it.
      invariant enlarges_to(narrowest, vertices, exact)
        and breadths_are_at_least(polygon, far, i, exact)
      invariant i == 0 or width_is_at_most(polygon, exact)

      squared = squared_breadth(vertices, i, far[i])
      spec here = breadth(polygon, i, far[i])
      proof compare_enlarged(narrowest.value(), exact, squared.value(), here, scale_of(vertices))
      if i == 0 or squared.compare(narrowest) < 0 {
        proof breadth_holds_polygon(polygon, i, far[i])
        proof if i > 0 { least_breadth_can_shrink(polygon, far, i, exact, here) }
        narrowest = squared
        spec exact = here
      }
    }

    proof no_breadth_is_narrower(polygon, far, exact)
  }

  bounds = narrowest.root_bounds()
  proof if vertices.size < 3 { segment_has_no_width(polygon) }
  proof rounding_keeps_width(vertices, narrowest, exact, bounds)
  bounds
}

// For each side, returns the position of the vertex that's farthest from its line. The least
// breadth is between one such pair, and so is the longest span.
//
// This is the method of rotating calipers. The opposite vertex only moves forward as the sides go
// round, so it takes linear time.
fn opposites(vertices: [Corner]) -> List<Size> {
  spec polygon = enlarged(vertices)
  proved require is_convex(polygon)
  claim result.size == vertices.size and result.all(far => far < vertices.size)
  claim vertices.size < 3 or every i, far in result { is_opposite(polygon, i, far) }

  var found = List<Size>(), far = after(0, vertices.size)
  for i in 0..vertices.size {
    // Each side so far has its opposite, and `far` hasn't passed that of the next.
    invariant found.size == i and found.all(at => at < vertices.size)
    invariant vertices.size < 3 or every k in 0..i { is_opposite(polygon, k, found[k]) }
    invariant vertices.size < 3 or i == vertices.size or is_climbing(polygon, i, far)

    far = climb(vertices, i, far)
    found.push(far)
  }

  found
}

// Goes forward from vertex `start` for as long as that leads away from side `i`'s line.
fn climb(vertices: [Corner], i: Size, start: Size) -> Size {
  spec polygon = enlarged(vertices)
  require i < vertices.size, start < vertices.size
  proved require is_convex(polygon) and (vertices.size < 3 or is_climbing(polygon, i, start))
  claim result < vertices.size
  claim vertices.size < 3
    or (is_opposite(polygon, i, result)
      and is_climbing(polygon, successor(i, polygon.size), result))

  var far = start, largest = doubled_area(vertices, i, far)
  while far != i {
    // `largest` is the triangle at `far`, which hasn't passed the peak.
    invariant far < vertices.size and (vertices.size < 3 or is_climbing(polygon, i, far))
    invariant enlarges_to(largest, vertices, Ratio { top: height(polygon, i, far) })
    decreases if far <= i { i - far } else { i - far + vertices.size }

    next = after(far, vertices.size)
    triangle = doubled_area(vertices, i, next)
    proof heights_decide_climb(vertices, i, far, largest, triangle)
    if triangle.compare(largest) <= 0 { return far }
    (far, largest) = (next, triangle)
  }

  proof if vertices.size >= 3 { sides.sides_turn_left(polygon, predecessor(i, polygon.size)) }
  far
}

// The square of the distance from side `i`'s line to vertex `far`. A triangle's height is twice its
// area over its base.
fn squared_breadth(vertices: [Corner], i: Size, far: Size) -> Fraction {
  require vertices.size >= 3, i < vertices.size, far < vertices.size
  proved require is_convex(enlarged(vertices))
  claim enlarges_to(result, vertices, breadth(enlarged(vertices), i, far))

  to = after(i, vertices.size)
  triangle = doubled_area(vertices, i, far)
  base = squared_span_between(vertices, i, to)
  proof side_has_length(vertices, i, to, base)
  proof breadth_enlarges(vertices, i, far, triangle, base)
  triangle.squared().divided_by(base)
}

fn squared_span_between(vertices: [Corner], a: Size, b: Size) -> Fraction {
  spec polygon = enlarged(vertices)
  require a < vertices.size, b < vertices.size
  claim enlarges_to(result, vertices, squared_span(polygon[a], polygon[b]))

  step = offset(vertices[a], vertices[b])
  proof offsets_enlarge(vertices, a, b, b)
  Fraction(step.x.mul(step.x).add(step.y.mul(step.y)), step.denominator.mul(step.denominator))
}

// Twice the area of the triangle that side `i` makes with vertex `tip`.
fn doubled_area(vertices: [Corner], i: Size, tip: Size) -> Fraction {
  require i < vertices.size, tip < vertices.size
  proved require is_convex(enlarged(vertices))
  claim enlarges_to(result, vertices, Ratio { top: height(enlarged(vertices), i, tip) })

  to = after(i, vertices.size)
  (base, to_tip) = (offset(vertices[i], vertices[to]), offset(vertices[i], vertices[tip]))
  proof is_left_of_side(enlarged(vertices), i, tip)
  proof offsets_enlarge(vertices, i, to, tip)
  Fraction(base.x.mul(to_tip.y).sub(base.y.mul(to_tip.x)), base.denominator.mul(to_tip.denominator))
}
