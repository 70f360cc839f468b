import ./directions { Directions }
import ./helpers {
  Choice, Stream, diamond, far_corners, nearest_int, nearly_parallel, points_at, summary,
}
import ./model { Enlarged }
import ./plane { Point }

fn exactly(size: F64) -> Bounds { Bounds { low: size, high: size } }

test "a diamond is bounded by itself and its box" {
  outline = summary(Directions.spread(1), diamond)
  expect outline.area() == Bounds { low: 32.0, high: 64.0 }
  expect outline.width() == Bounds { low: 5.65685424949238, high: 8.0 }
  expect outline.diameter() == Bounds { low: 8.0, high: 11.313708498984761 }
}

test "the bounds meet when there's a direction across every side" {
  outline = summary(Directions.spread(1), points_at([(0, 0), (4, 0), (4, 3), (0, 3)]))
  expect outline.area() == exactly(12.0)
  expect outline.width() == exactly(3.0)
  expect outline.diameter() == exactly(5.0)
}

test "nothing, a point and a segment have sizes too" {
  count = each(0..=2)
  outline = summary(Directions.spread(2), points_at([(1, 1), (1, 6)])[..count])
  expect outline.area() == exactly(0.0)
  expect outline.width() == exactly(0.0)
  expect outline.diameter() == exactly(if count == 2 { 5.0 } else { 0.0 })
}

test "bounds hold the true sizes, and are as tight as the polygons allow" (
  choice: Choice,
  stream: Stream,
) {
  expect_model_sizes(choice.directions(), stream.points())
}

test "bounds hold for the largest polygons" {
  expect_model_sizes(each(Directions.spread(3), nearly_parallel()), far_corners[..each(2..=4)])
}

test "bounds hold for a speck and a sliver, whose corners floats couldn't tell apart" {
  (low, high) = (Int.min_value(), Int.max_value())
  points = points_at([(high, high), (high - 1, high), each((high, high - 1), (low, low))])
  expect_model_sizes(each(Directions.spread(2), nearly_parallel()), points)
}

test "bounds hold for polygons with many sides" {
  squash = each(1.0, 0.7, 0.1)
  radius = each(9.0, 1e6)
  points = List.filled_by(60, i => {
    angle = F64(i * 6).to_radians()
    x = radius * angle.cos()
    y = radius * angle.sin() * squash + x * (1.0 - squash)
    Point { x: nearest_int(x), y: nearest_int(y) }
  })

  expect_model_sizes(Directions.spread(each(2, 3, 8)), points)
}

// A pentagon with an area of 51, whose vertices have each been moved right by less than a unit.
// Their denominators have no common factor, and multiply to more than 2^282.
fn nudged_pentagon(nudges: [Int; 5]) -> List<Corner> {
  List.filled_by(5, i => {
    (x, y) = [(0, 0), (10, 1), (13, 4), (5, 5), (-4, 2)][i]
    denominator = 100_000_000_000_000_000 + [1, 3, 7, 9, 13][i]
    Corner { x: x * denominator + nudges[i], y: y * denominator, denominator }
  })
}

// The Chinese remainder theorem gives nudges that put the area within 2^-283 of a float. That's
// finer than the fixed point of the sum, so the bounds only hold if each sum rounds the right way.
test "an area that's a hair from a float is still within its bounds" {
  just_over = nudged_pentagon([
    22309027777777778, 22239583333333334, 6336805555555556, 59244791666666672, 54701388888888896,
  ])
  just_under = nudged_pentagon([
    77690972222222223, 77760416666666669, 93663194444444451, 40755208333333337, 45298611111111117,
  ])

  expect area(just_over).high == F64(49.5).nextafter(F64.infinity())
  expect area(just_under).low == F64(52.5).nextafter(0.0)
  for pentagon in [just_over, just_under] {
    (bounds, exact) = (area(pentagon), model.area(model.enlarged(pentagon)))
    expect model.ratio_of(bounds.low).is_at_most(exact)
    expect exact.is_at_most(model.ratio_of(bounds.high))
  }
}

test "a printed diameter holds the true one" {
  printed = points_at([(1, 8), (3, 6), (1 << 60, 0)]).map(end => {
    "{summary(Directions.spread(1), [Point { x: 0, y: 0 }, end]).diameter()}"
  })

  expect printed == [
    "8.062257748298547 to 8.062257748298551",      // The root of 65 is 8.06225774829854965.
    "6.7082039324993685 to 6.70820393249937",      // The root of 45 is 6.70820393249936909.
    "1152921504606846800 to 1152921504606847000",  // 2^60 is 1152921504606846976.
  ]
}

// The polygons whose sizes a pair of bounds is compared with.
data Nest { inner: Enlarged, full: Enlarged, outer: Enlarged }

fn expect_model_sizes(directions: Directions, points: [Point]) {
  outline = summary(directions, points)
  nest = Nest {
    inner: model.outline_of(outline.inner()),
    full: model.outline_of(points),
    outer: model.enlarged(outline.outer()),
  }

  nest.expect_bounds(outline.area(), model.area, model.ratio_of)
  nest.expect_bounds(outline.width(), model.squared_width, model.square_of)
  nest.expect_bounds(outline.diameter(), model.squared_diameter, model.square_of)
}

fn Nest.expect_bounds(
  self,
  bounds: Bounds,
  size_of: fn(Enlarged) -> model.Ratio,
  exact: fn(F64) -> model.Ratio,
) {
  (inner, full, outer) = (size_of(@inner), size_of(@full), size_of(@outer))
  expect exact(bounds.low).is_at_most(inner) and inner.is_at_most(full)
  expect full.is_at_most(outer) and outer.is_at_most(exact(bounds.high))

  // The next float inward would be past the polygon's size. Or it may equal the outer polygon's,
  // since that one's area is rounded twice.
  expect not exact(bounds.low.nextafter(F64.infinity())).is_at_most(inner)
  expect exact(bounds.high.nextafter(0.0)).is_at_most(outer)
}
