import ./directions { Directions }
import ./helpers { Choice, Stream, diamond, far_corners, nearly_parallel, points_at, summary }
import ./model { Enlarged, Ratio }
import ./plane { Point }

fn exactly(size: F64) -> Bounds { Bounds { low: size, high: size } }

test "a diamond is bounded by itself and its box" {
  outline = summary(Directions.spread(1), diamond)
  expect outline.area() == Bounds { low: 32.0, high: 64.0 }
  expect outline.width() == Bounds { low: 5.65685424949238, high: 8.0 }
  expect outline.diameter() == Bounds { low: 8.0, high: 11.313708498984761 }
}

test "the bounds meet when there's a direction across every side" {
  outline = summary(Directions.spread(1), points_at([(0, 0), (4, 0), (4, 3), (0, 3)]))
  expect outline.area() == exactly(12.0)
  expect outline.width() == exactly(3.0)
  expect outline.diameter() == exactly(5.0)
}

test "nothing, a point and a segment have sizes too" {
  count = each(0..=2)
  outline = summary(Directions.spread(2), points_at([(1, 1), (1, 6)])[..count])
  expect outline.area() == exactly(0.0)
  expect outline.width() == exactly(0.0)
  expect outline.diameter() == exactly(if count == 2 { 5.0 } else { 0.0 })
}

test "bounds hold the true sizes, and are as tight as the polygons allow" (
  choice: Choice,
  stream: Stream,
) {
  expect_model_sizes(choice.directions(), stream.points())
}

test "bounds hold for the largest polygons" {
  expect_model_sizes(each(Directions.spread(3), nearly_parallel()), far_corners[..each(2..=4)])
}

test "bounds hold for a speck and a sliver, whose corners floats couldn't tell apart" {
  (low, high) = (Int.min_value(), Int.max_value())
  points = points_at([(high, high), (high - 1, high), each((high, high - 1), (low, low))])
  expect_model_sizes(each(Directions.spread(2), nearly_parallel()), points)
}

test "bounds hold for polygons with many sides" {
  squash = each(1.0, 0.7, 0.1)
  radius = each(9.0, 1e6)
  points = List.filled_by(60, i => {
    angle = F64(i * 6).to_radians()
    x = radius * angle.cos()
    y = radius * angle.sin() * squash + x * (1.0 - squash)
    Point {
      x: x.round().to_int() else panic("it's small"),
      y: y.round().to_int() else panic("it's small"),
    }
  })

  expect_model_sizes(Directions.spread(each(2, 3, 8)), points)
}

// The polygons whose sizes a pair of bounds is compared with.
data Nest { inner: Enlarged, full: Enlarged, outer: Enlarged }

fn expect_model_sizes(directions: Directions, points: [Point]) {
  outline = summary(directions, points)
  nest = Nest {
    inner: model.outline_of(outline.inner()),
    full: model.outline_of(points),
    outer: model.enlarged(outline.outer()),
  }

  nest.expect_bounds(outline.area(), model.area, model.ratio_of)
  nest.expect_bounds(outline.width(), model.squared_width, squared)
  nest.expect_bounds(outline.diameter(), model.squared_diameter, squared)
}

fn squared(length: F64) -> Ratio { model.ratio_of(length).squared() }

fn Nest.expect_bounds(
  self,
  bounds: Bounds,
  size_of: fn(Enlarged) -> Ratio,
  exact: fn(F64) -> Ratio,
) {
  (inner, full, outer) = (size_of(@inner), size_of(@full), size_of(@outer))
  expect exact(bounds.low).is_at_most(inner) and inner.is_at_most(full)
  expect full.is_at_most(outer) and outer.is_at_most(exact(bounds.high))

  // The next float inward would be past the polygon's size. Or it may equal the outer polygon's,
  // since that one's area is rounded twice.
  expect not exact(bounds.low.nextafter(F64.infinity())).is_at_most(inner)
  expect exact(bounds.high.nextafter(0.0)).is_at_most(outer)
}
