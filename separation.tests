import ./directions { Directions }
import ./helpers {
  Choice, Small, Stream, far_corners, nearly_parallel, points_at, polygon, summary,
}
import ./model

fn expect_squared(a: [Corner], b: [Corner], top: Int, bottom: Int = 1) {
  expect_both_ways(a, b, Fraction(Integer.from_int(top), Integer.from_int(bottom)))
  expect_model_distance(a, b)
}

fn expect_model_distance(a: [Corner], b: [Corner]) {
  exact = model.squared_distance(model.enlarged(a), model.enlarged(b))
  expect_both_ways(a, b, Fraction(exact.top, exact.bottom))
}

fn expect_both_ways(a: [Corner], b: [Corner], squared: Fraction) {
  expect squared_distance(a, b).compare(squared) == 0
  expect squared_distance(b, a).compare(squared) == 0
}

const square: List<Corner> = polygon([(0, 0), (10, 0), (10, 10), (0, 10)])

test "the nearest parts may be two vertices, a vertex and a side, or two sides" {
  expect_squared(square, polygon([(13, 14), (20, 15), (14, 20)]), 25)
  expect_squared(square, polygon([(21, 0), (21, 21), (0, 21)]), 1, 2)
  expect_squared(square, polygon([(12, 3), (15, 3), (15, 30), (12, 30)]), 4)
}

test "polygons that touch, cross or hold one another are 0 apart" {
  expect_squared(square, square, 0)
  expect_squared(square, polygon([(20, 0), (20, 20), (0, 20)]), 0)
  expect_squared(square, polygon([(-5, 4), (15, 4), (15, 6), (-5, 6)]), 0)
  expect_squared(square, polygon([(4, 4), (6, 4), (5, 6)])[..each(1..=3)], 0)
}

test "segments and points have distances too, even when they're in line" {
  segment = polygon([(0, 0), (6, 8)])
  expect_squared(segment, polygon([(9, 12), (12, 16)])[..each(1, 2)], 25)
  expect_squared(segment, polygon([(3, 4), (12, 16)])[..each(1, 2)], 0)
  expect_squared(segment, polygon([(7, 1), (13, 9)])[..each(1, 2)], 25)
  expect_squared(polygon([(1, 1)]), polygon([(0, -1)]), 5)
}

test "a vertex may be a fraction" {
  expect_squared(square, [Corner { x: 31, y: 7, denominator: 3 }], 1, 9)
}

test "it doesn't matter where a polygon's list starts" {
  start = each(0..4)
  other = polygon([(each(-3, 0, 5, 10, 13), each(-3, 0, 5, 10, 13))])
  expect_model_distance(square[start..] + square[..start], other)
}

test "any two outer polygons are as far apart as the model says" (
  choices: (Choice, Choice),
  streams: (Stream, Stream),
) {
  ours = summary(choices.0.directions(), streams.0.points()).outer()
  theirs = summary(choices.1.directions(), streams.1.points()).outer()
  if ours.size > 0 and theirs.size > 0 { expect_model_distance(ours, theirs) }
}

// Generated streams mostly overlap, so this moves one until they're about to part.
test "so are small polygons that are side by side" (
  choices: (Choice, Choice),
  ours: [(Small, Small); 5],
  theirs: [(Small, Small); 3],
  shift: (Small, Small),
) {
  moved = theirs.map(((x, y)) => (x + 2 * shift.0, y + 2 * shift.1))
  expect_model_distance(
    summary(choices.0.directions(), Stream.small(ours).points()).outer(),
    summary(choices.1.directions(), points_at(moved)).outer(),
  )
}

test "distances are exact for the largest polygons" {
  directions = each(Directions.spread(3), nearly_parallel())
  split = each(1..=3)
  expect_model_distance(
    summary(directions, far_corners[..split]).outer(),
    summary(nearly_parallel(), far_corners[split..]).outer(),
  )
}
