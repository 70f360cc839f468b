import ./helpers {
  Choice, Spot, Stream, box, diamond, far_corners, nearly_parallel, points_at, polygon, summary,
  toward, triangle, untidy_axes,
}
import ./model

test "it keeps the farthest point in each direction" {
  outline = summary(Directions.spread(1), points_at([(0, 0), (5, 1), (1, 1), (2, 7), (-3, -2)]))
  expect outline.farthest == points_at([(5, 1), (2, 7), (-3, -2), (-3, -2)])
}

test "a tie goes to the point on the left, so a box keeps all four corners" {
  points = points_at([(2, 1), (0, 0), (1, 2), (2, 2), (0, 1), (2, 0), (0, 2), (1, 0)])
  outline = summary(Directions.spread(1), points)
  expect outline.farthest == points_at([(2, 2), (0, 2), (0, 0), (2, 0)])
}

test "coordinates can be any Ints" {
  outline = summary(Directions.spread(2), far_corners)
  expect Set.of(outline.farthest) == Set.of(far_corners)
}

test "an empty batch changes nothing" {
  var outline = Outline.new(Directions.spread(1))
  outline.add_all([])
  expect outline.farthest.is_empty()
}

test "order, repeats and batching don't change the summary" (choice: Choice, stream: Stream) {
  points = stream.points()
  var batched = Outline.new(choice.directions())
  batched.add_all(points.reversed())
  expect batched == summary(choice.directions(), points + points)
}

test "a merge is the summary of both streams, either way round" (
  choice: Choice,
  ours: Stream,
  theirs: Stream,
) {
  a = summary(choice.directions(), ours.points())
  b = summary(choice.directions(), theirs.points())
  whole = summary(choice.directions(), ours.points() + theirs.points())
  expect merged(a, b) == whole and merged(b, a) == whole and merged(whole, a) == whole
}

fn merged(take outline: Outline, other: Outline) -> Outline {
  outline.merge(other)
  outline
}

test "a merge with other directions fails, and changes nothing" {
  before = summary(Directions.spread(1), points_at([(1, 2)]))
  var outline = copy before
  other = summary(Directions.spread(2), points_at([(9, 9)]))
  expect outline.merge(other) fails DifferentDirections {}
  expect outline == before
  expect "{DifferentDirections {}}" == "can't merge outlines that have different directions"
}

test "a merge with other directions fails even if either summary is empty, or both are" {
  (empty_in_4, empty_in_8) = (Outline.new(Directions.spread(1)), Outline.new(Directions.spread(2)))
  log = summary(Directions.spread(2), triangle)
  for (before, other) in [(empty_in_4, log), (log, empty_in_4), (empty_in_8, empty_in_4)] {
    var outline = copy before
    expect outline.merge(other) fails DifferentDirections {}
    expect outline == before
  }
}

test "summaries merge however their directions were written" {
  var outline = summary(untidy_axes(), points_at([(0, 0), (40, 0)]))
  outline.merge(summary(Directions.spread(1), points_at([(0, 30)])))
  expect "{outline.area()}" == "600 to 1200"
  expect "{outline.width()}" == "24 to 30"
  expect "{outline.diameter()}" == "50 to 50"
}

fn verdicts(points: [Point], queries: [(Int, Int)]) -> List<Verdict> {
  outline = summary(Directions.spread(1), points)
  points_at(queries).map(query => outline.locate(query))
}

test "a point between the two polygons is undecided" {
  expect verdicts(diamond, [(0, 0), (2, 2), (4, 0)]) == [:inside, :inside, :inside]
  expect verdicts(diamond, [(2, 3), (4, 4)]) == [:undecided, :undecided]
  expect verdicts(diamond, [(5, 0), (0, -5)]) == [:outside, :outside]
}

test "a point that was added but lost its tie can be undecided" {
  outline = summary(Directions.of(toward([(1, 0), (0, 1), (-1, -1)])), box)
  expect outline.inner() == points_at([(40, 30), (0, 30), (0, 0)])
  expect outline.outer() == polygon([(40, 30), (-30, 30), (40, -40)])
  expect "{outline.area()}" == "600 to 2450"

  lost = Point { x: 40, y: 0 }
  expect outline.locate(lost) == :undecided
  expect outline.distance_to_point(lost) == Bounds { low: 0.0, high: 24.0 }
  expect outline.locate_within(lost, 23) == :undecided
  expect outline.locate_within(lost, 24) == :inside
}

test "added directions settle more points, and change no verdict that was settled" {
  queries = points_at([(10, 10), (41, 0), (30, 30), (10, 28)])
  coarse = summary(Directions.spread(1), triangle)
  expect queries.map(query => coarse.locate(query)) == [:inside, :outside, :undecided, :undecided]

  fine = summary(Directions.spread(2), triangle)
  expect queries.map(query => fine.locate(query)) == [:inside, :outside, :outside, :undecided]

  exact = summary(Directions.of(fine.directions.list + toward([(3, 4)])), triangle)
  expect queries.map(query => exact.locate(query)) == [:inside, :outside, :outside, :outside]
  expect "{exact.area()}" == "600 to 600"
}

test "an empty outline, a point and a segment have verdicts too" {
  expect verdicts([], [(0, 0)]) == [:outside]
  expect verdicts(points_at([(1, 1)]), [(1, 1), (1, 2)]) == [:inside, :outside]
  expect verdicts(points_at([(0, 0), (4, 2)]), [(2, 1), (2, 2), (6, 3)])
    == [:inside, :undecided, :outside]
}

test "verdicts are exact across the whole range of Int" {
  (low, high) = (Int.min_value(), Int.max_value())
  expect verdicts(far_corners, [(low, low), (high, 0), (0, 0)]) == [:inside, :inside, :inside]
  expect verdicts(far_corners[..3], [(0, -1), (-1, -1), (low, low), (high, high)])
    == [:inside, :undecided, :undecided, :inside]
}

test "a verdict is true of the full outline, and inside covers the inner polygon" (
  choice: Choice,
  stream: Stream,
  spot: Spot,
) {
  outline = summary(choice.directions(), stream.points())
  full = model.hull(model.places(stream.points()))
  for query in stream.points().first_items(8) + [spot.point()] {
    verdict = outline.locate(query)
    expect (verdict == :inside)
      == model.hull_has(model.places(outline.farthest), model.place(query))
    if verdict != :undecided {
      expect (verdict == :inside) == model.hull_has(full, model.place(query))
    }
  }
}

test "the inner polygon has each kept point once" {
  points = points_at([(0, 0), (5, 1), (1, 1), (2, 7), (-3, -2)])
  expect summary(Directions.spread(2), points).inner() == points_at([(5, 1), (2, 7), (-3, -2)])
  expect summary(Directions.spread(2), points[..2]).inner() == points_at([(5, 1), (0, 0)])
  expect summary(Directions.spread(2), points[..1]).inner() == points_at([(0, 0)])
  expect summary(Directions.spread(2), []).inner().is_empty()
}

test "the inner vertices are corners of the full outline, in order" (
  choice: Choice,
  stream: Stream,
) {
  inner = model.places(summary(choice.directions(), stream.points()).inner())
  full = model.hull(model.places(stream.points()))
  expect model.is_same_ring(inner, full.filter(corner => inner.has(corner)))
}

test "with four directions, the outer polygon is the bounding box" {
  expect summary(Directions.spread(1), diamond).outer()
    == polygon([(4, 4), (-4, 4), (-4, -4), (4, -4)])
}

test "an outer vertex is an exact fraction in lowest terms" {
  outer = summary(Directions.spread(3), points_at([(0, 0), (1, 1)])).outer()
  expect outer == [
    Corner { x: 1, y: 1 },
    Corner { x: 1, y: 2, denominator: 3 },
    Corner { x: 0, y: 0 },
    Corner { x: 2, y: 1, denominator: 3 },
  ]
  expect outer[1].approximate() == (1.0 / 3.0, 2.0 / 3.0)
}

test "the outer polygon can be a segment, a point or nothing" {
  points = points_at([(3, 3), (0, 0)])
  expect summary(Directions.spread(2), points).outer() == polygon([(3, 3), (0, 0)])
  expect summary(Directions.spread(5), points[..1]).outer() == polygon([(3, 3)])
  expect summary(Directions.spread(2), []).outer().is_empty()
}

test "nearly parallel lines through the farthest points cross without overflow" {
  outline = summary(nearly_parallel(), far_corners)
  expect outline.outer()[0].y > i128.max_value() / 2
  expect_outer_to_hold(outline, far_corners)
}

fn expect_outer_to_hold(outline: Outline, points: [Point]) {
  outer = model.enlarged(outline.outer())
  all = outer.vertices + points.map(point => model.place(point).times(outer.scale))
  expect model.is_same_ring(outer.vertices, model.hull(all))
}

test "the outer polygon is convex, runs counterclockwise and holds every point" (
  choice: Choice,
  stream: Stream,
) {
  expect_outer_to_hold(summary(choice.directions(), stream.points()), stream.points())
}

test "a query is outside exactly when the outer polygon doesn't hold it" (
  choice: Choice,
  stream: Stream,
  spot: Spot,
) {
  outline = summary(choice.directions(), stream.points())
  outer = model.enlarged(outline.outer())
  expect (outline.locate(spot.point()) != :outside)
    == model.hull_has(outer.vertices, model.place(spot.point()).times(outer.scale))
}
