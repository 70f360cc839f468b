// Asks how far things are from a summary, as a user would.

import big { Integer }
import outline { Bounds, Direction, Directions, Margin, Outline, Point, Proximity, Verdict }
import ../helpers {
  Choice, Spot, Stream, far_corners, nearly_parallel, points_at, spread_of, summary, triangle,
}
import ../model { Ratio, square_of }

// Its outer polygon also has the corner (10, 30).
fn triangle_log() -> Outline { summary(spread_of(8), triangle) }

const origin = Point { x: 0, y: 0 }

// The root of 200 is 14.14213562373095049, and the nearest float is above it.
const below_root_200 = 14.14213562373095

fn verdicts(log: Outline, query: Point, margins: [Margin]) -> List<Verdict> {
  margins.map(margin => log.locate_within(query, margin))
}

test "a point's distance is exact where the two polygons agree" {
  (held, behind) = (Point { x: 10, y: 10 }, Point { x: -3, y: -4 })
  expect triangle_log().distance_to_point(held) == Bounds { low: 0.0, high: 0.0 }
  expect triangle_log().locate_within(held, 0) == :inside
  expect triangle_log().distance_to_point(behind) == Bounds { low: 5.0, high: 5.0 }
  expect verdicts(triangle_log(), behind, [4, 5]) == [:outside, :inside]
}

test "a point is undecided at the margins between its two distances" {
  (corner, beyond) = (Point { x: 10, y: 30 }, Point { x: 30, y: 30 })
  expect triangle_log().distance_to_point(corner) == Bounds { low: 0.0, high: 6.0 }
  expect verdicts(triangle_log(), corner, [0, 5, 6]) == [:undecided, :undecided, :inside]
  expect triangle_log().distance_to_point(beyond) == Bounds { low: below_root_200, high: 18.0 }
  expect verdicts(triangle_log(), beyond, [14, 15, 17, 18])
    == [:outside, :undecided, :undecided, :inside]
}

test "a point's verdict goes by its exact distance, and not by the floats" {
  (log, far) = (summary(spread_of(4), [origin]), 1 << 60)
  query = Point { x: far, y: 1 }
  expect log.distance_to_point(query) == Bounds { low: F64(far), high: F64(far + 256) }
  expect verdicts(log, query, [far, far + 1]) == [:outside, :inside]
}

test "an empty summary has no distance from a point, which is outside at any margin" {
  empty = Outline.new(spread_of(4))
  expect empty.distance_to_point(origin) is none
  expect verdicts(empty, origin, [0, Int.max_value()]) == [:outside, :outside]
}

test "a margin of 0 gives locate's verdict" (choice: Choice, stream: Stream, spot: Spot) {
  log = summary(choice.directions(), stream.points())
  for query in stream.points().first_items(8) + [spot.point()] {
    expect log.locate_within(query, 0) == log.locate(query)
  }
}

test "any point's bounds and verdicts are the model's" (
  choice: Choice,
  stream: Stream,
  spot: Spot,
) {
  expect_model_point(choice.directions(), stream.points(), spot.point())
}

test "a point's bounds and verdicts hold at the ends of Int's range" {
  directions = each(Directions.spread(3), nearly_parallel())
  expect_model_point(directions, far_corners[..each(1..=4)], far_corners[each(0..4)])
}

fn expect_model_point(directions: Directions, points: [Point], query: Point) {
  log = summary(directions, points)
  found = log.distance_to_point(query)
  expect (found is none) == points.is_empty()
  bounds = found else return
  exact = model_distances(log, points, summary(directions, [query]), [query])
  exact.expect_bounds(bounds)
  for margin in exact.telling_margins() {
    expect log.locate_within(query, margin) == exact.verdict(margin)
  }
}

fn expect_distance(a: Outline, b: Outline, low: F64, high: F64) {
  expect a.distance_to(b) == Bounds { low, high }
  expect b.distance_to(a) == Bounds { low, high }
}

fn proximities(a: Outline, b: Outline, margins: [Margin]) -> List<Proximity> {
  answers = margins.map(margin => a.proximity(b, margin))
  expect answers == margins.map(margin => b.proximity(a, margin))
  answers
}

test "two summaries may have different directions" {
  square = summary(spread_of(4), points_at([(30, 30), (50, 30), (50, 50), (30, 50)]))
  expect_distance(square, triangle_log(), below_root_200, 18.0)
  expect proximities(square, triangle_log(), [14, 15, 17, 18])
    == [:apart, :undecided, :undecided, :near]
}

test "directions across two lanes settle what the axes can't" {
  (lane, other) = (points_at([(0, 0), (40, 30)]), points_at([(-3, 4), (37, 34)]))
  (coarse_a, coarse_b) = (summary(spread_of(4), lane), summary(spread_of(4), other))
  expect_distance(coarse_a, coarse_b, 0.0, 5.0)
  expect proximities(coarse_a, coarse_b, [0, 4, 5]) == [:undecided, :undecided, :near]

  across = [Direction { x: 3, y: -4 }, Direction { x: -3, y: 4 }]
  directions = Directions.of(Directions.spread(1).list + across)
  (a, b) = (summary(directions, lane), summary(directions, other))
  expect_distance(a, b, 5.0, 5.0)
  expect proximities(a, b, [4, 5]) == [:apart, :near]
}

test "more directions can settle less, unless they include the old ones" {
  lane = points_at([(0, 0), (100_000, 100_000)])
  other = points_at([(0, 1000), (100_000, 101_000)])
  answers = [8, 100, 104].map(count => {
    summary(spread_of(count), lane).proximity(summary(spread_of(count), other), 500)
  })

  expect answers == [:apart, :undecided, :apart]
}

test "outlines meet even if they cross at no whole point" {
  rising = summary(spread_of(4), points_at([(0, 0), (1, 1)]))
  falling = summary(spread_of(4), points_at([(0, 1), (1, 0)]))
  expect_distance(rising, falling, 0.0, 0.0)
  expect proximities(rising, falling, [0]) == [:near]
}

test "outlines meet if one holds the other" {
  held = summary(spread_of(4), points_at([(5, 5), (6, 6)]))
  expect_distance(held, triangle_log(), 0.0, 0.0)
  expect proximities(held, triangle_log(), [0]) == [:near]
}

test "a crossing between two logs only shows once they're merged, or share a position" {
  zone =
    summary(spread_of(8), points_at([(1000, 1000), (-1000, 1000), (-1000, -1000), (1000, -1000)]))
  var first = summary(spread_of(8), points_at([(-5000, 0), (-2000, 0)]))
  var second = summary(spread_of(8), points_at([(2000, 0), (5000, 0)]))
  expect first.proximity(zone, 500) == :apart and second.proximity(zone, 500) == :apart

  first.merge(second)
  expect first.proximity(zone, 500) == :near
  second.add(Point { x: -2000, y: 0 })
  expect second.proximity(zone, 500) == :near
}

test "a step that comes near a zone is never cleared by merged or overlapping logs" (
  choice: Choice,
  journey: Stream,
  spot: Spot,
) {
  (directions, positions) = (choice.directions(), journey.points())
  zone = summary(directions, [spot.point()])
  for cut in 1..positions.size {
    step = model.outline_of(positions[cut - 1..=cut])
    if model.squared_distance(step, model.outline_of([spot.point()])).is_at_most(square_of(1.0)) {
      var merged = summary(directions, positions[..cut])
      merged.merge(summary(directions, positions[cut..]))
      expect merged.proximity(zone, 1) != :apart
      expect summary(directions, positions[cut - 1..]).proximity(zone, 1) != :apart
    }
  }
}

test "two summaries can be farther apart than any margin" {
  left = summary(spread_of(4), points_at([(Int.min_value(), 0)]))
  right = summary(spread_of(4), points_at([(Int.max_value(), 0)]))
  expect_distance(left, right, F64(1).ldexp(64) - 2048.0, F64(1).ldexp(64))
  expect proximities(left, right, [Int.max_value()]) == [:apart]
}

test "an empty summary has no distance from another, which is apart at any margin" {
  empty = Outline.new(spread_of(4))
  other = each(triangle_log(), empty)
  expect empty.distance_to(other) is none and other.distance_to(empty) is none
  expect proximities(empty, other, [0, Int.max_value()]) == [:apart, :apart]
}

test "any two summaries' bounds and verdicts are the model's, either way round" (
  choices: (Choice, Choice),
  ours: Stream,
  theirs: Stream,
) {
  expect_model_pair(choices.0.directions(), ours.points(), choices.1.directions(), theirs.points())
}

// Generated streams mostly overlap, but these two halves never do.
test "so are those of the points on each side of a line" (
  choices: (Choice, Choice),
  stream: Stream,
  across: Direction,
) {
  ahead = stream.points().filter(point => across.reach(point) > 0)
  behind = stream.points().filter(point => across.reach(point) <= 0)
  expect_model_pair(choices.0.directions(), ahead, choices.1.directions(), behind)
}

fn expect_model_pair(of_a: Directions, in_a: [Point], of_b: Directions, in_b: [Point]) {
  (a, b) = (summary(of_a, in_a), summary(of_b, in_b))
  found = a.distance_to(b)
  expect found == b.distance_to(a)
  expect (found is none) == (in_a.is_empty() or in_b.is_empty())
  bounds = found else return
  exact = model_distances(a, in_a, b, in_b)
  exact.expect_bounds(bounds)
  margins = exact.telling_margins()
  expect proximities(a, b, margins) == margins.map(margin => as_proximity(exact.verdict(margin)))
}

table as_proximity(verdict: Verdict) -> Proximity {
  :inside    => :near
  :outside   => :apart
  :undecided => :undecided
}

// The squares of the distances between outer polygons, full outlines and inner polygons.
data Distances { outer: Ratio, full: Ratio, inner: Ratio }

fn model_distances(a: Outline, in_a: [Point], b: Outline, in_b: [Point]) -> Distances {
  Distances {
    outer: model.squared_distance(model.enlarged(a.outer()), model.enlarged(b.outer())),
    full: model.squared_distance(model.outline_of(in_a), model.outline_of(in_b)),
    inner: model.squared_distance(model.outline_of(a.inner()), model.outline_of(b.inner())),
  }
}

fn Distances.expect_bounds(self, bounds: Bounds) {
  expect square_of(bounds.low).is_at_most(@outer) and @outer.is_at_most(@full)
  expect @full.is_at_most(@inner) and @inner.is_at_most(square_of(bounds.high))

  // The next float inward wouldn't be safe.
  expect not square_of(bounds.low.nextafter(F64.infinity())).is_at_most(@outer)
  expect bounds.high == 0.0 or not @inner.is_at_most(square_of(bounds.high.nextafter(0.0)))

  (low, high) = model.range_of_text("{bounds}")
  expect low.squared().is_at_most(@outer) and @inner.is_at_most(high.squared())
}

// The least and greatest margins, and those on each side of where the verdict changes.
fn Distances.telling_margins(self) -> List<Margin> {
  var margins: List<Margin> = [0, Int.max_value()]
  for square in [@outer, @inner] {
    whole = square.top.div_rem_floor(square.bottom) else panic("a distance is finite")
    root = whole.quotient.magnitude.sqrt().to_integer()
    for step in -1..=1 {
      if root.add_int(step).to_int() is some(margin) and margin >= 0 { margins.push(margin) }
    }
  }

  margins
}

fn Distances.verdict(self, margin: Margin) -> Verdict {
  limit = Ratio { top: Integer.from_int(margin), bottom: Integer.from_int(1) }.squared()
  if @inner.is_at_most(limit) {
    :inside
  } else if @outer.is_at_most(limit) {
    :undecided
  } else {
    :outside
  }
}
