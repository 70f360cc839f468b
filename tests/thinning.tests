// Thins summaries to fewer directions, as a user would.

import math { tau }
import outline {
  Corner, DifferentDirections, Direction, Directions, MoreDirections, Outline, Point, UnknownReach,
}
import ../helpers {
  Choice, Stream, box, far_corners, nearest_int, nearly_parallel, points_at, spread_of, summary,
  toward, triangle, untidy_axes,
}

const tips: List<Point> = points_at([(10, 0), (0, 10), (-10, 0), (0, -10)])
const octagon: List<Point> = tips + points_at([(7, 7), (-7, 7), (-7, -7), (7, -7)])
const diagonal = Direction { x: 1, y: 1 }

test "a thinned summary has looser bounds, and the original keeps its own" {
  fine = summary(spread_of(8), triangle)
  coarse = fine.thinned(spread_of(4))
  query = Point { x: 30, y: 30 }
  expect coarse.inner() == triangle
  expect "{coarse.area()}" == "600 to 1200" and coarse.locate(query) == :undecided
  expect "{fine.area()}" == "600 to 750" and fine.locate(query) == :outside
}

test "thinning drops the points that only the other directions kept" {
  fine = summary(spread_of(16), octagon)
  expect "{fine.area()}" == "280 to 296"
  expect "{fine.thinned(spread_of(8)).area()}" == "280 to 328"

  coarse = fine.thinned(spread_of(4))
  expect "{coarse.area()}" == "200 to 400" and coarse.inner() == tips
  expect coarse.locate(Point { x: 7, y: 7 }) == :undecided
  expect coarse.locate(Point { x: 11, y: 0 }) == :outside
}

test "a fine summary merges into a coarse one only once it's thinned" {
  fine = summary(spread_of(16), octagon)
  var log = summary(spread_of(8), triangle)
  expect log.merge(fine) fails DifferentDirections {}
  log.merge(fine.thinned(log.directions))
  expect log.inner() == points_at([(40, 0), (0, 30), (-10, 0), (-7, -7), (0, -10)])
  expect "{log.area()}" == "1020 to 1432"
}

test "thinning in two steps is the same as in one, and the result takes more points" {
  fine = summary(spread_of(16), octagon)
  expect fine.thinned(spread_of(16)) == fine

  var coarse = fine.thinned(spread_of(8)).thinned(spread_of(4))
  expect coarse == fine.thinned(spread_of(4))
  coarse.add(Point { x: 20, y: 0 })
  expect "{coarse.area()}" == "300 to 600"
  expect fine == summary(spread_of(16), octagon)
}

test "the directions can be a list, in any order and of any lengths" {
  list = [Direction { x: 0, y: 5 }, Direction { x: -3, y: -3 }, Direction { x: 2, y: 0 }]
  coarse = summary(spread_of(8), octagon).thinned(Directions.of(list))
  expect coarse.inner() == points_at([(10, 0), (0, 10), (-7, -7)])
  expect coarse.outer()
    == [Corner { x: 10, y: 10 }, Corner { x: -24, y: 10 }, Corner { x: 10, y: -24 }]
  expect "{coarse.area()}" == "120 to 578"
}

test "an empty summary stays empty, but is refused a direction that it lacks" {
  directions = spread_of(each(4, 8, 16))
  expect Outline.new(spread_of(16)).thinned(directions) == Outline.new(directions)
  expect Outline.new(spread_of(16)).thinned(spread_of(12)) fails UnknownReach { .. }
}

test "more directions are refused, even if the summary is empty" {
  coarse = summary(spread_of(4), octagon)
  expect coarse.thinned(spread_of(8)) fails MoreDirections { kept: 4, wanted: 8 }
  expect "{coarse.area()}" == "200 to 400"
  expect Outline.new(spread_of(4)).thinned(spread_of(8)) fails MoreDirections { kept: 4, wanted: 8 }
  expect "{MoreDirections { kept: 4, wanted: 8 }}"
    == "can't thin an outline to 8 directions, since it only has 4"
}

test "directions are counted once their repeats are dropped" {
  log = summary(spread_of(4), triangle)
  expect "{log.thinned(untidy_axes()).area()}" == "600 to 1200"

  diagonals = Directions.of(toward([(5, -5), (-3, 3), (2, 2), (-1, -1), (7, 7)]))
  expect log.thinned(diagonals) fails UnknownReach { direction: diagonal }
}

test "a direction whose farthest point may be gone is refused" {
  // These two streams have one summary in 12 directions and two in 8, so no answer suits both.
  bulging = tips + [Point { x: 6, y: 6 }]
  fine = summary(spread_of(12), bulging)
  expect fine == summary(spread_of(12), tips)
  expect summary(spread_of(8), bulging) != summary(spread_of(8), tips)

  expect fine.thinned(spread_of(8)) fails UnknownReach { direction: Direction { x: 1, y: 1 } }
  expect "{UnknownReach { direction: Direction { x: 2, y: -1 } }}"
    == "can't thin an outline that lacks the direction (2, -1)"
}

test "a refusal names the first missing direction counterclockwise, in lowest terms" {
  directions = Directions.of(toward([(2, -4), (1, 0), (0, 1), (-6, -3)]))
  direction = Direction { x: -2, y: -1 }
  expect summary(spread_of(8), triangle).thinned(directions) fails UnknownReach { direction }
  expect "{UnknownReach { direction }}" == "can't thin an outline that lacks the direction (-2, -1)"
}

test "a box thins to 8 directions from 104, which include them, and not from 100" {
  fine = summary(spread_of(100), box)
  expect fine.thinned(spread_of(8)) fails UnknownReach { direction: diagonal }
  expect fine == summary(spread_of(100), box)

  coarse = summary(spread_of(104), box).thinned(spread_of(8))
  expect coarse == summary(spread_of(8), box) and "{coarse.area()}" == "1200 to 1200"
}

test "summaries are refused alike before and after they're merged" {
  empty = Outline.new(spread_of(12))
  start = summary(spread_of(12), points_at([(0, 0)]))
  finish = summary(spread_of(12), points_at([(10, 10)]))
  var merged = copy start
  merged.merge(finish)
  for log in [empty, start, finish, merged] {
    expect log.thinned(spread_of(8)) fails UnknownReach { direction: diagonal }
    expect log.thinned(spread_of(4)) succeeds
    expect log.thinned(spread_of(16)) fails MoreDirections { kept: 12, wanted: 16 }
  }

  expect "{merged.thinned(spread_of(4)).area()}" == "0 to 100"
}

test "a choice of directions can be tried on an empty summary" {
  direction = Direction { x: 3, y: 1 }
  expect Outline.new(spread_of(360)).thinned(spread_of(16)) fails UnknownReach { direction }
  expect Outline.new(spread_of(256)).thinned(spread_of(16)) == Outline.new(spread_of(16))
}

test "an oval lap thins to directions that were joined to its own" {
  lap = List.filled_by(1000, step => {
    angle = tau * F64(step) / 1000.0
    Point { x: nearest_int(50_000.0 * angle.cos()), y: nearest_int(5000.0 * angle.sin()) }
  })

  joined = Directions.of(spread_of(100).list + spread_of(8).list)
  expect joined.list.size == 104
  expect summary(joined, lap).thinned(spread_of(8)) == summary(spread_of(8), lap)
}

test "directions that a summary lacks are refused even where its two polygons agree" {
  fine = summary(spread_of(16), far_corners[..each(1..=4)])
  directions = each(spread_of(12), nearly_parallel())
  expect fine.thinned(directions) fails UnknownReach { .. }
}

test "thinning to some of its own directions gives the stream's summary in those" (
  choice: Choice,
  others: List<Direction>,
  stream: Stream,
) {
  fine = summary(Directions.of(choice.directions().list + others), stream.points())
  expect fine.thinned(choice.directions()) == summary(choice.directions(), stream.points())
}

test "any thinning gives the stream's summary, unless it's to more directions or missing ones" (
  from: Choice,
  to: Choice,
  stream: Stream,
) {
  (fine, directions) = (summary(from.directions(), stream.points()), to.directions())
  if directions.list.size > fine.directions.list.size {
    expect fine.thinned(directions) fails MoreDirections { .. }
  } else if directions.list.first_where(way => not fine.directions.list.has(way)) is some(first) {
    expect fine.thinned(directions) fails UnknownReach { direction: first }
  } else {
    expect fine.thinned(directions) == summary(directions, stream.points())
  }
}
