// Inputs that several modules' tests share.

import ./corner { Corner }
import ./directions { Directions }
import ./outline { Outline }
import ./plane { Component, Direction, Point }

pub fn points_at(pairs: [(Int, Int)]) -> List<Point> { pairs.map(((x, y)) => Point { x, y }) }

pub fn polygon(pairs: [(Int, Int)]) -> List<Corner> { pairs.map(((x, y)) => Corner { x, y }) }

pub fn toward(pairs: [(Component, Component)]) -> List<Direction> {
  pairs.map(((x, y)) => Direction { x, y })
}

pub fn nearest_int(number: F64) -> Int { number.round().to_int() else panic("it's a small number") }

// A spread of this many directions in all.
pub fn spread_of(count: Int) -> Directions { Directions.spread(count / 4) }

pub fn summary(directions: Directions, points: [Point]) -> Outline {
  var outline = Outline.new(directions)
  for point in points { outline.add(point) }
  outline
}

// The four axes, written out of order, at several lengths and with one of them twice.
pub fn untidy_axes() -> Directions {
  Directions.of(toward([(0, -9), (5, 0), (-2, 0), (0, 3), (1, 0)]))
}

// Two of these are as close to opposite as directions can be.
pub fn nearly_parallel() -> Directions {
  most = 0x7fff_ffff
  Directions.of([
    Direction { x: most, y: most - 1 },
    Direction { x: 1 - most, y: 2 - most },
    Direction { x: 1, y: -1 },
  ])
}

pub const triangle: List<Point> = points_at([(40, 0), (0, 30), (0, 0)])
pub const box: List<Point> = points_at([(0, 0), (40, 0), (40, 30), (0, 30)])
pub const diamond: List<Point> = points_at([(4, 0), (0, 4), (-4, 0), (0, -4)])

pub const far_corners: List<Point> = points_at([
  (Int.max_value(), Int.min_value()),
  (Int.max_value(), Int.max_value()),
  (Int.min_value(), Int.max_value()),
  (Int.min_value(), Int.min_value()),
])

// On a small grid, generated points often tie, repeat and line up.
pub type Small = Int where -4 <= it <= 4
pub type Spot = near(Small, Small) | anywhere(Point)
pub type Stream = small(List<(Small, Small)>) | mixed(List<Spot>)

pub fn Spot.point(self) -> Point {
  match self {
    :near(x, y) => Point { x, y }
    :anywhere(point) => point
  }
}

pub fn Stream.points(self) -> List<Point> {
  match self {
    :small(pairs) => pairs.map(((x, y)) => Point { x, y })
    :mixed(spots) => spots.map(spot => spot.point())
  }
}

pub type FewPerQuadrant = Int where 1 <= it <= 5
pub type Choice = spread(FewPerQuadrant) | custom(List<Direction>)

// Custom directions that leave a gap get three more, so that no generated input is wasted.
pub fn Choice.directions(self) -> Directions {
  match self {
    :spread(per_quadrant) => Directions.spread(per_quadrant)
    :custom(given) => Directions.of(given) catch _ {
      tripod = [Direction { x: 2, y: 1 }, Direction { x: -3, y: 2 }, Direction { x: 1, y: -4 }]
      Directions.of(given + tripod) catch _ { panic("the tripod leaves no gap") }
    }
  }
}
