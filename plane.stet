// Points and directions in the plane, with exact arithmetic for all of them. The y axis points up,
// so a left turn is counterclockwise.

must not panic

import ./proofs/shortest { dividing_leaves_shortest }
import ./terms { ahead, is_farthest, is_same_way, is_shortest }

pub data Point { x: Int, y: Int }

// With this range, the crossing of two lines through any Points has coordinates that fit in an
// i128.
pub type Component = Int where -0x7fff_ffff <= it <= 0x7fff_ffff

pub data Direction { x: Component, y: Component } where x != 0 or y != 0

// Makes a direction from any two numbers. Returns none if both are 0, or either isn't a Component.
pub fn Direction.of(x: Int, y: Int) -> Direction? {
  spec limit = 1 << 31
  claim (result is not none) == ((x != 0 or y != 0) and -limit < x < limit and -limit < y < limit)
  claim if result is some(direction) { direction.x == x and direction.y == y }

  if x == 0 and y == 0 { return none }
  Direction { x: try Component.of(x), y: try Component.of(y) }
}

// Returns the shortest direction that points the same way.
pub fn Direction.reduced(self) -> Direction {
  claim is_same_way(ahead(result), ahead(self))
  claim ahead(result).times(@x.gcd(@y)) == ahead(self)
  claim is_shortest(result) by { dividing_leaves_shortest(self, result) }

  divisor = @x.gcd(@y)
  Direction { x: @x / divisor, y: @y / divisor }
}

// Returns the direction a quarter turn counterclockwise.
pub fn Direction.left(self) -> Direction { Direction { x: -@y, y: @x } }

// Returns the cross product, which is positive if `next` is less than a half turn counterclockwise.
pub fn Direction.cross(self, next: Direction) -> Int { @x * next.y - @y * next.x }

// Returns how far a point is in this direction, times the direction's length.
pub fn Direction.reach(self, point: Point) -> i128 { i128(@x) * point.x + i128(@y) * point.y }

// Returns whichever of `start` and `points` is farthest in this direction. A tie goes to the point
// on the left, which is a corner of the convex outline, and doesn't depend on which point came
// first.
pub fn Direction.farthest(self, start: Point, points: [Point]) -> Point {
  claim is_farthest(result, self, [start] + points)

  var best = start, best_reach = @reach(start)
  for i, point in points {
    invariant best_reach == @reach(best) and is_farthest(best, self, [start] + points[..i])

    reach = @reach(point)
    if reach > best_reach or (reach == best_reach and @left().reach(point) > @left().reach(best)) {
      (best, best_reach) = (point, reach)
    }
  }

  best
}
