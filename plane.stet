// Points and directions in the plane, with exact arithmetic for all of them. The y axis points up,
// so a left turn is counterclockwise.

pub data Point { x: Int, y: Int }

// With this range, the crossing of two lines through any Points has coordinates that fit in an
// i128.
pub type Component = Int where -0x7fff_ffff <= it <= 0x7fff_ffff

pub data Direction { x: Component, y: Component } where x != 0 or y != 0

// Returns the shortest direction that points the same way.
pub fn Direction.reduced(self) -> Direction {
  divisor = @x.gcd(@y)
  Direction { x: @x / divisor, y: @y / divisor }
}

// Returns the direction a quarter turn counterclockwise.
pub fn Direction.left(self) -> Direction { Direction { x: -@y, y: @x } }

// Returns the cross product, which is positive if `next` is less than a half turn counterclockwise.
pub fn Direction.cross(self, next: Direction) -> Int { @x * next.y - @y * next.x }
