// Exact vectors between corners, and the ways that they point.

must not panic

import big { Integer }
import ./corner { Corner }
import ./terms { Vector, dot, numerators, turn }

// The vector (x / denominator, y / denominator).
pub data Offset { x: Integer, y: Integer, denominator: Integer }

pub fn offset(from: Corner, to: Corner) -> Offset {
  claim result.x.value() == numerators(from, to).x and result.y.value() == numerators(from, to).y
  claim result.denominator.value() == from.denominator * to.denominator

  Offset {
    x: product(to.x, from.denominator).sub(product(from.x, to.denominator)),
    y: product(to.y, from.denominator).sub(product(from.y, to.denominator)),
    denominator: product(from.denominator, to.denominator),
  }
}

fn product(a: i128, b: Int) -> Integer {
  claim result.value() == a * b

  Integer.from_i128(a).mul_int(b)
}

// A way to face, like a Direction of any size. Its length doesn't matter.
pub data Heading { x: Integer, y: Integer }

pub spec fn Heading.value(self) -> Vector { Vector { x: @x.value(), y: @y.value() } }

pub fn Offset.heading(self) -> Heading { Heading { x: @x, y: @y } }

pub fn Heading.along_x() -> Heading {
  claim result.value() == Vector { x: 1, y: 0 }

  Heading { x: Integer.from_int(1), y: Integer.from_int(0) }
}

// Returns the heading a quarter turn counterclockwise.
pub fn Heading.left(self) -> Heading {
  claim result.value() == @value().left()

  Heading { x: @y.neg(), y: @x }
}

pub fn Heading.reversed(self) -> Heading {
  claim result.value() == @value().times(-1)

  Heading { x: @x.neg(), y: @y.neg() }
}

pub fn Heading.dot(self, other: Heading) -> Integer {
  claim result.value() == dot(@value(), other.value())

  @x.mul(other.x).add(@y.mul(other.y))
}

// Whether `next` is counterclockwise from this heading, by less than a half turn.
pub fn Heading.is_before(self, next: Heading) -> Bool {
  claim result == (turn(@value(), next.value()) > 0)

  @x.mul(next.y).compare(@y.mul(next.x)) > 0
}
