// Facts about a few vectors, which the other proofs share.

import ../terms { Vector, dot, signed_area, squared_length, turn }

pub proof fn area_has_any_start(a: Vector, b: Vector, c: Vector) {
  claim signed_area(a, b, c) == signed_area(b, c, a) == signed_area(c, a, b)
  claim signed_area(a, c, b) == -signed_area(a, b, c)
}

// The heading that's straight out of a counterclockwise polygon, across its side from `a` to `b`.
pub spec fn outward(a: Vector, b: Vector) -> Vector { Vector { x: b.y - a.y, y: a.x - b.x } }

pub proof fn area_is_depth(a: Vector, b: Vector, c: Vector) {
  claim signed_area(a, b, c) == dot(outward(a, b), a) - dot(outward(a, b), c)
}

pub proof fn signs_multiply(a: Int, b: Int) {
  claim (a * b > 0) == ((a > 0 and b > 0) or (a < 0 and b < 0))
  claim (a * b == 0) == (a == 0 or b == 0)
}

pub proof fn turns_cancel(a: Vector, b: Vector, c: Vector, d: Vector) {
  claim turn(a, c) * turn(b, d) == turn(b, c) * turn(a, d) + turn(a, b) * turn(c, d)
}

pub proof fn length_is_positive(vector: Vector) {
  claim squared_length(vector) >= 0
  claim (squared_length(vector) > 0) == (vector.x != 0 or vector.y != 0)
}

pub proof fn dots_cancel(a: Vector, b: Vector, c: Vector, heading: Vector) {
  claim turn(a, c) * dot(heading, b) == turn(a, b) * dot(heading, c) + turn(b, c) * dot(heading, a)
}
