// Facts about a few vectors, which the other proofs share.

import ../terms { Vector, signed_area }

pub proof fn area_has_any_start(a: Vector, b: Vector, c: Vector) {
  claim signed_area(a, b, c) == signed_area(b, c, a) == signed_area(c, a, b)
  claim signed_area(a, c, b) == -signed_area(a, b, c)
}
