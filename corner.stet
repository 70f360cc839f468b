// The points where lines cross, whose coordinates are exact fractions.

must not panic

part proofs/corner

import ./plane { Direction, Point }
import ./terms { is_in_lowest_terms, is_on_line, is_same_place }

pub type Denominator = Int where it > 0

// The point (x / denominator, y / denominator).
pub data Corner { x: i128, y: i128, denominator: Denominator = 1 }

// Returns the coordinates to about 15 digits, which may be rounded either way. It's for drawing.
pub fn Corner.approximate(self) -> (F64, F64) {
  (F64(@x) / F64(@denominator), F64(@y) / F64(@denominator))
}

// Returns where the line across `a` through `on_a` meets the line across `b` through `on_b`. It's
// in lowest terms, so that equal crossings are `==`.
pub fn crossing(a: Direction, on_a: Point, b: Direction, on_b: Point) -> Corner {
  require a.cross(b) > 0
  claim is_on_line(result, a, on_a) and is_on_line(result, b, on_b)
  claim is_in_lowest_terms(result)

  (reach_a, reach_b) = (a.reach(on_a), b.reach(on_b))
  unreduced = Corner {
    x: reach_a * b.y - reach_b * a.y,
    y: reach_b * a.x - reach_a * b.x,
    denominator: a.cross(b),
  }

  reduced = in_lowest_terms(unreduced)
  proof scaling_keeps_line(unreduced, reduced, a, on_a)
  proof scaling_keeps_line(unreduced, reduced, b, on_b)
  reduced
}

fn in_lowest_terms(corner: Corner) -> Corner {
  claim is_same_place(corner, result) and is_in_lowest_terms(result)

  divisor = common_divisor(corner.x, common_divisor(corner.y, corner.denominator))

  // Each coordinate is divided by the same number as the denominator, so its value doesn't change.
  proof dividing_keeps_ratio(corner.x, corner.denominator, divisor)
  proof dividing_keeps_ratio(corner.y, corner.denominator, divisor)
  reduced = Corner {
    x: corner.x / divisor,
    y: corner.y / divisor,
    denominator: corner.denominator / divisor,
  }

  proof greatest_divisor_leaves_none(corner, divisor, reduced)
  reduced
}

// An i128 has no `gcd`, but the first step of Euclid's algorithm leaves two Ints.
fn common_divisor(wide: i128, narrow: Denominator) -> Denominator {
  claim wide % result == 0 and narrow % result == 0
  claim every divisor in 1..=narrow {
    if wide % divisor == 0 and narrow % divisor == 0 { result % divisor == 0 }
  }

  narrow.gcd(Int(wide.floor_mod(narrow)))
}
