part of corner

// Two ways to write the same point are on the same lines.
proof fn scaling_keeps_line(corner: Corner, scaled: Corner, direction: Direction, point: Point) {
  require is_same_place(corner, scaled), is_on_line(corner, direction, point)
  claim is_on_line(scaled, direction, point)
}

proof fn dividing_keeps_ratio(a: Int, b: Int, divisor: Int) {
  require divisor > 0, a % divisor == 0, b % divisor == 0
  claim a * (b / divisor) == a / divisor * b
}

pub proof fn multiple_divides(multiple: Int, factor: Int, divisor: Int) {
  require divisor > 0, multiple == factor * divisor
  claim multiple % divisor == 0
}

spec fn divides_all(divisor: Int, corner: Corner) -> Bool {
  divisor > 0
    and corner.x % divisor == 0
    and corner.y % divisor == 0
    and corner.denominator % divisor == 0
}

proof fn greatest_divisor_leaves_none(corner: Corner, greatest: Int, reduced: Corner) {
  require divides_all(greatest, corner)
  require every divisor in 1..=corner.denominator {
    if divides_all(divisor, corner) { greatest % divisor == 0 }
  }

  require reduced.x == corner.x / greatest, reduced.y == corner.y / greatest
  require reduced.denominator == corner.denominator / greatest
  claim is_in_lowest_terms(reduced)

  prove every divisor in 2..=reduced.denominator { not divides_all(divisor, reduced) } by {
    prove divides_all(greatest * divisor, corner)
  }
}

// A point has only one way to be written in lowest terms.
pub proof fn lowest_terms_are_unique(a: Corner, b: Corner) {
  require is_in_lowest_terms(a), is_in_lowest_terms(b), is_same_place(a, b)
  claim a == b

  denominator_is_least(a, b)
  denominator_is_least(b, a)
}

proof fn denominator_is_least(a: Corner, b: Corner) {
  require is_in_lowest_terms(a), is_same_place(a, b)
  claim a.denominator <= b.denominator

  if b.denominator < a.denominator { can_be_reduced(a, b.x, b.y, b.denominator) }
}

// If a smaller denominator will do, then so will its remainder, as in Euclid's algorithm. That ends
// with one that divides the corner's own.
proof fn can_be_reduced(corner: Corner, x: Int, y: Int, smaller: Int) {
  require 0 < smaller < corner.denominator
  require corner.x * smaller == x * corner.denominator, corner.y * smaller == y * corner.denominator
  decreases smaller
  claim not is_in_lowest_terms(corner)

  (times, rest) = (corner.denominator / smaller, corner.denominator % smaller)
  if rest > 0 {
    can_be_reduced(corner, corner.x - times * x, corner.y - times * y, rest)
  } else {
    prove (corner.x - x * times) * smaller == 0 and (corner.y - y * times) * smaller == 0

    // So `times` divides all three numbers.
    multiple_divides(corner.x, x, times)
    multiple_divides(corner.y, y, times)
    multiple_divides(corner.denominator, smaller, times)
  }
}
