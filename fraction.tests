import ./model

fn over(numerator: i128, denominator: i128) -> Fraction {
  Fraction { numerator: Integer.from_i128(numerator), denominator: Integer.from_i128(denominator) }
}

test "a number that a float holds is both of its bounds" {
  expect over(0, 7).bounds() == Bounds { low: 0.0, high: 0.0 }
  expect over(9, 6).bounds() == Bounds { low: 1.5, high: 1.5 }
  expect over(0, 7).root_bounds() == Bounds { low: 0.0, high: 0.0 }
  expect over(75, 12).root_bounds() == Bounds { low: 2.5, high: 2.5 }
}

test "any other number is between two neighboring floats, whichever is nearer" {
  expect over(1, 3).bounds() == Bounds { low: 0.3333333333333333, high: 0.33333333333333337 }
  expect over(1, 10).bounds() == Bounds { low: 0.09999999999999999, high: 0.1 }
  expect over(2, 1).root_bounds() == Bounds { low: 1.414213562373095, high: 1.4142135623730951 }
  expect over(3, 1).root_bounds() == Bounds { low: 1.7320508075688772, high: 1.7320508075688774 }
}

test "a difference that's too small for a float still widens the bounds" {
  root = 1 << 60
  square = i128(root) * root
  expect over(square + 1, 1).root_bounds() == Bounds { low: F64(root), high: F64(root + 256) }
  expect over(square - 1, 1).root_bounds() == Bounds { low: F64(root - 128), high: F64(root) }
}

test "the root of a square has the fraction's own bounds" (numerator: u64, denominator: u64) {
  fraction = over(numerator, i128(denominator) + 1)
  bounds = fraction.bounds()
  expect fraction.squared().root_bounds() == bounds
  expect bounds.low <= bounds.high <= bounds.low.nextafter(F64.infinity())
}

test "a wrong estimate doesn't change the bounds" (numerator: u64, denominator: u64, wrong: F64) {
  fraction = over(numerator, i128(denominator) + 1)
  expect fraction.bracket(:itself, wrong) == fraction.bounds()
  expect fraction.bracket(:root, wrong) == fraction.root_bounds()
}

test "a number beyond the range of floats still has bounds, and so does its root" {
  (one, vast) = (Integer.from_int(1), Integer.from_int(1).shl(1200))
  large = Fraction { numerator: vast, denominator: one }
  small = Fraction { numerator: one, denominator: vast }
  expect large.bounds() == Bounds { low: F64.max_value(), high: F64.infinity() }
  expect small.bounds() == Bounds { low: 0.0, high: 5e-324 }
  expect large.root_bounds() == Bounds { low: F64(1).ldexp(600), high: F64(1).ldexp(600) }
  expect small.root_bounds() == Bounds { low: F64(1).ldexp(-600), high: F64(1).ldexp(-600) }
}

test "a bound that prints exactly isn't moved" {
  expect "{Bounds { low: 0.0, high: 0.0 }}" == "0 to 0"
  expect "{Bounds { low: 12.5, high: 750.0 }}" == "12.5 to 750"
}

test "a caller's own bounds may be negative, infinite or NaN" {
  expect "{Bounds { low: -0.1, high: -0.1 }}" == "-0.10000000000000002 to -0.1"
  expect "{Bounds { low: F64.nan(), high: F64.infinity() }}" == "NaN to Infinity"
}

type FiniteRank = Rank where it < infinite_rank - 2

test "any bounds are printed rounded outward" (low: FiniteRank, high: FiniteRank) {
  expect_printed_outward(Bounds { low: float_at(low), high: float_at(high) })
}

test "a length's bounds are printed rounded outward" (squared: u64, denominator: u16) {
  expect_printed_outward(over(squared, i128(denominator) + 1).root_bounds())
}

test "a power of two is printed rounded outward, though the floats below it are closer together" {
  number = F64(1).ldexp(each(-1074..=1023))
  expect_printed_outward(Bounds { low: number, high: number })
}

fn expect_printed_outward(bounds: Bounds) {
  (low, high) = model.range_of_text("{bounds}")
  expect low.is_at_most(model.ratio_of(bounds.low))
  expect model.ratio_of(bounds.high).is_at_most(high)

  // Neither end moves by more than two floats.
  up = F64.infinity()
  expect model.ratio_of(bounds.low.nextafter(0.0).nextafter(0.0)).is_at_most(low)
  expect high.is_at_most(model.ratio_of(bounds.high.nextafter(up).nextafter(up)))
}
