// Exact fractions of any size, and the floats on either side of them.

import big { Integer }

// A quantity is at least `low` and at most `high`.
pub data Bounds { low: F64, high: F64 }

Bounds is Shown {
  fn text(self) -> Text { "{@low} to {@high}" }
}

// It's never negative. It needn't be in lowest terms, so use `compare` and not `==`.
pub data Fraction { numerator: Integer, denominator: Integer }
  where numerator.sign() >= 0 and denominator.sign() > 0

pub fn Fraction.zero() -> Fraction {
  Fraction { numerator: Integer.from_int(0), denominator: Integer.from_int(1) }
}

// Returns -1, 0 or 1, as this fraction is less than, equal to or greater than the other.
pub fn Fraction.compare(self, other: Fraction) -> Int {
  @numerator.mul(other.denominator).compare(other.numerator.mul(@denominator))
}

pub fn Fraction.squared(self) -> Fraction {
  Fraction { numerator: @numerator.mul(@numerator), denominator: @denominator.mul(@denominator) }
}

pub fn Fraction.divided_by(self, other: Fraction) -> Fraction {
  require other.numerator.sign() > 0

  Fraction {
    numerator: @numerator.mul(other.denominator),
    denominator: @denominator.mul(other.numerator),
  }
}

// Returns the nearest float on each side. They're equal if a float holds the fraction exactly.
pub fn Fraction.bounds(self) -> Bounds {
  bracket(@estimate(), guess => exactly(guess).compare(self))
}

// The same as `bounds`, for the square root.
pub fn Fraction.root_bounds(self) -> Bounds {
  bracket(@estimate().sqrt(), guess => exactly(guess).squared().compare(self))
}

fn Fraction.estimate(self) -> F64 {
  @numerator.divide_to_float(@denominator) else panic("no measure is too large for a float")
}

// Returns the floats on either side of a number, given an exact way to compare a float with it. The
// estimate only decides how many steps that takes.
fn bracket(estimate: F64, compare: fn(F64) -> Int) -> Bounds {
  var low = estimate, high = estimate
  while compare(low) > 0 { (low, high) = (low.nextafter(0.0), low) }
  while compare(high) < 0 { (low, high) = (high, high.nextafter(F64.infinity())) }
  if compare(low) == 0 { high = low }
  if compare(high) == 0 { low = high }
  Bounds { low, high }
}

const mantissa_bits = 53

fn exactly(number: F64) -> Fraction {
  (mantissa, exponent) = number.frexp()
  whole = Integer.from_float(mantissa.ldexp(mantissa_bits)) else panic("a bound is finite")
  shift = exponent - mantissa_bits
  Fraction {
    numerator: whole.shl(max(shift, 0)),
    denominator: Integer.from_int(1).shl(max(-shift, 0)),
  }
}
