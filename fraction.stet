// Exact fractions of any size, and the floats on either side of them.

must not panic

import big { Integer, power }
import ./ratio { Ratio, is_within_one_float, square_of, value_of }

// A quantity is at least `low` and at most `high`.
pub data Bounds { low: F64, high: F64 }

Bounds is Shown {
  // A float prints as a short decimal that may be on either side of it. Where that would narrow the
  // range, this prints the next float out.
  fn text(self) -> Text {
    low = if printing_error(@low) > 0 { @low.nextafter(-F64.infinity()) } else { @low }
    high = if printing_error(@high) < 0 { @high.nextafter(F64.infinity()) } else { @high }
    "{low} to {high}"
  }
}

// Whether they're the same float or neighboring ones.
pub spec fn Bounds.are_tight(self) -> Bool { is_within_one_float(@low, @high) }

pub spec fn Bounds.are_equal(self) -> Bool { @low.bits() == @high.bits() }

// It's never negative. It needn't be in lowest terms, so use `compare` and not `==`.
pub type Fraction { numerator: Integer, denominator: Integer }
  claim @numerator.value() >= 0 and @denominator.value() > 0

pub spec fn Fraction.value(self) -> Ratio {
  claim result.top >= 0 and result.bottom > 0

  Ratio { top: @numerator.value(), bottom: @denominator.value() }
}

pub fn Fraction.new(take numerator: Integer, take denominator: Integer) -> Fraction {
  proved require numerator.value() >= 0 and denominator.value() > 0
  claim result.value() == Ratio { top: numerator.value(), bottom: denominator.value() }

  Fraction { numerator, denominator }
}

pub fn Fraction.zero() -> Fraction {
  Fraction { numerator: Integer.from_int(0), denominator: Integer.from_int(1) }
}

// Returns -1, 0 or 1, as this fraction is less than, equal to or greater than the other.
pub fn Fraction.compare(self, other: Fraction) -> Int {
  claim (result <= 0) == @value().is_at_most(other.value())
  claim (result >= 0) == other.value().is_at_most(@value())

  @numerator.mul(other.denominator).compare(other.numerator.mul(@denominator))
}

pub fn Fraction.max(take self, take other: Fraction) -> Fraction {
  claim result.value() == @value().max(other.value())

  if @compare(other) >= 0 { self } else { other }
}

pub fn Fraction.squared(self) -> Fraction {
  claim result.value() == @value().squared()

  Fraction { numerator: @numerator.mul(@numerator), denominator: @denominator.mul(@denominator) }
}

pub fn Fraction.divided_by(self, other: Fraction) -> Fraction {
  proved require other.value().top > 0
  claim result.value() == @value().over(other.value())

  Fraction {
    numerator: @numerator.mul(other.denominator),
    denominator: @denominator.mul(other.numerator),
  }
}

// Returns the fraction times 2^bits, rounded down and rounded up.
pub fn Fraction.in_fixed_point(self, bits: Size) -> (Integer, Integer) {
  claim 0 <= result.0.value() <= result.1.value() <= result.0.value() + 1
  claim Ratio { top: result.0.value(), bottom: power(2, bits) }.is_at_most(@value())
  claim @value().is_at_most(Ratio { top: result.1.value(), bottom: power(2, bits) })

  division = @numerator.shl(bits).div_rem_floor(@denominator) else never
  up = division.quotient.add_int(division.remainder.sign())
  (division.quotient, up)
}

// Returns the nearest float on each side. They're equal if a float holds the fraction exactly.
pub fn Fraction.bounds(self) -> Bounds {
  claim result.are_tight()
  claim value_of(result.low).is_at_most(@value()) and @value().is_at_most(value_of(result.high))

  @bracket(:itself, @estimate())
}

// The same as `bounds`, for the square root.
pub fn Fraction.root_bounds(self) -> Bounds {
  claim result.are_tight()
  claim square_of(result.low).is_at_most(@value())
  claim @value().is_at_most(square_of(result.high))
  claim result.are_equal() == @value().is_at_most(square_of(result.low))
  claim result.are_equal() == square_of(result.high).is_at_most(@value())

  @bracket(:root, @estimate().sqrt())
}

// The nearest float, which is infinity if the fraction is too large for any other.
fn Fraction.estimate(self) -> F64 { @numerator.divide_to_float(@denominator) else F64.infinity() }

// Whether a float stands for a fraction, or for its square root.
type Meaning = itself | root

spec fn Meaning.of_float(self, number: F64) -> Ratio {
  match self {
    :itself => value_of(number)
    :root => square_of(number)
  }
}

const stored_bits = 52
const exponent_bias = 1023
const infinite_rank = 0x7ff << stored_bits

// The bits of a float from 0 to infinity, which count those floats in order.
type Rank = Int where 0 <= it <= infinite_rank

fn float_at(rank: Rank) -> F64 {
  claim result.bits() == rank

  F64.from_bits(u64(rank))
}

// Finds the floats on either side by a binary search with exact comparisons. The estimate only
// narrows the search, which takes at most 63 steps even if it's wrong.
fn Fraction.bracket(self, meaning: Meaning, estimate: F64) -> Bounds {
  claim result.are_tight()
  claim meaning.of_float(result.low).is_at_most(@value())
  claim @value().is_at_most(meaning.of_float(result.high))
  claim result.are_equal() == @value().is_at_most(meaning.of_float(result.low))
  claim result.are_equal() == meaning.of_float(result.high).is_at_most(@value())

  guess = Int(estimate.bits().clamp(1, infinite_rank - 2))
  var low: Rank = if @compare_float(guess - 1, meaning) >= 0 { guess - 1 } else { 0 }
  var high: Rank = if @compare_float(guess + 1, meaning) < 0 { guess + 1 } else { infinite_rank }
  while high - low > 1 {
    invariant low < high
    invariant meaning.of_float(float_at(low)).is_at_most(@value())
    invariant not meaning.of_float(float_at(high)).is_at_most(@value())
    decreases high - low

    middle = low + (high - low) / 2
    if @compare_float(middle, meaning) >= 0 { low = middle } else { high = middle }
  }

  if @compare_float(low, meaning) == 0 { high = low }
  Bounds { low: float_at(low), high: float_at(high) }
}

// The same as `compare`, with the fraction that a finite float stands for.
fn Fraction.compare_float(self, rank: Rank, meaning: Meaning) -> Int {
  require rank < infinite_rank
  claim (result <= 0) == @value().is_at_most(meaning.of_float(float_at(rank)))
  claim (result >= 0) == meaning.of_float(float_at(rank)).is_at_most(@value())

  match meaning {
    :itself => @compare(exactly(rank))
    :root => @compare(exactly(rank).squared())
  }
}

fn exactly(rank: Rank) -> Fraction {
  require rank < infinite_rank
  claim result.value() == value_of(float_at(rank))

  // The smallest floats share the exponent 1, and have no leading bit above their stored ones.
  exponent = max(rank >> stored_bits, 1)
  mantissa = rank - ((exponent - 1) << stored_bits)
  shift = exponent - exponent_bias - stored_bits
  Fraction {
    numerator: Integer.from_int(mantissa).shl(max(shift, 0)),
    denominator: Integer.from_int(1).shl(max(-shift, 0)),
  }
}

// Returns -1, 0 or 1, as the decimal that a float prints as is below, equal to or above it. An
// infinity or a NaN prints as itself.
fn printing_error(number: F64) -> Int {
  rank = Int(number.bits() % (1 << 63))
  if rank >= infinite_rank { return 0 }
  (digits, exponent) = number.decimal_digits() else return 0
  ten = Integer.from_int(10)
  decimal = Fraction {
    numerator: ten.pow(max(exponent, 0)).mul_int(digits.abs()),
    denominator: ten.pow(max(-exponent, 0)),
  }

  digits.sign() * decimal.compare(exactly(rank))
}
