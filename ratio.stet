// The exact numbers that the claims about sizes are written in. Like terms.stet, it's never
// compiled.

import big { power }

// The number top / bottom. Infinity is 1 / 0.
pub spec data Ratio { top: Int, bottom: Int = 1 }

pub spec fn Ratio.is_at_most(self, other: Ratio) -> Bool {
  @top * other.bottom <= other.top * @bottom
}

// Whether it's finite, and within two bounds that aren't negative.
pub spec fn Ratio.is_between(self, low: Ratio, high: Ratio) -> Bool {
  @bottom > 0
    and low.top >= 0
    and low.bottom >= 0
    and high.bottom >= 0
    and low.is_at_most(self)
    and @is_at_most(high)
}

// A hair is 2^-200.
pub spec fn Ratio.plus_a_hair(self) -> Ratio {
  opaque
  Ratio { top: @top * (1 << 200) + @bottom, bottom: @bottom * (1 << 200) }
}

pub spec fn Ratio.is_nearly_at_most(self, other: Ratio) -> Bool { @is_at_most(other.plus_a_hair()) }

pub spec fn Ratio.is_same_as(self, other: Ratio) -> Bool {
  @top * other.bottom == other.top * @bottom
}

pub spec fn Ratio.max(self, other: Ratio) -> Ratio {
  if other.is_at_most(self) { self } else { other }
}

pub spec fn Ratio.squared(self) -> Ratio { Ratio { top: @top * @top, bottom: @bottom * @bottom } }

pub spec fn Ratio.over(self, other: Ratio) -> Ratio {
  Ratio { top: @top * other.bottom, bottom: @bottom * other.top }
}

// An area or a squared length, in a drawing that's `scale` times as large.
pub spec fn Ratio.scaled(self, scale: Int) -> Ratio {
  Ratio { top: @top * scale * scale, bottom: @bottom }
}

// Whether a float is from 0 to infinity, and so isn't negative or NaN.
pub spec fn is_size(number: F64) -> Bool { number.bits() <= 0x7ff << 52 }

// Whether `high` is `low` or the next float above it, and neither is negative or NaN.
pub spec fn is_within_one_float(low: F64, high: F64) -> Bool {
  is_size(high) and low.bits() <= high.bits() <= low.bits() + 1
}

// The exact value that IEEE 754 gives to a float that `is_size`.
pub spec fn value_of(number: F64) -> Ratio {
  opaque

  claim result.top >= 0 and result.bottom >= 0

  (exponent, stored) = (number.bits() / (1 << 52), number.bits() % (1 << 52))
  if exponent >= 0x7ff { return Ratio { top: 1, bottom: 0 } }
  mantissa = if exponent == 0 { stored } else { stored + (1 << 52) }
  shift = max(Int(exponent), 1) - 1075
  Ratio { top: mantissa * power(2, max(shift, 0)), bottom: power(2, max(-shift, 0)) }
}

pub spec fn square_of(number: F64) -> Ratio {
  opaque

  claim result.top >= 0 and result.bottom >= 0

  value_of(number).squared()
}
