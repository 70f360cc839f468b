// The rules for comparing ratios.

import ../ratio { Ratio }
import ./vectors { signs_multiply }

pub proof fn order_is_transitive(a: Ratio, b: Ratio, c: Ratio) {
  require a.bottom >= 0, b.bottom > 0, c.bottom >= 0, a.is_at_most(b), b.is_at_most(c)
  claim a.is_at_most(c)

  mul_monotonic(a.top * b.bottom, b.top * a.bottom, c.bottom)
  mul_monotonic(b.top * c.bottom, c.top * b.bottom, a.bottom)
  signs_multiply(a.top * c.bottom - c.top * a.bottom, b.bottom)
}

pub proof fn scaling_keeps_ratios_in_order(a: Ratio, b: Ratio, scale: Int) {
  require scale > 0
  claim a.scaled(scale).is_at_most(b.scaled(scale)) == a.is_at_most(b)

  signs_multiply(a.top * b.bottom - b.top * a.bottom, scale * scale)
}

// Two sizes compare as they do in an enlargement.
pub proof fn compare_enlarged(a: Ratio, large_a: Ratio, b: Ratio, large_b: Ratio, scale: Int) {
  require scale > 0, a.bottom > 0, b.bottom > 0, large_a.bottom > 0, large_b.bottom > 0
  require a.scaled(scale).is_same_as(large_a), b.scaled(scale).is_same_as(large_b)
  claim a.is_at_most(b) == large_a.is_at_most(large_b)

  scaling_keeps_ratios_in_order(a, b, scale)
  if a.is_at_most(b) {
    order_is_transitive(large_a, a.scaled(scale), b.scaled(scale))
    order_is_transitive(large_a, b.scaled(scale), large_b)
  } else if large_a.is_at_most(large_b) {
    order_is_transitive(a.scaled(scale), large_a, large_b)
    order_is_transitive(a.scaled(scale), large_b, b.scaled(scale))
  }
}

pub proof fn bounds_enlarge(size: Ratio, low: Ratio, high: Ratio, large: Ratio, scale: Int) {
  require scale > 0,
    size.is_between(low, high),
    large.bottom > 0,
    size.scaled(scale).is_same_as(large)
  claim large.is_between(low.scaled(scale), high.scaled(scale))

  scaling_keeps_ratios_in_order(low, size, scale)
  scaling_keeps_ratios_in_order(size, high, scale)
  order_is_transitive(low.scaled(scale), size.scaled(scale), large)
  order_is_transitive(large, size.scaled(scale), high.scaled(scale))
}

pub proof fn quotient_enlarges(a: Ratio, large_a: Int, b: Ratio, large_b: Int, scale: Int) {
  require a.scaled(scale).is_same_as(Ratio { top: large_a })
  require b.scaled(scale).is_same_as(Ratio { top: large_b })
  claim a.squared()
    .over(b)
    .scaled(scale)
    .is_same_as(Ratio { top: large_a * large_a, bottom: large_b })

  (top_a, top_b) = (a.scaled(scale).top, b.scaled(scale).top)
  prove top_a * a.top * (large_b * b.bottom) == top_a * a.top * top_b
  prove top_a * top_a * b.top == large_a * a.bottom * (large_a * a.bottom) * b.top
}
