// The rules for comparing ratios.

import ../ratio { Ratio }

pub proof fn order_is_transitive(a: Ratio, b: Ratio, c: Ratio) {
  require a.bottom >= 0, b.bottom > 0, c.bottom >= 0, a.is_at_most(b), b.is_at_most(c)
  claim a.is_at_most(c)
}

pub proof fn scaling_keeps_ratios_in_order(a: Ratio, b: Ratio, scale: Int) {
  require scale > 0
  claim a.scaled(scale).is_at_most(b.scaled(scale)) == a.is_at_most(b)
}

// Two sizes compare as they do in an enlargement.
pub proof fn compare_enlarged(a: Ratio, large_a: Ratio, b: Ratio, large_b: Ratio, scale: Int) {
  require scale > 0, a.bottom > 0, b.bottom > 0, large_a.bottom > 0, large_b.bottom > 0
  require a.scaled(scale).is_same_as(large_a), b.scaled(scale).is_same_as(large_b)
  claim a.is_at_most(b) == large_a.is_at_most(large_b)

  scaling_keeps_ratios_in_order(a, b, scale)
}

pub proof fn bounds_enlarge(size: Ratio, low: Ratio, high: Ratio, large: Ratio, scale: Int) {
  require scale > 0,
    size.is_between(low, high),
    large.bottom > 0,
    size.scaled(scale).is_same_as(large)
  claim large.is_between(low.scaled(scale), high.scaled(scale))

  scaling_keeps_ratios_in_order(low, size, scale)
}

pub proof fn quotient_enlarges(a: Ratio, large_a: Int, b: Ratio, large_b: Int, scale: Int) {
  require a.scaled(scale).is_same_as(Ratio { top: large_a })
  require b.scaled(scale).is_same_as(Ratio { top: large_b })
  claim a.squared()
    .over(b)
    .scaled(scale)
    .is_same_as(Ratio { top: large_a * large_a, bottom: large_b })
}

pub proof fn nearness_carries_on(a: Ratio, b: Ratio, c: Ratio, d: Ratio) {
  require a.bottom >= 0, b.bottom > 0, c.bottom > 0, d.bottom >= 0
  require a.is_at_most(b), b.is_nearly_at_most(c), c.is_at_most(d)
  claim a.is_nearly_at_most(d)

  // Adding a hair to both `c` and `d` keeps them in order.
  order_is_transitive(a, b, c.plus_a_hair())
  order_is_transitive(a, c.plus_a_hair(), d.plus_a_hair())
}
