// What the true sizes of a set of points are. These definitions say nothing of directions, calipers
// or floats. Lengths are squared, so that they stay exact.

import ./ratio { Ratio }
import ./terms { Vector, squared_length }

pub spec fn squared_span(a: Vector, b: Vector) -> Ratio {
  Ratio { top: squared_length(b.minus(a)) }
}

pub spec fn diameter_is_at_least(points: [Vector], squared: Ratio) -> Bool {
  squared.top == 0 or any a in points {
    any b in points { squared.is_at_most(squared_span(a, b)) }
  }
}

pub spec fn diameter_is_at_most(points: [Vector], squared: Ratio) -> Bool {
  every a in points {
    every b in points { squared_span(a, b).is_at_most(squared) }
  }
}
