// The size of a convex polygon, whose vertices run counterclockwise with no repeats and no three in
// line. Nothing is rounded to the nearest, so the true size is always within its bounds.

import big { Integer }
import ./corner { Corner }
import ./fraction { Bounds, Fraction }
import ./ring { after }

// A triangle of Corners has an area of at least 2^-190, so this keeps more of its bits than a float
// can.
const area_fraction_bits = 256

pub fn area(vertices: [Corner]) -> Bounds {
  // An exact sum's denominator would grow with every vertex, and take quadratic time. So the
  // triangles are added up in fixed point, once rounded down and once rounded up.
  var low = Integer.from_int(0), high = Integer.from_int(0)
  for i in 2..vertices.size {
    triangle = doubled_area(vertices[0], vertices[i - 1], vertices[i])
    division = triangle.numerator.shl(area_fraction_bits).div_rem_floor(triangle.denominator)
      else panic("a denominator is positive")
    low = low.add(division.quotient)
    high = high.add(division.quotient).add_int(division.remainder.sign())
  }

  denominator = Integer.from_int(2).shl(area_fraction_bits)
  Bounds {
    low: Fraction { numerator: low, denominator }.bounds().low,
    high: Fraction { numerator: high, denominator }.bounds().high,
  }
}

pub fn diameter(vertices: [Corner]) -> Bounds {
  var longest = Fraction.zero()
  for grip in grips(vertices) {
    for end in [grip.from, grip.to] {
      squared = squared_distance(end, grip.opposite)
      if squared.compare(longest) > 0 { longest = squared }
    }
  }

  longest.root_bounds()
}

pub fn width(vertices: [Corner]) -> Bounds {
  if vertices.size < 3 { return Bounds { low: 0.0, high: 0.0 } }
  all = grips(vertices)
  var narrowest = all[0].squared_gap()
  for grip in all[1..] {
    squared = grip.squared_gap()
    if squared.compare(narrowest) < 0 { narrowest = squared }
  }

  narrowest.root_bounds()
}

// A side, and the vertex that's farthest from its line. The narrowest gap between parallel lines is
// one of these, and the two vertices that are farthest apart are both in one.
data Grip { from: Corner, to: Corner, opposite: Corner }

// Finds each side's grip by rotating calipers. The opposite vertex only moves forward as the sides
// go round, so this takes linear time.
fn grips(vertices: [Corner]) -> List<Grip> {
  var found = List<Grip>(), far = after(0, vertices.size)
  for i, from in vertices {
    to = vertices[after(i, vertices.size)]
    var largest = doubled_area(from, to, vertices[far])
    loop {
      next = after(far, vertices.size)
      triangle = doubled_area(from, to, vertices[next])
      if triangle.compare(largest) <= 0 { break }
      (far, largest) = (next, triangle)
    }

    found.push(Grip { from, to, opposite: vertices[far] })
  }

  found
}

// A triangle's height is twice its area over its base.
fn Grip.squared_gap(self) -> Fraction {
  doubled_area(@from, @to, @opposite).squared().divided_by(squared_distance(@from, @to))
}

fn squared_distance(a: Corner, b: Corner) -> Fraction {
  step = offset(a, b)
  Fraction { numerator: step.x.pow(2).add(step.y.pow(2)), denominator: step.denominator.pow(2) }
}

// The corners mustn't run clockwise.
fn doubled_area(a: Corner, b: Corner, c: Corner) -> Fraction {
  (to_b, to_c) = (offset(a, b), offset(a, c))
  Fraction {
    numerator: to_b.x.mul(to_c.y).sub(to_b.y.mul(to_c.x)),
    denominator: to_b.denominator.mul(to_c.denominator),
  }
}

// The vector (x / denominator, y / denominator).
data Offset { x: Integer, y: Integer, denominator: Integer }

fn offset(from: Corner, to: Corner) -> Offset {
  Offset {
    x: product(to.x, from.denominator).sub(product(from.x, to.denominator)),
    y: product(to.y, from.denominator).sub(product(from.y, to.denominator)),
    denominator: product(from.denominator, to.denominator),
  }
}

fn product(a: i128, b: Int) -> Integer { Integer.from_i128(a).mul_int(b) }
