#!/bin/sh
# Adds the package to a logger that mustn't panic or hang, and proves and runs that logger. The
# proofs are searched for again there, since proofs/found/ doesn't go with the package.
set -eu
. test/setup.sh

if grep -E 'panic|unproved|may not terminate' added.txt; then exit 1; fi

cat > src/main.stet <<'END'
must not panic

import geometry/outline { Bounds, Directions, Margin, Outline, Point, Proximity, Verdict }
import math { tau }

const radius = 1_000_000_000_000

fn extent(points: [Point]) -> (Bounds, Bounds, Bounds) {
  claim terminates

  var log = Outline.new(Directions.spread(10_000))
  log.add_all(points)
  (log.width(), log.diameter(), log.area())
}

fn between(a: Outline, b: Outline, margin: Margin) -> (Bounds?, Proximity) {
  claim terminates

  (a.distance_to(b), a.proximity(b, margin))
}

fn to_point(log: Outline, query: Point, margin: Margin) -> (Bounds?, Verdict) {
  claim terminates

  (log.distance_to_point(query), log.locate_within(query, margin))
}

fn archived(log: Outline, directions: Directions) -> Outline? {
  claim terminates

  log.thinned(directions) catch _ { return none }
}

fn circle(center_x: Int, directions: Directions) -> Outline {
  var log = Outline.new(directions)
  log.add_all(List.filled_by(20_000, step => {
    angle = tau * F64(step) / 20_000.0
    Point {
      x: whole(F64(center_x) + (F64(radius) * angle.cos()).round()),
      y: whole((F64(radius) * angle.sin()).round()),
    }
  }))

  log
}

fn whole(number: F64) -> Int { number.to_int_clamped(-radius, 4 * radius) }

fn main() {
  // Two parabolas make a lens, and each of its 8,000 points is a vertex. There are enough directions
  // to keep them all, so the lower bounds are the lens's own sizes.
  var points = List<Point>()
  for step in -2000..=2000 {
    points.push(Point { x: 4000 * step, y: 4_000_000 - step * step })
    points.push(Point { x: 4000 * step, y: step * step - 4_000_000 })
  }

  (width, diameter, area) = extent(points)
  Console.print("{width.low}\n{diameter.low}\n{area.low}")

  (fine, coarse) = (Directions.spread(5000), Directions.spread(2500))
  (left, right) = (circle(0, fine), circle(3 * radius, fine))
  for margin in radius - 1..=radius {
    if between(left, right, margin) is (some(bounds), proximity) {
      Console.print("{bounds}, {proximity}")
    }

    if to_point(left, Point { x: 0, y: -2 * radius }, margin) is (some(bounds), verdict) {
      Console.print("{bounds}, {verdict}")
    }
  }

  Console.print("thinned: {archived(left, coarse) == circle(0, coarse)}")

  // Those are too few directions to show whether thinning takes quadratic time.
  var vast = Outline.new(Directions.spread(250_000)), half = Outline.new(Directions.spread(125_000))
  vast.add_all(points.first_items(10))
  half.add_all(points.first_items(10))
  Console.print("thinned: {archived(vast, half.directions) == half}")
}
END

stet prove
stet build

# This takes seconds. If measuring, a distance or thinning took quadratic time, it would take minutes.
timeout 30 tmp/main > extent.txt
diff - extent.txt <<'END'
7999999.750000011
16000000
85333328000000
1000000000000 to 1000000000000, apart
1000000000000 to 1000000000000, outside
1000000000000 to 1000000000000, near
1000000000000 to 1000000000000, inside
thinned: true
thinned: true
END

# A negative margin can't be written.
cat > src/main.stet <<'END'
import geometry/outline { Directions, Outline }

fn main() {
  log = Outline.new(Directions.spread(1))
  Console.print("{log.proximity(log, -1)}")
}
END

if stet check > refused.txt 2>&1; then exit 1; fi
grep -q 'Margin' refused.txt
