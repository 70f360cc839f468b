#!/bin/sh
# Adds the package to a logger that mustn't panic or hang, and proves and runs that logger. The
# proofs are searched for again there, since proofs/found/ doesn't go with the package.
set -eu

package=$PWD
folder=$(mktemp -d)
trap 'rm -rf "$folder"' EXIT
cd "$folder"
stet new logger tool empty > /dev/null
cd logger
rm -f src/main.tests

stet add "$package" geometry/outline > added.txt
if grep -E 'panic|unproved|may not terminate' added.txt; then exit 1; fi

cat > src/main.stet <<'END'
must not panic

import geometry/outline { Bounds, Directions, Outline, Point }

fn extent(points: [Point]) -> (Bounds, Bounds, Bounds) {
  claim terminates

  var log = Outline.new(Directions.spread(10_000))
  log.add_all(points)
  (log.width(), log.diameter(), log.area())
}

fn main() {
  // Two parabolas make a lens, and each of its 8,000 points is a vertex. There are enough directions
  // to keep them all, so the lower bounds are the lens's own sizes.
  var points = List<Point>()
  for step in -2000..=2000 {
    points.push(Point { x: 4000 * step, y: 4_000_000 - step * step })
    points.push(Point { x: 4000 * step, y: step * step - 4_000_000 })
  }

  (width, diameter, area) = extent(points)
  Console.print("{width.low}\n{diameter.low}\n{area.low}")
}
END

stet prove
stet build

# This takes a second or two. If measuring took quadratic time, it would take minutes.
timeout 30 tmp/main > extent.txt
diff - extent.txt <<'END'
7999999.750000011
16000000
85333328000000
END
