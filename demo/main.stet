// Two robots wander from one dock, and each logs only its outline. This merges the two logs, and
// prints what they say about the ground that was covered.

import outline { Bounds, Directions, Outline, Point, Verdict }
import random

// Positions are in millimeters.
const meter = 1000
const steps_per_robot = 100_000
const longest_step = 100

// A character is about twice as tall as it's wide.
const cell_width = meter
const cell_height = 2 * meter

fn wander(seed: Int, directions: Directions) -> Outline {
  var rng = random.new(seed), log = Outline.new(directions), position = Point { x: 0, y: 0 }
  for _ in 0..steps_per_robot {
    log.add(position)
    position.x += rng.below(2 * longest_step + 1) - longest_step
    position.y += rng.below(2 * longest_step + 1) - longest_step
  }

  log
}

// Rounds outward to tenths of a unit, so that the printed range is no narrower than the bounds.
fn in_units(bounds: Bounds, unit: Int) -> Text {
  tenth = F64(unit) / 10.0
  (low, high) = ((bounds.low / tenth).floor() / 10.0, (bounds.high / tenth).ceil() / 10.0)
  "{low.to_fixed(1)} to {high.to_fixed(1)}"
}

table symbol(verdict: Verdict) -> Str {
  :inside    => "#"
  :undecided => "?"
  :outside   => "."
}

// Returns the range of some coordinates, with a margin at each end.
fn extent(coordinates: [Int], margin: Int) -> (Int, Int) {
  sorted = coordinates.sorted()
  (sorted[0] - margin, sorted[sorted.size - 1] + margin)
}

fn print_map(log: Outline) {
  (left, right) = extent(log.inner().map(point => point.x), 2 * cell_width)
  (bottom, top) = extent(log.inner().map(point => point.y), cell_height)
  for down in 0..=top - bottom by cell_height {
    var line = ""
    for x in left..=right by cell_width { line.add(symbol(log.locate(Point { x, y: top - down }))) }

    Console.print(line)
  }
}

fn main() {
  Console.print("# is inside, . is outside, and ? is undecided.")
  for directions in [Directions.spread(1), Directions.spread(4)] {
    var log = wander(1, directions)
    log.merge(wander(2, directions))

    Console.print("\nWith {directions.list.size} directions")
    Console.print("kept      {log.inner().size} of {(2 * steps_per_robot).with_commas()} positions")
    Console.print("width     {in_units(log.width(), meter)} m")
    Console.print("diameter  {in_units(log.diameter(), meter)} m")
    Console.print("area      {in_units(log.area(), meter * meter)} m²")
    print_map(log)
  }
}
