// Uses the package from outside, as a program that saves its summaries would.

import json { Json }
import outline { Direction, Directions, Outline, Point }

data Saved is Json { directions: List<Direction>, points: List<Point> }

test "a summary comes back from its directions and its inner polygon" (points: List<Point>) {
  var log = Outline.new(Directions.spread(3))
  log.add_all(points)
  text = json.encode(Saved { directions: log.directions.list, points: log.inner() })

  saved = json.decode<Saved>(text)
  var restored = Outline.new(Directions.of(saved.directions))
  restored.add_all(saved.points)
  expect restored == log
}
