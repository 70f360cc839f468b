#!/bin/sh
# Runs README.md's examples as they're shown, in a program that has added the package.
set -eu
. test/setup.sh

# Prints the first example under a heading.
example() {
  sed -n "/^#* $1\$/,/^\`\`\`\$/p" "$package/README.md" | sed '1,/^```stet$/d; $d'
}

# Runs the program on standard input, and expects it to print just these lines.
prints() {
  cat > src/main.stet
  stet run src/main.stet > printed.txt
  printf '%s\n' "$@" | diff - printed.txt
}

example 'Getting started' | prints '3 and 4 vertices' '600 to 750' '50 to 50' inside undecided outside
example 'Thinning a summary' | prints '1020 to 1432'

# Its `set_up` can't panic, whatever numbers it's given.
example 'Numbers from outside' | prints 'Check the settings: direction'
example 'Numbers from outside' | awk '1; /^fn set_up/ { print "  claim never panics" }' > src/main.stet
stet prove set_up

example 'Checking clearance' | prints 'It kept clear.' '1414.2135623730946 to 1800'
for emptied in 'robot' 'zone' 'robot|zone'; do
  example 'Checking clearance' | grep -Ev "($emptied)\.add" | prints 'There was nothing to check.'
done

example 'Checking clearance' > src/main.stet
cat > src/main.tests <<'END'
// These are steps of 100 mm, so that positions are often near the margin, or exactly at it.
type Step = Int where -10 <= it <= 10
type Positions = List<(Step, Step)> where it.size <= 3

fn logged(positions: Positions) -> Outline {
  var log = Outline.new(Directions.spread(2))
  for (x, y) in positions { log.add(Point { x: 100 * x, y: 100 * y }) }
  log
}

test "it only says that a robot kept clear if positions show that" (
  robot: Positions,
  zone: Positions,
) {
  squared_spans = robot.flat_map(a => zone.map(b => (a.0 - b.0).pow(2) + (a.1 - b.1).pow(2)))
  said = clearance(logged(robot), logged(zone))
  expect (said == "There was nothing to check.") == squared_spans.is_empty()
  if said == "It kept clear." { expect squared_spans.min() is some(least) and least > 5 * 5 }
}
END

stet test --thorough
