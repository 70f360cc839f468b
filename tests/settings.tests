// Makes arguments from numbers that nothing has checked, as a program that reads settings would.

import outline { Direction, Margin, PerQuadrant }

const most = (1 << 31) - 1

test "a direction is refused if it's (0, 0), or either number is too large" {
  expect Direction.of(0, 0) is none

  (beyond, other) = (each(-most - 1, most + 1, Int.min_value(), Int.max_value()), each(0, 1))
  expect Direction.of(beyond, other) is none and Direction.of(other, beyond) is none
}

test "any other two numbers give that direction, as it was written" {
  expect Direction.of(0, 5) == Direction { x: 0, y: 5 }
  expect Direction.of(most, -most) == Direction { x: most, y: -most }
  expect Direction.of(-most, 0) == Direction { x: -most, y: 0 }
}

test "a spread's size is refused unless it's from 1 to the largest component" {
  number = each(Int.min_value(), -1, 0, 1, most, most + 1, Int.max_value())
  expect (PerQuadrant.of(number) is not none) == (1 <= number <= most)
}

test "a margin is any Int that isn't negative" (number: Int) {
  expect (Margin.of(number) is none) == (number < 0)
}
