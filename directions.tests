import ./helpers { toward }

test "a set is reduced, sorted by angle and has no repeats" {
  directions = Directions.of(toward([(0, -7), (-4, 6), (3, 3), (1, 1), (-1, 0), (0, -1)]))
  expect directions.list == toward([(1, 1), (-2, 3), (-1, 0), (0, -1)])
}

test "three directions are enough" {
  expect Directions.of(toward([(1, 0), (0, 1), (-1, -1)])) succeeds
}

test "directions that enclose nothing are refused" {
  expect Directions.of([]) fails Unbounded {}
  expect Directions.of(toward([(1, 0), (2, 0), (3, 0)])) fails Unbounded {}
  expect Directions.of(toward([(1, 0), (-1, 0)])) fails Unbounded {}
  expect Directions.of(toward([(1, 0), (0, 1), (-1, 0)])) fails Unbounded {}
  expect Directions.of(toward([(1, 1), (1, 0), (1, -1)])) fails Unbounded {}
  expect "{Unbounded {}}" == "the directions leave a gap of a half turn or more"
}

test "a set is refused exactly when it fits in one half of the plane" (given: List<Direction>) {
  is_one_sided = given.is_empty() or given.any(edge => given.all(other => edge.cross(other) >= 0))
  if is_one_sided {
    expect Directions.of(given) fails Unbounded {}
  } else {
    directions = Directions.of(given)
    expect Set.of(directions.list) == Set.of(given.map(direction => direction.reduced()))
    expect directions == Directions.of(given.reversed() + given)
  }
}

test "a spread starts with the axes, and then adds the diagonals" {
  expect Directions.spread(1).list == toward([(1, 0), (0, 1), (-1, 0), (0, -1)])
  expect Directions.spread(2).list[..3] == toward([(1, 0), (1, 1), (0, 1)])
}

test "a spread has as many directions as were asked for" {
  per_quadrant = each(1..40)
  expect Directions.spread(per_quadrant).list.size == 4 * per_quadrant
}

test "a spread's gaps are all close to an even share of the circle" {
  per_quadrant = each(1, 2, 3, 4, 5, 16, 39, 1000)
  list = Directions.spread(per_quadrant).list
  angles = list.map(direction => F64(direction.y).atan2(F64(direction.x)).to_degrees())
  even_gap = 90.0 / F64(per_quadrant)
  for i, angle in angles {
    gap = (angles[after(i, angles.size)] - angle + 360.0) % 360.0
    expect 0.63 * even_gap <= gap <= 1.28 * even_gap
  }
}

test "a spread equals the set of its own directions" {
  directions = Directions.spread(each(1..40))
  expect Directions.of(directions.list.reversed()) == directions
}

test "a spread has all of another's directions exactly when its size is a multiple" {
  (fine, coarse) = (each(1..=24), each(1..=12))
  expect Set.of(Directions.spread(fine).list).has_all(Set.of(Directions.spread(coarse).list))
    == (fine % coarse == 0)
}
