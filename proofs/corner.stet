part of corner

// Two ways to write the same point are on the same lines.
proof fn scaling_keeps_line(corner: Corner, scaled: Corner, direction: Direction, point: Point) {
  require is_same_place(corner, scaled), is_on_line(corner, direction, point)
  claim is_on_line(scaled, direction, point)
}

proof fn dividing_keeps_ratio(a: Int, b: Int, divisor: Int) {
  require divisor > 0, a % divisor == 0, b % divisor == 0
  claim a * (b / divisor) == a / divisor * b
}
