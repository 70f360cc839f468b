import big { Integer }
import ./model

test "any corner's floats are close to its coordinates" (corner: Corner) {
  (x, y) = corner.approximate()
  expect_close(x, corner.x, corner.denominator)
  expect_close(y, corner.y, corner.denominator)
}

fn expect_close(number: F64, numerator: i128, denominator: Denominator) {
  exact = model.Ratio {
    top: Integer.from_i128(numerator).abs(),
    bottom: Integer.from_int(denominator),
  }

  expect (number < 0.0) == (numerator < 0)
  expect model.ratio_of(number.abs() * (1.0 - 1e-15)).is_at_most(exact)
  expect exact.is_at_most(model.ratio_of(number.abs() * (1.0 + 1e-15)))
}
