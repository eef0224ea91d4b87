fn verdict(pairs: [(F64, F64)], tolerance: Tolerance) -> Trouble? {
  points = fits.points_of(pairs)
  verify(fits.best_fit(points) else panic("the readings differ"), points, tolerance)
}

test "an error may equal the tolerance, on either side, and not pass it" {
  sign = each(1.0, -1.0)
  pairs = [(sign, 0.0), (5.0 * sign, 2.0), (12.0 * sign, 4.0)]
  expect verdict(pairs, 1.0) is none
  expect verdict(pairs, F64.nextafter(1.0, 0.0)) == :out_of_tolerance
}

test "a tolerance takes three different readings, however large the errors are" {
  expect verdict([(0.0, 0.0), (1.0, 1.0), (1.0, 1.0)], 1.0) == :too_few_points
  expect verdict([(0.0, 0.0), (1.0, 1.0), (9.0, -0.0), (9.0, 1.0)], 1.0) == :too_few_points
  expect verdict([(0.0, 0.0), (0.0, 0.0), (1.0, 1.0), (1.0, 1.0), (2.0, 2.0)], 1.0) is none
}

test "a tolerance takes three different references, which needn't be those readings' own" {
  expect verdict([(0.0, 0.0), (-0.0, 1.0), (2.0, 2.0)], 9.0) == :too_few_points
  expect verdict([(10.0, 0.0), (10.001, 1.0), (2.0, 2.0)], 9.0) is none

  // No three of these points differ in both.
  expect verdict([(0.0, 1.0), (0.0, 2.0), (1.0, 0.0), (2.0, 0.0)], 9.0) is none
}
