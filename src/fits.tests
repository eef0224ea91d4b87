// Each pair is a reference and its reading.
pub fn points_of(pairs: [(F64, F64)]) -> List<Point> {
  pairs.map(((reference, reading)) => Point { reference, reading })
}

// Returns the offset, the gain and each point's error.
fn fitted(pairs: [(F64, F64)]) -> (F64, F64, List<F64>)? {
  points = points_of(pairs)
  value = try best_fit(points)
  (value.offset, value.gain, points.map(point => value.error_at(point)))
}

test "a line takes two different readings and two different references" {
  expect fitted([]) is none and fitted([(1.0, 0.0)]) is none
  expect fitted([(1.0, 0.1), (2.0, 0.1), (3.0, 0.1)]) is none
  expect fitted([(1.0, 0.0), (2.0, -0.0)]) is none
  expect fitted([(1.0, 0.0), (5.0, 2.0)]) == some((1.0, 2.0, [0.0, 0.0]))
  expect fitted([(7.0, 0.0), (7.0, 2.0)]) is none
  expect fitted([(0.0, 1.0), (-0.0, 2.0)]) is none
  expect fitted([(6.0, 0.0), (9.0, 1.0), (6.0, 2.0)]) == some((7.0, 0.0, [1.0, -2.0, 1.0]))
}

test "every point counts, even a repeat" {
  expect fitted([(1.0, 0.0), (5.0, 2.0), (12.0, 4.0)]) == some((0.5, 2.75, [-0.5, 1.0, -0.5]))
  expect fitted([(1.0, 2.0), (3.0, 2.0), (6.0, 4.0)]) == some((-2.0, 2.0, [1.0, -1.0, 0.0]))
  expect fitted([(0.0, 0.0), (0.0, 0.0), (3.0, 0.0), (2.0, 1.0)])
    == some((1.0, 1.0, [1.0, 1.0, -2.0, 0.0]))
}

test "readings that are large and close together lose nothing" {
  base = each(1e9, 1e12, -1e15)
  pairs = [0.0, 1.0, 3.0].map(step => (base + step + 0.5, base + step))
  expect fitted(pairs) == some((0.5, 1.0, [0.0, 0.0, 0.0]))
}

test "the steepest and the flattest lines are finite, and aren't rounded to 0" {
  (least, next) = (1e-30, F64.nextafter(1e-30, 1.0))
  steepest = best_fit(points_of([(-1e30, least), (1e30, next)])) else panic("the readings differ")
  expect steepest.gain == 2e30 / (next - least)
  flattest = best_fit(points_of([(least, -1e30), (next, 1e30)])) else panic("the readings differ")
  expect flattest.gain == (next - least) / 2e30
}

type Small = Int where -50 <= it <= 50
type Shift = Int where -1_000_000_000 <= it <= 1_000_000_000
type Pairs = List<(Small, Small)> where it.size <= 25

// The best gain is the mean of the slopes between all pairs of points, each weighted by the square
// of its run, and the line goes through the points' mean. Here each sum is exact as a double.
test "the fit agrees with the weighted mean of the slopes" (pairs: Pairs, shift: Shift) {
  var rise = 0, weight = 0
  for (y, x) in pairs {
    for (other_y, other_x) in pairs {
      rise += (y - other_y) * (x - other_x)
      weight += (x - other_x) * (x - other_x)
    }
  }

  value = best_fit(points_of(pairs.map(((y, x)) => (F64(y), F64(x)))))
  height = pairs.sum(pair => pair.0) * weight - pairs.sum(pair => pair.1) * rise
  expect value
    == if weight == 0 or Set.of(pairs.map(pair => pair.0)).size < 2 {
      none
    } else {
      Value { offset: F64(height) / F64(weight * pairs.size), gain: F64(rise) / F64(weight) }
    }

  shifted = best_fit(points_of(pairs.map(((y, x)) => (F64(y - shift), F64(x + shift)))))
  expect shifted?.gain == value?.gain
}

test "any points have finite errors, and the same fit in any order" (points: List<Point>) {
  expect best_fit(points) == best_fit(points.reversed())
  if best_fit(points) is some(value) {
    expect points.all(point => value.error_at(point).is_finite())
  }
}
