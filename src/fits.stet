// The offset and gain that best fit a channel's measured points.
import big { Integer }
import json { Json }

pub type Finite = F64 where it.is_finite()
pub data Value is Json { offset: Finite, gain: Finite }

pub type Level = F64
  where it == 0.0 or 1e-30 <= it.abs() <= 1e30, "must be 0, or from 1e-30 to 1e30 in size"

pub data Point is Json { reference: Level, reading: Level }

// The largest error that a channel's points may have, in its unit.
pub type Tolerance = F64 where it.is_finite() and it > 0.0, "must be a finite number above 0"

// How far the point's corrected reading is from its reference.
pub fn Value.error_at(self, point: Point) -> F64 {
  @gain * point.reading + @offset - point.reference
}

// 1e-30 is over 2^-100, and a double has 52 more bits, so every Level is a whole number of 2^-152s.
const fraction_bits = 152

fn scaled(level: Level) -> Integer {
  Integer.from_float(level.ldexp(fraction_bits)) else panic("a level is finite")
}

spec fn has_two_readings(points: [Point]) -> Bool {
  any p in points {
    any q in points { p.reading != q.reading }
  }
}

spec fn has_two_references(points: [Point]) -> Bool {
  any p in points {
    any q in points { p.reference != q.reference }
  }
}

// The value with the least sum of squared errors, or none unless two of the readings differ and so
// do two of the references. Noise alone makes readings differ, and says nothing about the gain.
pub fn best_fit(points: [Point]) -> Value? {
  claim (result is not none) == (has_two_readings(points) and has_two_references(points))

  first = try points.first()
  if points.all(point => point.reading == first.reading) { return none }
  if points.all(point => point.reference == first.reference) { return none }
  least_squares(points)
}

// In doubles, these sums would cancel when readings are large and close together. So they're exact,
// and the offset and the gain are each rounded just once. x is a reading, and y is its reference.
fn least_squares(points: [Point]) -> Value {
  zero = Integer.from_int(0)
  var sum_x = zero, sum_y = zero, sum_xx = zero, sum_xy = zero
  for point in points {
    (x, y) = (scaled(point.reading), scaled(point.reference))
    sum_x = sum_x.add(x)
    sum_y = sum_y.add(y)
    sum_xx = sum_xx.add(x.mul(x))
    sum_xy = sum_xy.add(x.mul(y))
  }

  spread = sum_xx.mul_int(points.size).sub(sum_x.mul(sum_x))
  Value {
    offset: quotient(sum_xx.mul(sum_y).sub(sum_x.mul(sum_xy)), spread.shl(fraction_bits)),
    gain: quotient(sum_xy.mul_int(points.size).sub(sum_x.mul(sum_y)), spread),
  }
}

fn quotient(dividend: Integer, divisor: Integer) -> Finite {
  dividend.divide_to_float(divisor) else panic("different readings give a finite line")
}
