// Whether a channel passes its tolerance, and if not, why.
import ./fits { Level, Point, Tolerance, Value }
import ./refusals { Trouble }

pub spec fn has_three_readings(points: [Point]) -> Bool {
  any p in points {
    any q in points {
      any r in points {
        p.reading != q.reading and p.reading != r.reading and q.reading != r.reading
      }
    }
  }
}

spec fn has_three_references(points: [Point]) -> Bool {
  any p in points {
    any q in points {
      any r in points {
        p.reference != q.reference and p.reference != r.reference and q.reference != r.reference
      }
    }
  }
}

// This says `has_three_references` another way, so that a slip in one doesn't go unseen.
pub spec fn has_three_rising_references(points: [Point]) -> Bool {
  any low in points {
    any middle in points {
      any high in points { low.reference < middle.reference < high.reference }
    }
  }
}

pub spec fn is_within(value: Value, points: [Point], tolerance: Tolerance) -> Bool {
  every point in points {
    (value.gain * point.reading + value.offset - point.reference).abs() <= tolerance
  }
}

// Why a channel with this value and these points fails its tolerance, or none if it passes.
pub fn verify(value: Value, points: [Point], tolerance: Tolerance) -> Trouble? {
  claim result
    == if not has_three_readings(points) or not has_three_references(points) {
      some(:too_few_points)
    } else if not is_within(value, points, tolerance) {
      some(:out_of_tolerance)
    } else {
      none
    }

  claim if result is none { has_three_rising_references(points) }

  // A line always fits two readings, and repeats at two references check nothing between them.
  if not has_three(points, point => point.reading) { return :too_few_points }
  if not has_three(points, point => point.reference) { return :too_few_points }
  if points.all(point => value.error_at(point).abs() <= tolerance) {
    none
  } else {
    :out_of_tolerance
  }
}

// Whether `level` takes three different values among the points.
fn has_three(points: [Point], level: fn(Point) -> Level) -> Bool {
  first = points.first() else return false
  second = points.first_where(point => level(point) != level(first)) else return false
  points.any(point => level(point) != level(first) and level(point) != level(second))
}
