import ./helpers { Amount, ticks, whole }

fn solve(distance: Int, speed: Int, acceleration: Int, jerk: Int) -> MirroredTiming {
  quickest_by_formula(whole(distance), MirroredLimits {
    speed: whole(speed),
    acceleration: whole(acceleration),
    jerk: whole(jerk),
  })
}

// The shape, and then the ramp, the hold and the cruise.
fn outline(distance: Int, speed: Int, acceleration: Int, jerk: Int) -> (Shape, Int, Int, Int) {
  timing = solve(distance, speed, acceleration, jerk)
  (timing.shape, ticks(timing.ramp), ticks(timing.hold), ticks(timing.cruise))
}

// With the first limits, full acceleration needs a distance of 2,000 and cruising needs 12,000.
// With the second, cruising needs 250.
test outline {
  30_000, 300, 10, 1 => (:full, 10, 20, 60)
  12_000, 300, 10, 1 => (:full, 10, 20, 0)
  11_999, 300, 10, 1 => (:short, 10, 20, 0)
  6000, 300, 10, 1   => (:short, 10, 10, 0)
  2000, 300, 10, 1   => (:short, 10, 0, 0)
  1999, 300, 10, 1   => (:very_short, 10, 0, 0)
  250, 300, 10, 1    => (:very_short, 5, 0, 0)
  1, 300, 10, 1      => (:very_short, 1, 0, 0)
  1000, 25, 10, 1    => (:slow, 5, 0, 30)
  250, 25, 10, 1     => (:slow, 5, 0, 0)
  249, 25, 10, 1     => (:slow_and_short, 5, 0, 0)
  3000, 100, 10, 1   => (:full, 10, 0, 10)
}

// The model uses none of the solver's formulas. It searches for the highest top speed that leaves
// room to stop.
data Ideal { time: F64, top_speed: F64, top_acceleration: F64 }

fn ideal_trip(distance: F64, speed: F64, acceleration: F64, jerk: F64) -> Ideal {
  var low = 0.0, high = speed
  for _ in 0..100 {
    middle = (low + high) / 2.0
    if middle * time_to_reach(middle, acceleration, jerk) <= distance {
      low = middle
    } else {
      high = middle
    }
  }

  Ideal {
    time: distance / low + time_to_reach(low, acceleration, jerk),
    top_speed: low,
    top_acceleration: min(acceleration, (low * jerk).sqrt()),
  }
}

fn time_to_reach(speed: F64, acceleration: F64, jerk: F64) -> F64 {
  peak = min(acceleration, (speed * jerk).sqrt())
  speed / peak + peak / jerk
}

fn expect_ideal(distance: Int, speed: Int, acceleration: Int, jerk: Int) {
  (shape, ramp, hold, cruise) = outline(distance, speed, acceleration, jerk)
  ideal = ideal_trip(F64(distance), F64(speed), F64(acceleration), F64(jerk))
  expect -0.001 <= F64(4 * ramp + 2 * hold + cruise) - ideal.time <= 4.001

  almost = 1.0 - 1e-13
  expect shape.reaches_speed == (ideal.top_speed >= F64(speed) * almost)
  expect shape.reaches_acceleration == (ideal.top_acceleration >= F64(acceleration) * almost)
}

// The factors make a phase last hundreds of ticks, so that a wrong formula can't pass for rounding.
test "a trip is within 4 ticks of the ideal, and reaches the same limits" (
  distance: Amount,
  speed: Amount,
  acceleration: Amount,
  jerk: Amount,
) {
  expect_ideal(distance * 1_000_000_000, speed * 1_000_000, acceleration * 1000, jerk)
}

test "a trip is within 4 ticks of the ideal even if its phases last a few ticks, or under one" {
  for distance in [1, 2, 7, 16, 54, 55, 400] {
    for speed in [1, 4, 9, 50] {
      for acceleration in [1, 2, 3, 20] {
        for jerk in [1, 2, 30] { expect_ideal(distance, speed, acceleration, jerk) }
      }
    }
  }
}
