import ./reach

fn whole(n: Int) -> Integer { Integer.from_int(n) }

fn ticks(time: Integer) -> Int { time.to_int() else panic("a test's times are small") }

fn limits_of(speed: Int, acceleration: Int, braking: Int, jerk: Int) -> Limits {
  Limits {
    speed: whole(speed),
    acceleration: whole(acceleration),
    braking: whole(braking),
    jerk: whole(jerk),
  }
}

// The ramp and the hold of speeding up, the cruise, and the ramp and the hold of braking.
fn outline(distance: Int, speed: Int, acceleration: Int, braking: Int, jerk: Int) -> List<Int> {
  Schedule { speed_up, cruise, brake, .. } =
    quickest(whole(distance), limits_of(speed, acceleration, braking, jerk))
  [ticks(speed_up.ramp), ticks(speed_up.hold), ticks(cruise), ticks(brake.ramp), ticks(brake.hold)]
}

test outline {
  30_000, 400, 10, 5, 1  => [10, 30, 8, 5, 75]
  27_000, 400, 10, 5, 1  => [10, 30, 0, 5, 75]
  18_000, 900, 10, 50, 1 => [10, 30, 0, 20, 0]
  18_000, 900, 50, 10, 1 => [20, 0, 0, 10, 30]
  1, 900, 10, 50, 1      => [1, 0, 0, 1, 0]
}

// The model uses none of the planner's code. It searches for the highest top speed that leaves room
// to stop.
data Model { speed: F64, acceleration: F64, braking: F64, jerk: F64 }

fn Model.time_to_gain(self, gain: F64, limit: F64) -> F64 {
  peak = min(limit, (gain * @jerk).sqrt())
  gain / peak + peak / @jerk
}

fn Model.changing_time(self, top: F64) -> F64 {
  @time_to_gain(top, @acceleration) + @time_to_gain(top, @braking)
}

fn Model.top_speed(self, distance: F64) -> F64 {
  var low = 0.0, high = @speed
  for _ in 0..100 {
    middle = (low + high) / 2.0
    if middle * @changing_time(middle) / 2.0 <= distance { low = middle } else { high = middle }
  }

  low
}

fn expect_ideal(distance: Int, speed: Int, acceleration: Int, braking: Int, jerk: Int) {
  model = Model {
    speed: F64(speed),
    acceleration: F64(acceleration),
    braking: F64(braking),
    jerk: F64(jerk),
  }

  top = model.top_speed(F64(distance))
  ideal_time = F64(distance) / top + model.changing_time(top) / 2.0

  limits = limits_of(speed, acceleration, braking, jerk)
  times = quickest(whole(distance), limits)
  time = ticks(times.speed_up.duration().add(times.cruise).add(times.brake.duration()))
  expect -0.001 <= F64(time) - ideal_time <= 8.0

  almost = 1.0 - 1e-13
  shape = reach.shape_of(whole(distance), limits)
  expect shape.reaches_speed == (top >= model.speed * almost)
  expect shape.reaches_acceleration == ((top * model.jerk).sqrt() >= model.acceleration * almost)
  expect shape.reaches_speed or times.cruise.is_zero()
  expect shape.reaches_acceleration or times.speed_up.hold.is_zero()
}

type Amount = Int where 1 <= it <= 1000

// The factors make a phase last hundreds of ticks, so that a wrong formula can't pass for rounding.
test "a trip is within 8 ticks of the ideal, and reaches the same limits" (
  distance: Amount,
  speed: Amount,
  acceleration: Amount,
  braking: Amount,
  jerk: Amount,
) {
  expect_ideal(
    distance * 1_000_000_000,
    speed * 1_000_000,
    acceleration * 1000,
    braking * 1000,
    jerk,
  )
}

test "so is a trip whose phases are only a few ticks long, or less than one" {
  for distance in [1, 2, 7, 16, 54, 55, 400] {
    for speed in [1, 4, 9, 50] {
      for (acceleration, braking) in [(1, 1), (1, 3), (2, 20), (3, 2), (20, 1)] {
        for jerk in [1, 2, 30] { expect_ideal(distance, speed, acceleration, braking, jerk) }
      }
    }
  }
}
