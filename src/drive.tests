import ./helpers { Amount, ticks, whole }

fn limits_of(speed: Int, acceleration: Int, braking: Int, jerk: Int) -> DriveLimits {
  DriveLimits {
    speed: whole(speed),
    acceleration: whole(acceleration),
    braking: whole(braking),
    jerk: whole(jerk),
    leveling: none,
  }
}

// The ramp and the hold of speeding up, the cruise, and the ramp and the hold of braking.
fn outline(distance: Int, speed: Int, acceleration: Int, braking: Int, jerk: Int) -> List<Int> {
  Schedule { speed_up, cruise, brake, .. } =
    quickest_by_search(whole(distance), limits_of(speed, acceleration, braking, jerk)).run.times
  [ticks(speed_up.ramp), ticks(speed_up.hold), ticks(cruise), ticks(brake.ramp), ticks(brake.hold)]
}

test outline {
  30_000, 400, 10, 5, 1  => [10, 30, 8, 5, 75]
  27_000, 400, 10, 5, 1  => [10, 30, 0, 5, 75]
  18_000, 900, 10, 50, 1 => [10, 30, 0, 20, 0]
  18_000, 900, 50, 10, 1 => [20, 0, 0, 10, 30]
  1, 900, 10, 50, 1      => [1, 0, 0, 1, 0]
}

fn DriveLimits.leveled(self, speed: Int, distance: Int) -> DriveLimits {
  DriveLimits { ..self, leveling: DriveLeveling { speed: whole(speed), distance: whole(distance) } }
}

fn Schedule.total(self) -> Int {
  ticks(@speed_up.duration().add(@cruise).add(@brake.duration()).add(@level).add(@stop.duration()))
}

// The ticks spent speeding up, cruising, braking, leveling and stopping. Getting up to leveling
// speed takes a distance of 20,000, and so does stopping.
fn leveled_outline(distance: Int) -> List<Int> {
  limits = limits_of(50_000, 5000, 5000, 2500).leveled(10_000, 300_000)
  Schedule { speed_up, cruise, brake, level, stop } =
    quickest_by_search(whole(distance), limits).run.times
  [
    ticks(speed_up.duration()),
    ticks(cruise),
    ticks(brake.duration()),
    ticks(level),
    ticks(stop.duration()),
  ]
}

test leveled_outline {
  1_000_000 => [12, 2, 10, 28, 4]
  900_000   => [12, 0, 10, 28, 4]
  350_000   => [5, 0, 2, 28, 4]
  320_001   => [4, 0, 0, 29, 4]  // Ramps of a whole tick have no room.
  320_000   => [4, 0, 0, 28, 4]
  40_000    => [4, 0, 0, 0, 4]
  5000      => [2, 0, 0, 0, 2]
}

// The model uses none of the planner's code. It searches for the highest top speed that leaves room
// to brake to the `base` speed.
data Model { speed: F64, acceleration: F64, braking: F64, jerk: F64, base: F64 = 0.0 }
data Ideal { time: F64, top_speed: F64 }

fn Model.time_to_gain(self, gain: F64, limit: F64) -> F64 {
  if gain == 0.0 { return 0.0 }
  peak = min(limit, (gain * @jerk).sqrt())
  gain / peak + peak / @jerk
}

fn Model.rising_time(self, top: F64) -> F64 { @time_to_gain(top, @acceleration) }
fn Model.braking_time(self, top: F64) -> F64 { @time_to_gain(top - @base, @braking) }

fn Model.changing_distance(self, top: F64) -> F64 {
  (top * @rising_time(top) + (top + @base) * @braking_time(top)) / 2.0
}

fn Model.run(self, distance: F64) -> Ideal {
  var low = @base, high = @speed
  for _ in 0..100 {
    middle = (low + high) / 2.0
    if @changing_distance(middle) <= distance { low = middle } else { high = middle }
  }

  cruise = (distance - @changing_distance(low)) / low
  Ideal { time: @rising_time(low) + cruise + @braking_time(low), top_speed: low }
}

fn real(n: Integer) -> F64 { F64(ticks(n)) }

fn expect_ideal(distance: Int, limits: DriveLimits) {
  var model = Model {
    speed: real(limits.speed),
    acceleration: real(limits.acceleration),
    braking: real(limits.braking),
    jerk: real(limits.jerk),
  }

  var room = F64(distance), leveling_time = 0.0, only_levels = false
  if limits.leveling is some(leveling) {
    (speed, last) = (real(leveling.speed), real(leveling.distance))
    only_levels = room - last <= speed * model.rising_time(speed) / 2.0
    if only_levels {
      model.speed = speed
    } else {
      model.base = speed
      room -= last
      leveling_time = last / speed + model.time_to_gain(speed, model.braking) / 2.0
    }
  }

  ideal = model.run(room)
  times = quickest_by_search(whole(distance), limits).run.times
  expect -0.001 <= F64(times.total()) - ideal.time - leveling_time <= 10.0

  almost = 1.0 - 1e-13
  match drive_reach.verdict(whole(distance), limits) {
    :only_levels => expect only_levels and times.cruise.is_zero() and times.brake == no_change
    :runs(shape) => {
      top_acceleration = (ideal.top_speed * model.jerk).sqrt()
      expect not only_levels
      expect shape.reaches_speed == (ideal.top_speed >= model.speed * almost)
      expect shape.reaches_acceleration == (top_acceleration >= model.acceleration * almost)
      expect shape.reaches_speed or times.cruise.is_zero()
      expect shape.reaches_acceleration or times.speed_up.hold.is_zero()
    }
  }
}

// Levels for `spare` more than it takes to stop.
fn DriveLimits.leveled_with_spare(self, speed: Int, spare: Int) -> DriveLimits {
  stop = quickest_change(whole(speed), @braking, @jerk)
  @leveled(speed, (speed * ticks(stop.duration())).ceil_div(2) + spare)
}

// The factors make a phase last hundreds of ticks, so that a wrong formula can't pass for rounding.
test "a trip is within 10 ticks of the ideal, and reaches the same limits" (
  distance: Amount,
  speed: Amount,
  acceleration: Amount,
  braking: Amount,
  jerk: Amount,
  leveling_share: Amount,
  spare: Amount,
) {
  limits = limits_of(speed * 1_000_000, acceleration * 1000, braking * 1000, jerk)
  expect_ideal(distance * 1_000_000_000, limits)

  leveled = limits.leveled_with_spare(speed * leveling_share * 999, (spare - 1) * 10_000_000)
  expect_ideal(distance * 1_000_000_000, leveled)
}

test "a trip is within 10 ticks of the ideal even if its phases last a few ticks, or under one" {
  for distance in [1, 2, 7, 16, 54, 55, 400] {
    for speed in [1, 4, 9, 50] {
      for (acceleration, braking) in [(1, 1), (1, 3), (2, 20), (3, 2), (20, 1)] {
        for jerk in [1, 2, 30] {
          limits = limits_of(speed, acceleration, braking, jerk)
          expect_ideal(distance, limits)
          for slow in [1, 3, 8].filter(slow => slow < speed) {
            expect_ideal(distance, limits.leveled_with_spare(slow, 0))
            expect_ideal(distance, limits.leveled_with_spare(slow, 5))
          }
        }
      }
    }
  }
}
