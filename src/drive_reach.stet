// Tells the drive planner which limits its ideal trip reaches, before the times are rounded, and
// how far it takes to stop.
//
// The distances here have square roots in them, so they're compared by their squares, which is
// exact. Speeds are kept times the jerk limit, so that a²/j is a whole number too.
part proofs/drive_reach_stopping

import big { Integer }
import ./drive { DriveLeveling, DriveLimits }
import ./exact { Cubic, Positive, at_least, scaling_keeps_order, squares_keep_order, zero }
import ./verdicts { Shape, Verdict }

spec fn spec_square(n: Int) -> Int { n * n }

spec fn spec_change_squared(low_xj: Int, high_xj: Int, a: Int) -> Int {
  gain = high_xj - low_xj
  time_squared = if gain >= a * a { spec_square(gain + a * a) } else { 4 * gain * a * a }
  spec_square(low_xj + high_xj) * time_squared
}

// Returns the square of the distance that it takes to change between two speeds, with that distance
// times 2aj². The speeds are times j.
fn change_squared(low_xj: Integer, high_xj: Integer, acceleration: Integer) -> Integer {
  claim result.value() == spec_change_squared(low_xj.value(), high_xj.value(), acceleration.value())

  gain_xj = high_xj.sub(low_xj)
  by_ramps_xj = square(acceleration)

  // The time is gain/a + a/j if there's a hold, and 2√(gain/j) if not. Here it's times aj.
  time_squared = if at_least(gain_xj, by_ramps_xj) {
    square(gain_xj.add(by_ramps_xj))
  } else {
    gain_xj.mul(by_ramps_xj).mul_int(4)
  }

  square(low_xj.add(high_xj)).mul(time_squared)
}

fn square(n: Integer) -> Integer {
  claim result.value() == spec_square(n.value())

  n.mul(n)
}

// Says whether √x + √y <= total.
fn roots_fit(x: Integer, y: Integer, total: Integer) -> Bool {
  spare = square(total).sub(x).sub(y)
  at_least(spare, zero) and at_least(square(spare), x.mul(y).mul_int(4))
}

// Says whether the car can get above leveling speed and back before the leveling distance, which it
// can if it has any room to spare once it's up to that speed.
pub fn runs_above(leveling: DriveLeveling, distance: Integer, limits: DriveLimits) -> Bool {
  claim if result { leveling.leaves_room_to_speed_up(distance.value(), limits) }

  DriveLimits { acceleration, jerk, .. } = limits
  if at_least(leveling.distance, distance) { return false }
  room = distance.sub(leveling.distance).mul(acceleration).mul(square(jerk)).mul_int(2)
  proof squares_tell_if_it_stops(
    distance.value() - leveling.distance.value(),
    leveling.speed.value(),
    acceleration.value(),
    jerk.value(),
  )
  not at_least(change_squared(zero, leveling.speed.mul(jerk), acceleration), square(room))
}

// Says whether the car can reach this speed, and then brake to `base_xj`, within the distance.
fn can_reach(speed_xj: Integer, base_xj: Integer, distance: Integer, limits: DriveLimits) -> Bool {
  DriveLimits { acceleration, braking, jerk, .. } = limits
  at_least(base_xj, speed_xj)
    or roots_fit(
      change_squared(zero, speed_xj, acceleration).mul(square(braking)),
      change_squared(base_xj, speed_xj, braking).mul(square(acceleration)),
      distance.mul(acceleration).mul(braking).mul(square(jerk)).mul_int(2),
    )
}

// Full acceleration means that of speeding up, which takes a top speed of a²/j.
fn drive_shape(distance: Integer, base: Integer, limits: DriveLimits) -> Shape {
  base_xj = base.mul(limits.jerk)
  cruising_xj = limits.speed.mul(limits.jerk)
  holding_xj = square(limits.acceleration)
  cruises = can_reach(cruising_xj, base_xj, distance, limits)
  if not at_least(cruising_xj, holding_xj) {
    return if cruises { :slow } else { :slow_and_short }
  }

  if cruises { return :full }
  if can_reach(holding_xj, base_xj, distance, limits) { :short } else { :very_short }
}

pub fn verdict(distance: Integer, limits: DriveLimits) -> Verdict {
  claim (result is :only_levels)
    == (limits.leveling is some(leveling) and not runs_above(leveling, distance, limits))

  leveling = limits.leveling else return :runs(drive_shape(distance, zero, limits))
  if not runs_above(leveling, distance, limits) { return :only_levels }
  :runs(drive_shape(distance.sub(leveling.distance), leveling.speed, limits))
}

// Says that the distance d is enough to stop in from the speed v, within the limits b and j. It
// takes v/2·(v/b + b/j) if there's time to reach full braking, and v·√(v/j) if not.
pub spec fn can_stop(d: Int, v: Int, b: Int, j: Int) -> Bool {
  if v * j >= b * b { 2 * d * b * j >= v * (v * j + b * b) } else { d * d * j >= v * v * v }
}

// Returns the distance that it takes to stop from this speed, rounded up to a whole unit.
pub fn stopping_distance(speed: Positive, braking: Positive, jerk: Positive) -> Positive {
  spec v = speed.value()
  spec b = braking.value()
  spec j = jerk.value()
  claim can_stop(result.value(), v, b, j), not can_stop(result.value() - 1, v, b, j)

  factor = braking.mul(square(jerk)).mul_int(2)
  scaled = Cubic { squared: square(factor) }
  needed: Positive = change_squared(zero, speed.mul(jerk), braking)
  least = scaled.solve(needed)
  proof cubic_tells_if_it_stops(scaled, least.value(), v, b, j)
  proof cubic_tells_if_it_stops(scaled, least.value() - 1, v, b, j)
  least
}
