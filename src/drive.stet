// Times a trip for a drive that has its own braking limit, or that levels into the floor. The units
// are the caller's, as in the timing module.
//
// Such a trip's top speed has no simple formula, so it's found by a search.
import big { Integer }
import ./exact { Cubic, Natural, Positive, at_least, divide, larger, smaller, zero }
import ./reach
import ./schedule { Change, Jerks, Schedule, no_change }

pub data Leveling { speed: Positive, distance: Positive }

pub data Limits {
  speed: Positive,
  acceleration: Positive,
  braking: Positive,
  jerk: Positive,
  leveling: Leveling?,
} where leveling is not some(slow) or not at_least(slow.speed, speed)

// The car's speed is the sum of two parts, which it gains together. Braking sheds the fast part,
// and stopping sheds the level part. `fast_x2` and `level_x2` are twice the distance that each
// covers, and are 0 for a part that the trip doesn't have.
pub data Timing { times: Schedule, fast_x2: Natural, level_x2: Natural }

// Says that a change with these times can gain or lose this much speed within the limits a and j.
pub spec fn can_gain(change: Change, gain: Int, a: Int, j: Int) -> Bool {
  gain <= a * change.rise()
    and gain <= j * change.ramp.value() * change.rise()
    and if gain > 0 { change.ramp.value() > 0 } else { change.rise() == 0 }
}

// Each time is the ideal one, rounded up to a whole tick.
fn quickest_change(gain: Natural, acceleration: Positive, jerk: Positive) -> Change {
  claim can_gain(result, gain.value(), acceleration.value(), jerk.value())

  if gain.is_zero() { return no_change }

  // Ramping up to full acceleration and straight down again gains a speed of a²/j.
  if at_least(gain.mul(jerk), acceleration.mul(acceleration)) {
    ramp = divide(acceleration, jerk, :ceiling)
    Change { ramp, hold: divide(gain, acceleration, :ceiling).sub(ramp) }
  } else {
    Change { ramp: Cubic { squared: jerk }.solve(gain), hold: zero }
  }
}

// The car speeds up from rest to `gain` above the `base` speed, cruises, and brakes to `base`.
data Run { base: Natural, gain: Natural, times: Schedule }

// Puts the runs in order of length. Each unit of effort adds a unit of speed until the car reaches
// its limit, and then a tick of cruising.
fn Run.at(effort: Natural, base: Natural, limits: Limits) -> Run {
  gain = smaller(effort, limits.speed.sub(base))
  times = Schedule {
    speed_up: quickest_change(base.add(gain), limits.acceleration, limits.jerk),
    cruise: effort.sub(gain),
    brake: quickest_change(gain, limits.braking, limits.jerk),
    level: zero,
    stop: no_change,
  }

  Run { base, gain, times }
}

fn Run.fast_x2(self) -> Natural { @gain.mul(@times.fast_span_x2()) }

fn Run.distance_x2(self) -> Natural { @fast_x2().add(@base.mul(@times.level_span_x2())) }

// `long` is the first run that gains some speed and covers a distance, and `short` is the one
// before.
data Bracket { short: Run, long: Run }

// The long run goes a little too far, unless the ideal times are whole ticks.
fn search(distance: Positive, base: Natural, limits: Limits) -> Bracket {
  var low = zero, high = limits.speed.add(distance)
  while at_least(high, low.add_int(2)) {
    middle = low.add(high).shr(1)
    if at_least(Run.at(middle, base, limits).distance_x2(), distance.mul_int(2)) {
      high = middle
    } else {
      low = middle
    }
  }

  Bracket { short: Run.at(low, base, limits), long: Run.at(high, base, limits) }
}

// Leveling speed is the whole trip's limit, so the car levels where it would cruise, and stops
// where it would brake.
fn only_leveling(distance: Positive, limits: Limits, leveling: Leveling) -> Timing {
  slow = Limits { ..limits, speed: leveling.speed, leveling: none }
  Schedule { speed_up, cruise, brake, .. } = search(distance, zero, slow).long.times
  times = Schedule { speed_up, cruise: zero, brake: no_change, level: cruise, stop: brake }
  Timing { times, fast_x2: zero, level_x2: distance.mul_int(2) }
}

// Adds a stop to the run, and enough leveling for the two to cover at least `left_x2` / 2.
fn Run.finished(self, left_x2: Integer, limits: Limits) -> Schedule {
  stop = quickest_change(@base, limits.braking, limits.jerk)
  level = divide(left_x2.sub(@base.mul(stop.duration())), @base.mul_int(2), :ceiling)
  Schedule { ..@times, level: larger(level, zero), stop }
}

// With its times rounded up, the car would go too far, so one part of its speed is eased.
fn with_leveling(distance: Positive, limits: Limits, leveling: Leveling) -> Timing {
  Bracket { short, long } = search(distance.sub(leveling.distance), leveling.speed, limits)
  distance_x2 = distance.mul_int(2)

  // That's the fast part if it can be, since easing a low leveling speed could cost a lot of time.
  times = long.finished(leveling.distance.mul_int(2), limits)
  level_x2 = leveling.speed.mul(times.level_span_x2())
  if not at_least(level_x2, distance_x2) {
    return Timing { times, fast_x2: distance_x2.sub(level_x2), level_x2 }
  }

  // If that would leave none of it, the fast part saves only a few ticks. Then the car can afford
  // to brake early, and make up the distance by leveling.
  if short.gain.is_zero() { return only_leveling(distance, limits, leveling) }
  Timing {
    times: short.finished(distance_x2.sub(short.distance_x2()), limits),
    fast_x2: short.fast_x2(),
    level_x2: distance_x2.sub(short.fast_x2()),
  }
}

// Returns whole times that are within a few ticks of the ideal ones, and are those if they can be.
pub fn quickest(distance: Positive, limits: Limits) -> Timing {
  if limits.leveling is some(leveling) {
    if not reach.runs_above(leveling, distance, limits) {
      return only_leveling(distance, limits, leveling)
    }

    return with_leveling(distance, limits, leveling)
  }

  times = search(distance, zero, limits).long.times
  Timing { times, fast_x2: distance.mul_int(2), level_x2: zero }
}

// The smaller of the parts that the trip has.
pub fn Timing.least_part_x2(self) -> Integer {
  if @fast_x2.is_zero() { return @level_x2 }
  if @level_x2.is_zero() { @fast_x2 } else { smaller(@fast_x2, @level_x2) }
}

// Twice the distance that each part covers for a unit of jerk in the change that sheds it.
fn Timing.fast_leverage_x2(self) -> Natural { @times.brake.leverage().mul(@times.fast_span_x2()) }
fn Timing.level_leverage_x2(self) -> Natural { @times.stop.leverage().mul(@times.level_span_x2()) }

// Twice the distance that the car may lose when `jerks` rounds down, at a scale of 1.
pub fn Timing.grain_x2(self) -> Positive {
  @times.speed_up.leverage().mul(@fast_leverage_x2().add(@level_leverage_x2()))
}

// Returns the jerks that make each part cover its distance, in units of 1 / `scale`. They're
// rounded down, so the car can't exceed a limit or pass the floor.
pub fn Timing.jerks(self, scale: Positive) -> Jerks {
  brake = jerk_to_cover(@fast_x2.mul(scale), @fast_leverage_x2())
  stop = jerk_to_cover(@level_x2.mul(scale), @level_leverage_x2())

  // The car only ends at rest if speeding up gains exactly the speed that it then loses. If no
  // whole jerk does that, the other two are rounded further, to multiples of the leverage of
  // speeding up.
  step = @times.speed_up.leverage()
  balanced(@times, brake, stop)
    else balanced(@times, round_down(brake, step), round_down(stop, step))
    else panic("a sum of multiples is a multiple")
}

fn jerk_to_cover(distance: Natural, leverage: Natural) -> Natural {
  if distance.is_zero() { zero } else { divide(distance, leverage, :floor) }
}

// Finds the jerk of speeding up that the other two undo exactly, if it's a whole number.
fn balanced(times: Schedule, brake: Natural, stop: Natural) -> Jerks? {
  top_speed = brake.mul(times.brake.leverage()).add(stop.mul(times.stop.leverage()))
  speed_up = divide(top_speed, times.speed_up.leverage(), :floor)
  if not at_least(speed_up.mul(times.speed_up.leverage()), top_speed) { return none }
  Jerks { speed_up, brake, stop }
}

fn round_down(n: Natural, step: Positive) -> Natural { divide(n, step, :floor).mul(step) }
