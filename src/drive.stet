// Times a trip for a drive that has its own braking limit. The units are the caller's, as in the
// timing module.
//
// Such a trip's top speed has no simple formula, so it's found by a search.
import big { Integer }
import ./exact { Cubic, Natural, Positive, at_least, divide, smaller, zero }
import ./schedule { Change, Jerks, Schedule, no_change }

pub data Limits { speed: Positive, acceleration: Positive, braking: Positive, jerk: Positive }

// Says that a change with these times can gain or lose this much speed within the limits a and j.
pub spec fn can_gain(change: Change, gain: Int, a: Int, j: Int) -> Bool {
  gain <= a * change.rise()
    and gain <= j * change.ramp.value() * change.rise()
    and if gain > 0 { change.ramp.value() > 0 } else { change.rise() == 0 }
}

// Each time is the ideal one, rounded up to a whole tick.
fn quickest_change(gain: Natural, acceleration: Positive, jerk: Positive) -> Change {
  claim can_gain(result, gain.value(), acceleration.value(), jerk.value())

  if gain.is_zero() { return no_change }

  // Ramping up to full acceleration and straight down again gains a speed of a²/j.
  if at_least(gain.mul(jerk), acceleration.mul(acceleration)) {
    ramp = divide(acceleration, jerk, :ceiling)
    Change { ramp, hold: divide(gain, acceleration, :ceiling).sub(ramp) }
  } else {
    Change { ramp: Cubic { squared: jerk }.solve(gain), hold: zero }
  }
}

// The car gains this much speed, cruises, and loses it again.
data Run { gain: Natural, times: Schedule }

// Puts the runs in order of length. Each unit of effort adds a unit of speed until the car reaches
// its limit, and then a tick of cruising.
fn Run.at(effort: Natural, limits: Limits) -> Run {
  gain = smaller(effort, limits.speed)
  times = Schedule {
    speed_up: quickest_change(gain, limits.acceleration, limits.jerk),
    cruise: effort.sub(gain),
    brake: quickest_change(gain, limits.braking, limits.jerk),
    level: zero,
    stop: no_change,
  }

  Run { gain, times }
}

fn Run.distance_x2(self) -> Integer { @gain.mul(@times.fast_span_x2()) }

// Returns the times of the shortest run that covers the distance. It goes a little too far, unless
// the ideal times are whole ticks, and easing its jerk takes that back.
pub fn quickest(distance: Positive, limits: Limits) -> Schedule {
  var low = zero, high = limits.speed.add(distance)
  while at_least(high, low.add_int(2)) {
    middle = low.add(high).shr(1)
    if at_least(Run.at(middle, limits).distance_x2(), distance.mul_int(2)) {
      high = middle
    } else {
      low = middle
    }
  }

  Run.at(high, limits).times
}

// Twice the distance that the car may lose when `jerks` rounds down, at a scale of 1.
pub fn grain_x2(times: Schedule) -> Positive {
  times.speed_up.leverage().mul(times.brake.leverage()).mul(times.fast_span_x2())
}

// Returns the jerks that take the car the distance in these times, in units of 1 / `scale`. They're
// rounded down, so the car can't exceed a limit or pass the floor.
pub fn jerks(times: Schedule, distance: Positive, scale: Positive) -> Jerks {
  leverage = times.brake.leverage()
  finest = divide(distance.mul_int(2).mul(scale), leverage.mul(times.fast_span_x2()), :floor)

  // The car only ends at rest if speeding up gains exactly the speed that braking loses. If no
  // whole jerk does that, braking is rounded further, to a multiple of the leverage of speeding up.
  step = times.speed_up.leverage()
  lost = finest.mul(leverage)
  brake = if round_down(lost, step) == lost { finest } else { round_down(finest, step) }
  Jerks { speed_up: divide(brake.mul(leverage), step, :floor), brake, stop: zero }
}

fn round_down(n: Integer, step: Positive) -> Integer { divide(n, step, :floor).mul(step) }
