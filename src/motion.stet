// How the car moves under constant jerk, and the phases that make up a trip. The units are the
// caller's, as in the timing module.
import big { Integer }
import ./exact { Positive, zero }
import ./timing { Timing }

// The position is kept times 6 and the speed times 2, so that both stay whole numbers.
pub data Motion { position_x6: Integer, speed_x2: Integer, acceleration: Integer }

pub fn Motion.at_rest(position: Integer) -> Motion {
  Motion { position_x6: position.mul_int(6), speed_x2: zero, acceleration: zero }
}

// x + v·t + a·t²/2 + j·t³/6, and its first two derivatives.
pub fn Motion.after(self, jerk: Integer, time: Integer) -> Motion {
  gained = jerk.mul(time)
  moved = gained.add(@acceleration.mul_int(3)).mul(time).add(@speed_x2.mul_int(3)).mul(time)
  Motion {
    position_x6: @position_x6.add(moved),
    speed_x2: @speed_x2.add(gained.add(@acceleration.mul_int(2)).mul(time)),
    acceleration: @acceleration.add(gained),
  }
}

// `jerk_sign` is 1 where the jerk is in the direction of travel.
pub table Stage | jerk_sign: Int | title: Str {
  ramp_up       | 1              | "ramp acceleration up"
  hold          | 0              | "hold acceleration"
  ramp_down     | -1             | "ramp acceleration down"
  cruise        | 0              | "cruise"
  brake_on      | -1             | "ramp braking up"
  brake_hold    | 0              | "hold braking"
  brake_off     | 1              | "ramp braking down"
}

fn Stage.duration(self, timing: Timing) -> Integer {
  match self {
    :ramp_up | :ramp_down | :brake_on | :brake_off => timing.ramp
    :hold | :brake_hold => timing.hold
    :cruise => timing.cruise
  }
}

pub data Phase { stage: Stage, duration: Positive, jerk: Integer, start: Motion }

pub fn Phase.after(self, elapsed: Integer) -> Motion { @start.after(@jerk, elapsed) }

// Returns the phases of a trip from rest at `position`, without those that take no time. `jerk` is
// that of the first phase, so it's negative for a trip down.
pub fn lay_out(position: Integer, jerk: Integer, timing: Timing) -> List<Phase> {
  var phases = List<Phase>(), start = Motion.at_rest(position)
  for stage in Stage.all {
    duration = stage.duration(timing)
    if duration.is_zero() { continue }

    phase = Phase { stage, duration, jerk: jerk.mul_int(stage.jerk_sign), start }
    start = phase.after(duration)
    phases.push(phase)
  }

  phases
}
