// Finds the largest speed, acceleration and braking of a trip, whichever way it goes.
part proofs/peaks_bounds

import big { Integer }
import ./exact { larger, zero }
import ./motion { Bounds, Phase, State }
import ./readings { Reading, is_nearest }
import ./trip { Trip }

// In millionths of a m/s and of a m/s². `acceleration` is that of speeding up.
pub data Peaks { speed: Integer, acceleration: Integer, braking: Integer }

// The largest acceleration, whether the car is speeding up or slowing down.
pub fn Peaks.hardest(self) -> Integer {
  claim result.value() == max(@acceleration.value(), @braking.value())

  larger(@acceleration, @braking)
}

spec fn size(n: Int) -> Int { max(n, -n) }

// Makes the direction of travel positive.
spec fn forward(n: Int, ride: Trip) -> Int {
  if ride.destination > ride.origin { n } else { -n }
}

// The peaks, with the half a millionth that rounding may have taken off them.
pub spec fn Peaks.bounds(self, ride: Trip) -> Bounds {
  Bounds.heading(
    ride.destination > ride.origin,
    (1_000_000 * @speed.value() + 500_000) * 1_000_000 * ride.scale.value(),
    (1_000_000 * @acceleration.value() + 500_000) * ride.scale.value(),
    (1_000_000 * @braking.value() + 500_000) * ride.scale.value(),
    ride.bounds().jerk,
  )
}

spec fn Peaks.are_reached_in(self, phases: [Phase], ride: Trip) -> Bool {
  unit = ride.acceleration_millionth()
  (any phase in phases {
    is_nearest(@speed.value(), size(phase.start.state().speed_x2), 2 * ride.speed_millionth())
  })
    and (any phase in phases {
      is_nearest(@acceleration.value(), forward(phase.start.state().acceleration, ride), unit)
    })
    and any phase in phases {
      is_nearest(@braking.value(), -forward(phase.start.state().acceleration, ride), unit)
    }
}

// A peak is always where a phase starts.
pub fn of(ride: Trip) -> Peaks {
  claim ride.phases.size == 0 or result.are_reached_in(ride.phases, ride)
  claim every phase in ride.phases { phase.is_within(result.bounds(ride)) }
  claim 0 <= result.speed.value() <= ride.limits.speed.units
  claim 0 <= result.acceleration.value() <= ride.limits.acceleration.units
  claim 0 <= result.braking.value() <= (ride.limits.braking else ride.limits.acceleration).units

  var peaks = Peaks { speed: zero, acceleration: zero, braking: zero }
  for index, phase in ride.phases {
    invariant if index == 0 {
      peaks.speed.value() == 0 and peaks.acceleration.value() == 0 and peaks.braking.value() == 0
    } else {
      peaks.are_reached_in(ride.phases, ride)
    }

    invariant every done in 0..index { peaks.bounds(ride).contain(ride.phases[done].start.state()) }
    invariant 0 <= peaks.speed.value() <= ride.limits.speed.units
    invariant 0 <= peaks.acceleration.value() <= ride.limits.acceleration.units
    invariant 0
      <= peaks.braking.value()
      <= (ride.limits.braking else ride.limits.acceleration).units

    reading = readings.of(ride, phase.start)
    proof readings.readings_keep_limits(ride, index, 0, reading)
    gaining = reading.acceleration.mul_int(if ride.is_up() { 1 } else { -1 })
    peaks = Peaks {
      speed: larger(peaks.speed, reading.speed.abs()),
      acceleration: larger(peaks.acceleration, gaining),
      braking: larger(peaks.braking, gaining.neg()),
    }

    proof rounding_stays_in_bounds(peaks, ride, phase.start.state(), reading)
  }

  peaks
}

// The instant is `elapsed / parts` microseconds into the phase.
pub proof fn no_instant_is_above_the_peaks(ride: Trip, index: Size, elapsed: Int, parts: Int) {
  require index < ride.phases.size, parts > 0
  require 0 <= elapsed <= ride.phases[index].duration.value() * parts
  claim ride.phases[index].is_within_at(of(ride).bounds(ride), elapsed, parts)

  motion.ends_bound_every_instant(ride.phases[index], of(ride).bounds(ride), elapsed, parts)
}
