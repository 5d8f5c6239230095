// Reads the car's exact state to the nearest millionth, as the report shows it.
part proofs/readings_bounds

import big { Integer }
import ./exact { divide }
import ./motion { Motion, State }
import ./trip { Trip }
import ./units { Meters, acceleration_unit, micrometer, million, position_unit, speed_unit }

// In millionths of a meter, of a m/s and of a m/s². Up is positive.
pub data Reading { position: Integer, speed: Integer, acceleration: Integer }

// Rounds to the nearest millionth. A limit is a whole number of those, so this can't round past it.
pub fn of(ride: Trip, state: Motion) -> Reading {
  claim reads_as(ride, state.state(), result)

  Reading {
    position: divide(state.position_x6, ride.scale.mul_int(6 * position_unit), :half_up),
    speed: divide(state.speed_x2, ride.scale.mul_int(2 * speed_unit), :half_up),
    acceleration: divide(state.acceleration, ride.scale.mul_int(acceleration_unit), :half_up),
  }
}

// Says that no whole number is nearer than `rounded` to `exact / unit`.
pub spec fn is_nearest(rounded: Int, exact: Int, unit: Int) -> Bool {
  -unit <= 2 * (rounded * unit - exact) <= unit
}

// Says that the reading is the state, to the nearest millionth.
pub spec fn reads_as(ride: Trip, state: State, reading: Reading) -> Bool {
  is_nearest(reading.position.value(), state.position_x6, 6 * micrometer(ride.scale.value()))
    and is_nearest(reading.speed.value(), state.speed_x2, 2 * ride.speed_millionth())
    and is_nearest(reading.acceleration.value(), state.acceleration, ride.acceleration_millionth())
}

// Says that the reading is within the limits, and doesn't show the car moving the wrong way.
spec fn allows_motion(ride: Trip, reading: Reading) -> Bool {
  speed = reading.speed.value()
  acceleration = reading.acceleration.value()
  0 <= (if ride.destination >= ride.origin { speed } else { -speed }) <= ride.limits.speed.units
    and -(ride.limits.braking else ride.limits.acceleration).units
      <= (if ride.destination > ride.origin { acceleration } else { -acceleration })
      <= ride.limits.acceleration.units
}

// Says that it also shows the car between the two floors.
pub spec fn allows(ride: Trip, reading: Reading) -> Bool {
  low = min(ride.origin.units, ride.destination.units)
  high = max(ride.origin.units, ride.destination.units)
  allows_motion(ride, reading) and low <= reading.position.value() <= high
}

pub spec fn Reading.is_at_rest(self, height: Meters) -> Bool {
  @position.value() == height.units and @speed.value() == 0 and @acceleration.value() == 0
}

// The reading is taken `elapsed` microseconds into the phase.
pub proof fn readings_keep_limits(ride: Trip, index: Size, elapsed: Int, reading: Reading) {
  require index < ride.phases.size, 0 <= elapsed <= ride.phases[index].duration.value()
  require reads_as(ride, ride.phases[index].state_at(elapsed, 1), reading)
  claim allows(ride, reading)

  state = ride.phases[index].state_at(elapsed, 1)
  trip.limits_hold_at_every_instant(ride, index, elapsed, 1)
  trip.stays_between_the_floors(ride, index, elapsed, 1)
  rounding_keeps_limits(ride, state, reading)
  nearest_stays_between(
    reading.position.value(),
    state.position_x6,
    6 * micrometer(ride.scale.value()),
    min(ride.origin.units, ride.destination.units),
    max(ride.origin.units, ride.destination.units),
  )
}

// The car stops a little short, but that's never enough to show.
pub proof fn end_reads_as_the_floor(ride: Trip, reading: Reading) {
  require reads_as(ride, ride.spec_end(), reading)
  claim reading.is_at_rest(ride.destination)
}
