// Why rounding a state can't take it past a bound that's a whole number of millionths.
part of readings

proof fn nearest_stays_between(rounded: Int, exact: Int, unit: Int, low: Int, high: Int) {
  require unit > 0, is_nearest(rounded, exact, unit), low * unit <= exact <= high * unit
  claim low <= rounded <= high
}

proof fn rounding_keeps_limits(ride: Trip, state: State, reading: Reading) {
  require ride.bounds().contain(state), reads_as(ride, state, reading)
  claim allows_motion(ride, reading)

  scale = ride.scale.value()
  speed = ride.limits.speed.units
  acceleration = ride.limits.acceleration.units
  braking = (ride.limits.braking else ride.limits.acceleration).units
  nearest_stays_between(
    reading.speed.value(),
    state.speed_x2,
    2 * million * million * scale,
    if ride.destination < ride.origin { -speed } else { 0 },
    if ride.destination > ride.origin { speed } else { 0 },
  )
  nearest_stays_between(
    reading.acceleration.value(),
    state.acceleration,
    million * scale,
    if ride.destination > ride.origin { -braking } else { -acceleration },
    if ride.destination > ride.origin { acceleration } else { braking },
  )
}
