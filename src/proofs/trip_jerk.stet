// Why the jerk, once it's rounded down, keeps the car within the limits and lands it at the floor.
// j is that jerk, without its sign. d is the distance, before it's multiplied by the scale.
part of trip

spec fn signed(size: Int, origin: Meters, destination: Meters) -> Int {
  if destination > origin { size } else { -size }
}

proof fn jerk_keeps_limits(limits: Limits, times: Times, scale: Int, d: Int, j: Int) {
  spec v = limits.speed.units * speed_unit
  spec a = limits.acceleration.units * acceleration_unit

  require j >= 0, scale > 0, times.fit(d, v, a, limits.jerk.units)
  require j * (times.ramp * times.rise * times.span) <= d * scale

  claim j * times.ramp * times.rise <= v * scale
  claim j * times.ramp <= a * scale, j <= limits.jerk.units * scale

  Times { ramp, rise, span } = times
  cancel(j * ramp * rise, v * scale, span)
  cancel(j * ramp, a * scale, rise * span)
  cancel(j, limits.jerk.units * scale, ramp * rise * span)
}

proof fn cancel(x: Int, y: Int, factor: Int) {
  require factor > 0, x * factor <= y * factor
  claim x <= y
}

// `unit` is a micrometer, and `traveled` is how far the car goes.
proof fn nearly_all_the_way_arrives(origin: Meters, destination: Meters, unit: Int, traveled: Int) {
  spec distance = signed(destination.units - origin.units, origin, destination) * unit
  spec stop = origin.units * unit + signed(traveled, origin, destination)

  require origin != destination, 0 <= 10 * (distance - traveled) < unit

  claim is_arrival(motion.resting_at(stop), origin, destination, unit)
}
