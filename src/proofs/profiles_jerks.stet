// Why the jerk, once it's rounded down, keeps the car within the limits and lands it at the floor.
// j is that jerk, without its sign. d is the distance, before it's multiplied by the scale.
part of profiles

proof fn jerk_keeps_limits(limits: Limits, times: Times, scale: Int, d: Int, j: Int) {
  spec v = limits.speed.units * speed_unit
  spec a = limits.acceleration.units * acceleration_unit

  require j >= 0, scale > 0, times.fit(d, v, a, limits.jerk.units)
  require j * (times.ramp * times.rise * times.span) <= d * scale

  claim j * times.ramp * times.rise <= v * scale
  claim j * times.ramp <= a * scale, j <= limits.jerk.units * scale

  Times { ramp, rise, span } = times
  cancel(j * ramp * rise, v * scale, span)                  // the speed
  cancel(j * ramp, a * scale, rise * span)                  // the acceleration
  cancel(j, limits.jerk.units * scale, ramp * rise * span)  // the jerk
}

proof fn longer_zone_covers(
  course: Course,
  longer: DriveLeveling,
  leveling: Leveling,
  d: Int,
  scale: Int,
) {
  require scale > 0, course.obeys(longer.zone(d, scale)), is_kept_by(leveling, longer)
  claim course.obeys(upward_zone(leveling, d, scale))
}

proof fn drive_profile_is_safe(
  profile: Profile,
  quickest: DriveTiming,
  d: Int,
  drive_limits: DriveLimits,
  limits: Limits,
) {
  spec scale = profile.scale.value()

  require is_power_of_ten(scale), quickest.spec_grain_x2() <= scale * landing_tolerance
  require profile.times == quickest.run.times
  require quickest.fits(d, drive_limits), quickest.is_covered_by(profile.jerks, scale)
  require drive_limits.bounds(scale) == upward_bounds(limits, scale)
  require if limits.leveling is some(leveling) {
    drive_limits.leveling is some(slow) and is_kept_by(leveling, slow) and quickest.levels(d, slow)
  }

  claim profile.is_safe(d, limits)

  drive.jerks_are_safe(quickest, profile.jerks, d, drive_limits, scale)
  if limits.leveling is some(leveling) and drive_limits.leveling is some(slow) {
    drive.jerks_level_in_time(quickest, profile.jerks, d, drive_limits, slow, scale)
    longer_zone_covers(Course.of(0, profile.times, profile.jerks), slow, leveling, d, scale)
  }
}

proof fn mirrored_course_is_safe(
  course: Course,
  limits: Limits,
  times: Times,
  scale: Int,
  d: Int,
  j: Int,
) {
  spec v = limits.speed.units * speed_unit
  spec a = limits.acceleration.units * acceleration_unit

  require limits.braking is none, j >= 0, scale > 0, times.fit(d, v, a, limits.jerk.units)
  require j * (times.ramp * times.rise * times.span) <= d * scale
  require course.speed_up == Leg {
    jerk: j,
    ramp: times.ramp,
    rise: times.rise,
    steady: times.span - times.ramp - times.rise,
  }

  require course.brake == Leg { jerk: -j, ramp: times.ramp, rise: times.rise, steady: 0 }
  require course.stop == Leg { jerk: 0, ramp: 0, rise: 0, steady: 0 }

  claim course.fits(upward_bounds(limits, scale)), course.end_speed() == 0
  claim course.travel_x2() == 2 * j * (times.ramp * times.rise * times.span)

  jerk_keeps_limits(limits, times, scale, d, j)
}
