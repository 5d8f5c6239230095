// Why the jerks, once they're rounded down, keep the car within the limits and land it at the
// floor.
part of drive

proof fn hold_fits(gain: Int, a: Int, j: Int, ramp: Int, rise: Int) {
  require a > 0, j > 0, gain * j >= a * a, j * (ramp - 1) < a <= j * ramp, gain <= a * rise
  claim 0 < ramp <= rise, gain <= j * ramp * rise
}

proof fn ramps_fit(gain: Int, a: Int, j: Int, ramp: Int) {
  require a > 0, j > 0, ramp > 0, gain * j < a * a, gain <= j * ramp * ramp
  claim gain <= a * ramp
}

// A part that's eased to cover less distance is slower.
proof fn easing_lowers_speed(eased: Int, speed: Int, span_x2: Int, part_x2: Int, scale: Int) {
  require span_x2 > 0, scale > 0, eased * span_x2 <= part_x2 * scale, part_x2 <= speed * span_x2
  claim eased <= speed * scale
}

// A change that gains no more than it was timed for is within the limits a and j.
proof fn eased_change_fits(change: Change, jerk: Int, gain: Int, a: Int, j: Int, scale: Int) {
  require can_gain(change, gain, a, j), a > 0, j > 0, scale > 0, gain > 0 or jerk == 0
  require jerk >= 0, jerk * change.spec_gain_per_jerk() <= gain * scale
  claim 0 <= jerk * change.ramp.value() <= a * scale, jerk <= j * scale

  if gain > 0 {
    mul_monotonic(gain, j * change.ramp.value() * change.rise(), scale)
  }
}

proof fn parts_add_up(times: Schedule, jerks: Jerks) {
  spec course = Course.of(0, times, jerks)
  spec fast = jerks.brake.value() * times.brake.spec_gain_per_jerk()
  spec level = jerks.stop.value() * times.stop.spec_gain_per_jerk()

  require jerks.are_balanced(times)

  claim course.top_speed() == fast + level, course.level_speed() == level, course.end_speed() == 0
  claim course.travel_x2() == fast * times.spec_fast_span_x2() + level * times.spec_level_span_x2()
  claim course.approach_x2()
    == fast * times.spec_fast_span_x2()
      + level * (times.spec_fast_span_x2() + times.brake.spec_duration())
}

proof fn eased_speeds_are_lower(
  timing: DriveTiming,
  jerks: Jerks,
  d: Int,
  limits: DriveLimits,
  scale: Int,
) {
  spec times = timing.run.times
  spec fast = jerks.brake.value() * times.brake.spec_gain_per_jerk()
  spec level = jerks.stop.value() * times.stop.spec_gain_per_jerk()

  require scale > 0, timing.fits(d, limits), timing.is_covered_by(jerks, scale)

  claim 0 <= fast <= timing.run.gain.value() * scale
  claim 0 <= level <= timing.run.base.value() * scale

  DriveTiming { run, fast_x2, level_x2 } = timing
  easing_lowers_speed(fast, run.gain.value(), times.spec_fast_span_x2(), fast_x2.value(), scale)
  easing_lowers_speed(level, run.base.value(), times.spec_level_span_x2(), level_x2.value(), scale)
}

proof fn eased_course_fits(
  timing: DriveTiming,
  jerks: Jerks,
  d: Int,
  limits: DriveLimits,
  scale: Int,
) {
  require scale > 0, timing.fits(d, limits), timing.is_covered_by(jerks, scale)
  claim Course.of(0, timing.run.times, jerks).fits(limits.bounds(scale))

  times = timing.run.times
  (base, gain) = (timing.run.base.value(), timing.run.gain.value())
  (a, b, j) = (limits.acceleration.value(), limits.braking.value(), limits.jerk.value())
  parts_add_up(times, jerks)
  eased_speeds_are_lower(timing, jerks, d, limits, scale)
  mul_monotonic(base + gain, limits.speed.value(), scale)
  eased_change_fits(times.speed_up, jerks.speed_up.value(), base + gain, a, j, scale)
  eased_change_fits(times.brake, jerks.brake.value(), gain, b, j, scale)
  eased_change_fits(times.stop, jerks.stop.value(), base, b, j, scale)
}

proof fn eased_course_arrives(
  timing: DriveTiming,
  jerks: Jerks,
  d: Int,
  limits: DriveLimits,
  scale: Int,
) {
  spec course = Course.of(0, timing.run.times, jerks)

  require scale > 0, timing.fits(d, limits), timing.is_covered_by(jerks, scale)

  claim course.end_speed() == 0, 0 <= 2 * d * scale - course.travel_x2() <= timing.spec_grain_x2()

  parts_add_up(timing.run.times, jerks)
}

proof fn eased_course_levels(
  timing: DriveTiming,
  jerks: Jerks,
  d: Int,
  limits: DriveLimits,
  leveling: DriveLeveling,
  scale: Int,
) {
  require scale > 0, timing.fits(d, limits), timing.is_covered_by(jerks, scale)
  require timing.levels(d, leveling)
  claim Course.of(0, timing.run.times, jerks).obeys(leveling.zone(d, scale))

  Run { base, gain, times } = timing.run
  course = Course.of(0, times, jerks)
  approach_span_x2 = times.spec_fast_span_x2() + times.brake.spec_duration()
  parts_add_up(times, jerks)
  eased_speeds_are_lower(timing, jerks, d, limits, scale)
  mul_monotonic(base.value(), leveling.speed.value(), scale)
  if gain.value() > 0 {
    mul_monotonic(course.level_speed(), base.value() * scale, approach_span_x2)
    mul_monotonic(
      timing.fast_x2.value() + base.value() * approach_span_x2,
      2 * (d - leveling.distance.value()),
      scale,
    )
    prove course.approach_x2() <= 2 * (d - leveling.distance.value()) * scale
  }
}
