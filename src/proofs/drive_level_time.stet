// Why rounding the changes of speed up takes no more than 2 ticks from the time spent leveling.
part of drive

proof fn more_room_is_enough(less: Int, more: Int, v: Int, b: Int, j: Int) {
  require 0 <= less <= more, b > 0, j > 0, drive_reach.can_stop(less, v, b, j)
  claim drive_reach.can_stop(more, v, b, j)
}

// A greater change of speed takes longer.
proof fn prompt_for_more_speed(change: Change, less: Int, more: Int, a: Int, j: Int) {
  require 0 <= less <= more, a > 0, j > 0, is_prompt(change, less, a, j)
  claim is_prompt(change, more, a, j)

  // A change with no hold takes at most 2a/j, and one with a hold takes at least that.
  t = change.spec_duration() - 2
  if t > 0 and less * j < a * a { exact.squares_keep_order(t * j, 2 * a) }
}

// Without its last 2 ticks, a prompt change between rest and v covers no more than the ideal one.
proof fn prompt_change_fits(change: Change, d: Int, v: Int, a: Int, j: Int) {
  require d >= 0, v > 0, a > 0, j > 0, is_prompt(change, v, a, j), drive_reach.can_stop(d, v, a, j)
  claim v * (change.spec_duration() - 2) <= 2 * d

  t = change.spec_duration() - 2
  if t > 0 and v * j >= a * a {
    mul_monotonic(t * a * j, v * j + a * a, v)
  } else if t > 0 {
    exact.cancel((v * t) * (v * t), (2 * d) * (2 * d), j)
  }
}

// The trip is never faster than `top`, and covers at least d.
proof fn slow_trip_levels_throughout(
  times: Schedule,
  top: Int,
  d: Int,
  leveling: DriveLeveling,
  limits: DriveLimits,
) {
  spec v = leveling.speed.value()
  spec a = limits.acceleration.value()
  spec b = limits.braking.value()
  spec j = limits.jerk.value()
  spec span_x2 =
    times.speed_up.spec_duration() + 2 * times.level.value() + times.stop.spec_duration()

  require 0 < top <= v, top * span_x2 >= 2 * d
  require is_prompt(times.speed_up, top, a, j), is_prompt(times.stop, top, b, j)

  claim is_prompt(times.stop, v, b, j)
  claim if leveling.leaves_room_to_speed_up(d, limits) {
    v * (2 * (times.level.value() + 1) + times.stop.spec_duration())
      >= 2 * leveling.distance.value()
  }

  // The trip would cover at least as much at full leveling speed, and its changes are still prompt.
  mul_monotonic(top, v, span_x2)
  prompt_for_more_speed(times.speed_up, top, v, a, j)
  prompt_for_more_speed(times.stop, top, v, b, j)  // Stopping is held to the braking limit.
  if leveling.leaves_room_to_speed_up(d, limits) {
    prompt_change_fits(times.speed_up, d - leveling.distance.value(), v, a, j)
  }
}
