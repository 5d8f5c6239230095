// Why a phase that's within its bounds at both ends is within them at every instant.
part of motion

proof fn ends_bound_each_tick(bounds: Bounds, start: State, j: Int, duration: Int, t: Int) {
  require bounds.allow(start, j, start.after(j, duration)), 0 <= t <= duration
  claim bounds.contain(start.after(j, t))

  first = start.acceleration
  now = first + j * t
  last = first + j * duration

  // Acceleration is linear, so it's between its values at the ends.
  prove min(first, last) <= now <= max(first, last)

  // So it keeps its sign, and the speed only moves one way.
  speed_x2 = start.after(j, t).speed_x2
  prove speed_x2 - start.speed_x2 == (first + now) * t
  prove start.after(j, duration).speed_x2 - speed_x2 == (now + last) * (duration - t)
  if min(first, last) >= 0 { mul_nonnegative(first + now, t) }
}

proof fn finer_ticks_keep_bounds(bounds: Bounds, state: State, parts: Int) {
  require bounds.contain(state), parts > 0
  claim bounds.in_parts(parts).contain(state.in_parts(parts))
}
