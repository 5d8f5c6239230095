// Why a car whose speed keeps its sign is always between where it started and where it ends.
part of motion

proof fn moves_one_way(bounds: Bounds, start: State, j: Int, t: Int) {
  require bounds.allow(start, j, start.after(j, t)), t >= 0
  claim bounds.allow_move(start, start.after(j, t))

  end = start.after(j, t)
  moved_x6 = end.position_x6 - start.position_x6

  // If the acceleration is with the motion, every term here has the same sign.
  prove moved_x6 == (2 * start.speed_x2 + end.speed_x2 + start.acceleration * t) * t

  // If it's against it, every term here has.
  prove moved_x6 == (start.speed_x2 + 2 * end.speed_x2 - end.acceleration * t) * t
}

proof fn phase_moves_one_way(phase: Phase, bounds: Bounds) {
  require phase.is_within(bounds)
  claim bounds.allow_move(phase.start.state(), phase.end())

  // A phase is one stretch of constant jerk.
  moves_one_way(bounds, phase.start.state(), phase.jerk.value(), phase.duration.value())
}

proof fn starts_are_in_order(
  phases: [Phase],
  first: State,
  last: State,
  bounds: Bounds,
  earlier: Int,
  later: Int,
) {
  require leads(phases, first, last), every phase in phases { phase.is_within(bounds) }
  require 0 <= earlier <= later < phases.size
  claim bounds.allow_move(phases[earlier].start.state(), phases[later].start.state())
  decreases later

  if earlier < later {
    starts_are_in_order(phases, first, last, bounds, earlier, later - 1)
    phase_moves_one_way(phases[later - 1], bounds)
  }
}

proof fn tick_is_between_ends(bounds: Bounds, start: State, j: Int, duration: Int, t: Int) {
  require bounds.allow(start, j, start.after(j, duration)), 0 <= t <= duration
  claim bounds.allow_move(start, start.after(j, t))
  claim bounds.allow_move(start.after(j, t), start.after(j, duration))

  now = start.after(j, t)
  end = start.after(j, duration)
  ends_bound_each_tick(bounds, start, j, duration, t)

  // The acceleration keeps its sign on both sides of t, so each is like a phase of its own.
  prove min(start.acceleration, end.acceleration)
    <= now.acceleration
    <= max(start.acceleration, end.acceleration)
  moves_one_way(bounds, now, j, duration - t)
}

proof fn instant_is_between_ends(phase: Phase, bounds: Bounds, elapsed: Int, parts: Int) {
  require phase.is_within(bounds), parts > 0, 0 <= elapsed <= phase.duration.value() * parts
  claim bounds.allow_move(phase.start.state().in_parts(parts), phase.state_at(elapsed, parts))
  claim bounds.allow_move(phase.state_at(elapsed, parts), phase.end().in_parts(parts))

  start = phase.start.state().in_parts(parts)
  duration = phase.duration.value() * parts
  prove start.after(phase.jerk.value(), duration) == phase.end().in_parts(parts)
  finer_ticks_keep_bounds(bounds, phase.start.state(), parts)
  tick_is_between_ends(bounds.in_parts(parts), start, phase.jerk.value(), duration, elapsed)
}

proof fn finer_ticks_keep_order(bounds: Bounds, earlier: State, later: State, parts: Int) {
  require bounds.allow_move(earlier, later), parts > 0
  claim bounds.allow_move(earlier.in_parts(parts), later.in_parts(parts))
}
