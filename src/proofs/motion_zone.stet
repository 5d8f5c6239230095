// Why a car that has braked by the edge of a zone is slow at every instant inside it.
part of motion

// The bounds, with the zone's speed limit in place of their own.
spec fn Bounds.slowed(self, zone: Zone) -> Bounds {
  Bounds { ..self, min_speed: -zone.speed, max_speed: zone.speed }
}

// A car that's on the edge and moving was outside the zone until then.
proof fn was_clear_before(zone: Zone, bounds: Bounds, start: State, j: Int, t: Int) {
  require zone.is_ahead(bounds), bounds.allow(start, j, start.after(j, t)), t >= 0
  require zone.is_clear(start.after(j, t))
  claim zone.is_clear(start)
}

proof fn clear_until_braked(course: Course, bounds: Bounds, zone: Zone, stages: Int) {
  require course.fits(bounds), course.goes_forward_in_time(), zone.is_ahead(bounds)
  require zone.is_clear(course.state_after(7)), 0 <= stages <= 7
  claim zone.is_clear(course.state_after(stages))
  decreases 7 - stages

  if stages < 7 {
    time = course.time_after(stages + 1) - course.time_after(stages)
    clear_until_braked(course, bounds, zone, stages + 1)
    stage_leads_to_next(course, stages)
    stage_stays_within(course, bounds, stages)
    was_clear_before(zone, bounds, course.state_after(stages), course.jerk_at(stages), time)
  }
}

proof fn stage_obeys(course: Course, bounds: Bounds, zone: Zone, index: Int) {
  require course.fits(bounds), course.goes_forward_in_time(), zone.is_ahead(bounds)
  require course.obeys(zone), 0 <= index < 11
  claim zone.allows_phase(course.state_after(index), course.state_after(index + 1))

  slowed = bounds.slowed(zone)
  if index >= 8 {
    leg_stays_within(course.stop, course.state_after(8), course.level_speed(), slowed, index - 8)
  } else if index == 7 {
    // The car levels at the speed that it braked to.
    prove course.state_after(8).speed_x2 == course.state_after(7).speed_x2
  } else if zone.is_clear(course.state_after(7)) {
    clear_until_braked(course, bounds, zone, index + 1)
  } else {
    stage_stays_within(course, slowed, index)
  }
}

proof fn tick_obeys(zone: Zone, bounds: Bounds, start: State, j: Int, duration: Int, t: Int) {
  require zone.is_ahead(bounds), bounds.allow(start, j, start.after(j, duration))
  require zone.allows_phase(start, start.after(j, duration)), 0 <= t <= duration
  claim zone.allows(start.after(j, t))

  now = start.after(j, t)
  end = start.after(j, duration)
  if zone.is_clear(end) {
    was_clear_before(zone, bounds, now, j, duration - t)
  } else {
    ends_bound_each_tick(bounds.slowed(zone), start, j, duration, t)
  }
}

proof fn finer_ticks_keep_zone(zone: Zone, state: State, parts: Int) {
  require parts > 0
  claim if zone.is_slow(state) { zone.in_parts(parts).is_slow(state.in_parts(parts)) }
  claim if zone.is_clear(state) { zone.in_parts(parts).is_clear(state.in_parts(parts)) }
}
