// The exact state of the car at the start of each stage, which is what `lay_out` keeps track of.
part of motion

// The car starts with no acceleration, and `stages` is how many of the leg's four it has been
// through.
spec fn Leg.state_after(self, stages: Int, start: State) -> State {
  Leg { jerk, ramp, rise, .. } = self
  end_speed_x2 = start.speed_x2 + 2 * @gain()

  // What a ramp from rest gains, and where the car is when the change of speed is over.
  ramp_speed_x2 = jerk * ramp * ramp
  ramp_x6 = jerk * ramp * ramp * ramp
  third_x6 = start.position_x6 + 3 * (start.speed_x2 + @gain()) * (ramp + rise)

  first_x6 = start.position_x6 + 3 * start.speed_x2 * ramp + ramp_x6
  second_x6 = third_x6 - 3 * end_speed_x2 * ramp + ramp_x6
  match stages {
    0 => State.of(start.position_x6, start.speed_x2, 0)
    1 => State.of(first_x6, start.speed_x2 + ramp_speed_x2, jerk * ramp)
    2 => State.of(second_x6, end_speed_x2 - ramp_speed_x2, jerk * ramp)
    3 => State.of(third_x6, end_speed_x2, 0)
    else => State.of(third_x6 + 3 * end_speed_x2 * @steady, end_speed_x2, 0)
  }
}

spec fn State.of(position_x6: Int, speed_x2: Int, acceleration: Int) -> State {
  State { position_x6, speed_x2, acceleration }
}

spec fn Leg.time_after(self, stages: Int) -> Int {
  match stages {
    0 => 0
    1 => @ramp
    2 => @rise
    3 => @ramp + @rise
    else => @ramp + @rise + @steady
  }
}

spec fn Leg.jerk_at(self, index: Int) -> Int {
  match index {
    0 => @jerk
    2 => -@jerk
    else => 0
  }
}

// `stages` is how many of the eleven the car has been through.
spec fn Course.state_after(self, stages: Int) -> State {
  cruised = @speed_up.state_after(4, resting_at(@origin))
  leveled = @brake.state_after(4, cruised)
  if stages < 4 {
    @speed_up.state_after(stages, resting_at(@origin))
  } else if stages < 8 {
    @brake.state_after(stages - 4, cruised)
  } else {
    @stop.state_after(stages - 8, leveled)
  }
}

spec fn Course.time_after(self, stages: Int) -> Int {
  if stages < 4 {
    @speed_up.time_after(stages)
  } else if stages < 8 {
    @speed_up.time_after(4) + @brake.time_after(stages - 4)
  } else {
    @speed_up.time_after(4) + @brake.time_after(4) + @stop.time_after(stages - 8)
  }
}

spec fn Course.jerk_at(self, index: Int) -> Int {
  if index < 4 {
    @speed_up.jerk_at(index)
  } else if index < 8 {
    @brake.jerk_at(index - 4)
  } else {
    @stop.jerk_at(index - 8)
  }
}

proof fn leg_leads_on(leg: Leg, start: State, index: Int) {
  require 0 <= index < 4
  claim leg.state_after(index, start)
      .after(leg.jerk_at(index), leg.time_after(index + 1) - leg.time_after(index))
    == leg.state_after(index + 1, start)
}

proof fn stage_leads_to_next(course: Course, index: Int) {
  require 0 <= index < 11
  claim course.state_after(index)
      .after(course.jerk_at(index), course.time_after(index + 1) - course.time_after(index))
    == course.state_after(index + 1)

  if index < 4 {
    leg_leads_on(course.speed_up, resting_at(course.origin), index)
  } else if index < 8 {
    leg_leads_on(course.brake, course.state_after(4), index - 4)
  } else {
    leg_leads_on(course.stop, course.state_after(8), index - 8)
  }
}

proof fn leg_stays_within(leg: Leg, start: State, speed: Int, bounds: Bounds, index: Int) {
  require start.speed_x2 == 2 * speed, leg.fits(speed, bounds), 0 <= index < 4
  claim bounds.allow(
    leg.state_after(index, start),
    leg.jerk_at(index),
    leg.state_after(index + 1, start),
  )
}

proof fn stage_stays_within(course: Course, bounds: Bounds, index: Int) {
  require course.fits(bounds), 0 <= index < 11
  claim bounds.allow(
    course.state_after(index),
    course.jerk_at(index),
    course.state_after(index + 1),
  )

  // Each leg starts at the speed that the one before it left.
  if index < 4 {
    leg_stays_within(course.speed_up, resting_at(course.origin), 0, bounds, index)
  } else if index < 8 {
    leg_stays_within(course.brake, course.state_after(4), course.top_speed(), bounds, index - 4)
  } else {
    leg_stays_within(course.stop, course.state_after(8), course.level_speed(), bounds, index - 8)
  }
}

proof fn distances_add_up(course: Course) {
  claim course.state_after(7)
    == State.of(6 * course.origin + 3 * course.approach_x2(), 2 * course.level_speed(), 0)
  claim course.state_after(11) == course.end()
}
