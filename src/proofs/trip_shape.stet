// Why the shape that was worked out in ticks is the one for the engineer's numbers and the phases.
part of trip

// `ticks` is how many there are in a second.
proof fn shape_holds_in_seconds(
  shape: Shape,
  origin: Meters,
  destination: Meters,
  limits: Limits,
  ticks: Int,
) {
  spec d = micrometers_between(origin, destination)
  spec v = limits.speed.units
  spec a = limits.acceleration.units
  spec j = limits.jerk.units

  require ticks > 0
  require timing.has_shape(shape, d * ticks * ticks * ticks, v * ticks * ticks, a * ticks, j)

  claim calls_for(shape, origin, destination, limits)

  timing.finer_ticks_keep_shape(shape, d, v, a, j, ticks)
}

// Says that the profile has these times, and brakes with the jerk that it speeds up with.
spec fn Profile.mirrors(self, times: timing.Timing) -> Bool {
  @verdict == :runs(times.shape) and @times == times.schedule() and @jerks.brake == @jerks.speed_up
}

proof fn phases_suit_shape(phases: [Phase], course: Course, times: timing.Timing) {
  require every phase in phases { course.has(phase) }, course.brake.jerk == -course.speed_up.jerk
  require motion.are_in_order(phases)
  require every stage: motion.Stage {
    has_stage(phases, stage) == (stage.duration(times.schedule()).value() > 0)
  }

  require times.shape.reaches_speed or times.cruise.value() == 0
  require times.shape.reaches_acceleration or times.hold.value() == 0
  claim suit(phases, times.shape)
}

spec fn Profile.has_its_times(self, limits: Limits) -> Bool {
  @times.speed_up.ramp.value() > 0
    and (@verdict is not :only_levels or @times.only_levels())
    and if limits.leveling is none {
      @times.brake.ramp.value() > 0 and @times.never_levels()
    } else {
      @times.stop.ramp.value() > 0
    }
}

proof fn times_give_the_stages(profile: Profile, phases: [Phase], limits: Limits) {
  require profile.has_its_times(limits), motion.are_in_order(phases)
  require every stage: Stage {
    has_stage(phases, stage) == (stage.duration(profile.times).value() > 0)
  }

  claim have_their_stages(phases, profile.verdict, limits)
}
