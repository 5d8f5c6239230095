// Why the shape that was worked out in ticks is the one for the engineer's numbers and the phases.
part of trip

// `ticks` is how many there are in a second.
proof fn shape_holds_in_seconds(
  shape: Shape,
  origin: Meters,
  destination: Meters,
  limits: Limits,
  ticks: Int,
) {
  spec d = micrometers_between(origin, destination)
  spec v = limits.speed.units
  spec a = limits.acceleration.units
  spec j = limits.jerk.units

  require ticks > 0
  require mirrored.has_shape(shape, d * ticks * ticks * ticks, v * ticks * ticks, a * ticks, j)

  claim calls_for(shape, origin, destination, limits)

  mirrored.finer_ticks_keep_shape(shape, d, v, a, j, ticks)
}

proof fn phases_suit_shape(phases: [Phase], course: Course, times: MirroredTiming) {
  require every phase in phases { course.has(phase) }, course.brake.jerk == -course.speed_up.jerk
  require motion.are_in_order(phases)
  require every stage: motion.Stage {
    has_stage(phases, stage) == (stage.duration(times.schedule()).value() > 0)
  }

  require times.shape.reaches_speed or times.cruise.value() == 0
  require times.shape.reaches_acceleration or times.hold.value() == 0
  claim suit(phases, times.shape)
}

proof fn times_give_the_stages(profile: Profile, phases: [Phase], limits: Limits) {
  require profile.has_its_times(limits), motion.are_in_order(phases)
  require every stage: Stage {
    has_stage(phases, stage) == (stage.duration(profile.times).value() > 0)
  }

  claim have_their_stages(phases, profile.verdict, limits)
}
