// Why a profile that's safe on the way up from 0 is safe from any floor, up or down.
part of trip

spec fn headed(leg: Leg, origin: Meters, destination: Meters) -> Leg {
  Leg { ..leg, jerk: signed(leg.jerk, origin, destination) }
}

// Says that the course is the profile's, from the origin and toward the destination.
spec fn leads_from(profile: Profile, course: Course, origin: Meters, destination: Meters) -> Bool {
  upward = Course.of(0, profile.times, profile.jerks)
  course.origin == origin.units * micrometer(profile.scale.value())
    and course.speed_up == headed(upward.speed_up, origin, destination)
    and course.brake == headed(upward.brake, origin, destination)
    and course.stop == headed(upward.stop, origin, destination)
}

proof fn heading_sets_signs(upward: Course, course: Course, origin: Meters, destination: Meters) {
  require course.speed_up == headed(upward.speed_up, origin, destination)
  require course.brake == headed(upward.brake, origin, destination)
  require course.stop == headed(upward.stop, origin, destination)
  claim course.top_speed() == signed(upward.top_speed(), origin, destination)
  claim course.level_speed() == signed(upward.level_speed(), origin, destination)
  claim course.end_speed() == signed(upward.end_speed(), origin, destination)
  claim course.approach_x2() == signed(upward.approach_x2(), origin, destination)
  claim course.travel_x2() == signed(upward.travel_x2(), origin, destination)
}

proof fn safe_either_way(
  profile: Profile,
  course: Course,
  origin: Meters,
  destination: Meters,
  limits: Limits,
) {
  require origin != destination, leads_from(profile, course, origin, destination)
  require profile.is_safe(micrometers_between(origin, destination) * position_unit, limits)
  claim course.fits(limits.bounds(origin, destination, profile.scale.value()))
  claim is_arrival(course.end(), origin, destination, micrometer(profile.scale.value()))
  claim if limits.leveling is some(leveling) {
    course.obeys(leveling.zone(origin, destination, profile.scale.value()))
  }

  heading_sets_signs(Course.of(0, profile.times, profile.jerks), course, origin, destination)
}
