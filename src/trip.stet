// Plans a trip between two heights.
//
// The claims on `Trip` say what `plan` promises of every trip. The proofs that follow `plan` carry
// them to every instant, and compare the trip with its rivals.
part proofs/trip_heading, proofs/trip_shape

import big { Integer }
import ./exact { Positive, zero }
import ./limits { Leveling, Limits }
import ./mirrored { MirroredTiming, Times, quickest_by_formula }
import ./motion { Bounds, Course, Leg, Motion, Phase, Stage, State, has_stage }
import ./profiles { Profile, drive_profile, mirrored_limits_of, mirrored_profile }
import ./rules { calls_for, have_their_stages, is_arrival, levels_for, suit }
import ./units {
  Meters, Seconds, distance_between, in_units, is_power_of_ten, micrometer, micrometers_between,
  million, position_unit, signed,
}
import ./verdicts { Shape, Verdict }

// Its phases are in the units that the units module describes.
pub type Trip {
  pub readonly origin: Meters,
  pub readonly destination: Meters,
  pub readonly limits: Limits,
  pub readonly level_time: Seconds?,  // How long phase 8 was asked to last.
  pub readonly verdict: Verdict?,     // It's none if the car doesn't have to move.
  pub readonly phases: List<Phase>,
  pub readonly scale: Positive,
}
  // The car starts at rest at the origin, and each phase begins where the last one ended.
  claim motion.leads(@phases, @spec_start(), @spec_end())
  claim is_arrival(@spec_end(), @origin, @destination, micrometer(@scale.value()))
  claim every phase in @phases { phase.is_within(@bounds()) }
  claim if @limits.leveling is some(leveling) {
    every phase in @phases {
      leveling.zone(@origin, @destination, @scale.value())
        .allows_phase(phase.start.state(), phase.end())
    }
  }

  // Phase 8 is at most a millisecond short of the level time, unless the trip is said to be too
  // short to run above leveling speed, or doesn't move.
  claim if @level_time is some(time) and @verdict is some(:runs(_)) {
    levels_for(@phases, time.units - 1000)
  }

  claim is_power_of_ten(@scale.value())

  claim if @verdict is some(verdict) { have_their_stages(@phases, verdict, @limits) }

  // A mirrored trip's shape is the one that the distance and the limits call for, and the phases
  // suit it.
  claim if @verdict is some(verdict) {
    not @limits.are_mirrored()
      or (verdict is :runs(shape)
        and calls_for(shape, @origin, @destination, @limits)
        and suit(@phases, shape))
  } else {
    @origin == @destination and @phases.size == 0
  }

// Returns the quickest trip from rest at one height to rest at the other, within the file's limits.
// With a `level_time`, the car slows to leveling speed soon enough to hold it for that long, if the
// trip has room.
pub fn plan(
  origin: Meters,
  destination: Meters,
  limits: Limits,
  level_time: Seconds? = none,
) -> Trip {
  proved require level_time is none or limits.leveling is not none
  claim result.origin == origin, result.destination == destination, result.limits == limits
  claim result.level_time == level_time
  claim if origin != destination and limits.are_mirrored() {
    motion.total_time(result.phases)
      == quickest_by_formula(distance_between(origin, destination), mirrored_limits_of(limits))
        .times()
        .total()
  }

  // The exception is for the library's multiplication and division, which are recursive.
  claim never panics except ["deep recursion"]
  claim terminates

  if origin == destination {
    return Trip {
      origin,
      destination,
      limits,
      level_time,
      verdict: none,
      phases: [],
      scale: Integer.from_int(1),
    }
  }

  distance = distance_between(origin, destination)
  profile = if limits.are_mirrored() {
    mirrored_profile(distance, limits)
  } else {
    drive_profile(distance, limits, level_time)
  }

  Profile { verdict, times, jerks, scale } = profile
  start = in_units(origin.units, position_unit).mul(scale)
  signed_jerks = if destination > origin { jerks } else { jerks.neg() }
  phases = motion.lay_out(start, times, signed_jerks)

  spec course = Course.of(start.value(), times, signed_jerks)
  proof times_give_the_stages(profile, phases, limits)
  proof safe_either_way(profile, course, origin, destination, limits)
  proof motion.phases_stay_within(phases, course, limits.bounds(origin, destination, scale.value()))
  proof if limits.leveling is some(leveling) {
    zone = leveling.zone(origin, destination, scale.value())
    motion.phases_obey(phases, course, limits.bounds(origin, destination, scale.value()), zone)
  }

  proof if limits.are_mirrored() {
    quickest = quickest_by_formula(distance, mirrored_limits_of(limits))

    // Without this step, the claim on the total time takes a much longer search.
    prove motion.total_time(phases) == quickest.times().total()
    shape_holds_in_seconds(quickest.shape, origin, destination, limits, million)
    phases_suit_shape(phases, course, quickest)
  }

  Trip { origin, destination, limits, level_time, verdict, phases, scale }
}

// No limit is exceeded at the instant that's `elapsed / parts` microseconds into a phase.
pub proof fn limits_hold_at_every_instant(ride: Trip, index: Size, elapsed: Int, parts: Int) {
  require index < ride.phases.size, parts > 0
  require 0 <= elapsed <= ride.phases[index].duration.value() * parts
  claim ride.phases[index].is_within_at(ride.bounds(), elapsed, parts)

  motion.ends_bound_every_instant(ride.phases[index], ride.bounds(), elapsed, parts)
}

// Within the leveling distance of the floor, or exactly that far from it, the car is never faster
// than leveling speed.
pub proof fn levels_at_every_instant(
  ride: Trip,
  leveling: Leveling,
  index: Size,
  elapsed: Int,
  parts: Int,
) {
  spec unit_x6 = 6 * micrometer(ride.scale.value()) * parts * parts * parts
  spec limit_x2 = 2 * leveling.speed.units * ride.speed_millionth() * parts * parts

  require ride.limits.leveling == leveling, index < ride.phases.size, parts > 0
  require 0 <= elapsed <= ride.phases[index].duration.value() * parts

  spec state = ride.phases[index].state_at(elapsed, parts)
  spec left_x6 = ride.destination.units * unit_x6 - state.position_x6
  claim if max(left_x6, -left_x6) <= leveling.distance.units * unit_x6 {
    -limit_x2 <= state.speed_x2 <= limit_x2
  }

  zone = leveling.zone(ride.origin, ride.destination, ride.scale.value())
  motion.every_instant_obeys(ride.phases[index], ride.bounds(), zone, elapsed, parts)
  prove zone.in_parts(parts).gap_x6(state)
    == signed(left_x6, ride.origin, ride.destination) - leveling.distance.units * unit_x6
}

// The car is never behind the floor that it left, or past the one that it's going to.
pub proof fn stays_between_the_floors(ride: Trip, index: Size, elapsed: Int, parts: Int) {
  spec unit = micrometer(ride.scale.value())
  spec origin = motion.resting_at(ride.origin.units * unit).in_parts(parts).position_x6
  spec destination = motion.resting_at(ride.destination.units * unit).in_parts(parts).position_x6

  require index < ride.phases.size, parts > 0
  require 0 <= elapsed <= ride.phases[index].duration.value() * parts

  claim min(origin, destination)
    <= ride.phases[index].state_at(elapsed, parts).position_x6
    <= max(origin, destination)

  last = ride.spec_end()
  motion.every_instant_is_on_the_way(
    ride.phases,
    ride.spec_start(),
    last,
    ride.bounds(),
    index,
    elapsed,
    parts,
  )
  cube = parts * parts * parts
  if ride.destination >= ride.origin {
    mul_monotonic(last.position_x6, 6 * ride.destination.units * unit, cube)
  } else {
    mul_monotonic(6 * ride.destination.units * unit, last.position_x6, cube)
  }
}

// No trip that's made of the same seven phases, and that covers the distance within the limits, is
// more than 4 microseconds quicker. The rival's times are in microseconds / `parts`.
pub proof fn no_rival_is_quicker(
  origin: Meters,
  destination: Meters,
  limits: Limits,
  rival: Times,
  parts: Int,
) {
  spec d = micrometers_between(origin, destination) * million * million * million
  spec v = limits.speed.units * million * million
  spec a = limits.acceleration.units * million

  require origin != destination, limits.are_mirrored()
  require parts > 0, rival.fit_in_parts(parts, d, v, a, limits.jerk.units)

  claim (motion.total_time(plan(origin, destination, limits).phases) - 4) * parts <= rival.total()

  mirrored.no_rival_is_quicker(
    distance_between(origin, destination),
    mirrored_limits_of(limits),
    rival,
    parts,
  )
}

pub fn Trip.is_up(self) -> Bool { @destination > @origin }

// In micrometers.
pub fn Trip.distance(self) -> Integer {
  claim result.value() == micrometers_between(@origin, @destination)

  Integer.from_int(@destination.units).sub_int(@origin.units).abs()
}

// In microseconds.
pub fn Trip.duration(self) -> Integer {
  claim result.value() == motion.total_time(@phases)

  var total = zero
  for phase in @phases { total = total.add(phase.duration) }
  total
}

// Where the phases leave the car.
pub fn Trip.end(self) -> Motion {
  claim result.state() == @spec_end()

  if @phases.last() is some(last) { return last.after(last.duration) }
  Motion.at_rest(in_units(@origin.units, position_unit).mul(@scale))
}

pub spec fn Trip.spec_start(self) -> State {
  motion.resting_at(@origin.units * micrometer(@scale.value()))
}

pub spec fn Trip.spec_end(self) -> State {
  if @phases.last() is some(last) { last.end() } else { @spec_start() }
}

pub spec fn Trip.bounds(self) -> Bounds { @limits.bounds(@origin, @destination, @scale.value()) }

// A millionth of a m/s and of a m/s², in the trip's own units.
pub spec fn Trip.speed_millionth(self) -> Int { million * million * @scale.value() }
pub spec fn Trip.acceleration_millionth(self) -> Int { million * @scale.value() }
