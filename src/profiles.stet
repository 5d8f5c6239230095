// Hands the engineer's limits to either planner, and turns its answer into the times and the exact
// jerks of a trip up.
part proofs/profiles_jerks

import big { Integer }
import ./drive { DriveLeveling, DriveLimits, DriveTiming, quickest_by_search }
import ./drive_reach
import ./exact { Natural, Positive, at_least, cancel, divide, smaller, zero }
import ./limits { Leveling, Limits }
import ./mirrored { MirroredLimits, MirroredTiming, Times, quickest_by_formula }
import ./motion { Bounds, Course, Leg, Zone }
import ./schedule { Jerks, Schedule }
import ./units {
  Seconds, acceleration_unit, in_units, is_power_of_ten, million, position_unit, speed_unit,
}
import ./verdicts { Verdict }

// A trip ends less than 0.0001 mm short, so its last position rounds to the floor's exact height.
const landing_tolerance = position_unit / 10

// A trip as it would be if it went up. The jerks are in units of 1 / `scale`.
pub data Profile { verdict: Verdict, times: Schedule, jerks: Jerks, scale: Positive }

// Says that it keeps to the limits, and ends at rest less than the tolerance short of d.
pub spec fn Profile.is_safe(self, d: Int, limits: Limits) -> Bool {
  course = Course.of(0, @times, @jerks)
  scale = @scale.value()
  is_power_of_ten(scale)
    and course.fits(upward_bounds(limits, scale))
    and course.end_speed() == 0
    and 0 <= 2 * d * scale - course.travel_x2() < 2 * scale * landing_tolerance
    and if limits.leveling is some(leveling) { course.obeys(upward_zone(leveling, d, scale)) }
}

spec fn upward_bounds(limits: Limits, scale: Int) -> Bounds {
  Bounds.heading(
    true,
    limits.speed.units * speed_unit * scale,
    limits.acceleration.units * acceleration_unit * scale,
    (limits.braking else limits.acceleration).units * acceleration_unit * scale,
    limits.jerk.units * scale,
  )
}

spec fn upward_zone(leveling: Leveling, d: Int, scale: Int) -> Zone {
  Zone {
    is_up: true,
    edge: (d - leveling.distance.units * position_unit) * scale,
    speed: leveling.speed.units * speed_unit * scale,
  }
}

// Says that it has the ramps that the limits call for, and no time in a phase that they or the
// verdict rule out.
pub spec fn Profile.has_its_times(self, limits: Limits) -> Bool {
  @times.speed_up.ramp.value() > 0
    and (@verdict is not :only_levels or @times.only_levels())
    and if limits.leveling is none {
      @times.brake.ramp.value() > 0 and @times.never_levels()
    } else {
      @times.stop.ramp.value() > 0
    }
}

// Says that the profile has these times, and brakes with the jerk that it speeds up with.
pub spec fn Profile.mirrors(self, times: MirroredTiming) -> Bool {
  @verdict == :runs(times.shape) and @times == times.schedule() and @jerks.brake == @jerks.speed_up
}

// Returns the least power of ten that makes a unit of jerk fine enough to land the car within the
// tolerance. `leverage` is how far the car travels for each unit of jerk.
fn scale_for(leverage: Natural, tolerance: Positive) -> Positive {
  claim leverage.value() <= result.value() * tolerance.value()
  claim is_power_of_ten(result.value())

  var scale: Positive = Integer.from_int(1)
  while not at_least(scale.mul(tolerance), leverage) {
    decreases leverage.value() - scale.value()

    // allow(slow-guard): this runs a few dozen times at most, on numbers of a few words.
    scale = scale.mul_int(10)
  }

  scale
}

pub fn mirrored_limits_of(limits: Limits) -> MirroredLimits {
  MirroredLimits {
    speed: in_units(limits.speed.units, speed_unit),
    acceleration: in_units(limits.acceleration.units, acceleration_unit),
    jerk: in_units(limits.jerk.units, 1),
  }
}

pub fn mirrored_profile(distance: Positive, limits: Limits) -> Profile {
  require limits.are_mirrored()
  claim result.is_safe(distance.value(), limits), result.has_its_times(limits)
  claim result.mirrors(quickest_by_formula(distance, mirrored_limits_of(limits)))

  times = quickest_by_formula(distance, mirrored_limits_of(limits))

  // The jerk is rounded down, so the car can't exceed a limit or pass the floor.
  leverage = times.leverage()
  scale = scale_for(leverage, Integer.from_int(landing_tolerance))
  jerk = divide(distance.mul(scale), leverage, :floor)

  spec j = jerk.value()
  spec d = distance.value()
  prove 0 <= d * scale.value() - j * leverage.value() < leverage.value()
  prove j >= 0

  jerks = Jerks { speed_up: jerk, brake: jerk, stop: zero }
  proof mirrored_course_is_safe(
    Course.of(0, times.schedule(), jerks),
    limits,
    times.times(),
    scale.value(),
    d,
    j,
  )
  Profile { verdict: :runs(times.shape), times: times.schedule(), jerks, scale }
}

fn drive_limits_of(limits: Limits, level_time: Seconds?) -> DriveLimits {
  MirroredLimits { speed, acceleration, jerk } = mirrored_limits_of(limits)
  braking = in_units((limits.braking else limits.acceleration).units, acceleration_unit)
  leveling = if limits.leveling is some(slow) {
    some(drive_leveling_of(slow, level_time, braking, jerk))
  } else {
    none
  }

  DriveLimits { speed, acceleration, braking, jerk, leveling }
}

// The planner knows only a leveling distance, so a level time becomes the distance that it takes.
fn drive_leveling_of(
  leveling: Leveling,
  level_time: Seconds?,
  braking: Positive,
  jerk: Positive,
) -> DriveLeveling {
  claim is_kept_by(leveling, result)
  claim if level_time is some(time) {
    result.is_long_enough_for(time.units, braking.value(), jerk.value())
  }

  given = DriveLeveling {
    speed: in_units(leveling.speed.units, speed_unit),
    distance: in_units(leveling.distance.units, position_unit),
  }

  time = level_time else return given
  given.lasting(Integer.from_int(time.units), braking, jerk)
}

// A level time may have lengthened the drive's leveling distance, which then includes the file's.
spec fn is_kept_by(leveling: Leveling, longer: DriveLeveling) -> Bool {
  longer.speed.value() == leveling.speed.units * speed_unit
    and longer.distance.value() >= leveling.distance.units * position_unit
}

// The landing tolerance alone would let rounding take away much of a tiny part's jerk, or all of
// it, so it may take at most a millionth of any part.
fn drive_scale(grain_x2: Natural, least_part_x2: Positive) -> Positive {
  claim is_power_of_ten(result.value())
  claim grain_x2.value() <= result.value() * min(landing_tolerance, least_part_x2.value())

  millionth = divide(least_part_x2, Integer.from_int(million), :ceiling)
  tolerance = smaller(Integer.from_int(landing_tolerance), millionth)
  scale_for(grain_x2, tolerance)
}

pub fn drive_profile(distance: Positive, limits: Limits, level_time: Seconds?) -> Profile {
  proved require level_time is none or limits.leveling is not none
  claim result.is_safe(distance.value(), limits), result.has_its_times(limits)
  claim if level_time is some(time) and result.verdict is :runs(_) {
    result.times.level.value() >= time.units - 2
  }

  drive_limits = drive_limits_of(limits, level_time)
  quickest = quickest_by_search(distance, drive_limits)
  scale = drive_scale(quickest.grain_x2(), quickest.least_part_x2())
  jerks = quickest.jerks(scale)
  verdict = drive_reach.verdict(distance, drive_limits)
  proof if level_time is some(time) and drive_limits.leveling is some(slow) {
    if verdict is :runs(_) {
      drive.levels_for_the_time(quickest, slow, drive_limits, time.units)
    }
  }

  spec timed = quickest
  profile = Profile { verdict, times: quickest.run.times, jerks, scale }
  proof drive_profile_is_safe(profile, timed, distance.value(), drive_limits, limits)
  profile
}
