// The drive planner, for a file with `braking` or `leveling`. Such a trip's top speed has no simple
// formula, so it's found by a search, and each change of speed gets its own jerk. The mirrored
// planner serves every other file, and its heading says why there are two.
//
// Time is in whole ticks, and distance may be in any unit, as long as the limits use the same ones.
part proofs/drive_jerks, proofs/drive_level_time

import big { Integer }
import ./drive_reach
import ./exact { Cubic, Natural, Positive, at_least, divide, larger, smaller, zero }
import ./motion { Bounds, Course, Zone }
import ./schedule { Change, Jerks, Schedule, no_change }

// A level time may have made the distance longer than the file's.
pub data DriveLeveling { speed: Positive, distance: Positive }

// The file's limits, in the planner's units.
pub data DriveLimits {
  speed: Positive,
  acceleration: Positive,
  braking: Positive,
  jerk: Positive,
  leveling: DriveLeveling?,
} where leveling is not some(slow) or not at_least(slow.speed, speed)

// Says that the distance is enough to level for this time, and then stop within the limits b and j.
pub spec fn DriveLeveling.is_long_enough_for(self, time: Int, b: Int, j: Int) -> Bool {
  left = @distance.value() - @speed.value() * time
  left >= 0 and drive_reach.can_stop(left, @speed.value(), b, j)
}

// Says that the car can get up to leveling speed before the leveling distance, on a trip of d. That
// takes as far as it would to stop, with the same limits.
pub spec fn DriveLeveling.leaves_room_to_speed_up(self, d: Int, limits: DriveLimits) -> Bool {
  room = d - @distance.value()
  room > 0
    and drive_reach.can_stop(room, @speed.value(), limits.acceleration.value(), limits.jerk.value())
}

// Lengthens the distance, if that's needed to level for `time` and then stop. It's never shortened,
// since the car may not be any faster within it.
pub fn DriveLeveling.lasting(
  self,
  time: Positive,
  braking: Positive,
  jerk: Positive,
) -> DriveLeveling {
  claim result.speed.value() == @speed.value(), result.distance.value() >= @distance.value()
  claim result.is_long_enough_for(time.value(), braking.value(), jerk.value())

  stopping = drive_reach.stopping_distance(@speed, braking, jerk)
  distance = larger(@distance, @speed.mul(time).add(stopping))
  spec left = distance.value() - @speed.value() * time.value()
  proof more_room_is_enough(stopping.value(), left, @speed.value(), braking.value(), jerk.value())
  DriveLeveling { ..self, distance }
}

// The limits on a trip up, with lengths in units of 1 / `scale`.
pub spec fn DriveLimits.bounds(self, scale: Int) -> Bounds {
  Bounds.heading(
    true,
    @speed.value() * scale,
    @acceleration.value() * scale,
    @braking.value() * scale,
    @jerk.value() * scale,
  )
}

// The end of a trip up from 0 to d, in the same units.
pub spec fn DriveLeveling.zone(self, d: Int, scale: Int) -> Zone {
  Zone { is_up: true, edge: (d - @distance.value()) * scale, speed: @speed.value() * scale }
}

// Says that a change with these times can gain or lose this much speed within the limits a and j.
pub spec fn can_gain(change: Change, gain: Int, a: Int, j: Int) -> Bool {
  gain <= a * change.rise()
    and gain <= j * change.ramp.value() * change.rise()
    and if gain > 0 { change.ramp.value() > 0 } else { change.rise() == 0 }
}

// Says that it lasts at most 2 ticks more than the ideal change, which takes gain/a + a/j if
// there's a hold, and 2√(gain/j) if not.
spec fn is_prompt(change: Change, gain: Int, a: Int, j: Int) -> Bool {
  t = change.spec_duration() - 2
  t <= 0 or if gain * j >= a * a { t * a * j <= gain * j + a * a } else { t * t * j <= 4 * gain }
}

// Each time is the ideal one, rounded up to a whole tick.
fn quickest_change(gain: Natural, acceleration: Positive, jerk: Positive) -> Change {
  claim can_gain(result, gain.value(), acceleration.value(), jerk.value())
  claim is_prompt(result, gain.value(), acceleration.value(), jerk.value())

  if gain.is_zero() { return no_change }

  // Ramping up to full acceleration and straight down again gains a speed of a²/j.
  if at_least(gain.mul(jerk), acceleration.mul(acceleration)) {
    ramp = divide(acceleration, jerk, :ceiling)
    rise = divide(gain, acceleration, :ceiling)
    proof hold_fits(gain.value(), acceleration.value(), jerk.value(), ramp.value(), rise.value())
    Change { hold: rise.sub(ramp), ramp }
  } else {
    ramp = Cubic { squared: jerk }.solve(gain)
    proof ramps_fit(gain.value(), acceleration.value(), jerk.value(), ramp.value())
    Change { ramp, hold: zero }
  }
}

// The car speeds up from rest to `gain` above the `base` speed, cruises, and brakes to `base`.
pub data Run { base: Natural, gain: Natural, times: Schedule }

spec fn Run.fits(self, limits: DriveLimits) -> Bool {
  top = @base.value() + @gain.value()
  top <= limits.speed.value()
    and can_gain(@times.speed_up, top, limits.acceleration.value(), limits.jerk.value())
    and can_gain(@times.brake, @gain.value(), limits.braking.value(), limits.jerk.value())
    and (@gain.value() > 0 or @times.cruise.value() == 0)
}

spec fn Run.changes_promptly(self, limits: DriveLimits) -> Bool {
  top = @base.value() + @gain.value()
  is_prompt(@times.speed_up, top, limits.acceleration.value(), limits.jerk.value())
    and is_prompt(@times.brake, @gain.value(), limits.braking.value(), limits.jerk.value())
}

// Says that the run fits the limits, and ends as soon as it has braked to `base`.
spec fn Run.ends_at(self, base: Int, limits: DriveLimits) -> Bool {
  @fits(limits) and @base.value() == base and @times.level.value() == 0 and @times.stop.rise() == 0
}

spec fn Run.spec_distance_x2(self) -> Int {
  @gain.value() * @times.spec_fast_span_x2() + @base.value() * @times.spec_level_span_x2()
}

// Puts the runs in order of length. Each unit of effort adds a unit of speed until the car reaches
// its limit, and then a tick of cruising.
fn Run.at(effort: Natural, base: Natural, limits: DriveLimits) -> Run {
  require not at_least(base, limits.speed)
  claim result.ends_at(base.value(), limits), result.changes_promptly(limits)
  claim result.gain.value() == min(effort.value(), limits.speed.value() - base.value())
  claim result.gain.value() + result.times.cruise.value() == effort.value()

  gain = smaller(effort, limits.speed.sub(base))
  times = Schedule {
    speed_up: quickest_change(base.add(gain), limits.acceleration, limits.jerk),
    cruise: effort.sub(gain),
    brake: quickest_change(gain, limits.braking, limits.jerk),
    level: zero,
    stop: no_change,
  }

  Run { base, gain, times }
}

fn Run.fast_x2(self) -> Natural { @gain.mul(@times.fast_span_x2()) }

fn Run.distance_x2(self) -> Natural {
  claim result.value() == @spec_distance_x2()

  @fast_x2().add(@base.mul(@times.level_span_x2()))
}

// `long` is the first run that gains some speed and covers a distance, and `short` is the one
// before.
data Bracket { short: Run, long: Run }

// The long run goes a little too far, unless the ideal times are whole ticks.
fn search(distance: Positive, base: Natural, limits: DriveLimits) -> Bracket {
  require not at_least(base, limits.speed)
  claim result.short.ends_at(base.value(), limits), result.long.ends_at(base.value(), limits)
  claim result.short.gain.value() == 0 or result.short.spec_distance_x2() < 2 * distance.value()
  claim result.long.gain.value() > 0, result.long.spec_distance_x2() >= 2 * distance.value()
  claim result.long.changes_promptly(limits)

  var low = zero, high = limits.speed.add(distance)
  var short = Run.at(low, base, limits), long = Run.at(high, base, limits)
  while at_least(high, low.add_int(2)) {
    invariant 0 <= low.value() < high.value()
    invariant long.gain.value() > 0, long.spec_distance_x2() >= 2 * distance.value()
    decreases high.value() - low.value()

    middle = low.add(high).shr(1)
    run = Run.at(middle, base, limits)
    if at_least(run.distance_x2(), distance.mul_int(2)) {
      high = middle
      long = run
    } else {
      low = middle
      short = run
    }
  }

  Bracket { short, long }
}

// The car's speed is the sum of two parts, which it gains together. Braking sheds the fast part,
// which is at most the run's `gain`, and stopping sheds the level part, which is at most its
// `base`. `fast_x2` and `level_x2` are twice the distance that each covers, and are 0 for a part
// that the trip doesn't have.
pub data DriveTiming { run: Run, fast_x2: Natural, level_x2: Natural }

// Says that the parts add up to the distance d, and can cover it within the limits.
pub spec fn DriveTiming.fits(self, d: Int, limits: DriveLimits) -> Bool {
  Run { base, gain, times } = @run
  @run.fits(limits)
    and can_gain(times.stop, base.value(), limits.braking.value(), limits.jerk.value())
    and @fast_x2.value() + @level_x2.value() == 2 * d
    and @fast_x2.value() <= gain.value() * times.spec_fast_span_x2()
    and @level_x2.value() <= base.value() * times.spec_level_span_x2()
    and @has_its_ramps()
}

// Says that the car is never above leveling speed, or has braked to it by the leveling distance.
pub spec fn DriveTiming.levels(self, d: Int, leveling: DriveLeveling) -> Bool {
  Run { base, gain, times } = @run
  approach_x2 =
    @fast_x2.value() + base.value() * (times.spec_fast_span_x2() + times.brake.spec_duration())
  0 < base.value() <= leveling.speed.value()
    and (gain.value() == 0 or approach_x2 <= 2 * (d - leveling.distance.value()))
}

// Says that leveling and a prompt stop cover the leveling distance, or would with one more tick.
pub spec fn DriveTiming.levels_throughout(
  self,
  leveling: DriveLeveling,
  limits: DriveLimits,
) -> Bool {
  Schedule { level, stop, .. } = @run.times
  speed = leveling.speed.value()
  is_prompt(stop, speed, limits.braking.value(), limits.jerk.value())
    and speed * (2 * (level.value() + 1) + stop.spec_duration()) >= 2 * leveling.distance.value()
}

pub spec fn DriveTiming.has_its_ramps(self) -> Bool {
  @run.times.speed_up.ramp.value() > 0
    and (@fast_x2.value() > 0) == (@run.times.brake.ramp.value() > 0)
    and (@level_x2.value() > 0) == (@run.times.stop.ramp.value() > 0)
}

// Leveling speed is the whole trip's limit, so the car levels where it would cruise, and stops
// where it would brake.
fn only_leveling(distance: Positive, limits: DriveLimits, leveling: DriveLeveling) -> DriveTiming {
  require not at_least(leveling.speed, limits.speed)
  claim result.fits(distance.value(), limits), result.levels(distance.value(), leveling)
  claim result.run.times.only_levels()
  claim if leveling.leaves_room_to_speed_up(distance.value(), limits) {
    result.levels_throughout(leveling, limits)
  }

  slow = DriveLimits { ..limits, speed: leveling.speed, leveling: none }
  Run { gain, times, .. } = search(distance, zero, slow).long
  Schedule { speed_up, cruise, brake, .. } = times
  leveled = Schedule { speed_up, cruise: zero, brake: no_change, level: cruise, stop: brake }
  proof slow_trip_levels_throughout(leveled, gain.value(), distance.value(), leveling, limits)
  run = Run { base: gain, gain: zero, times: leveled }
  DriveTiming { run, fast_x2: zero, level_x2: distance.mul_int(2) }
}

// Adds a stop to the run, and enough leveling for the two to cover at least `left_x2` / 2.
fn Run.finished(self, left_x2: Integer, limits: DriveLimits) -> Run {
  require not @base.is_zero()
  claim result.base.value() == @base.value(), result.gain.value() == @gain.value()
  claim result.times.speed_up == @times.speed_up, result.times.cruise == @times.cruise
  claim result.times.brake == @times.brake
  claim can_gain(result.times.stop, @base.value(), limits.braking.value(), limits.jerk.value())
  claim is_prompt(result.times.stop, @base.value(), limits.braking.value(), limits.jerk.value())
  claim @base.value() * (2 * result.times.level.value() + result.times.stop.spec_duration())
    >= left_x2.value()

  stop = quickest_change(@base, limits.braking, limits.jerk)
  level = divide(left_x2.sub(@base.mul(stop.duration())), @base.mul_int(2), :ceiling)
  Run { ..self, times: Schedule { ..@times, level: larger(level, zero), stop } }
}

// With its times rounded up, the car would go too far, so one part of its speed is eased.
fn with_leveling(distance: Positive, limits: DriveLimits, leveling: DriveLeveling) -> DriveTiming {
  require not at_least(leveling.speed, limits.speed), not at_least(leveling.distance, distance)
  proved require leveling.leaves_room_to_speed_up(distance.value(), limits)
  claim result.fits(distance.value(), limits), result.levels(distance.value(), leveling)
  claim result.levels_throughout(leveling, limits)

  Bracket { short, long } = search(distance.sub(leveling.distance), leveling.speed, limits)
  distance_x2 = distance.mul_int(2)

  // That's the fast part if it can be, since easing a low leveling speed could cost a lot of time.
  run = long.finished(leveling.distance.mul_int(2), limits)
  level_x2 = run.base.mul(run.times.level_span_x2())
  prove run.times.spec_fast_span_x2() == long.times.spec_fast_span_x2()
  prove level_x2.value()
    >= long.base.value() * long.times.spec_level_span_x2() + 2 * leveling.distance.value()
  if not at_least(level_x2, distance_x2) {
    return DriveTiming { run, fast_x2: distance_x2.sub(level_x2), level_x2 }
  }

  // If that would leave none of it, the fast part saves only a few ticks. Then the car can afford
  // to brake early, and make up the distance by leveling.
  if short.gain.is_zero() { return only_leveling(distance, limits, leveling) }
  early = short.finished(distance_x2.sub(short.distance_x2()), limits)
  prove early.times.spec_fast_span_x2() == short.times.spec_fast_span_x2()
  fast_x2 = early.fast_x2()
  DriveTiming { run: early, level_x2: distance_x2.sub(fast_x2), fast_x2 }
}

// Returns whole times that are within a few ticks of the ideal ones, and are those if they can be.
pub fn quickest_by_search(distance: Positive, limits: DriveLimits) -> DriveTiming {
  claim never panics except ["deep recursion"]
  claim terminates
  claim result.fits(distance.value(), limits)
  claim if limits.leveling is some(leveling) {
    result.levels(distance.value(), leveling)
      and if drive_reach.runs_above(leveling, distance, limits) {
        result.levels_throughout(leveling, limits)
      } else {
        result.run.times.only_levels()
      }
  } else {
    result.run.times.never_levels()
  }

  if limits.leveling is some(leveling) {
    if not drive_reach.runs_above(leveling, distance, limits) {
      return only_leveling(distance, limits, leveling)
    }

    return with_leveling(distance, limits, leveling)
  }

  DriveTiming {
    run: search(distance, zero, limits).long,
    fast_x2: distance.mul_int(2),
    level_x2: zero,
  }
}

// The smaller of the parts that the trip has.
pub fn DriveTiming.least_part_x2(self) -> Integer {
  if @fast_x2.is_zero() { return @level_x2 }
  if @level_x2.is_zero() { @fast_x2 } else { smaller(@fast_x2, @level_x2) }
}

// Twice the distance that each part covers for a unit of jerk in the change that sheds it.
spec fn DriveTiming.spec_fast_leverage_x2(self) -> Int {
  @run.times.brake.spec_gain_per_jerk() * @run.times.spec_fast_span_x2()
}

spec fn DriveTiming.spec_level_leverage_x2(self) -> Int {
  @run.times.stop.spec_gain_per_jerk() * @run.times.spec_level_span_x2()
}

fn DriveTiming.fast_leverage_x2(self) -> Natural {
  claim result.value() == @spec_fast_leverage_x2()

  @run.times.brake.gain_per_jerk().mul(@run.times.fast_span_x2())
}

fn DriveTiming.level_leverage_x2(self) -> Natural {
  claim result.value() == @spec_level_leverage_x2()

  @run.times.stop.gain_per_jerk().mul(@run.times.level_span_x2())
}

pub spec fn DriveTiming.spec_grain_x2(self) -> Int {
  @run.times.speed_up.spec_gain_per_jerk() * (@spec_fast_leverage_x2() + @spec_level_leverage_x2())
}

// Twice the distance that the car may lose when `jerks` rounds down, at a scale of 1.
pub fn DriveTiming.grain_x2(self) -> Natural {
  claim result.value() == @spec_grain_x2()

  @run.times.speed_up.gain_per_jerk().mul(@fast_leverage_x2().add(@level_leverage_x2()))
}

// Says that the jerk covers the distance, or would with at most `step` more.
spec fn covers(jerk: Int, distance: Int, leverage: Int, step: Int) -> Bool {
  if leverage == 0 {
    jerk == 0 and distance == 0
  } else {
    jerk >= 0 and jerk * leverage <= distance < (jerk + step) * leverage
  }
}

pub spec fn DriveTiming.is_covered_by(self, jerks: Jerks, scale: Int) -> Bool {
  step = @run.times.speed_up.spec_gain_per_jerk()
  jerks.are_balanced(@run.times)
    and jerks.speed_up.value() >= 0
    and covers(jerks.brake.value(), @fast_x2.value() * scale, @spec_fast_leverage_x2(), step)
    and covers(jerks.stop.value(), @level_x2.value() * scale, @spec_level_leverage_x2(), step)
}

// Returns the jerks that make each part cover its distance, in units of 1 / `scale`. They're
// rounded down, so the car can't exceed a limit or pass the floor.
pub fn DriveTiming.jerks(self, scale: Positive) -> Jerks {
  proved require @has_its_ramps()
  claim @is_covered_by(result, scale.value())

  times = @run.times
  brake = jerk_to_cover(@fast_x2.mul(scale), @fast_leverage_x2())
  stop = jerk_to_cover(@level_x2.mul(scale), @level_leverage_x2())

  // The car only ends at rest if speeding up gains exactly the speed that it then loses.
  step = times.speed_up.gain_per_jerk()
  top_speed = speed_lost(times, brake, stop)
  speed_up = divide(top_speed, step, :floor)
  if at_least(speed_up.mul(step), top_speed) { return Jerks { speed_up, brake, stop } }

  // No whole jerk does, but one will if the other two are multiples of its gain per jerk.
  brake_steps = divide(brake, step, :floor)
  stop_steps = divide(stop, step, :floor)
  Jerks {
    speed_up: speed_lost(times, brake_steps, stop_steps),
    brake: brake_steps.mul(step),
    stop: stop_steps.mul(step),
  }
}

fn jerk_to_cover(distance: Natural, leverage: Natural) -> Natural {
  require distance.is_zero() == leverage.is_zero()
  claim covers(result.value(), distance.value(), leverage.value(), 1)

  if distance.is_zero() { zero } else { divide(distance, leverage, :floor) }
}

fn speed_lost(times: Schedule, brake: Natural, stop: Natural) -> Natural {
  claim result.value()
    == brake.value() * times.brake.spec_gain_per_jerk()
      + stop.value() * times.stop.spec_gain_per_jerk()

  brake.mul(times.brake.gain_per_jerk()).add(stop.mul(times.stop.gain_per_jerk()))
}

// The jerks keep the car within the limits, and bring it to rest at most a grain short.
pub proof fn jerks_are_safe(
  timing: DriveTiming,
  jerks: Jerks,
  d: Int,
  limits: DriveLimits,
  scale: Int,
) {
  spec course = Course.of(0, timing.run.times, jerks)

  require scale > 0, timing.fits(d, limits), timing.is_covered_by(jerks, scale)

  claim course.fits(limits.bounds(scale))
  claim course.end_speed() == 0, 0 <= 2 * d * scale - course.travel_x2() <= timing.spec_grain_x2()

  eased_course_fits(timing, jerks, d, limits, scale)
  eased_course_arrives(timing, jerks, d, limits, scale)
}

// A trip that levels throughout a distance with room for this time levels for about that long.
pub proof fn levels_for_the_time(
  timing: DriveTiming,
  leveling: DriveLeveling,
  limits: DriveLimits,
  time: Int,
) {
  spec b = limits.braking.value()
  spec j = limits.jerk.value()

  require timing.levels_throughout(leveling, limits), leveling.is_long_enough_for(time, b, j)

  claim timing.run.times.level.value() >= time - 2

  speed = leveling.speed.value()
  prompt_change_fits(timing.run.times.stop, leveling.distance.value() - speed * time, speed, b, j)
}

// The jerks also keep the car to leveling speed near the floor.
pub proof fn jerks_level_in_time(
  timing: DriveTiming,
  jerks: Jerks,
  d: Int,
  limits: DriveLimits,
  leveling: DriveLeveling,
  scale: Int,
) {
  require scale > 0, timing.fits(d, limits), timing.is_covered_by(jerks, scale)
  require timing.levels(d, leveling)
  claim Course.of(0, timing.run.times, jerks).obeys(leveling.zone(d, scale))

  eased_course_levels(timing, jerks, d, limits, leveling, scale)
}
