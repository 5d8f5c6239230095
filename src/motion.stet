// How the car moves under constant jerk, and the phases that make up a trip. The units are the
// caller's, as in the planners.
part proofs/motion_phases, proofs/motion_instants, proofs/motion_progress, proofs/motion_zone

import big { Integer }
import ./exact { Positive, zero }
import ./schedule { Change, Jerks, Schedule }

// The position is kept times 6 and the speed times 2, so that both stay whole numbers.
pub data Motion { position_x6: Integer, speed_x2: Integer, acceleration: Integer }

// A Motion in plain numbers, for claims.
pub spec data State { position_x6: Int, speed_x2: Int, acceleration: Int }

pub spec fn Motion.state(self) -> State {
  State {
    position_x6: @position_x6.value(),
    speed_x2: @speed_x2.value(),
    acceleration: @acceleration.value(),
  }
}

pub spec fn resting_at(position: Int) -> State {
  State { position_x6: 6 * position, speed_x2: 0, acceleration: 0 }
}

// x + v·t + a·t²/2 + j·t³/6, and its first two derivatives.
pub spec fn State.after(self, j: Int, t: Int) -> State {
  State {
    position_x6: @position_x6 + 3 * @speed_x2 * t + 3 * @acceleration * t * t + j * t * t * t,
    speed_x2: @speed_x2 + 2 * @acceleration * t + j * t * t,
    acceleration: @acceleration + j * t,
  }
}

pub fn Motion.at_rest(position: Integer) -> Motion {
  claim result.state() == resting_at(position.value())

  Motion { position_x6: position.mul_int(6), speed_x2: zero, acceleration: zero }
}

pub fn Motion.after(self, jerk: Integer, time: Integer) -> Motion {
  claim result.state() == @state().after(jerk.value(), time.value())

  gained = jerk.mul(time)
  moved = gained.add(@acceleration.mul_int(3)).mul(time).add(@speed_x2.mul_int(3)).mul(time)
  Motion {
    position_x6: @position_x6.add(moved),
    speed_x2: @speed_x2.add(gained.add(@acceleration.mul_int(2)).mul(time)),
    acceleration: @acceleration.add(gained),
  }
}

// `jerk_sign` is 1 where the jerk is in the direction of travel.
pub table Stage | jerk_sign: Int | title: Str {
  ramp_up       | 1              | "ramp acceleration up"
  hold          | 0              | "hold acceleration"
  ramp_down     | -1             | "ramp acceleration down"
  cruise        | 0              | "cruise"
  brake_on      | -1             | "ramp braking up"
  brake_hold    | 0              | "hold braking"
  brake_off     | 1              | "ramp braking down"
  level         | 0              | "level"
  stop_on       | -1             | "ramp stopping up"
  stop_hold     | 0              | "hold stopping"
  stop_off      | 1              | "ramp stopping down"
}

pub fn Stage.duration(self, times: Schedule) -> Integer {
  match self {
    :ramp_up | :ramp_down => times.speed_up.ramp
    :hold => times.speed_up.hold
    :cruise => times.cruise
    :brake_on | :brake_off => times.brake.ramp
    :brake_hold => times.brake.hold
    :level => times.level
    :stop_on | :stop_off => times.stop.ramp
    :stop_hold => times.stop.hold
  }
}

pub fn Stage.jerk(self, jerks: Jerks) -> Integer {
  match self {
    :ramp_up | :hold | :ramp_down | :cruise => jerks.speed_up.mul_int(@jerk_sign)
    :brake_on | :brake_hold | :brake_off | :level => jerks.brake.mul_int(@jerk_sign)
    :stop_on | :stop_hold | :stop_off => jerks.stop.mul_int(@jerk_sign)
  }
}

pub data Phase { stage: Stage, duration: Positive, jerk: Integer, start: Motion }

pub fn Phase.after(self, elapsed: Integer) -> Motion { @start.after(@jerk, elapsed) }

pub spec fn Phase.end(self) -> State { @start.state().after(@jerk.value(), @duration.value()) }

// Says that following the phases takes the car from `start` to `end`, with no jump between them.
pub spec fn leads(phases: [Phase], start: State, end: State) -> Bool {
  last = phases.last() else return start == end
  phases[0].start.state() == start
    and last.end() == end
    and every i in 1..phases.size { phases[i].start.state() == phases[i - 1].end() }
}

pub spec fn total_time(phases: [Phase]) -> Int { phases.sum(phase => phase.duration.value()) }

pub spec fn has_stage(phases: [Phase], stage: Stage) -> Bool {
  any phase in phases { phase.stage == stage }
}

// Says that the phases come in their usual order, with none twice.
pub spec fn are_in_order(phases: [Phase]) -> Bool {
  every i in 1..phases.size { Int(phases[i - 1].stage) < Int(phases[i].stage) }
}

// Speed has a bound on each side, so that a claim can also rule out moving the wrong way. So has
// acceleration, since braking has its own limit.
pub spec data Bounds {
  min_speed: Int,
  max_speed: Int,
  min_acceleration: Int,
  max_acceleration: Int,
  jerk: Int,
}

// The bounds for a trip up, or for one down.
pub spec fn Bounds.heading(
  is_up: Bool,
  speed: Int,
  acceleration: Int,
  braking: Int,
  jerk: Int,
) -> Bounds {
  Bounds {
    min_speed: if is_up { 0 } else { -speed },
    max_speed: if is_up { speed } else { 0 },
    min_acceleration: if is_up { -braking } else { -acceleration },
    max_acceleration: if is_up { acceleration } else { braking },
    jerk,
  }
}

pub spec fn Bounds.contain(self, state: State) -> Bool {
  2 * @min_speed <= state.speed_x2 <= 2 * @max_speed
    and @min_acceleration <= state.acceleration <= @max_acceleration
}

// Says that a phase is within the bounds at both ends, and that its acceleration doesn't change
// sign. Then it's within them throughout.
pub spec fn Bounds.allow(self, start: State, jerk: Int, end: State) -> Bool {
  -@jerk <= jerk <= @jerk
    and @contain(start)
    and @contain(end)
    and (min(start.acceleration, end.acceleration) >= 0
      or max(start.acceleration, end.acceleration) <= 0)
}

pub spec fn Phase.is_within(self, bounds: Bounds) -> Bool {
  bounds.allow(@start.state(), @jerk.value(), @end())
}

// To speak of an instant between two ticks, split each tick into `parts`, and each unit of length
// into the cube of that. A jerk is the same number in those units.
pub spec fn State.in_parts(self, parts: Int) -> State {
  State {
    position_x6: @position_x6 * parts * parts * parts,
    speed_x2: @speed_x2 * parts * parts,
    acceleration: @acceleration * parts,
  }
}

pub spec fn Bounds.in_parts(self, parts: Int) -> Bounds {
  Bounds {
    min_speed: @min_speed * parts * parts,
    max_speed: @max_speed * parts * parts,
    min_acceleration: @min_acceleration * parts,
    max_acceleration: @max_acceleration * parts,
    jerk: @jerk,
  }
}

// Where the car is `elapsed / parts` ticks into the phase, in the finer units.
pub spec fn Phase.state_at(self, elapsed: Int, parts: Int) -> State {
  @start.state().in_parts(parts).after(@jerk.value(), elapsed)
}

// Says that the car is within the bounds `elapsed / parts` ticks into the phase.
pub spec fn Phase.is_within_at(self, bounds: Bounds, elapsed: Int, parts: Int) -> Bool {
  -bounds.jerk <= @jerk.value() <= bounds.jerk
    and bounds.in_parts(parts).contain(@state_at(elapsed, parts))
}

pub proof fn ends_bound_every_instant(phase: Phase, bounds: Bounds, elapsed: Int, parts: Int) {
  require phase.is_within(bounds), parts > 0, 0 <= elapsed <= phase.duration.value() * parts
  claim phase.is_within_at(bounds, elapsed, parts)

  start = phase.start.state().in_parts(parts)
  duration = phase.duration.value() * parts
  prove start.after(phase.jerk.value(), duration) == phase.end().in_parts(parts)
  finer_ticks_keep_bounds(bounds, phase.start.state(), parts)
  finer_ticks_keep_bounds(bounds, phase.end(), parts)
  ends_bound_each_tick(bounds.in_parts(parts), start, phase.jerk.value(), duration, elapsed)
}

// Says that the car hasn't gone down between the two states if the bounds rule that out, nor up.
pub spec fn Bounds.allow_move(self, earlier: State, later: State) -> Bool {
  (@min_speed < 0 or earlier.position_x6 <= later.position_x6)
    and (@max_speed > 0 or earlier.position_x6 >= later.position_x6)
}

pub proof fn every_instant_is_on_the_way(
  phases: [Phase],
  first: State,
  last: State,
  bounds: Bounds,
  index: Int,
  elapsed: Int,
  parts: Int,
) {
  require leads(phases, first, last), every phase in phases { phase.is_within(bounds) }
  require 0 <= index < phases.size, parts > 0
  require 0 <= elapsed <= phases[index].duration.value() * parts
  claim bounds.allow_move(first.in_parts(parts), phases[index].state_at(elapsed, parts))
  claim bounds.allow_move(phases[index].state_at(elapsed, parts), last.in_parts(parts))

  phase = phases[index]
  starts_are_in_order(phases, first, last, bounds, 0, index)
  if index + 1 < phases.size {
    starts_are_in_order(phases, first, last, bounds, index + 1, phases.size - 1)
  }

  phase_moves_one_way(phases[phases.size - 1], bounds)
  finer_ticks_keep_order(bounds, first, phase.start.state(), parts)
  finer_ticks_keep_order(bounds, phase.end(), last, parts)
  instant_is_between_ends(phase, bounds, elapsed, parts)
}

// A change of speed and the steady run after it, in plain numbers, for claims. `jerk` is that of
// its first ramp, and its acceleration begins to fall at `rise`.
pub spec data Leg { jerk: Int, ramp: Int, rise: Int, steady: Int }

pub spec fn Leg.of(jerk: Int, change: Change, steady: Int) -> Leg {
  Leg { jerk, ramp: change.ramp.value(), rise: change.rise(), steady }
}

pub spec fn Leg.gain(self) -> Int { @jerk * @ramp * @rise }

// Says that the leg's extremes are within the bounds, if it starts at this speed.
pub spec fn Leg.fits(self, speed: Int, bounds: Bounds) -> Bool {
  0 <= @ramp <= @rise
    and -bounds.jerk <= @jerk <= bounds.jerk
    and bounds.contain(State.of(0, 2 * speed, 0))
    and bounds.contain(State.of(0, 2 * (speed + @gain()), @jerk * @ramp))
}

// A whole trip, from rest at `origin`.
pub spec data Course { origin: Int, speed_up: Leg, brake: Leg, stop: Leg }

pub spec fn Course.of(origin: Int, times: Schedule, jerks: Jerks) -> Course {
  Course {
    origin,
    speed_up: Leg.of(jerks.speed_up.value(), times.speed_up, times.cruise.value()),
    brake: Leg.of(-jerks.brake.value(), times.brake, times.level.value()),
    stop: Leg.of(-jerks.stop.value(), times.stop, 0),
  }
}

pub spec fn Course.top_speed(self) -> Int { @speed_up.gain() }
pub spec fn Course.level_speed(self) -> Int { @speed_up.gain() + @brake.gain() }
pub spec fn Course.end_speed(self) -> Int { @level_speed() + @stop.gain() }

// Twice the distance until braking is over. A change of speed is symmetric, so the car's average
// speed is halfway between those at its ends.
pub spec fn Course.approach_x2(self) -> Int {
  @top_speed() * (@speed_up.ramp + @speed_up.rise + 2 * @speed_up.steady)
    + (@top_speed() + @level_speed()) * (@brake.ramp + @brake.rise)
}

pub spec fn Course.travel_x2(self) -> Int {
  @approach_x2()
    + 2 * @level_speed() * @brake.steady
    + (@level_speed() + @end_speed()) * (@stop.ramp + @stop.rise)
}

pub spec fn Course.end(self) -> State {
  State.of(6 * @origin + 3 * @travel_x2(), 2 * @end_speed(), 0)
}

pub spec fn Course.fits(self, bounds: Bounds) -> Bool {
  @speed_up.fits(0, bounds)
    and @brake.fits(@top_speed(), bounds)
    and @stop.fits(@level_speed(), bounds)
}

// Says that the phase is the part of the course that its stage names.
pub spec fn Course.has(self, phase: Phase) -> Bool {
  index = Int(phase.stage)
  phase.start.state() == @state_after(index)
    and phase.jerk.value() == @jerk_at(index)
    and phase.end() == @state_after(index + 1)
}

pub proof fn phases_stay_within(phases: [Phase], course: Course, bounds: Bounds) {
  require course.fits(bounds), every phase in phases { course.has(phase) }
  claim every phase in phases { phase.is_within(bounds) } by {
    stage_stays_within(course, bounds, Int(phase.stage))
  }
}

// A lower speed limit, which holds from `edge` onward.
pub spec data Zone { is_up: Bool, edge: Int, speed: Int }

// Says that the bounds only let the car move the zone's way.
pub spec fn Zone.is_ahead(self, bounds: Bounds) -> Bool {
  @speed >= 0 and if @is_up { bounds.min_speed == 0 } else { bounds.max_speed == 0 }
}

// How far the car has yet to go to reach the edge.
pub spec fn Zone.gap_x6(self, state: State) -> Int {
  if @is_up { 6 * @edge - state.position_x6 } else { state.position_x6 - 6 * @edge }
}

pub spec fn Zone.is_slow(self, state: State) -> Bool { -2 * @speed <= state.speed_x2 <= 2 * @speed }

pub spec fn Zone.allows(self, state: State) -> Bool { @gap_x6(state) > 0 or @is_slow(state) }

// Says that the car is outside the zone, or is slow and only on its edge.
pub spec fn Zone.is_clear(self, state: State) -> Bool { @gap_x6(state) >= 0 and @allows(state) }

// Says that a phase stays clear of the zone, or is slow from start to end.
pub spec fn Zone.allows_phase(self, start: State, end: State) -> Bool {
  @is_clear(end) or (@is_slow(start) and @is_slow(end))
}

pub spec fn Zone.in_parts(self, parts: Int) -> Zone {
  Zone { is_up: @is_up, edge: @edge * parts * parts * parts, speed: @speed * parts * parts }
}

pub spec fn Course.goes_forward_in_time(self) -> Bool {
  @speed_up.steady >= 0 and @brake.steady >= 0
}

// Says that the car has braked to the zone's speed by its edge, or is never any faster than that.
pub spec fn Course.obeys(self, zone: Zone) -> Bool {
  braked = State.of(6 * @origin + 3 * @approach_x2(), 2 * @level_speed(), 0)
  @end_speed() == 0
    and zone.is_slow(braked)
    and (zone.is_clear(braked) or -zone.speed <= @top_speed() <= zone.speed)
}

pub proof fn phases_obey(phases: [Phase], course: Course, bounds: Bounds, zone: Zone) {
  require course.fits(bounds), course.goes_forward_in_time(), zone.is_ahead(bounds)
  require course.obeys(zone), every phase in phases { course.has(phase) }
  claim every phase in phases { zone.allows_phase(phase.start.state(), phase.end()) } by {
    stage_obeys(course, bounds, zone, Int(phase.stage))
  }
}

pub proof fn every_instant_obeys(
  phase: Phase,
  bounds: Bounds,
  zone: Zone,
  elapsed: Int,
  parts: Int,
) {
  require phase.is_within(bounds), zone.is_ahead(bounds)
  require zone.allows_phase(phase.start.state(), phase.end())
  require parts > 0, 0 <= elapsed <= phase.duration.value() * parts
  claim zone.in_parts(parts).allows(phase.state_at(elapsed, parts))

  start = phase.start.state().in_parts(parts)
  duration = phase.duration.value() * parts
  prove start.after(phase.jerk.value(), duration) == phase.end().in_parts(parts)
  finer_ticks_keep_bounds(bounds, phase.start.state(), parts)
  finer_ticks_keep_bounds(bounds, phase.end(), parts)
  finer_ticks_keep_zone(zone, phase.start.state(), parts)
  finer_ticks_keep_zone(zone, phase.end(), parts)
  tick_obeys(
    zone.in_parts(parts),
    bounds.in_parts(parts),
    start,
    phase.jerk.value(),
    duration,
    elapsed,
  )
}

// Returns the phases of a trip from rest at `position`, without those that take no time.
pub fn lay_out(position: Integer, times: Schedule, jerks: Jerks) -> List<Phase> {
  spec course = Course.of(position.value(), times, jerks)
  claim leads(result, resting_at(position.value()), course.end())
  claim every phase in result { course.has(phase) }
  claim every phase in result {
    phase.duration.value() == phase.stage.duration(times).value()
  }

  claim total_time(result) == course.time_after(11)
  claim are_in_order(result)
  claim every stage: Stage {
    has_stage(result, stage) == (stage.duration(times).value() > 0)
  }

  var phases = List<Phase>(), start = Motion.at_rest(position)
  for index, stage in Stage.all {
    invariant start.state() == course.state_after(index)
    invariant leads(phases, resting_at(position.value()), start.state())
    invariant every phase in phases {
      phase.duration.value() == phase.stage.duration(times).value()
    }

    invariant total_time(phases) == course.time_after(index)
    invariant every other: Stage {
      has_stage(phases, other) == (Int(other) < index and other.duration(times).value() > 0)
    }

    duration = stage.duration(times)
    prove index == Int(stage)
    prove duration.value() == course.time_after(index + 1) - course.time_after(index)
    proof stage_leads_to_next(course, index)
    if duration.is_zero() { continue }

    phase = Phase { stage, duration, jerk: stage.jerk(jerks), start }
    prove phase.jerk.value() == course.jerk_at(index)
    prove phase.end() == course.state_after(index + 1)
    prove course.has(phase)
    start = phase.after(duration)
    phases.push(phase)
  }

  proof distances_add_up(course)
  phases
}
