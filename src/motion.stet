// How the car moves under constant jerk, and the phases that make up a trip. The units are the
// caller's, as in the timing module.
part proofs/motion_phases, proofs/motion_instants, proofs/motion_progress

import big { Integer }
import ./exact { Positive, zero }
import ./timing { Times, Timing }

// The position is kept times 6 and the speed times 2, so that both stay whole numbers.
pub data Motion { position_x6: Integer, speed_x2: Integer, acceleration: Integer }

// A Motion in plain numbers, for claims.
pub spec data State { position_x6: Int, speed_x2: Int, acceleration: Int }

pub spec fn Motion.state(self) -> State {
  State {
    position_x6: @position_x6.value(),
    speed_x2: @speed_x2.value(),
    acceleration: @acceleration.value(),
  }
}

pub spec fn resting_at(position: Int) -> State {
  State { position_x6: 6 * position, speed_x2: 0, acceleration: 0 }
}

// x + v·t + a·t²/2 + j·t³/6, and its first two derivatives.
pub spec fn State.after(self, j: Int, t: Int) -> State {
  State {
    position_x6: @position_x6 + 3 * @speed_x2 * t + 3 * @acceleration * t * t + j * t * t * t,
    speed_x2: @speed_x2 + 2 * @acceleration * t + j * t * t,
    acceleration: @acceleration + j * t,
  }
}

pub fn Motion.at_rest(position: Integer) -> Motion {
  claim result.state() == resting_at(position.value())

  Motion { position_x6: position.mul_int(6), speed_x2: zero, acceleration: zero }
}

pub fn Motion.after(self, jerk: Integer, time: Integer) -> Motion {
  claim result.state() == @state().after(jerk.value(), time.value())

  gained = jerk.mul(time)
  moved = gained.add(@acceleration.mul_int(3)).mul(time).add(@speed_x2.mul_int(3)).mul(time)
  Motion {
    position_x6: @position_x6.add(moved),
    speed_x2: @speed_x2.add(gained.add(@acceleration.mul_int(2)).mul(time)),
    acceleration: @acceleration.add(gained),
  }
}

// `jerk_sign` is 1 where the jerk is in the direction of travel.
pub table Stage | jerk_sign: Int | title: Str {
  ramp_up       | 1              | "ramp acceleration up"
  hold          | 0              | "hold acceleration"
  ramp_down     | -1             | "ramp acceleration down"
  cruise        | 0              | "cruise"
  brake_on      | -1             | "ramp braking up"
  brake_hold    | 0              | "hold braking"
  brake_off     | 1              | "ramp braking down"
}

pub fn Stage.duration(self, timing: Timing) -> Integer {
  match self {
    :ramp_up | :ramp_down | :brake_on | :brake_off => timing.ramp
    :hold | :brake_hold => timing.hold
    :cruise => timing.cruise
  }
}

pub data Phase { stage: Stage, duration: Positive, jerk: Integer, start: Motion }

pub fn Phase.after(self, elapsed: Integer) -> Motion { @start.after(@jerk, elapsed) }

pub spec fn Phase.end(self) -> State { @start.state().after(@jerk.value(), @duration.value()) }

// Says that following the phases takes the car from `start` to `end`, with no jump between them.
pub spec fn leads(phases: [Phase], start: State, end: State) -> Bool {
  last = phases.last() else return start == end
  phases[0].start.state() == start
    and last.end() == end
    and every i in 1..phases.size { phases[i].start.state() == phases[i - 1].end() }
}

pub spec fn total_time(phases: [Phase]) -> Int { phases.sum(phase => phase.duration.value()) }

pub spec fn has_stage(phases: [Phase], stage: Stage) -> Bool {
  any phase in phases { phase.stage == stage }
}

// Says that the phases come in their usual order, with none twice, and that each has the jerk that
// its name says. j is the jerk of the first.
pub spec fn are_well_named(phases: [Phase], j: Int) -> Bool {
  (every phase in phases { phase.jerk.value() == j * phase.stage.jerk_sign })
    and every i in 1..phases.size { Int(phases[i - 1].stage) < Int(phases[i].stage) }
}

// Speed has a bound on each side, so that a claim can also rule out moving the wrong way.
pub spec data Bounds { min_speed: Int, max_speed: Int, acceleration: Int, jerk: Int }

pub spec fn Bounds.contain(self, state: State) -> Bool {
  2 * @min_speed <= state.speed_x2 <= 2 * @max_speed
    and -@acceleration <= state.acceleration <= @acceleration
}

// Says that a phase is within the bounds at both ends, and that its acceleration doesn't change
// sign. Then it's within them throughout.
pub spec fn Bounds.allow(self, start: State, jerk: Int, end: State) -> Bool {
  -@jerk <= jerk <= @jerk
    and @contain(start)
    and @contain(end)
    and (min(start.acceleration, end.acceleration) >= 0
      or max(start.acceleration, end.acceleration) <= 0)
}

pub spec fn Phase.is_within(self, bounds: Bounds) -> Bool {
  bounds.allow(@start.state(), @jerk.value(), @end())
}

// To speak of an instant between two ticks, split each tick into `parts`, and each unit of length
// into the cube of that. A jerk is the same number in those units.
pub spec fn State.in_parts(self, parts: Int) -> State {
  State {
    position_x6: @position_x6 * parts * parts * parts,
    speed_x2: @speed_x2 * parts * parts,
    acceleration: @acceleration * parts,
  }
}

pub spec fn Bounds.in_parts(self, parts: Int) -> Bounds {
  Bounds {
    min_speed: @min_speed * parts * parts,
    max_speed: @max_speed * parts * parts,
    acceleration: @acceleration * parts,
    jerk: @jerk,
  }
}

// Where the car is `elapsed / parts` ticks into the phase, in the finer units.
pub spec fn Phase.state_at(self, elapsed: Int, parts: Int) -> State {
  @start.state().in_parts(parts).after(@jerk.value(), elapsed)
}

// Says that the car is within the bounds `elapsed / parts` ticks into the phase.
pub spec fn Phase.is_within_at(self, bounds: Bounds, elapsed: Int, parts: Int) -> Bool {
  -bounds.jerk <= @jerk.value() <= bounds.jerk
    and bounds.in_parts(parts).contain(@state_at(elapsed, parts))
}

pub proof fn ends_bound_every_instant(phase: Phase, bounds: Bounds, elapsed: Int, parts: Int) {
  require phase.is_within(bounds), parts > 0, 0 <= elapsed <= phase.duration.value() * parts
  claim phase.is_within_at(bounds, elapsed, parts)

  start = phase.start.state().in_parts(parts)
  duration = phase.duration.value() * parts
  prove start.after(phase.jerk.value(), duration) == phase.end().in_parts(parts)
  finer_ticks_keep_bounds(bounds, phase.start.state(), parts)
  finer_ticks_keep_bounds(bounds, phase.end(), parts)
  ends_bound_each_tick(bounds.in_parts(parts), start, phase.jerk.value(), duration, elapsed)
}

// Says that the car hasn't gone down between the two states if the bounds rule that out, nor up.
pub spec fn Bounds.allow_move(self, earlier: State, later: State) -> Bool {
  (@min_speed < 0 or earlier.position_x6 <= later.position_x6)
    and (@max_speed > 0 or earlier.position_x6 >= later.position_x6)
}

pub proof fn every_instant_is_on_the_way(
  phases: [Phase],
  first: State,
  last: State,
  bounds: Bounds,
  index: Int,
  elapsed: Int,
  parts: Int,
) {
  require leads(phases, first, last), every phase in phases { phase.is_within(bounds) }
  require 0 <= index < phases.size, parts > 0
  require 0 <= elapsed <= phases[index].duration.value() * parts
  claim bounds.allow_move(first.in_parts(parts), phases[index].state_at(elapsed, parts))
  claim bounds.allow_move(phases[index].state_at(elapsed, parts), last.in_parts(parts))

  phase = phases[index]
  starts_are_in_order(phases, first, last, bounds, 0, index)
  if index + 1 < phases.size {
    starts_are_in_order(phases, first, last, bounds, index + 1, phases.size - 1)
  }

  phase_moves_one_way(phases[phases.size - 1], bounds)
  finer_ticks_keep_order(bounds, first, phase.start.state(), parts)
  finer_ticks_keep_order(bounds, phase.end(), last, parts)
  instant_is_between_ends(phase, bounds, elapsed, parts)
}

// The extremes of a trip whose first phase has the jerk j.
pub spec fn peaks(j: Int, times: Times) -> Bounds {
  acceleration = j * times.ramp
  speed = acceleration * times.rise
  Bounds {
    min_speed: min(speed, 0),
    max_speed: max(speed, 0),
    acceleration: max(acceleration, -acceleration),
    jerk: max(j, -j),
  }
}

// Returns the phases of a trip from rest at `position`, without those that take no time. `jerk` is
// that of the first phase, so it's negative for a trip down.
pub fn lay_out(position: Integer, jerk: Integer, timing: Timing) -> List<Phase> {
  spec x = position.value()
  spec j = jerk.value()
  spec times = timing.times()
  claim leads(result, resting_at(x), resting_at(x + j * times.ramp * times.rise * times.span))
  claim every phase in result { phase.is_within(peaks(j, times)) }
  claim total_time(result) == times.total()
  claim are_well_named(result, j)
  claim every stage: Stage {
    has_stage(result, stage) == (stage.duration(timing).value() > 0)
  }

  var phases = List<Phase>(), start = Motion.at_rest(position)
  for index, stage in Stage.all {
    invariant start.state() == state_after_stages(index, x, j, times)
    invariant leads(phases, resting_at(x), start.state())
    invariant total_time(phases) == time_after_stages(index, times)
    invariant every other: Stage {
      has_stage(phases, other) == (Int(other) < index and other.duration(timing).value() > 0)
    }

    duration = stage.duration(timing)
    prove index == Int(stage)
    prove duration.value() == time_after_stages(index + 1, times) - time_after_stages(index, times)
    proof stage_leads_to_next(stage, x, j, times)
    proof stage_stays_within(stage, x, j, times)
    if duration.is_zero() { continue }

    phase = Phase { stage, duration, jerk: jerk.mul_int(stage.jerk_sign), start }
    start = phase.after(duration)
    phases.push(phase)
  }

  phases
}
