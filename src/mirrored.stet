// The mirrored planner, for a file with neither `braking` nor `leveling`. Slowing down then mirrors
// speeding up, so formulas give the quickest trip's shape, and how long its phases last.
//
// The drive planner could time these trips too, but it rounds them differently, and how quick its
// trips are is only tested. This one stays because its trips have a single jerk, and are proved to
// be within 4 ticks of the quickest and to have the right shape.
//
// Time is in whole ticks, and distance may be in any unit, as long as the limits use the same ones.
part proofs/mirrored_fits, proofs/mirrored_quickest, proofs/mirrored_reach

import ./exact {
  Cubic, Natural, Positive, at_least, divide, scaling_keeps_order, squares_keep_order, zero,
}
import ./schedule { Change, Schedule, no_change }
import ./verdicts { Shape }

// The file's limits, in the planner's units.
pub data MirroredLimits { speed: Positive, acceleration: Positive, jerk: Positive }

// Says that the distance d and the limits v, a and j call for this shape. `mirrored_shape` explains
// the thresholds.
pub spec fn has_shape(shape: Shape, d: Int, v: Int, a: Int, j: Int) -> Bool {
  d > 0 and v > 0 and a > 0 and j > 0 and match shape {
    :full => v * j >= a * a and d * a * j >= v * (v * j + a * a)
    :short => v * j >= a * a and d * a * j < v * (v * j + a * a) and d * j * j >= 2 * a * a * a
    :very_short => v * j >= a * a and d * j * j < 2 * a * a * a
    :slow => v * j < a * a and d * d * j >= 4 * v * v * v
    :slow_and_short => v * j < a * a and d * d * j < 4 * v * v * v
  }
}

pub proof fn finer_ticks_keep_shape(shape: Shape, d: Int, v: Int, a: Int, j: Int, parts: Int) {
  require parts > 0
  claim has_shape(shape, d * parts * parts * parts, v * parts * parts, a * parts, j)
    == has_shape(shape, d, v, a, j)

  p2 = parts * parts
  scaling_keeps_order(0, d, p2 * parts)
  scaling_keeps_order(v * j, a * a, p2)
  scaling_keeps_order(d * a * j, v * (v * j + a * a), p2 * p2)

  // The thresholds of the shapes that ramps alone may cover scale in the same way.
  scaling_keeps_order(d * j * j, 2 * a * a * a, p2 * parts)
  scaling_keeps_order(d * d * j, 4 * v * v * v, p2 * p2 * p2)
}

// The car ramps its acceleration up, holds it, and ramps it down. Then it cruises, and brakes in
// the mirror image of how it sped up. So a trip has four ramps, two holds and one cruise.
pub data MirroredTiming { shape: Shape, ramp: Positive, hold: Natural, cruise: Natural }

pub fn MirroredTiming.schedule(self) -> Schedule {
  change = Change { ramp: @ramp, hold: @hold }
  Schedule { speed_up: change, cruise: @cruise, brake: change, level: zero, stop: no_change }
}

// The same times, measured from the start of the trip: the first ramp ends at `ramp`, the
// acceleration begins to fall at `rise`, and braking begins at `span`.
pub spec data Times { ramp: Int, rise: Int, span: Int }

pub spec fn MirroredTiming.times(self) -> Times {
  rise = @ramp.value() + @hold.value()
  Times { ramp: @ramp.value(), rise, span: @ramp.value() + rise + @cruise.value() }
}

// Says that a trip with these times can cover the distance d within the limits v, a and j. Its top
// speed is d / span. Dividing that by `rise` gives its top acceleration, and by `ramp` its jerk.
pub spec fn Times.fit(self, d: Int, v: Int, a: Int, j: Int) -> Bool {
  0 < @ramp <= @rise
    and @ramp + @rise <= @span
    and d <= v * @span
    and d <= a * @rise * @span
    and d <= j * @ramp * @rise * @span
}

// The same, for times that are counted in fractions of a tick, with `parts` to a tick.
pub spec fn Times.fit_in_parts(self, parts: Int, d: Int, v: Int, a: Int, j: Int) -> Bool {
  @fit(d * parts * parts * parts, v * parts * parts, a * parts, j)
}

// Says that the top speed of a trip that covers d in these times is exactly v.
pub spec fn Times.reach_speed(self, parts: Int, d: Int, v: Int) -> Bool { d * parts == v * @span }

// The same for its top acceleration.
pub spec fn Times.reach_acceleration(self, parts: Int, d: Int, a: Int) -> Bool {
  d * parts * parts == a * @rise * @span
}

// Braking takes as long as speeding up, which is `ramp + rise`.
pub spec fn Times.total(self) -> Int { @span + @ramp + @rise }

// How far the car travels for each unit of jerk in its ramps.
pub fn MirroredTiming.leverage(self) -> Positive {
  claim result.value() == @times().ramp * @times().rise * @times().span

  rise = @ramp.add(@hold)
  @ramp.mul(rise).mul(@ramp.add(rise).add(@cruise))
}

// In these comments d is the distance, and v, a and j are the limits. Each test is multiplied out,
// so that it's exact.
fn mirrored_shape(distance: Positive, limits: MirroredLimits) -> Shape {
  claim has_shape(
    result,
    distance.value(),
    limits.speed.value(),
    limits.acceleration.value(),
    limits.jerk.value(),
  )

  MirroredLimits { speed, acceleration, jerk } = limits

  // Ramping up to full acceleration and straight down again gains a speed of a²/j.
  if at_least(speed.mul(jerk), acceleration.mul(acceleration)) {
    // Reaching v and stopping again takes a distance of v·(v/a + a/j).
    to_cruise = speed.mul(speed.mul(jerk).add(acceleration.mul(acceleration)))
    if at_least(distance.mul(acceleration).mul(jerk), to_cruise) { return :full }

    // Four full ramps cover 2a³/j².
    to_hold = acceleration.mul(acceleration).mul(acceleration).mul_int(2)
    if at_least(distance.mul(jerk).mul(jerk), to_hold) { :short } else { :very_short }
  } else {
    // Reaching v by ramps alone and stopping again takes a distance of 2v·√(v/j).
    to_cruise = speed.mul(speed).mul(speed).mul_int(4)
    if at_least(distance.mul(distance).mul(jerk), to_cruise) { :slow } else { :slow_and_short }
  }
}

// Each time is the ideal one, rounded up to a whole tick. Rounding up means that the car covers the
// distance with a little less than the jerk limit, and so stays within the other limits too.
pub fn quickest_by_formula(distance: Positive, limits: MirroredLimits) -> MirroredTiming {
  spec d = distance.value()
  spec v = limits.speed.value()
  spec a = limits.acceleration.value()
  spec j = limits.jerk.value()
  claim never panics except ["deep recursion"]
  claim terminates
  claim result.times().fit(d, v, a, j)
  claim result.times().shortened().are_tight(d, v, a, j)
  claim has_shape(result.shape, d, v, a, j)
  claim result.shape.reaches_speed or result.cruise.value() == 0
  claim result.shape.reaches_acceleration or result.hold.value() == 0

  MirroredLimits { speed, acceleration, jerk } = limits
  shape = mirrored_shape(distance, limits)

  ramp = match shape {
    :full | :short => divide(acceleration, jerk, :ceiling)                             // j·t = a
    :slow => Cubic { squared: jerk }.solve(speed)                                      // j·t² = v
    :very_short | :slow_and_short => Cubic { cubed: jerk.mul_int(2) }.solve(distance)  // 2j·t³ = d
  }

  // The time from the start until the acceleration begins to fall.
  rise = match shape {
    :full => divide(speed, acceleration, :ceiling)  // a·t = v
    :short => {                                     // a·t·(t + a/j) = d
      covered = Cubic { squared: acceleration.mul(jerk), linear: acceleration.mul(acceleration) }
      covered.solve(distance.mul(jerk))
    }
    :very_short | :slow | :slow_and_short => copy ramp
  }

  // Speeding up and braking together cover as much as cruising would in `ramp + rise`.
  spare = divide(distance, speed, :ceiling).sub(ramp).sub(rise)
  cruise = if shape.reaches_speed and at_least(spare, zero) { spare } else { zero }

  spec times = Times {
    ramp: ramp.value(),
    rise: rise.value(),
    span: ramp.value() + rise.value() + cruise.value(),
  }

  proof rounded_up_times_fit(shape, d, v, a, j, times)
  proof shortened_times_are_tight(shape, d, v, a, j, times)
  MirroredTiming { shape, ramp, hold: rise.sub(ramp), cruise }
}

// No trip that's made of these phases and fits the limits is more than 4 ticks quicker, however
// finely it's timed.
pub proof fn no_rival_is_quicker(
  distance: Positive,
  limits: MirroredLimits,
  rival: Times,
  parts: Int,
) {
  spec d = distance.value()
  spec v = limits.speed.value()
  spec a = limits.acceleration.value()
  spec j = limits.jerk.value()

  require parts > 0, rival.fit_in_parts(parts, d, v, a, j)

  claim (quickest_by_formula(distance, limits).times().total() - 4) * parts <= rival.total()

  tight_times_are_quickest(
    quickest_by_formula(distance, limits).times().shortened(),
    rival,
    parts,
    d,
    v,
    a,
    j,
  )
}

// A shape that falls short of a limit does so with reason: no trip that's made of these phases and
// fits the limits reaches it, however finely it's timed.
pub proof fn no_rival_reaches_more(
  shape: Shape,
  d: Int,
  v: Int,
  a: Int,
  j: Int,
  rival: Times,
  parts: Int,
) {
  require has_shape(shape, d, v, a, j), parts > 0, rival.fit_in_parts(parts, d, v, a, j)
  claim if rival.reach_speed(parts, d, v) { shape.reaches_speed }
  claim if rival.reach_acceleration(parts, d, a) { shape.reaches_acceleration }

  (fine_d, fine_v, fine_a) = (d * parts * parts * parts, v * parts * parts, a * parts)
  finer_ticks_keep_shape(shape, d, v, a, j, parts)
  if rival.reach_speed(parts, d, v) { cruising_takes_room(shape, fine_d, fine_v, fine_a, j, rival) }
  if rival.reach_acceleration(parts, d, a) {
    holding_takes_room(shape, fine_d, fine_v, fine_a, j, rival)
  }
}

// And if a shape reaches a limit, there's a trip that fits the limits and reaches it exactly.
pub proof fn some_trip_reaches_as_much(shape: Shape, d: Int, v: Int, a: Int, j: Int) {
  spec times = example_times(shape, d, v, a, j)
  spec parts = example_parts(shape, v, a, j)

  require has_shape(shape, d, v, a, j), shape.reaches_speed or shape.reaches_acceleration

  claim parts > 0 and times.fit_in_parts(parts, d, v, a, j)
  claim if shape.reaches_speed { times.reach_speed(parts, d, v) }
  claim if shape.reaches_acceleration { times.reach_acceleration(parts, d, a) }

  match shape {
    :full => full_example_fits(d, v, a, j)
    :short => short_example_fits(d, v, a, j)
    :slow => slow_example_fits(d, v, a, j)
    :very_short | :slow_and_short => {}
  }
}
