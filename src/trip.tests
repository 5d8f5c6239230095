import ./exact { at_least }
import ./helpers { whole }
import ./readings { Reading }
import ./units { Limit, Rate }

const usual = Limits { speed: 2.5, acceleration: 1, jerk: 1.25 }

fn resting_at(height: Meters) -> Reading {
  Reading { position: whole(height.units), speed: whole(0), acceleration: whole(0) }
}

test "a trip whose ideal times are whole microseconds uses the limits exactly" {
  trip = plan(0, 30, usual)
  expect trip.verdict == :runs(:full)
  expect trip.phases.map(phase => phase.duration)
    == [800, 1700, 800, 8700, 800, 1700, 800].map(ms => whole(ms * 1000))
  expect trip.duration() == whole(15_300_000)
  expect trip.phases[0].jerk == whole(1_250_000).mul(trip.scale)
  expect readings.of(trip, trip.phases[3].start)
    == Reading { position: whole(4_125_000), speed: whole(2_500_000), acceleration: whole(0) }
}

test "a trip to the same height has no phases" {
  trip = plan(-3.5, -3.5, usual)
  expect trip.verdict is none and trip.phases.is_empty()
  expect trip.duration() == whole(0)
  expect readings.of(trip, trip.end()) == resting_at(-3.5)
}

// Stopping from this speed takes 0.08 m, so the distance alone levels for 1 s.
const leveled = Limits { ..usual, leveling: Leveling { speed: 0.2, distance: 0.28 } }

// A level time needs leveling, so a generated one is only asked of limits that have it.
fn plan_any(origin: Meters, destination: Meters, limits: Limits, level_time: Seconds?) -> Trip {
  plan(origin, destination, limits, if limits.leveling is none { none } else { level_time })
}

fn Trip.level_microseconds(self) -> Integer {
  phase = @phases.first_where(phase => phase.stage is :level) else return zero
  phase.duration
}

test "a trip levels for the time that's set, at leveling speed" {
  time: Seconds = each(1, 1.000001, 2, 140)
  trip = plan(0, 30, leveled, time)
  level = trip.phases.first_where(phase => phase.stage is :level) else panic("expected phase 8")
  expect level.duration == whole(time.units)
  expect readings.of(trip, level.start).speed == whole(200_000)
}

test "a trip that's barely above leveling speed brakes early, and so levels a little longer" {
  expect plan(0, 30, leveled, 149.199).level_microseconds() == whole(149_199_001)
}

test "a time that's shorter than the leveling distance takes changes nothing" {
  time: Seconds = each(0.000001, 0.5, 0.999999)
  destination: Meters = each(0.2, 0.36, 0.360001, 30)
  timed = plan(0, destination, leveled, time)
  untimed = plan(0, destination, leveled)
  expect timed.verdict == untimed.verdict and timed.phases == untimed.phases
}

// Getting up to leveling speed takes 0.08 m too.
test "a trip with no room to level for that long stays at leveling speed" {
  expect plan(0, 0.560001, leveled, 2).verdict == :runs(:very_short)

  tight = plan(0, 0.56, leveled, 2)
  expect tight.verdict == :only_levels and tight.level_microseconds() == whole(2_000_000)

  longest = plan(0, 30, leveled, Seconds.units(Int.max_value()))
  expect longest.verdict == :only_levels and longest.level_microseconds() == whole(149_200_000)
}

test "any trip that runs above leveling speed levels for long enough" (
  origin: Meters,
  destination: Meters,
  limits: Limits,
  level_time: Seconds?,
) {
  trip = plan_any(origin, destination, limits, level_time)
  if limits.leveling is not none and level_time is some(time) and trip.verdict is some(:runs(_)) {
    expect at_least(trip.level_microseconds(), whole(time.units - 1000))
  }
}

fn expect_safe_arrival(
  origin: Meters,
  destination: Meters,
  limits: Limits,
  level_time: Seconds? = none,
) {
  trip = plan_any(origin, destination, limits, level_time)
  expect readings.of(trip, trip.end()) == resting_at(destination)
  for phase in trip.phases {
    reading = readings.of(trip, phase.start)
    expect at_least(whole(limits.speed.units), reading.speed.abs())
    limit = if reading.acceleration.negative == (destination < origin) {
      limits.acceleration
    } else {
      limits.braking else limits.acceleration
    }

    expect at_least(whole(limit.units), reading.acceleration.abs())
    expect at_least(whole(limits.jerk.units).mul(trip.scale), phase.jerk.abs())
  }
}

test "any trip arrives, within its limits" (
  origin: Meters,
  destination: Meters,
  limits: Limits,
  level_time: Seconds?,
) {
  expect_safe_arrival(origin, destination, limits, level_time)
}

test "trips with the largest and smallest numbers arrive, within their limits" {
  top = Int.max_value()
  extremes = [Rate.units(1), Rate.units(top)]
  braking: Limit? = each(none, extremes[0], extremes[1])
  for speed in extremes {
    for acceleration in extremes {
      for jerk in extremes {
        limits = Limits { speed, acceleration, jerk, braking }
        expect_safe_arrival(Meters.units(top), Meters.units(Int.min_value()), limits)
        expect_safe_arrival(Meters.units(top - 1), Meters.units(top), limits)
      }
    }
  }
}

test "a trip down mirrors the trip up" (
  low: Meters,
  high: Meters,
  limits: Limits,
  level_time: Seconds?,
) {
  expect plan_any(low, high, limits, level_time).phases.map(phase => (phase.duration, phase.jerk))
    == plan_any(high, low, limits, level_time).phases
      .map(phase => (phase.duration, phase.jerk.neg()))
}
