// Works out the report's other figures: its column of jerks, where braking starts, and whether
// phase 8 outlasts the level time. The peaks and the table's rows have their own modules.
part proofs/figures_places

import big { Integer }
import ./exact { at_least, divide }
import ./motion { Phase, Stage, has_stage }
import ./readings { is_nearest }
import ./rules { levels_for }
import ./trip { Trip }
import ./units { is_power_of_ten, micrometer, million, places, position_unit }

// The phases' jerks in m/s³, each as a count of its last decimal place.
pub data JerkColumn { units: List<Integer>, places: Size }

// A jerk of 1 m/s³ is a million times the scale, as in `Limits.bounds`.
spec fn JerkColumn.is_exact(self, ride: Trip) -> Bool {
  @units.size == ride.phases.size and every index, phase in ride.phases {
    @units[index].value() * million * ride.scale.value() == phase.jerk.value() * pow10(@places)
  }
}

// Uses the fewest places, six at least, that show every jerk exactly. A jerk is never rounded for
// printing, so the printed phases are the trip itself.
pub fn jerk_column(ride: Trip) -> JerkColumn {
  claim result.is_exact(ride), result.places >= 6
  claim result.places == 6 or any units in result.units { units.value() % 10 != 0 }

  proof zeros_give_the_power(ride.scale.value())
  var column = JerkColumn {
    units: ride.phases.map(phase => phase.jerk),
    places: places + ride.scale.decimal().count("0"),
  }

  while column.places > places and column.units.all(ends_in_zero) {
    invariant column.is_exact(ride), column.places >= 6

    column = JerkColumn { units: column.units.map(tenth), places: column.places - 1 }
  }

  column
}

fn tenth(n: Integer) -> Integer { divide(n, Integer.from_int(10), :floor) }

fn ends_in_zero(n: Integer) -> Bool {
  claim result == (n.value() % 10 == 0)

  n.sub(tenth(n).mul_int(10)).is_zero()
}

// Says that `distance` is how far the phase starts from the floor, to the nearest micrometer.
spec fn is_left_at(ride: Trip, phase: Phase, distance: Int) -> Bool {
  unit_x6 = 6 * micrometer(ride.scale.value())
  left_x6 = ride.destination.units * unit_x6 - phase.start.state().position_x6
  is_nearest(distance, max(left_x6, -left_x6), unit_x6)
}

// How far the car is from the floor when it starts to slow down, in micrometers.
pub fn braking_distance(ride: Trip) -> Integer? {
  spec first_stage = if has_stage(ride.phases, :brake_on) { Stage.brake_on } else { Stage.stop_on }
  claim (result is none) == (ride.verdict is none)
  claim if result is some(distance) {
    any phase in ride.phases {
      phase.stage == first_stage and is_left_at(ride, phase, distance.value())
    }
  }

  stage: Stage = if ride.phases.any(phase => phase.stage is :brake_on) {
    :brake_on
  } else {
    :stop_on
  }

  first = try ride.phases.first_where(phase => phase.stage == stage)
  micrometer_x6 = ride.scale.mul_int(6 * position_unit)
  left_x6 = micrometer_x6.mul_int(ride.destination.units).sub(first.start.position_x6).abs()
  divide(left_x6, micrometer_x6, :half_up)
}

// Phase 8 may outlast the level time by this many microseconds, and the summary won't mention it.
const unmentioned_overrun = 1ms.micros()

// How long phase 8 lasts, and the level time that was asked for, in microseconds.
pub data Overrun { duration: Integer, asked: Integer }

// Returns both times if phase 8 is more than a millisecond longer than the level time.
pub fn level_overrun(ride: Trip) -> Overrun? {
  // The claim has its own millisecond, so that a slip in the constant can't hide in it.
  claim (result is not none)
    == (ride.level_time is some(time) and levels_for(ride.phases, time.units + 1001))
  claim if result is some(overrun) and ride.level_time is some(time) {
    overrun.asked.value() == time.units and any phase in ride.phases {
      phase.stage is :level and phase.duration.value() == overrun.duration.value()
    }
  }

  asked = Integer.from_int((try ride.level_time).units)
  level = try ride.phases.first_where(phase => phase.stage is :level)
  if at_least(asked.add_int(unmentioned_overrun), level.duration) { return none }
  Overrun { duration: level.duration, asked }
}
