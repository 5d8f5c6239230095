// Plans a trip between two heights, in meters and seconds.
//
// Inside a trip, time is in microseconds. Length is in units of 10⁻²⁴ m / `scale`, which makes
// every limit a whole number: with a scale of 1, a jerk of 0.000001 m/s³ is one unit per
// microsecond³.
import big { Integer }
import ./exact { Positive, at_least, divide, zero }
import ./motion { Motion, Phase }
import ./timing { Shape }

pub const places = 6

pub type Meters = Decimal(6)
pub type Rate = Decimal(6)
pub type Limit = Rate where it > 0

// In m/s, m/s² and m/s³.
pub data Limits { speed: Limit, acceleration: Limit, jerk: Limit }

// A millionth of a meter, of a m/s and of a m/s², in the units of a trip whose scale is 1.
const position_unit = 1_000_000_000_000_000_000
const speed_unit = 1_000_000_000_000
const acceleration_unit = 1_000_000

// A trip ends less than 0.0001 mm short, so its last position rounds to the floor's exact height.
const landing_tolerance = position_unit / 10

pub type Trip {
  pub readonly origin: Meters,
  pub readonly destination: Meters,
  pub readonly limits: Limits,
  pub readonly shape: Shape?,  // It's none if the car doesn't have to move.
  pub readonly phases: List<Phase>,
  pub readonly precision: Precision,
}

// A phase's jerk, in m/s³, is a decimal with `places + extra_places` places. It's never rounded for
// printing, so the printed phases are the trip itself.
pub data Precision { extra_places: Size = 0, scale: Positive = Integer.from_int(1) }

// Returns the fewest places that land the car within the tolerance. `leverage` is how far the car
// travels for each unit of jerk.
fn precision_for(leverage: Positive) -> Precision {
  var precision = Precision {}
  while not at_least(precision.scale.mul_int(landing_tolerance), leverage) {
    precision = Precision {
      extra_places: precision.extra_places + 1,
      scale: precision.scale.mul_int(10),
    }
  }

  precision
}

fn in_units(millionths: Int, unit: Int) -> Integer { Integer.from_int(millionths).mul_int(unit) }

fn Limits.in_units(self) -> timing.Limits {
  timing.Limits {
    speed: in_units(@speed.units, speed_unit),
    acceleration: in_units(@acceleration.units, acceleration_unit),
    jerk: in_units(@jerk.units, 1),
  }
}

pub fn plan(origin: Meters, destination: Meters, limits: Limits) -> Trip {
  if origin == destination {
    return Trip { origin, destination, limits, shape: none, phases: [], precision: Precision {} }
  }

  start = in_units(origin.units, position_unit)
  distance = in_units(destination.units, position_unit).sub(start).abs()
  times = timing.quickest(distance, limits.in_units())

  // The jerk is rounded down, so the car can't exceed a limit or pass the floor.
  leverage = times.leverage()
  precision = precision_for(leverage)
  jerk = divide(distance.mul(precision.scale), leverage, :floor)

  first_jerk = if destination > origin { jerk } else { jerk.neg() }
  phases = motion.lay_out(start.mul(precision.scale), first_jerk, times)
  Trip { origin, destination, limits, shape: times.shape, phases, precision }
}

// In millionths of a meter, of a m/s and of a m/s². Up is positive.
pub data Reading { position: Integer, speed: Integer, acceleration: Integer }

// Rounds to the nearest millionth. A limit is a whole number of those, so this can't round past it.
pub fn Trip.reading(self, state: Motion) -> Reading {
  scale = @precision.scale
  Reading {
    position: divide(state.position_x6, scale.mul_int(6 * position_unit), :half_up),
    speed: divide(state.speed_x2, scale.mul_int(2 * speed_unit), :half_up),
    acceleration: divide(state.acceleration, scale.mul_int(acceleration_unit), :half_up),
  }
}

// Where the phases leave the car.
pub fn Trip.end(self) -> Motion {
  if @phases.last() is some(last) { return last.after(last.duration) }
  Motion.at_rest(in_units(@origin.units, position_unit).mul(@precision.scale))
}

// In microseconds.
pub fn Trip.duration(self) -> Integer {
  var total = zero
  for phase in @phases { total = total.add(phase.duration) }
  total
}
