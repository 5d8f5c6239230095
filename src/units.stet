// The engineer's numbers, and the units that a trip is worked out in.
//
// Inside a trip, time is in microseconds. Length is in units of 10⁻²⁴ m / `scale`, which makes
// every limit a whole number: with a scale of 1, a jerk of 0.000001 m/s³ is one unit per
// microsecond³. The scale is a power of ten, which is chosen for each trip.
import big { Integer }
import ./exact { Positive }

pub const places = 6

pub type Meters = Decimal(6)
pub type Rate = Decimal(6)
pub type Limit = Rate where it > 0
pub type Seconds = Decimal(6) where it > 0, "has to be above 0"

// A millionth of a meter, of a m/s and of a m/s², in the units of a trip whose scale is 1.
pub const position_unit = 1_000_000_000_000_000_000
pub const speed_unit = 1_000_000_000_000
pub const acceleration_unit = 1_000_000

pub fn in_units(millionths: Int, unit: Int) -> Integer {
  Integer.from_int(millionths).mul_int(unit)
}

pub fn distance_between(origin: Meters, destination: Meters) -> Positive {
  require origin != destination

  in_units(destination.units, position_unit).sub(in_units(origin.units, position_unit)).abs()
}

// The claims work the units out afresh, so that a slip in the constants above can't hide in them.
pub const million = 1_000_000

pub spec fn micrometer(scale: Int) -> Int { million * million * million * scale }

pub spec fn micrometers_between(origin: Meters, destination: Meters) -> Int {
  max(destination.units - origin.units, origin.units - destination.units)
}

pub spec fn is_power_of_ten(n: Int) -> Bool {
  if n < 10 { n == 1 } else { n % 10 == 0 and is_power_of_ten(n / 10) }
}

// Points a size in the direction of travel.
pub spec fn signed(size: Int, origin: Meters, destination: Meters) -> Int {
  if destination > origin { size } else { -size }
}
