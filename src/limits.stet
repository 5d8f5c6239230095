// The limits that the file gives, in meters and seconds.
import big { Integer }
import ./drive_reach
import ./motion { Bounds, Zone }
import ./units { Limit, Meters, micrometer, million, signed }

// The speed limit for the last `distance` meters of a trip.
pub data Leveling { speed: Limit, distance: Meters } where distance > 0

// In m/s, m/s² and m/s³.
pub data Limits {
  speed: Limit,
  acceleration: Limit,
  jerk: Limit,
  braking: Limit? = none,
  leveling: Leveling? = none,
} where leveling is not some(slow) or slow.speed < speed

// Says that slowing down simply mirrors speeding up, since the file gives nothing else.
pub fn Limits.are_mirrored(self) -> Bool { @braking is none and @leveling is none }

// Returns the fewest whole micrometers in which the car can stop from this speed.
pub fn Limits.stopping_distance(self, speed: Limit) -> Integer {
  spec braking = (@braking else @acceleration).units
  claim drive_reach.can_stop(result.value(), speed.units, braking, @jerk.units)
  claim not drive_reach.can_stop(result.value() - 1, speed.units, braking, @jerk.units)

  drive_reach.stopping_distance(
    Integer.from_int(speed.units),
    Integer.from_int((@braking else @acceleration).units),
    Integer.from_int(@jerk.units),
  )
}

// The engineer's limits. The speed may not point away from the destination.
pub spec fn Limits.bounds(self, origin: Meters, destination: Meters, scale: Int) -> Bounds {
  Bounds.heading(
    destination > origin,
    if destination == origin { 0 } else { @speed.units * million * million * scale },
    @acceleration.units * million * scale,
    (@braking else @acceleration).units * million * scale,
    @jerk.units * scale,
  )
}

pub spec fn Leveling.zone(self, origin: Meters, destination: Meters, scale: Int) -> Zone {
  Zone {
    is_up: destination > origin,
    edge: (destination.units - signed(@distance.units, origin, destination)) * micrometer(scale),
    speed: @speed.units * million * million * scale,
  }
}
