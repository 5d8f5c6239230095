// How long each part of a trip lasts, in ticks, and how hard its ramps are.
import big { Integer }
import ./exact { Natural, zero }

// A change from one steady speed to another. The acceleration ramps up, holds, and ramps down again
// in as long as it took to ramp up.
pub data Change { ramp: Natural, hold: Natural }

pub const no_change = Change { ramp: zero, hold: zero }

// The time until the acceleration begins to fall.
pub spec fn Change.rise(self) -> Int { @ramp.value() + @hold.value() }

pub spec fn Change.spec_duration(self) -> Int { @ramp.value() + @rise() }
pub spec fn Change.spec_gain_per_jerk(self) -> Int { @ramp.value() * @rise() }

pub fn Change.duration(self) -> Natural {
  claim result.value() == @spec_duration()

  @ramp.mul_int(2).add(@hold)
}

// The speed that's gained or lost for each unit of jerk in the ramps.
pub fn Change.gain_per_jerk(self) -> Natural {
  claim result.value() == @spec_gain_per_jerk()

  @ramp.mul(@ramp.add(@hold))
}

// The car speeds up, cruises, brakes to leveling speed, levels and stops. Without leveling, braking
// brings it to rest, and the last two take no time.
pub data Schedule { speed_up: Change, cruise: Natural, brake: Change, level: Natural, stop: Change }

pub spec fn Schedule.only_levels(self) -> Bool {
  @cruise.value() == 0 and @brake.spec_duration() == 0
}

pub spec fn Schedule.never_levels(self) -> Bool {
  @level.value() == 0 and @stop.spec_duration() == 0
}

pub spec fn Schedule.spec_fast_span_x2(self) -> Int {
  @speed_up.spec_duration() + 2 * @cruise.value() + @brake.spec_duration()
}

pub spec fn Schedule.spec_level_span_x2(self) -> Int {
  @spec_fast_span_x2() + @brake.spec_duration() + 2 * @level.value() + @stop.spec_duration()
}

// Twice the distance that the car covers for each unit of speed that it sheds by braking. A change
// of speed is symmetric, so it counts for half its time.
pub fn Schedule.fast_span_x2(self) -> Natural {
  claim result.value() == @spec_fast_span_x2()

  @speed_up.duration().add(@cruise.mul_int(2)).add(@brake.duration())
}

// The same for each unit of leveling speed, which the car keeps until it stops.
pub fn Schedule.level_span_x2(self) -> Natural {
  claim result.value() == @spec_level_span_x2()

  @fast_span_x2().add(@brake.duration()).add(@level.mul_int(2)).add(@stop.duration())
}

// The jerk in each change's ramps. They're all positive for a trip up, and negative for one down.
pub data Jerks { speed_up: Integer, brake: Integer, stop: Integer }

// Says that speeding up gains exactly the speed that braking and stopping lose.
pub spec fn Jerks.are_balanced(self, times: Schedule) -> Bool {
  @speed_up.value() * times.speed_up.spec_gain_per_jerk()
    == @brake.value() * times.brake.spec_gain_per_jerk()
      + @stop.value() * times.stop.spec_gain_per_jerk()
}

pub fn Jerks.neg(self) -> Jerks {
  Jerks { speed_up: @speed_up.neg(), brake: @brake.neg(), stop: @stop.neg() }
}
