// Chooses the instants that the table shows.
import big { Integer }
import ./exact { Positive, at_least, divide, zero }
import ./motion { Phase, Stage }
import ./readings { Reading }
import ./trip { Trip }

// `time` is in microseconds. `stage` is the one that's starting or under way, and none on arrival.
pub data Sample { time: Integer, stage: Stage?, reading: Reading }

spec fn start_time(ride: Trip, index: Int) -> Int {
  motion.total_time(ride.phases.first_items(index))
}

// Says that the phase at `index` is starting or under way, and that the sample shows where it has
// taken the car.
spec fn Sample.is_in_phase(self, ride: Trip, index: Int) -> Bool {
  phase = ride.phases.get(index) else return false
  elapsed = @time.value() - start_time(ride, index)
  0 <= elapsed < phase.duration.value()
    and @stage == phase.stage
    and readings.reads_as(ride, phase.start.state().after(phase.jerk.value(), elapsed), @reading)
}

spec fn Sample.is_arrival(self, ride: Trip) -> Bool {
  @stage is none
    and @time.value() == motion.total_time(ride.phases)
    and @reading.is_at_rest(ride.destination)
}

pub spec fn Sample.is_on(self, ride: Trip) -> Bool {
  @is_arrival(ride) or any index in 0..ride.phases.size { @is_in_phase(ride, index) }
}

// Claims can't name the calls of a closure, so every sample is handed over here.
fn show<E>(sample: Sample, visit: fn(Sample) fails E) { visit(sample) }

spec fn was_shown(time: Int) -> Bool {
  any show(sample, _) returned _ { sample.time.value() == time }
}

spec fn has_each_step(step: Int, until: Int) -> Bool {
  every time in 0..until {
    if time % step == 0 { was_shown(time) }
  }
}

spec fn has_each_start(ride: Trip, count: Int) -> Bool {
  every index in 0..count { was_shown(start_time(ride, index)) }
}

// Returns the first multiple of `step` after `time`.
fn next_multiple(time: Integer, step: Positive) -> Integer {
  claim result.value() > time.value(), result.value() % step.value() == 0
  claim every skipped in time.value() + 1..result.value() { skipped % step.value() != 0 }

  divide(time, step, :floor).add_int(1).mul(step)
}

// Visits each multiple of `step`, the start of each phase and the arrival, in order. Each sample is
// worked out from its phase's exact start, so errors can't build up, and nothing is kept.
pub fn for_each<E>(ride: Trip, step: Positive, visit: fn(Sample) fails E) {
  claim before show(sample, _) { sample.is_on(ride) and readings.allows(ride, sample.reading) }
  claim before show(sample, _) {
    every show(earlier, _) returned _ { earlier.time.value() < sample.time.value() }
  }

  // No row is left out, so the last one is the arrival.
  claim if succeeds {
    has_each_step(step.value(), motion.total_time(ride.phases))
      and has_each_start(ride, ride.phases.size)
      and was_shown(motion.total_time(ride.phases))
  }

  var phase_start = zero
  for index, phase in ride.phases {
    invariant phase_start.value() == start_time(ride, index)
    invariant every show(earlier, _) returned _ { earlier.time.value() < phase_start.value() }
    invariant has_each_step(step.value(), phase_start.value()), has_each_start(ride, index)

    phase_end = phase_start.add(phase.duration)
    var time = copy phase_start
    while not at_least(time, phase_end) {
      invariant time.value() >= phase_start.value()
      invariant every show(earlier, _) returned _ {
        earlier.time.value() < min(time.value(), phase_end.value())
      }

      invariant has_each_step(step.value(), time.value()), has_each_start(ride, index)
      invariant time.value() == phase_start.value() or was_shown(phase_start.value())

      reading = readings.of(ride, phase.after(time.sub(phase_start)))
      sample = Sample { time: copy time, stage: phase.stage, reading }
      proof readings.readings_keep_limits(
        ride,
        index,
        time.value() - phase_start.value(),
        sample.reading,
      )
      show(sample, visit)
      time = next_multiple(time, step)
    }

    phase_start = phase_end
  }

  reading = readings.of(ride, ride.end())
  proof readings.end_reads_as_the_floor(ride, reading)
  show(Sample { time: phase_start, stage: none, reading }, visit)
}
