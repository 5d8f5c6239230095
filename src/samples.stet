// Chooses the instants that the table shows.
import big { Integer }
import ./exact { Positive, at_least, divide, zero }
import ./motion { Stage }
import ./trip { Reading, Trip }

// `time` is in microseconds. `stage` is the one that's starting or under way, and none on arrival.
pub data Sample { time: Integer, stage: Stage?, reading: Reading }

// Visits each multiple of `step`, the start of each phase and the arrival, in order. Each sample is
// worked out from its phase's exact start, so errors can't build up, and nothing is kept.
pub fn for_each<E>(ride: Trip, step: Positive, visit: fn(Sample) fails E) {
  var phase_start = zero
  for phase in ride.phases {
    phase_end = phase_start.add(phase.duration)
    var time = copy phase_start
    while not at_least(time, phase_end) {
      reading = ride.reading(phase.after(time.sub(phase_start)))
      visit(Sample { time: copy time, stage: phase.stage, reading })
      time = divide(time, step, :floor).add_int(1).mul(step)
    }

    phase_start = phase_end
  }

  visit(Sample { time: phase_start, stage: none, reading: ride.reading(ride.end()) })
}
