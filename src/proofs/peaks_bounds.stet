// Why the peaks' bounds hold a state whose reading is within the peaks.
part of peaks

proof fn rounding_stays_in_bounds(peaks: Peaks, ride: Trip, state: State, reading: Reading) {
  require readings.reads_as(ride, state, reading)
  require size(reading.speed.value()) <= peaks.speed.value()
  require forward(state.speed_x2, ride) >= 0
  require -peaks.braking.value()
    <= forward(reading.acceleration.value(), ride)
    <= peaks.acceleration.value()
  claim peaks.bounds(ride).contain(state)
}
