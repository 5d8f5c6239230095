// Why the peaks' bounds hold every state that has been read so far.
part of peaks

proof fn higher_peaks_have_wider_bounds(low: Peaks, high: Peaks, ride: Trip) {
  require low.speed.value() <= high.speed.value()
  require low.acceleration.value() <= high.acceleration.value()
  claim low.bounds(ride).max_speed <= high.bounds(ride).max_speed
  claim low.bounds(ride).acceleration <= high.bounds(ride).acceleration
}

proof fn rounding_stays_in_bounds(peaks: Peaks, ride: Trip, state: State, reading: Reading) {
  require ride.reads_as(state, reading)
  require size(reading.speed.value()) <= peaks.speed.value()
  require size(reading.acceleration.value()) <= peaks.acceleration.value()
  claim peaks.bounds(ride).contain(state)
}
