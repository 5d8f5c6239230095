import ./limits { Limits }

// The times, in milliseconds, of a trip whose four ramps take a second each.
fn sample_times(step_ms: Int) -> List<Int> {
  ride = trip.plan(0, 2, Limits { speed: 5, acceleration: 5, jerk: 1 })
  var times = List<Int>()
  for_each(ride, Integer.from_int(step_ms * 1000), sample => {
    times.push((sample.time.to_int() else panic("the trip is short")) / 1000)
  })

  times
}

test sample_times {
  750    => [0, 750, 1000, 1500, 2000, 2250, 3000, 3750, 4000]
  1000   => [0, 1000, 2000, 3000, 4000]
  60_000 => [0, 1000, 2000, 3000, 4000]
}
