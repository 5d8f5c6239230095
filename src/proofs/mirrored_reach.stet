// Why the shapes' thresholds are exactly where a limit comes within reach.
part of mirrored

proof fn cruising_takes_room(shape: Shape, d: Int, v: Int, a: Int, j: Int, rival: Times) {
  require has_shape(shape, d, v, a, j), rival.fit(d, v, a, j), d == v * rival.span
  claim shape.reaches_speed

  Times { ramp, rise, span } = rival
  match shape {
    :full | :slow => {}
    :short => {
      speeding_up_takes_time(v, a, j, ramp, rise)
      mul_monotonic(v * j + a * a, a * j * span, v)
    }
    :very_short | :slow_and_short => {
      too_short_for_both(shape, d, v, a, j)
      mul_monotonic(4 * ramp * rise, span * span, j)
      mul_monotonic(4 * v, j * span * span, v * v)
    }
  }
}

// Reaching v takes at least v/a + a/j.
proof fn speeding_up_takes_time(v: Int, a: Int, j: Int, ramp: Int, rise: Int) {
  require a > 0, j > 0, v * j >= a * a, v <= a * rise, v <= j * ramp * rise
  claim v * j + a * a <= a * j * (ramp + rise)

  if j * ramp < a {
    // A ramp that's shorter than a/j costs the rise at least as much time as it saves.
    mul_nonnegative(a - j * ramp, j * rise - a)
  }
}

proof fn holding_takes_room(shape: Shape, d: Int, v: Int, a: Int, j: Int, rival: Times) {
  require has_shape(shape, d, v, a, j), rival.fit(d, v, a, j), d == a * rival.rise * rival.span
  claim shape.reaches_acceleration

  Times { rise, span, .. } = rival
  prove a <= j * rise and 2 * a <= j * span
  mul_monotonic(a * a, a * j * rise, j * span)
}

// The times of a trip that reaches the shape's limits. It needn't be the quickest, so they're
// fractions of a tick, with `example_parts` to a tick.
spec fn example_times(shape: Shape, d: Int, v: Int, a: Int, j: Int) -> Times {
  match shape {
    :full => Times { ramp: v * a * a, rise: v * v * j, span: d * a * j }   // a/j, v/a and d/v
    :short => Times { ramp: a * a * a, rise: a * a * a, span: d * j * j }  // a/j, a/j and d·j/a²
    else => Times { ramp: d, rise: d, span: 2 * d }                        // d/2v, d/2v and d/v
  }
}

spec fn example_parts(shape: Shape, v: Int, a: Int, j: Int) -> Int {
  match shape {
    :full => v * a * j
    :short => a * a * j
    else => 2 * v
  }
}

proof fn full_example_fits(d: Int, v: Int, a: Int, j: Int) {
  require has_shape(:full, d, v, a, j)
  claim example_times(:full, d, v, a, j).fit_in_parts(v * a * j, d, v, a, j)

  mul_monotonic(a * a, v * j, v)
}

proof fn short_example_fits(d: Int, v: Int, a: Int, j: Int) {
  require has_shape(:short, d, v, a, j)
  claim example_times(:short, d, v, a, j).fit_in_parts(a * a * j, d, v, a, j)

  mul_monotonic(a * a, v * j, d * a * a * a * a * j * j * j)
}

proof fn slow_example_fits(d: Int, v: Int, a: Int, j: Int) {
  require has_shape(:slow, d, v, a, j)
  claim example_times(:slow, d, v, a, j).fit_in_parts(2 * v, d, v, a, j)

  mul_monotonic(4 * v * v * v, d * d * j, v)
  squares_keep_order(2 * v * v, a * d)
}
