// Why the rounded-up times stay within the limits. As in the code, d is the distance, and v, a and
// j are the limits.
part of mirrored

// Says that a ramp of time t is at least the ideal one.
spec fn is_enough_ramp(shape: Shape, d: Int, v: Int, a: Int, j: Int, t: Int) -> Bool {
  match shape {
    :full | :short => j * t >= a
    :slow => j * t * t >= v
    :very_short | :slow_and_short => 2 * j * t * t * t >= d
  }
}

// The same for the rise of a trip that reaches full acceleration.
spec fn is_enough_rise(shape: Shape, d: Int, v: Int, a: Int, j: Int, t: Int) -> Bool {
  if shape.reaches_speed { a * t >= v } else { a * j * t * t + a * a * t >= d * j }
}

// Says that each time is the ideal one, rounded up.
spec fn is_rounded_up(shape: Shape, d: Int, v: Int, a: Int, j: Int, times: Times) -> Bool {
  Times { ramp, rise, span } = times
  ramp > 0
    and rise > 0
    and span >= ramp + rise
    and is_enough_ramp(shape, d, v, a, j, ramp)
    and not is_enough_ramp(shape, d, v, a, j, ramp - 1)
    and (if shape.reaches_acceleration {
      is_enough_rise(shape, d, v, a, j, rise) and not is_enough_rise(shape, d, v, a, j, rise - 1)
    } else {
      rise == ramp
    })
    and (if shape.reaches_speed {
      v * span >= d and (span == ramp + rise or v * (span - 1) < d)
    } else {
      span == ramp + rise
    })
}

proof fn rounded_up_times_fit(shape: Shape, d: Int, v: Int, a: Int, j: Int, times: Times) {
  require has_shape(shape, d, v, a, j), is_rounded_up(shape, d, v, a, j, times)
  claim times.fit(d, v, a, j)

  Times { ramp, rise, span } = times
  match shape {
    :full => full_fits(d, v, a, j, ramp, rise, span)
    :short => short_fits(d, v, a, j, ramp, rise)
    :slow => slow_fits(d, v, a, j, ramp, span)
    :very_short | :slow_and_short => {
      too_short_for_both(shape, d, v, a, j)
      ramps_alone_fit(d, v, a, j, ramp)
    }
  }
}

proof fn full_fits(d: Int, v: Int, a: Int, j: Int, ramp: Int, rise: Int, span: Int) {
  require has_shape(:full, d, v, a, j)
  require j * (ramp - 1) < a <= j * ramp, v <= a * rise, d <= v * span, ramp + rise <= span
  claim Times { ramp, rise, span }.fit(d, v, a, j)
}

proof fn slow_fits(d: Int, v: Int, a: Int, j: Int, ramp: Int, span: Int) {
  require has_shape(:slow, d, v, a, j)
  require ramp > 0, v <= j * ramp * ramp, d <= v * span, 2 * ramp <= span
  claim Times { ramp, rise: ramp, span }.fit(d, v, a, j)
}

proof fn short_fits(d: Int, v: Int, a: Int, j: Int, ramp: Int, rise: Int) {
  require has_shape(:short, d, v, a, j)
  require rise > 0, j * (ramp - 1) < a <= j * ramp, d * j <= a * j * rise * rise + a * a * rise
  claim Times { ramp, rise, span: ramp + rise }.fit(d, v, a, j)

  mul_monotonic(d * j, a * j * rise * rise + a * a * rise, j)
  prove a <= j * rise
  prove ramp <= rise
  prove d <= a * rise * (ramp + rise)
  if a * rise > v {
    mul_monotonic(v, a * rise, v * j)
    mul_monotonic(a, j * ramp, v * a)
  }
}

// Whichever limit ramps alone would reach first, the other is further off.
proof fn too_short_for_both(shape: Shape, d: Int, v: Int, a: Int, j: Int) {
  require shape is :very_short | :slow_and_short, has_shape(shape, d, v, a, j)
  claim d * j * j < 2 * a * a * a, d * d * j < 4 * v * v * v

  if shape is :very_short {
    squares_keep_order(d * j * j, 2 * a * a * a)
    cubes_keep_order(a * a, v * j)
  } else {
    cubes_keep_order(v * j, a * a)
    squares_keep_order(2 * a * a * a, d * j * j)
  }
}

proof fn ramps_alone_fit(d: Int, v: Int, a: Int, j: Int, ramp: Int) {
  require d > 0, v > 0, a > 0, j > 0, d * j * j < 2 * a * a * a, d * d * j < 4 * v * v * v
  require ramp > 0, d <= 2 * j * ramp * ramp * ramp
  claim Times { ramp, rise: ramp, span: 2 * ramp }.fit(d, v, a, j)

  prove d <= a * ramp * (2 * ramp) by {
    if j * ramp <= a {
      mul_monotonic(j * ramp, a, 2 * ramp * ramp)
    } else {
      squares_keep_order(a, j * ramp)
    }
  }

  prove d <= v * (2 * ramp) by {
    if j * ramp * ramp > v {
      mul_monotonic(v, j * ramp * ramp, 4 * v * v)
      squares_keep_order(2 * v * ramp, d)
    }
  }
}

proof fn cubes_keep_order(x: Int, y: Int) {
  require 0 <= x <= y
  claim x * x * x <= y * y * y
}
