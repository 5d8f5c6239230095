// Why no trip is much quicker. Taking a tick off each rounded-up time leaves times that are too
// short, or only just long enough, and whatever fits the limits takes at least as long as those.
part of mirrored

// Says that none of these times has slack: each either reaches its limit, or is as short as the
// others allow.
spec fn Times.are_tight(self, d: Int, v: Int, a: Int, j: Int) -> Bool {
  0 <= @ramp <= @rise
    and @ramp + @rise <= @span
    and j * @ramp * @rise * @span <= d
    and (@rise == @ramp or a * @rise * @span <= d)
    and (@span == @ramp + @rise or v * @span <= d)
}

spec fn Times.shortened(self) -> Times {
  span = if @span == @ramp + @rise { @span - 2 } else { @span - 1 }
  Times { ramp: @ramp - 1, rise: @rise - 1, span }
}

proof fn shortened_times_are_tight(shape: Shape, d: Int, v: Int, a: Int, j: Int, times: Times) {
  require has_shape(shape, d, v, a, j), is_rounded_up(shape, d, v, a, j, times)
  require times.ramp <= times.rise
  claim times.shortened().are_tight(d, v, a, j)

  Times { ramp, rise, span } = times.shortened()
  match shape {
    :full => full_is_tight(d, v, a, j, ramp, rise, span)
    :short => short_is_tight(d, v, a, j, ramp, rise)
    :slow => slow_is_tight(d, v, a, j, ramp, span)
    :very_short | :slow_and_short => {}
  }
}

proof fn full_is_tight(d: Int, v: Int, a: Int, j: Int, ramp: Int, rise: Int, span: Int) {
  require has_shape(:full, d, v, a, j), 0 <= ramp <= rise, j * ramp < a, a * rise < v
  require span >= ramp + rise, span == ramp + rise or v * span < d
  claim Times { ramp, rise, span }.are_tight(d, v, a, j)

  mul_monotonic(a * rise, v, v * j)
  prove v * span <= d
}

proof fn short_is_tight(d: Int, v: Int, a: Int, j: Int, ramp: Int, rise: Int) {
  require a > 0, j > 0, 0 <= ramp <= rise, j * ramp < a, a * j * rise * rise + a * a * rise < d * j
  claim Times { ramp, rise, span: ramp + rise }.are_tight(d, v, a, j)

  prove a * rise * (ramp + rise) <= d
}

proof fn slow_is_tight(d: Int, v: Int, a: Int, j: Int, ramp: Int, span: Int) {
  require has_shape(:slow, d, v, a, j), ramp >= 0, j * ramp * ramp < v
  require span >= 2 * ramp, span == 2 * ramp or v * span < d
  claim Times { ramp, rise: ramp, span }.are_tight(d, v, a, j)

  mul_monotonic(j * ramp * ramp, v, 4 * v * v)
  squares_keep_order(2 * v * ramp, d)
}

// The rival's times are in fractions of a tick, with `parts` to a tick.
proof fn tight_times_are_quickest(
  tight: Times,
  rival: Times,
  parts: Int,
  d: Int,
  v: Int,
  a: Int,
  j: Int,
) {
  require v > 0, a > 0, j > 0, parts > 0, tight.are_tight(d, v, a, j)
  require rival.fit_in_parts(parts, d, v, a, j)
  claim tight.total() * parts <= rival.total()

  finer = Times { ramp: tight.ramp * parts, rise: tight.rise * parts, span: tight.span * parts }
  cube = parts * parts * parts
  mul_monotonic(j * tight.ramp * tight.rise * tight.span, d, cube)
  if tight.rise != tight.ramp {
    mul_monotonic(a * tight.rise * tight.span, d, cube)
    prove finer.rise * finer.span <= rival.rise * rival.span
  }

  if tight.span != tight.ramp + tight.rise { mul_monotonic(v * tight.span, d, cube) }

  larger_products_take_longer(
    finer.ramp, finer.rise, finer.span, rival.ramp, rival.rise, rival.span,
  )
}

// The tight times are a, b and c, and the rival's are x, y and z.
proof fn larger_products_take_longer(a: Int, b: Int, c: Int, x: Int, y: Int, z: Int) {
  require 0 <= a <= b, a + b <= c, 0 < x <= y, x + y <= z
  require a * b * c <= x * y * z, a == b or b * c <= y * z, c == a + b or c <= z
  claim a + b + c <= x + y + z

  spare = y + z - b - c

  prove c <= z          // The rival's longest time can't be shorter.
  prove b * c <= y * z  // Nor can the product of its longer two.
  prove spare >= 0      // So those two already add up to enough.

  // Whatever they have to spare would do more for the product if it went to the shortest.
  if x + spare < a {
    if y >= b {
      prove x * y <= (x + y - b) * b
      mul_monotonic(x * y, (x + y - b) * b, z)
      prove (x + y - b) * z <= (x + spare) * c
      mul_monotonic((x + y - b) * z, (x + spare) * c, b)
    } else {
      prove y * z <= b * (c + spare)
      mul_monotonic(y * z, b * (c + spare), x)
      prove x * (c + spare) <= (x + spare) * c
      mul_monotonic(x * (c + spare), (x + spare) * c, b)
    }

    prove x * y * z <= (x + spare) * (b * c)
    prove (x + spare) * (b * c) < a * (b * c)
  }
}
