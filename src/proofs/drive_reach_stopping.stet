// Why comparing the squares tells whether there's room to stop.
part of drive_reach

proof fn cubic_tells_if_it_stops(scaled: Cubic, d: Int, v: Int, b: Int, j: Int) {
  require d >= 0, v > 0, b > 0, j > 0, scaled.squared.value() == spec_square(2 * b * j * j)
  require scaled.cubed.value() == 0, scaled.linear.value() == 0
  claim can_stop(d, v, b, j) == (scaled.spec_at(d) >= spec_change_squared(0, v * j, b))

  prove scaled.spec_at(d) == spec_square(2 * d * b * j * j)

  squares_tell_if_it_stops(d, v, b, j)
}

proof fn squares_tell_if_it_stops(d: Int, v: Int, b: Int, j: Int) {
  require d >= 0, v > 0, b > 0, j > 0
  claim can_stop(d, v, b, j) == (spec_square(2 * d * b * j * j) >= spec_change_squared(0, v * j, b))

  if v * j >= b * b {
    needed = v * (v * j + b * b)
    prove spec_change_squared(0, v * j, b) == (needed * j) * (needed * j)
    squares_keep_order(2 * d * b * j * j, needed * j)
  } else {
    scaling_keeps_order(d * d * j, v * v * v, 4 * b * b * j * j * j)
  }
}
