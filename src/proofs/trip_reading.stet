// Why rounding a state can't take it past a bound that's a whole number of millionths.
part of trip

proof fn nearest_stays_between(rounded: Int, exact: Int, unit: Int, low: Int, high: Int) {
  require unit > 0, is_nearest(rounded, exact, unit), low * unit <= exact <= high * unit
  claim low <= rounded <= high
}
