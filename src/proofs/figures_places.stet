// Why counting the scale's zeros gives the number of places that it adds to a jerk.
part of figures

proof fn zeros_give_the_power(scale: Int) {
  require is_power_of_ten(scale)
  claim pow10(decimal(scale).count_occurrences("0")) == scale

  if scale >= 10 { zeros_give_the_power(scale / 10) }
}
