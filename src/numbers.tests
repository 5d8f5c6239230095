test "a number is written with all of its places" {
  expect fixed(Integer.from_int(0)) == "0.000000"
  expect fixed(Integer.from_int(-5)) == "-0.000005"
  expect fixed(Integer.from_int(1_250_000_000), 9) == "1.250000000"
  expect brief(Integer.from_int(30_000_000)) == "30"
}

test "a number is written as a Decimal would be" (number: units.Meters) {
  expect fixed(Integer.from_int(number.units)) == number.text()
}
