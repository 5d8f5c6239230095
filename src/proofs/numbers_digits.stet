// Why putting a point into a number's padded digits divides it by a power of ten.
part of numbers

proof fn padded_digits_split_at_the_point(n: Int, decimals: Int) {
  spec whole = decimal(n / pow10(decimals))
  spec fraction = zero_padded(n % pow10(decimals), decimals)

  require n >= 0, decimals > 0

  claim zero_padded(n, decimals + 1) == whole + fraction, fraction.size == decimals

  decreases decimals

  last_digit_comes_last(n, decimals)
  if decimals > 1 { padded_digits_split_at_the_point(n / 10, decimals - 1) }
}

proof fn last_digit_comes_last(n: Int, width: Int) {
  require n >= 0, width > 0
  claim zero_padded(n, width + 1) == zero_padded(n / 10, width) + [u8('0' + n % 10)]
}

proof fn each_digit_is_a_char(digits: [u8]) {
  require every digit in digits { '0' <= digit <= '9' }
  claim digits.char_count() == digits.size
}
