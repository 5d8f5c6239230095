// Writes exact numbers as text.
part proofs/numbers_digits

import big { Integer }
import ./units { places }

// Writes `units` / 10^`decimals` exactly.
pub fn fixed(units: Integer, decimals: Size = places) -> Text {
  require decimals > 0
  claim result == fixed_point_text(units.value(), decimals)

  spec size = max(units.value(), -units.value())
  digits = units.magnitude.decimal().pad_start(decimals + 1, '0')
  proof each_digit_is_a_char(decimal(size))
  prove digits == zero_padded(size, decimals + 1)
  proof padded_digits_split_at_the_point(size, decimals)
  point = digits.size - decimals
  "{if units.negative { "-" } else { "" }}{digits[..point]}.{digits[point..]}"
}

pub fn brief(millionths: Integer) -> Text { fixed(millionths).without_trailing_zeros() }
