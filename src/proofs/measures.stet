// Why long multiplication, a digit at a time, rounds as the exact product does.
part of measures

// How many whole halves there are in 0.DIGITS times `scale`.
spec fn halves_in(digits: [u8], scale: Int) -> Int {
  2 * scale * value_of_digits(digits, 10) / 10.power(digits.size)
}

proof fn leading_digit(digits: [u8]) {
  require digits.size > 0

  claim value_of_digits(digits, 10)
    == digit_of(digits[0]) * 10.power(digits.size - 1) + value_of_digits(digits[1..], 10)

  if digits.size > 1 { leading_digit(digits[..digits.size - 1]) }
}

proof fn one_more_digit(digits: [u8], scale: Int) {
  require digits.size > 0, scale > 0

  claim halves_in(digits, scale)
    == (digit_of(digits[0]) * 2 * scale + halves_in(digits[1..], scale)) / 10

  leading_digit(digits)
  divides_in_steps(
    digit_of(digits[0]) * 2 * scale,
    2 * scale * value_of_digits(digits[1..], 10),
    10.power(digits.size - 1),
    10,
  )
}

proof fn halves_round(whole: Int, fraction: Int, denominator: Int, scale: Int) {
  require whole >= 0, fraction >= 0, denominator > 0, scale > 0

  claim (2 * ((whole * denominator + fraction) * scale) + denominator) / (2 * denominator)
    == whole * scale + (2 * scale * fraction / denominator + 1) / 2
}

// Dropping the first division's remainder doesn't change the second's answer.
proof fn divides_in_steps(whole: Int, rest: Int, first: Int, second: Int) {
  require whole >= 0, rest >= 0, first > 0, second > 0

  claim (whole * first + rest) / (second * first) == (whole + rest / first) / second
}
