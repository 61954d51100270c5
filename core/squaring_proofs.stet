// Why the rounding error of repeated squaring stays small.

part of squaring

// Whether `rest` is the exact power divided by its unit, less at most 8^squarings of rounding.
spec fn is_close(fraction: Int, squarings: Int, digits: Int, rest: Int) -> Bool {
  require digits >= 0, squarings >= 0

  rest * unit(digits, squarings)
    <= exact_power(fraction, squarings) * one
    <= (rest + (1 << (3 * squarings))) * unit(digits, squarings)
}

// Comparing the exact power with its unit is the same as comparing the logarithm with the digits.
proof fn digits_of_log(fraction: Int, places: Int, digits: Int) {
  require fraction >= 0, places >= 0, digits >= 0

  spec power = exact_power(fraction, places)
  claim (fraction_log(fraction, places) >= digits) == (power >= unit(digits, places))
  claim (fraction_log(fraction, places) <= digits) == (power < 2 * unit(digits, places))

  logs.log_reaches((1 << 52) + fraction, places, 52 * (1 << places) + digits)
}

proof fn loses_one_at_most(fraction: Int, places: Int, digits: Int, rest: Int) {
  require 0 <= places <= 40, digits >= 0, one <= rest < 2 * one
  require is_close(fraction, places, digits, rest)

  claim unit(digits, places) <= exact_power(fraction, places) < 2 * unit(digits + 1, places)

  prove unit(digits + 1, places) == 2 * unit(digits, places)

  scaling_keeps_order(rest + (1 << (3 * places)), 4 * one, unit(digits, places))
}

proof fn squaring_stays_close(fraction: Int, step: Int, digits: Int, rest: Int, square: Int) {
  require 0 <= step < 40, digits >= 0, one <= rest < 2 * one
  require is_close(fraction, step, digits, rest)
  require square * one <= rest * rest < (square + 2) * one

  claim is_close(fraction, step + 1, 2 * digits, square)
  claim is_close(fraction, step + 1, 2 * digits + 1, square / 2)

  exponent = 52 * (1 << step) + digits
  logs.squared_once_more((1 << 52) + fraction, step)
  shift_of_sum(exponent, exponent)
  shift_of_sum(2 * exponent, 1)
  prove unit(2 * digits, step + 1) == unit(digits, step) * unit(digits, step)
  prove unit(2 * digits + 1, step + 1) == 2 * unit(2 * digits, step + 1)
  prove 1 << (3 * (step + 1)) == 8 * (1 << (3 * step))
  error_grows_slowly(exact_power(fraction, step), unit(digits, step), rest, 1 << (3 * step), square)
}

proof fn error_grows_slowly(power: Int, divisor: Int, rest: Int, error: Int, square: Int) {
  require divisor >= 1, one <= rest < 2 * one, 1 <= error <= 1 << 120
  require rest * divisor <= power * one <= (rest + error) * divisor
  require square * one <= rest * rest < (square + 2) * one

  claim square * (divisor * divisor) <= power * power * one
  claim power * power * one <= (square + 8 * error) * (divisor * divisor)

  squares_keep_order(rest * divisor, power * one)
  squares_keep_order(power * one, (rest + error) * divisor)
  prove square * one * (divisor * divisor) <= rest * rest * (divisor * divisor)
}

proof fn squares_keep_order(small: Int, large: Int) {
  require 0 <= small <= large

  claim small * small <= large * large
}
