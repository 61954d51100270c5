// Binary logarithms by repeated squaring of a long integer.
//
// Squaring a number doubles its logarithm. So for a number in [1, 2), the next binary digit of the
// logarithm is 1 exactly when the square reaches 2, and halving such a square removes that digit.

part squaring_proofs

import ./logs { fraction_log }

// The 52 low bits of a normal float. They stand for its significand, 1 + fraction / 2^52.
pub type Fraction = Int where 0 <= it < 1 << 52

pub const max_places = 20

// How many binary places of a logarithm are wanted.
pub type Places = Int where 0 <= it <= max_places

// A number in [1, 2), in units of 2^-124.
type Wide = i128 where one <= it < 2 * one

const one: i128 = i128(1) << 124

// A squaring multiplies the rounding error so far by less than 5, and adds less than 2 units to it.
// So after n squarings, it's under 8^n units.
const max_rounding_error: i128 = i128(1) << (3 * max_places)

// Returns floor(log2(significand) * 2^places), exactly.
pub fn exact_log(fraction: Fraction, places: Places) -> Int {
  claim unit(result, places) <= exact_power(fraction, places) < 2 * unit(result, places)
  claim result == fraction_log(fraction, places)

  (digits, rest) = square_repeatedly(fraction, places)

  // Rounding down could only have cost a digit if it left the rest just short of 2.
  if rest >= 2 * one - max_rounding_error { panic("no float is this close to a bucket's edge") }

  // The bounds on the exact power are what make these digits the logarithm's.
  proof digits_of_log(fraction, places, digits)
  digits
}

// Returns log2(significand) in units of 2^-40. It's too low by one unit at most.
pub fn approximate_log(fraction: Fraction) -> Int {
  claim result <= fraction_log(fraction, 40) <= result + 1

  (digits, _rest) = square_repeatedly(fraction, 40)
  proof loses_one_at_most(fraction, 40, digits, _rest)
  digits
}

// Returns the logarithm's first digits, and the number whose logarithm has the remaining ones.
fn square_repeatedly(fraction: Fraction, places: Int) -> (Int, Wide) {
  require 0 <= places <= 40

  claim 0 <= result.0 < 1 << places
  claim is_close(fraction, places, result.0, result.1)

  var digits = 0, rest: Wide = one + (i128(fraction) << 72)
  for step in 0..places {
    // The digits and the rest together stay just below the exact power.
    invariant 0 <= digits < 1 << step and is_close(fraction, step, digits, rest)

    square = square_rounded_down(rest)
    proof squaring_stays_close(fraction, step, digits, rest, square)
    reaches_two = square >= 2 * one
    digits = 2 * digits + Int(reaches_two)
    rest = if reaches_two { square >> 1 } else { square }
  }

  (digits, rest)
}

// Multiplies in two limbs, and leaves out the square of the low one, which is less than a unit.
fn square_rounded_down(number: Wide) -> i128 {
  claim result * one <= number * number < (result + 2) * one

  high = Int(number >> 62)
  low = Int(number & ((1 << 62) - 1))
  i128(high) * high + ((i128(high) * low) >> 61)
}

// The float's 53-bit whole significand, raised to the power 2^squarings with no rounding.
pub spec fn exact_power(fraction: Int, squarings: Int) -> Int {
  require squarings >= 0

  logs.squared((1 << 52) + fraction, squarings)
}

// What that power would be if the significand's logarithm were exactly digits / 2^squarings.
pub spec fn unit(digits: Int, squarings: Int) -> Int {
  require digits >= 0, squarings >= 0

  claim result >= 1

  1 << (52 * (1 << squarings) + digits)
}
