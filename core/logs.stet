// What a binary logarithm is, in whole numbers of any size, and the laws that it obeys. Only claims
// use this module, so nothing in it is rounded or limited.

// floor(log2(n) * 2^places).
pub spec fn log(n: Int, places: Int) -> Int {
  opaque

  require n >= 1, places >= 0

  claim result >= 0

  floor_log2(squared(n, places))
}

// n to the power 2^times. If this were recursive, a proof that fails would try to work it out, and
// would run on past its time limit.
pub spec fn squared(n: Int, times: Int) -> Int {
  require times >= 0

  claim if n >= 1 { result >= 1 }

  n.power(1 << times)
}

pub proof fn squared_once_more(n: Int, times: Int) {
  require times >= 0

  claim squared(n, times + 1) == squared(n, times) * squared(n, times)

  power_of_sum(n, 1 << times, 1 << times)
}

pub spec fn floor_log2(n: Int) -> Int {
  require n >= 1

  claim result >= 0 and 1 << result <= n < 2 * (1 << result)

  if n == 1 { 0 } else { floor_log2(n / 2) + 1 }
}

pub proof fn log_reaches(n: Int, places: Int, digits: Int) {
  require n >= 1, places >= 0, digits >= 0

  claim (log(n, places) >= digits) == (squared(n, places) >= 1 << digits)
}

pub proof fn log_grows(small: Int, large: Int, places: Int) {
  require 1 <= small <= large, places >= 0

  claim log(small, places) <= log(large, places)

  power_grows_with_base(small, large, 1 << places)
}

pub proof fn products_grow(a: Int, big_a: Int, b: Int, big_b: Int) {
  require 0 <= a <= big_a, 0 <= b <= big_b

  claim a * b <= big_a * big_b
  claim if a < big_a and b < big_b { a * b < big_a * big_b }
}

// Each factor's logarithm is rounded down, so their sum may be one short.
pub proof fn log_of_product(a: Int, b: Int, places: Int) {
  require a >= 1, b >= 1, places >= 0

  claim a * b >= 1 and 0 <= log(a * b, places) - log(a, places) - log(b, places) <= 1

  power_of_product(a, b, 1 << places)
  floor_log2_of_product(squared(a, places), squared(b, places))
}

proof fn floor_log2_of_product(a: Int, b: Int) {
  require a >= 1, b >= 1

  claim a * b >= 1 and 0 <= floor_log2(a * b) - floor_log2(a) - floor_log2(b) <= 1

  products_grow(a, 2 * (1 << floor_log2(a)), b, 2 * (1 << floor_log2(b)))
}

pub proof fn log_of_power_of_two(exponent: Int, places: Int) {
  require exponent >= 0, places >= 0

  claim log(1 << exponent, places) == exponent * (1 << places)

  squared_power_of_two(exponent, places)
}

proof fn squared_power_of_two(exponent: Int, times: Int) {
  require exponent >= 0, times >= 0

  claim squared(1 << exponent, times) == 1 << (exponent * (1 << times))

  shift_is_power(exponent * (1 << times))
  power_of_power(2, exponent, 1 << times)
}

pub proof fn fewer_places(n: Int, places: Int, dropped: Int) {
  require n >= 1, places >= 0, dropped >= 0

  claim log(n, places) == log(n, places + dropped) >> dropped

  if dropped > 0 {
    fewer_places(n, places + 1, dropped - 1)
    squared_once_more(n, places)
    floor_log2_of_product(squared(n, places), squared(n, places))
    shifts_add(log(n, places + dropped), dropped - 1, 1)
  }
}

pub proof fn shifts_add(n: Int, first: Int, second: Int) {
  require first >= 0, second >= 0

  claim (n >> first) >> second == n >> (first + second)

  shift_of_sum(first, second)
}

// Multiplying by a power of two adds to the logarithm with no rounding.
pub proof fn log_of_shifted(n: Int, shift: Int, places: Int) {
  require n >= 1, shift >= 0, places >= 0

  claim n * (1 << shift) >= 1
  claim log(n * (1 << shift), places) == log(n, places) + shift * (1 << places)

  added = shift * (1 << places)
  squared_power_of_two(shift, places)
  log_of_product(n, 1 << shift, places)
  power_of_product(n, 1 << shift, 1 << places)
  log_reaches(n * (1 << shift), places, log(n, places) + 1 + added)
  shift_of_sum(log(n, places) + 1, added)
}

// floor(log2(1 + fraction / 2^52) * 2^places).
pub spec fn fraction_log(fraction: Int, places: Int) -> Int {
  require fraction >= 0, places >= 0

  log((1 << 52) + fraction, places) - 52 * (1 << places)
}

// Two numbers whose ratio is at most 1 + fraction / 2^52 have logarithms that are about as close.
pub proof fn log_grows_slowly(small: Int, large: Int, fraction: Int, places: Int) {
  require 1 <= small <= large, fraction >= 0, places >= 0
  require large * (1 << 52) <= small * ((1 << 52) + fraction)

  claim 0 <= log(large, places) - log(small, places) <= fraction_log(fraction, places) + 1

  log_grows(small, large, places)
  log_of_shifted(large, 52, places)
  log_of_product(small, (1 << 52) + fraction, places)
  log_grows(large * (1 << 52), small * ((1 << 52) + fraction), places)
}

pub spec fn is_power_of_two(n: Int) -> Bool { n >= 1 and n == 1 << floor_log2(n) }

pub proof fn shifted_power_of_two(n: Int, shift: Int) {
  require n >= 1, shift >= 0

  claim is_power_of_two(n * (1 << shift)) == is_power_of_two(n)

  shift_of_sum(floor_log2(n), shift)
}

// The roots of 2 are irrational.
proof fn squared_power_of_two_or_not(n: Int, times: Int) {
  require n >= 1, times >= 0

  claim is_power_of_two(squared(n, times)) == is_power_of_two(n)

  if times > 0 {
    squared_power_of_two_or_not(n, times - 1)
    squared_once_more(n, times - 1)
    square_is_power_of_two(squared(n, times - 1))
  }
}

proof fn square_is_power_of_two(n: Int) {
  require n >= 1
  decreases n

  claim n * n >= 1 and is_power_of_two(n * n) == is_power_of_two(n)

  // An odd number's square is odd, and 1 is the only odd power of two.
  if n % 2 == 0 { square_is_power_of_two(n / 2) }
}

pub proof fn log_exceeds(n: Int, places: Int, digits: Int) {
  require n >= 1, places >= 0, digits >= 0

  claim (log(n, places) - Int(is_power_of_two(n)) >= digits) == (squared(n, places) > 1 << digits)

  squared_power_of_two_or_not(n, places)
}

pub proof fn last_bit_is_negligible(places: Int) {
  require 0 <= places <= 40

  claim fraction_log(1, places) == 0

  stays_near_one(1 << 52, places)
  squared_power_of_two(52, places)
  log_grows(1 << 52, (1 << 52) + 1, places)
}

// Bernoulli's inequality: (1 - 1/m)^k >= 1 - k/m, where m is n + 1.
proof fn stays_near_one(n: Int, times: Int) {
  require times >= 0, n >= 2 * (1 << times)

  claim squared(n + 1, times) * (n + 1 - (1 << times)) <= squared(n, times) * (n + 1)
  claim squared(n + 1, times) < 2 * squared(n, times)

  if times > 0 {
    k = 1 << (times - 1)
    high = squared(n + 1, times - 1)
    low = squared(n, times - 1)
    stays_near_one(n, times - 1)
    squared_once_more(n, times - 1)
    squared_once_more(n + 1, times - 1)
    products_grow(high * (n + 1 - k), low * (n + 1), high * (n + 1 - k), low * (n + 1))
    scaling_keeps_order((n + 1 - 2 * k) * (n + 1), (n + 1 - k) * (n + 1 - k), high * high)
    scaling_keeps_order(high * high * (n + 1 - 2 * k), low * low * (n + 1), n + 1)
  }

  scaling_keeps_order(2 * squared(n, times), squared(n + 1, times), n + 1 - (1 << times))
  scaling_keeps_order(n + 1, 2 * (n + 1 - (1 << times)), squared(n, times))
}
