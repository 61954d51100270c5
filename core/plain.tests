// Slow, plain versions for the tests to compare with. They call nothing of the package's.
import big { Nat }

// Returns floor(log2(n^(2^squarings))). The whole power can take megabytes, so a long one is
// enclosed between two numbers of 512 bits, which have to give the same answer.
pub fn log_of_power(n: Int, squarings: Int) -> Int {
  var low = Nat.from_u64(u64(n)), high = Nat.from_u64(u64(n)), dropped = 0
  for _ in 0..squarings {
    low = low.mul(low)
    high = high.mul(high)
    dropped *= 2
    excess = low.bit_length() - 512
    if excess > 0 {
      low = low.shr(excess)
      high = high.shr(excess).add(Nat.from_u64(1))
      dropped += excess
    }
  }

  if low.bit_length() != high.bit_length() { panic("512 bits weren't enough") }
  dropped + low.bit_length() - 1
}

// Returns floor(log2(1 + fraction / 2^52) * 2^places).
pub fn log(fraction: Int, places: Int) -> Int {
  log_of_power((1 << 52) + fraction, places) - (52 << places)
}

// Returns the fractions around 2^(edge / 2^places), with some on each side of it.
pub fn fractions_near(edge: Int, places: Int) -> List<Int> {
  require 0 < edge < 1 << places

  guess = Int((F64(edge) / F64(1 << places)).exp2().bits()) - (1023 << 52)
  if log(guess - 2, places) == log(guess + 2, places) { panic("the guess missed the edge") }
  List.filled_by(5, i => guess - 2 + i)
}

// Returns ceil(log2(value) * 2^scale) - 1, for a positive, finite value.
pub fn bucket(value: F64, scale: Int) -> Int {
  (significand, exponent) = value.frexp()  // The significand is in [0.5, 1).
  if scale < 0 { return bucket(value, 0).floor_div(1 << -scale) }

  whole = significand.ldexp(53).to_int() else panic("a significand has 53 bits")
  floor = log_of_power(whole, scale) + (exponent - 53) * (1 << scale)
  if significand == 0.5 { floor - 1 } else { floor }
}
