// Checks the floats on both sides of every edge between 1 and 2, at every scale. The edges come
// from square roots and products of big integers, so they share nothing with the package's method.
import big { Nat }
import loghist

// The numbers here are in units of 2^-precision.
const precision = 192

data Misplaced { value: F64, scale: Int }

// A real number that's known to be between two others.
type Interval { low: Nat, high: Nat }

fn exactly(whole: u64) -> Interval {
  number = Nat.from_u64(whole).shl(precision)
  Interval { low: number, high: number }
}

fn Interval.sqrt(self) -> Interval {
  Interval { low: @low.shl(precision).sqrt(), high: next(@high.shl(precision).sqrt()) }
}

fn Interval.times(self, other: Interval) -> Interval {
  Interval {
    low: @low.mul(other.low).shr(precision),
    high: next(@high.mul(other.high).shr(precision)),
  }
}

fn next(number: Nat) -> Nat { number.add(Nat.from_u64(1)) }

fn Interval.float_below(self) -> F64 {
  significand = @low.shr(precision - 52)
  if significand != @high.shr(precision - 52) { panic("the precision is too low") }
  F64(significand.to_u64() else panic("a significand has 53 bits")).ldexp(-52)
}

fn check(value: F64, scale: loghist.Scale, index: Int) {
  if loghist.bucket_index(value, scale) != index { fail Misplaced { value, scale } }
}

fn main() {
  var base = exactly(2), checked = 0
  for scale in 1..=20 {
    base = base.sqrt()
    var edge = exactly(1)
    for index in 1..1 << scale {
      edge = edge.times(base)
      below = edge.float_below()
      check(below, scale, index - 1)
      check(below.nextafter(2.0), scale, index)
      checked += 1
    }

    check(1.0, scale, -1)
    check(F64(1).nextafter(2.0), scale, 0)
    check(F64(2).nextafter(1.0), scale, (1 << scale) - 1)
  }

  Console.print("{checked} edges are exact")
}
