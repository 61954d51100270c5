import loghist { Bounds, Scale, bucket_bounds, bucket_index }
import ../core/plain

test bucket_index {
  1.0, 0                 => -1
  1.0, 20                => -1
  1.0000000000000002, 20 => 0
  2.0, 3                 => 7
  1.414213562373095, 1   => 0
  1.4142135623730951, 1  => 1
  4.0, -1                => 0
  4.000000000000001, -1  => 1
  0.25, -1               => -2
  5e-324, 0              => -1075
  5e-324, -11            => -1
  F64.max_value(), 20    => 0x3fff_ffff
  F64.max_value(), -11   => 0
}

test "only positive, finite values have a bucket" {
  value = each(0.0, -0.0, -1.0, F64.infinity(), -F64.infinity(), F64.nan())
  expect bucket_index(value, 0) is none
}

test "a value lands in the bucket that its exact value belongs to" (bits: u64, scale: Scale) {
  // The shifts make subnormal values of many lengths.
  for shift in [1, 12, 30, 58] {
    value = F64.from_bits(bits >> shift)
    if value > 0.0 and value.is_finite() {
      expect bucket_index(value, scale) == plain.bucket(value, scale)
    }
  }
}

test "every power of two is the last value in its bucket" {
  scale = each(0, 8, 9, 20)
  for exponent in -1074..=1023 {
    power = F64(1).ldexp(exponent)
    index = exponent * (1 << scale) - 1
    expect bucket_index(power, scale) == index
    expect bucket_bounds(index, scale)?.upper == power
  }
}

expect bucket_bounds(0, 1) == Bounds { lower: 1.0000000000000002, upper: 1.414213562373095 }
expect bucket_bounds(-1, -11) == Bounds { lower: 5e-324, upper: 1.0 }
expect bucket_bounds(0, -11) == Bounds { lower: 1.0000000000000002, upper: F64.max_value() }
expect bucket_bounds(-2149, 1) == Bounds { lower: 5e-324, upper: 5e-324 }

test bucket_bounds {
  -2148, 1             => none  // This bucket is between the two smallest floats.
  -1076, 0             => none
  1024, 0              => none
  Int.max_value(), 20  => none
  Int.min_value(), -11 => none
}

test "a bucket's bounds are its first and last floats" (bits: u64, scale: Scale) {
  value = F64.from_bits(bits >> 1)
  index = bucket_index(value, scale) else return
  bounds = bucket_bounds(index, scale) else panic("the bucket has this value")
  expect plain.bucket(bounds.lower, scale) == index and plain.bucket(bounds.upper, scale) == index

  below = bounds.lower.nextafter(0.0)
  above = bounds.upper.nextafter(F64.infinity())
  expect below == 0.0 or plain.bucket(below, scale) < index
  expect above == F64.infinity() or plain.bucket(above, scale) > index
}
