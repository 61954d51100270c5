// Why `bucket_of` follows the definition of a bucket, and why `index_of` finds it.

part of buckets

pub proof fn bucket_is_between_edges(magnitude: Magnitude, scale: Scale, index: Int) {
  claim is_above_edge(magnitude, index, scale) == (bucket_of(magnitude, scale) >= index)

  n = multiple_of_least(magnitude)
  edge = index * (1 << (finest_scale - scale))
  exponent = edge + 1074 * (1 << finest_scale)
  unfold finest_bucket(magnitude)

  if exponent >= 0 { logs.log_exceeds(n, finest_scale, exponent) }
}

pub proof fn buckets_are_in_order(small: Magnitude, large: Magnitude, scale: Scale) {
  require small <= large

  claim bucket_of(small, scale) <= bucket_of(large, scale)

  power_grows_with_base(multiple_of_least(small), multiple_of_least(large), 1 << finest_scale)
  index = bucket_of(small, scale)
  unfold is_above_edge(small, index, scale)
  unfold is_above_edge(large, index, scale)
  bucket_is_between_edges(small, scale, index)
}

pub proof fn all_are_in_order_around(pivot: Magnitude, scale: Scale) {
  claim every magnitude: Magnitude {
    if magnitude <= pivot {
      bucket_of(magnitude, scale) <= bucket_of(pivot, scale)
    } else {
      bucket_of(magnitude, scale) >= bucket_of(pivot, scale)
    }
  } by {
    buckets_are_in_order(min(magnitude, pivot), max(magnitude, pivot), scale)
  }
}

pub proof fn coarser_bucket(magnitude: Magnitude, scale: Scale, coarser: Scale) {
  require coarser <= scale

  claim bucket_of(magnitude, coarser) == bucket_of(magnitude, scale) >> (scale - coarser)

  logs.shifts_add(finest_bucket(magnitude), finest_scale - scale, scale - coarser)
}

pub proof fn all_in_coarser_buckets(scale: Scale, coarser: Scale) {
  require coarser <= scale

  claim every magnitude: Magnitude {
    bucket_of(magnitude, coarser) == bucket_of(magnitude, scale) >> (scale - coarser)
  } by {
    coarser_bucket(magnitude, scale, coarser)
  }
}

pub proof fn bucket_is_in_range(magnitude: Magnitude, scale: Scale) {
  claim -(1 << (scale - coarsest_scale))
    <= bucket_of(magnitude, scale)
    < 1 << (scale - coarsest_scale)
  claim -(1 << 31) < bucket_of(magnitude, scale) < 1 << 31

  subnormal_split(1, 52)
  normal_split(max_magnitude)
  bucket_of_split(1, -1074, 0, finest_scale)
  bucket_of_split(max_magnitude, 1023, (1 << 52) - 1, finest_scale)
  logs.log_of_power_of_two(52, finest_scale)
  logs.log_of_power_of_two(53, finest_scale)
  logs.log_grows((1 << 53) - 1, 1 << 53, finest_scale)
  buckets_are_in_order(1, magnitude, finest_scale)
  buckets_are_in_order(magnitude, max_magnitude, finest_scale)
  coarser_bucket(magnitude, finest_scale, scale)
  cases scale
}

// No bucket is narrower than the gap between two normal floats.
pub proof fn next_float_skips_no_bucket(magnitude: Magnitude, scale: Scale) {
  require 1 << 52 <= magnitude < max_magnitude

  claim bucket_of(magnitude + 1, scale) <= bucket_of(magnitude, scale) + 1

  exponent = (magnitude >> 52) - 1023
  fraction = magnitude % (1 << 52)
  normal_split(magnitude + 1)
  bucket_of_split(magnitude, exponent, fraction, finest_scale)
  logs.last_bit_is_negligible(finest_scale)
  logs.log_grows_slowly((1 << 52) + fraction, (1 << 52) + fraction + 1, 1, finest_scale)
  logs.log_of_power_of_two(52, finest_scale)
  logs.log_of_power_of_two(53, finest_scale)
  prove bucket_of(magnitude + 1, finest_scale) <= bucket_of(magnitude, finest_scale) + 1
  coarser_bucket(magnitude, finest_scale, scale)
  coarser_bucket(magnitude + 1, finest_scale, scale)
  cases scale
}

// Whether a magnitude's float is 2^exponent * (1 + fraction / 2^52).
spec fn is_split(magnitude: Magnitude, exponent: Int, fraction: Int) -> Bool {
  opaque

  -1074 <= exponent <= 1023
    and multiple_of_least(magnitude) * (1 << 52)
      == ((1 << 52) + fraction) * (1 << (exponent + 1074))
}

proof fn normal_split(magnitude: Magnitude) {
  require magnitude >= 1 << 52

  claim is_split(magnitude, (magnitude >> 52) - 1023, magnitude % (1 << 52))
}

proof fn subnormal_split(magnitude: Magnitude, shift: Int) {
  require magnitude < 1 << 52, 1 <= shift <= 52

  claim is_split(magnitude, -1022 - shift, (magnitude << shift) - (1 << 52))
}

proof fn bucket_of_split(magnitude: Magnitude, exponent: Int, fraction: Fraction, places: Places) {
  require is_split(magnitude, exponent, fraction)

  spec rounded_down = exponent * (1 << places) + logs.fraction_log(fraction, places)
  claim bucket_of(magnitude, places) == rounded_down - Int(fraction == 0)

  finest_bucket_of_split(magnitude, exponent, fraction)
  unfold bucket_of(magnitude, places)  // It's the finest bucket, shifted.
  logs.fewer_places((1 << 52) + fraction, places, finest_scale - places)
  logs.log_of_power_of_two(52, finest_scale)
  cases places  // This spares each user's project a long search.
}

proof fn finest_bucket_of_split(magnitude: Magnitude, exponent: Int, fraction: Fraction) {
  require is_split(magnitude, exponent, fraction)

  spec rounded_down = exponent * (1 << finest_scale) + logs.fraction_log(fraction, finest_scale)
  claim finest_bucket(magnitude) == rounded_down - Int(fraction == 0)

  n = multiple_of_least(magnitude)
  significand = (1 << 52) + fraction
  unfold finest_bucket(magnitude)
  unfold is_split(magnitude, exponent, fraction)
  logs.log_of_shifted(n, 52, finest_scale)
  logs.log_of_shifted(significand, exponent + 1074, finest_scale)
}
