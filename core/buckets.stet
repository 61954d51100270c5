// Which bucket a float is in, and which floats a bucket has.

part bucket_proofs

import ./logarithm { coarse_places }
import ./logs
import ./squaring { Fraction, Places, exact_log }

// At this scale, two buckets hold every positive float: one up to 1, and one above it.
pub const coarsest_scale = -11
pub const finest_scale = squaring.max_places

pub type Scale = Int where coarsest_scale <= it <= finest_scale

pub const max_magnitude = 0x7fef_ffff_ffff_ffff

// The bits of a positive, finite float. They are in the same order as the floats.
pub type Magnitude = Int where 1 <= it <= max_magnitude

// Returns none unless the value is positive and finite.
pub fn to_magnitude(value: F64) -> Magnitude? {
  claim (result is not none) == (value > 0.0 and value.is_finite())
  claim if result is some(magnitude) { magnitude == value.bits() }

  Magnitude.of(Int.wrap(value.bits()))
}

pub fn to_float(magnitude: Magnitude) -> F64 { F64.from_bits(u64(magnitude)) }

// All the magnitudes from the smallest to the largest, including both.
pub data Extent { smallest: Magnitude, largest: Magnitude } where smallest <= largest

pub fn Extent.only(magnitude: Magnitude) -> Extent {
  Extent { smallest: magnitude, largest: magnitude }
}

pub fn covers(extent: Extent?, magnitude: Magnitude) -> Bool {
  extent is some(known) and known.smallest <= magnitude <= known.largest
}

// Returns the least extent that has both of these.
pub fn extended(extent: Extent?, magnitude: Magnitude) -> Extent {
  known = extent else return Extent.only(magnitude)
  Extent { smallest: min(known.smallest, magnitude), largest: max(known.largest, magnitude) }
}

// A float's exact value, as a multiple of the least float, 2^-1074. This is IEEE 754's definition.
pub spec fn multiple_of_least(magnitude: Magnitude) -> Int {
  opaque

  claim result >= 1

  field = magnitude >> 52
  if field == 0 { magnitude } else { ((1 << 52) + magnitude % (1 << 52)) * (1 << (field - 1)) }
}

// Whether value > 2^(index / 2^scale). Both sides are multiplied by 2^1074 and raised to the power
// 2^20, so that they can be compared as whole numbers.
pub spec fn is_above_edge(magnitude: Magnitude, index: Int, scale: Scale) -> Bool {
  opaque

  exponent = index * (1 << (finest_scale - scale)) + 1074 * (1 << finest_scale)
  exponent < 0 or logs.squared(multiple_of_least(magnitude), finest_scale) > 1 << exponent
}

// The last bucket whose lower edge is below a value, as `bucket_is_between_edges` proves.
pub spec fn bucket_of(magnitude: Magnitude, scale: Scale) -> Int {
  opaque

  finest_bucket(magnitude) >> (finest_scale - scale)
}

spec fn finest_bucket(magnitude: Magnitude) -> Int {
  opaque

  n = multiple_of_least(magnitude)
  logs.log(n, finest_scale) - Int(logs.is_power_of_two(n)) - 1074 * (1 << finest_scale)
}

// Returns the i for which 2^(i / 2^scale) < value <= 2^((i + 1) / 2^scale).
pub inline fn index_of(magnitude: Magnitude, scale: Scale) -> Int {
  claim result == bucket_of(magnitude, scale)
  claim never panics except [exact_log]

  (exponent, fraction) = normalize(magnitude)
  proof bucket_of_split(magnitude, exponent, fraction, max(scale, coarse_places))
  proof coarser_bucket(magnitude, max(scale, coarse_places), scale)

  // Every other edge is irrational, so only a power of two can be exactly on one.
  on_edge = Int(fraction == 0)
  if scale > coarse_places {
    return exponent * (1 << scale) + logarithm.fine_log(fraction, scale) - on_edge
  }

  index = exponent * (1 << coarse_places) + logarithm.coarse_log(fraction) - on_edge
  index >> (coarse_places - scale)
}

// Splits a float into 2^exponent * (1 + fraction / 2^52), even if it's subnormal.
inline fn normalize(magnitude: Magnitude) -> (Int, Fraction) {
  claim is_split(magnitude, result.0, result.1)

  fraction_mask = (1 << 52) - 1
  if magnitude > fraction_mask { return ((magnitude >> 52) - 1023, magnitude & fraction_mask) }

  shift = 53 - u64(magnitude).bit_width()
  proof subnormal_split(magnitude, shift)
  (-1022 - shift, (magnitude << shift) & fraction_mask)
}

// Returns the floats in a bucket. There are none if it's beyond their range, or if it falls between
// two subnormal ones.
pub fn extent_of(index: Int, scale: Scale) -> Extent? {
  claim every magnitude: Magnitude {
    covers(result, magnitude) == (bucket_of(magnitude, scale) == index)
  }

  claim never panics except [exact_log]

  proof all_are_in_order_around(1, scale)
  proof all_are_in_order_around(max_magnitude, scale)
  if index < index_of(1, scale) or index > index_of(max_magnitude, scale) { return none }

  smallest = count_below(index, scale) + 1
  largest = count_below(index + 1, scale)
  if smallest <= largest { Extent { smallest, largest } } else { none }
}

// Returns how many magnitudes are in the buckets before this one. exp2 only says where to start
// looking, so its rounding has no effect on the result.
fn count_below(index: Int, scale: Scale) -> Int {
  claim is_count_below(result, index, scale)
  claim never panics except [exact_log]

  edge = F64(index).ldexp(-scale).exp2()
  walk_to_edge(Int(min(edge.bits(), max_magnitude)), index, scale)
}

fn walk_to_edge(start: Int, index: Int, scale: Scale) -> Int {
  require 0 <= start <= max_magnitude

  claim is_count_below(result, index, scale)
  claim never panics except [exact_log]

  var count = start
  while count > 0 and index_of(count, scale) >= index { count -= 1 }
  while count < max_magnitude and index_of(count + 1, scale) < index { count += 1 }

  proof if count > 0 { all_are_in_order_around(count, scale) }
  proof if count < max_magnitude { all_are_in_order_around(count + 1, scale) }
  count
}

spec fn is_count_below(count: Int, index: Int, scale: Scale) -> Bool {
  0 <= count <= max_magnitude and every magnitude: Magnitude {
    (magnitude <= count) == (bucket_of(magnitude, scale) < index)
  }
}
