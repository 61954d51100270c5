// Histograms with geometrically spaced buckets, whose edges are exact.
//
// At a given scale, each doubling is divided into 2^scale buckets, and bucket i has the values for
// which 2^(i / 2^scale) < value <= 2^((i + 1) / 2^scale). No rounding affects which bucket a value
// is in, so every machine agrees.

pub module

part edges, listing, merging, percentiles, recording, snapshots, taking_in
part adding, extents, laws, near_zero, sides, values
part proofs/adding, proofs/listing, proofs/near_zero, proofs/places, proofs/ranks
part proofs/sides, proofs/snapshots, proofs/stand_ins, proofs/taking_in, proofs/values

import bytes { Bytes }
import json { Json }
import ./core/buckets { Extent, Magnitude, bucket_of, covers }
import ./core/counters { Counters, Index }
import ./core/squaring { exact_log }

// A resolution, from -11 to 20. Each step down combines pairs of neighboring buckets.
pub type Scale = buckets.Scale

// How many counters a histogram has for each sign. It's at least 2.
pub type Capacity = counters.Capacity

pub type Count = counters.Count

// All the floats from `lower` to `upper`, including both.
pub data Bounds { lower: F64, upper: F64 }

fn Bounds.only(value: F64) -> Bounds { Bounds { lower: value, upper: value } }

pub spec fn Bounds.has(self, value: F64) -> Bool { @lower <= value <= @upper }

// Why values were refused. A call that fails changes nothing.
pub type Error = not_finite | count_overflow | threshold_conflict | too_coarse

Error is Shown {
  fn text(self) -> LogLine {
    match self {
      :not_finite => "a histogram can't record NaN or an infinity"
      :count_overflow => "a histogram can't hold more than 2^63 - 1 values"
      :threshold_conflict => "one histogram has an ordinary value within the other's zero threshold"
      :too_coarse => "a histogram is too coarse to place its values in the total's buckets"
    }
  }
}

// Counts values at the finest scale, up to `max_scale`, at which those of each sign span no more
// than `capacity` buckets. A negative value goes by the bucket of its absolute value. Values that
// are within `zero_threshold` of zero share one counter, `zero_count`, and don't affect the scale.
pub type Histogram {
  pub readonly capacity: Capacity,
  pub readonly max_scale: Scale,
  pub readonly zero_threshold: Threshold,
  pub readonly scale: Scale,
  pub readonly count: Count = 0,
  pub readonly zero_count: Count = 0,
  near_zero: Bounds? = none,  // The lowest and the highest of the near-zero values.
  sides: Sides,

  // All the values that have been recorded. Only claims can read this, and no build stores it.
  pub readonly values: ProofOnly<List<F64>> = proof_only([]),
}
  claim @count == @values.size and every value in @values { value.is_finite() }
  claim @zero_count == count_near_zero(@values, @zero_threshold)
  claim are_near_zero_extremes(@near_zero, @values, @zero_threshold)

  // Each counter has exactly the values that belong to its bucket.
  claim @sides.are_at(@scale, @capacity) and @sides.hold(ordinary(@values, @zero_threshold))
  claim is_finest(@scale, @sides.extents(), @capacity, @max_scale)

// Two histograms with the same settings and values are equal, however they were put together.
pub Histogram is Equal {
  fn equals(self, other: Histogram) -> Bool {
    @capacity == other.capacity
      and @max_scale == other.max_scale
      and @zero_threshold == other.zero_threshold
      and @scale == other.scale
      and @count == other.count
      and @zero_count == other.zero_count
      and @near_zero == other.near_zero
      and @sides == other.sides
  }
}

// Returns an empty histogram. It allocates 16 * capacity bytes, and never needs more.
pub fn Histogram.new(
  capacity: Capacity = 160,
  max_scale: Scale = 20,
  zero_threshold: Threshold = 0.0,
) -> Histogram {
  claim result.values.is_empty() and result.capacity == capacity and result.max_scale == max_scale
  claim result.zero_threshold == zero_threshold and result.scale == max_scale

  Histogram {
    capacity,
    max_scale,
    zero_threshold: without_negative_zero(zero_threshold),
    scale: max_scale,
    sides: Sides(capacity),
  }
}

spec fn Histogram.has_settings_of(self, other: Histogram) -> Bool {
  @capacity == other.capacity
    and @max_scale == other.max_scale
    and identical(@zero_threshold, other.zero_threshold)
}
