// Histograms with geometrically spaced buckets, whose edges are exact.
//
// At a given scale, each doubling is divided into 2^scale buckets, and bucket i has the values for
// which 2^(i / 2^scale) < value <= 2^((i + 1) / 2^scale). No rounding affects which bucket a value
// is in, so every machine agrees.

pub module

import ./core/buckets { Extent }

// A resolution, from -11 to 20. Each step down combines pairs of neighboring buckets.
pub type Scale = buckets.Scale

// All the floats from `lower` to `upper`, including both.
pub data Bounds { lower: F64, upper: F64 }

// Returns the bucket that a value belongs to, or none unless it's positive and finite.
pub fn bucket_index(value: F64, scale: Scale) -> Int? {
  buckets.index_of(try buckets.to_magnitude(value), scale)
}

// Returns the smallest and the largest float in a bucket, or none if no float belongs to it.
pub fn bucket_bounds(index: Int, scale: Scale) -> Bounds? {
  positive_bounds(try buckets.extent_of(index, scale))
}

fn positive_bounds(extent: Extent) -> Bounds {
  Bounds { lower: buckets.to_float(extent.smallest), upper: buckets.to_float(extent.largest) }
}
