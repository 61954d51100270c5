// Which bucket a float is in, and which floats a bucket has.

part of loghist

// Returns the bucket that a value belongs to, or none unless it's positive and finite.
pub fn bucket_index(value: F64, scale: Scale) -> Int? {
  claim (result is not none) == (value > 0.0 and value.is_finite())
  claim if result is some(index) { is_in_bucket(value, index, scale) }
  claim never panics except [exact_log]
  claim terminates

  magnitude = try buckets.to_magnitude(value)
  index = buckets.index_of(magnitude, scale)
  proof buckets.bucket_is_between_edges(magnitude, scale, index + 1)
  index
}

// Whether 2^(index / 2^scale) < value <= 2^((index + 1) / 2^scale), with no rounding.
pub spec fn is_in_bucket(value: F64, index: Int, scale: Scale) -> Bool {
  buckets.to_magnitude(value) is some(magnitude)
    and buckets.is_above_edge(magnitude, index, scale)
    and not buckets.is_above_edge(magnitude, index + 1, scale)
}

// Returns the smallest and the largest float in a bucket, or none if no float belongs to it.
pub fn bucket_bounds(index: Int, scale: Scale) -> Bounds? {
  claim every value: F64 {
    (result is some(bounds) and bounds.has(value)) == is_in_bucket(value, index, scale)
  }

  claim if result is some(bounds) { bounds.lower <= bounds.upper }
  claim never panics except [exact_log]
  claim terminates

  proof all_buckets_are_between_edges(index, scale)
  bounds_of(:positive, try buckets.extent_of(index, scale))
}

fn filled_extent(index: Int, scale: Scale) -> Extent {
  proved require any magnitude: Magnitude { bucket_of(magnitude, scale) == index }
  claim is_whole_bucket(result, scale, index)
  claim never panics except [exact_log]

  buckets.extent_of(index, scale) else panic("a bucket that has a count has a float")
}

spec fn is_whole_bucket(extent: Extent, scale: Scale, index: Int) -> Bool {
  every magnitude: Magnitude {
    covers(extent, magnitude) == (bucket_of(magnitude, scale) == index)
  }
}

fn bounds_of(sign: Sign, extent: Extent) -> Bounds {
  smallest = buckets.to_float(extent.smallest)
  largest = buckets.to_float(extent.largest)
  match sign {
    :positive => Bounds { lower: smallest, upper: largest }
    :negative => Bounds { lower: -largest, upper: -smallest }
  }
}
