// Why the buckets that a histogram lists have the right bounds and counts.

part of loghist

spec fn go_away_from_zero(list: [Bucket], sign: Sign, threshold: Threshold) -> Bool {
  match sign {
    :positive => {
      (every bucket in list { bucket.bounds.lower > threshold })
        and every i in 1..list.size { list[i - 1].bounds.upper < list[i].bounds.lower }
    }
    :negative => {
      (every bucket in list { bucket.bounds.upper < -threshold })
        and every i in 1..list.size { list[i - 1].bounds.lower > list[i].bounds.upper }
    }
  }
}

// Whether the end of the bounds that's farther from zero is in an earlier bucket.
spec fn ends_before(bounds: Bounds, sign: Sign, scale: Scale, index: Int) -> Bool {
  far_end = if sign is :positive { bounds.upper } else { bounds.lower }
  magnitude_of(far_end, sign) is some(magnitude) and bucket_of(magnitude, scale) < index
}

proof fn counter_is_a_bucket(histogram: Histogram, sign: Sign, index: Index, extent: Extent) {
  require is_whole_bucket(extent, histogram.scale, index)
  require histogram.sides.of(sign).counters.get(index) > 0

  spec count = histogram.sides.of(sign).counters.get(index)
  spec threshold = histogram.zero_threshold
  claim extent.largest >= first_ordinary(threshold)
  claim histogram.has_bucket(Bucket {
    bounds: bounds_of(sign, ordinary_part(extent, threshold)),
    count,
  })

  // The counter is for a whole bucket, but none of its values are in the part that's cut off.
  counted_bucket_reaches_beyond(histogram.values, sign, histogram.scale, index, extent, threshold)
  count_within_bounds(histogram.values, sign, histogram.scale, index, extent, threshold)
}

proof fn counted_bucket_reaches_beyond(
  values: [F64],
  sign: Sign,
  scale: Scale,
  index: Int,
  extent: Extent,
  threshold: Threshold,
) {
  require is_whole_bucket(extent, scale, index)
  require count_in(magnitudes_of(ordinary(values, threshold), sign), scale, index) > 0

  claim extent.largest >= first_ordinary(threshold)

  all_are_beyond(values, sign, threshold)
}

proof fn bounds_have_their_extent(sign: Sign, extent: Extent, value: F64, threshold: Threshold) {
  require extent.largest >= first_ordinary(threshold)

  claim bounds_of(sign, ordinary_part(extent, threshold)).has(value)
    == (magnitude_of(value, sign) is some(magnitude)
      and covers(extent, magnitude)
      and not is_near_zero(value, threshold))
}

proof fn count_within_bounds(
  values: [F64],
  sign: Sign,
  scale: Scale,
  index: Int,
  extent: Extent,
  threshold: Threshold,
) {
  require is_whole_bucket(extent, scale, index), extent.largest >= first_ordinary(threshold)

  spec bounds = bounds_of(sign, ordinary_part(extent, threshold))
  claim values.count(value => bounds.has(value))
    == count_in(magnitudes_of(ordinary(values, threshold), sign), scale, index)

  if values.last() is some(last) {
    count_within_bounds(values[..values.size - 1], sign, scale, index, extent, threshold)
    bounds_have_their_extent(sign, extent, last, threshold)
    last_value(values, threshold)
  }
}

proof fn all_buckets_are_between_edges(index: Int, scale: Scale) {
  claim every value: F64 {
    is_in_bucket(value, index, scale)
      == (buckets.to_magnitude(value) is some(magnitude) and bucket_of(magnitude, scale) == index)
  } by {
    if buckets.to_magnitude(value) is some(magnitude) {
      buckets.bucket_is_between_edges(magnitude, scale, index)
    }
  }
}
