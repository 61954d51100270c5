// Why some values could have led to any snapshot that's accepted. The proof makes up such values.

part of loghist

spec fn Run.has_extent(self, extent: Extent?) -> Bool {
  extent is some(ends)
    and buckets.to_magnitude(@smallest) == ends.smallest
    and buckets.to_magnitude(@largest) == ends.largest
}

spec fn example_values(sides: Sides, zero_count: Int) -> [F64] {
  opaque

  floats_of(sides.of(:positive).magnitudes, :positive)
    + floats_of(sides.of(:negative).magnitudes, :negative)
    + repeated(0.0, zero_count)
}

proof fn example_values_match(sides: Sides, zero_count: Int) {
  require zero_count >= 0

  spec values = example_values(sides, zero_count)
  claim values.size
    == sides.of(:positive).magnitudes.size + sides.of(:negative).magnitudes.size + zero_count
  claim values.count(value => value == 0.0) == zero_count
  claim every value in values { value.is_finite() }
  claim every sign: Sign { magnitudes_of(values, sign) == sides.of(sign).magnitudes }

  positives = floats_of(sides.of(:positive).magnitudes, :positive)
  negatives = floats_of(sides.of(:negative).magnitudes, :negative)
  unfold example_values(sides, zero_count)
  magnitudes_of_both(positives, negatives, :positive)
  magnitudes_of_both(positives, negatives, :negative)
  recording(positives + negatives, 0.0, zero_count)
}

// Magnitudes for one bucket of a run. They include each of the run's extremes that's in it, if the
// count allows.
spec fn examples_in(ends: Extent, scale: Scale, index: Int, count: Int) -> [Magnitude] {
  if count <= 0 { return [] }

  last = last_up_to(ends.largest, scale, index)
  repeated(last, count - 1)
    + [if bucket_of(ends.smallest, scale) == index { ends.smallest } else { last }]
}

// The largest magnitude, up to a limit, that isn't beyond a bucket.
spec fn last_up_to(limit: Magnitude, scale: Scale, index: Int) -> Magnitude {
  decreases limit

  claim result <= limit and (result == 1 or bucket_of(result, scale) <= index)
  claim every magnitude: Magnitude {
    if result < magnitude <= limit { bucket_of(magnitude, scale) > index }
  }

  if limit == 1 or bucket_of(limit, scale) <= index {
    limit
  } else {
    last_up_to(limit - 1, scale, index)
  }
}

proof fn examples_are_in_their_bucket(ends: Extent, scale: Scale, index: Int, count: Int) {
  require bucket_of(ends.smallest, scale) <= index <= bucket_of(ends.largest, scale)
  require ends.smallest >= 1 << 52
    or any magnitude: Magnitude { bucket_of(magnitude, scale) == index }

  claim every magnitude in examples_in(ends, scale, index, count) {
    covers(ends, magnitude) and bucket_of(magnitude, scale) == index
  }

  last = last_up_to(ends.largest, scale, index)
  prove last >= ends.smallest
  buckets.all_are_in_order_around(last, scale)
  buckets.all_are_in_order_around(ends.largest, scale)
  if 1 << 52 <= last < ends.largest { buckets.next_float_skips_no_bucket(last, scale) }
}
