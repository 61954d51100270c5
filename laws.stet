// The guarantees that compare scales or histograms, in terms of the values that were recorded.

part of loghist

// Whether the values of each sign span no more than `capacity` buckets.
pub spec fn fits(values: [F64], capacity: Int, scale: Scale) -> Bool {
  magnitudes_fit(magnitudes_of(values, :positive), capacity, scale)
    and magnitudes_fit(magnitudes_of(values, :negative), capacity, scale)
}

spec fn magnitudes_fit(magnitudes: [Magnitude], capacity: Int, scale: Scale) -> Bool {
  every high in magnitudes {
    every low in magnitudes { bucket_of(high, scale) - bucket_of(low, scale) < capacity }
  }
}

pub proof fn scale_is_the_finest_that_fits(histogram: Histogram, scale: Scale) {
  spec does_fit =
    fits(ordinary(histogram.values, histogram.zero_threshold), histogram.capacity, scale)
  claim histogram.scale <= histogram.max_scale
  claim if scale == histogram.scale { does_fit }
  claim if histogram.scale < scale <= histogram.max_scale { not does_fit }

  // With no threshold, only zeros are left out, and they don't affect the fit.
  claim if histogram.zero_threshold == 0.0 {
    does_fit == fits(histogram.values, histogram.capacity, scale)
  }

  if histogram.zero_threshold == 0.0 {
    only_zeros_are_left_out(histogram.values, histogram.zero_threshold)
  }

  extremes_decide_the_fit(histogram.sides.of(:positive), histogram.capacity, scale)
  extremes_decide_the_fit(histogram.sides.of(:negative), histogram.capacity, scale)
}

// Only the values and the settings matter, and not the order of the recordings and merges.
pub proof fn same_values_make_equal_histograms(a: Histogram, b: Histogram) {
  require a.capacity == b.capacity, a.max_scale == b.max_scale, a.zero_threshold == b.zero_threshold
  require is_permutation(a.values, b.values)

  claim a == b

  threshold = a.zero_threshold
  thresholds_agree(b.values, b.zero_threshold, threshold)
  same_extremes(a.values, a.near_zero, b.values, b.near_zero, threshold)
  permuted_magnitudes(ordinary(a.values, threshold), ordinary(b.values, threshold), :positive)
  permuted_magnitudes(ordinary(a.values, threshold), ordinary(b.values, threshold), :negative)
  same_extent(a.sides.of(:positive), b.sides.of(:positive))
  same_extent(a.sides.of(:negative), b.sides.of(:negative))

  // The extremes decide the scale, and at one scale the same values give the same counts.
  prove a.scale == b.scale
  same_side(a.sides.of(:positive), b.sides.of(:positive), a.scale)
}

pub proof fn merging_is_recording(a: Histogram, b: Histogram, single: Histogram) {
  require single.capacity == min(a.capacity, b.capacity)
  require single.max_scale == min(a.max_scale, b.max_scale)
  require single.zero_threshold == max(a.zero_threshold, b.zero_threshold)
  require is_permutation(single.values, a.values + b.values)

  claim if a.merged(b) returns total { total == single }

  if a.merged(b) returns total { same_values_make_equal_histograms(total, single) }
}

// Any order of merges can be turned into any other by these two laws. So histograms merge in every
// order or in none, and every order gives the same result.
pub proof fn merges_can_be_swapped(a: Histogram, b: Histogram) {
  claim if a.merged(b) returns total {
    b.can_merge_with(a) and if b.merged(a) returns swapped { swapped == total }
  }

  if a.merged(b) returns total and b.merged(a) returns swapped {
    same_values_make_equal_histograms(swapped, total)
  }
}

pub proof fn merges_can_be_regrouped(a: Histogram, b: Histogram, c: Histogram) {
  claim if a.merged(b) returns ab and ab.merged(c) returns total {
    b.can_merge_with(c)
      and if b.merged(c) returns bc {
        a.can_merge_with(bc) and if a.merged(bc) returns regrouped { regrouped == total }
      }
  }

  if a.merged(b) returns ab and ab.merged(c) returns total {
    conflicts_carry_over(a, b, ab, c.zero_threshold)
    conflicts_with_the_larger(c, a.zero_threshold, b.zero_threshold, ab.zero_threshold)
    if b.merged(c) returns bc {
      conflicts_carry_over(b, c, bc, a.zero_threshold)
      conflicts_with_the_larger(a, b.zero_threshold, c.zero_threshold, bc.zero_threshold)
      if a.merged(bc) returns regrouped { same_values_make_equal_histograms(regrouped, total) }
    }
  }
}

// So `==` overlooks nothing that a snapshot has, and a snapshot reads back as an equal histogram.
pub proof fn equal_histograms_have_the_same_snapshot(
  a: Histogram,
  b: Histogram,
  snapshot: Snapshot,
) {
  require snapshot.describes(a)

  claim snapshot.describes(b) == (a == b)

  counts_by_sign(a.values, a.zero_threshold)
  counts_by_sign(b.values, b.zero_threshold)
  extremes_are_possible(a)
  extremes_are_possible(b)
  same_run(a.sides.of(:positive), b.sides.of(:positive), a.scale, b.scale, snapshot.positive)
  same_run(a.sides.of(:negative), b.sides.of(:negative), a.scale, b.scale, snapshot.negative)
}

pub proof fn snapshots_survive_sending(histogram: Histogram) {
  spec snapshot = histogram.snapshot()
  claim bytes.try_decode<Snapshot>(bytes.encode(snapshot)) is some(received)
    and received.describes(histogram)
  claim json.try_decode<Snapshot>(json.encode(snapshot)) is some(received)
    and received.describes(histogram)
}
