// Why a total can work out its next scale beforehand.

part of loghist

proof fn narrower_never_fits_less(wide: Extent?, narrow: Extent?, capacity: Int) {
  require includes(wide, narrow)

  claim every scale: Scale {
    if extent_fits(wide, capacity, scale) { extent_fits(narrow, capacity, scale) }
  } by {
    if extent_fits(wide, capacity, scale) { narrower_fits(wide, narrow, capacity, scale) }
  }
}

proof fn all_fit_at_the_coarsest(extent: Extent?) {
  claim extent_fits(extent, 2, buckets.coarsest_scale)

  if extent is some(ends) {
    // At that scale, each end is in bucket -1 or 0.
    buckets.bucket_is_in_range(ends.smallest, buckets.coarsest_scale)
    buckets.bucket_is_in_range(ends.largest, buckets.coarsest_scale)
  }
}

proof fn adding_ordinary_values(
  values: [F64],
  ends: Bounds?,
  other: Histogram,
  threshold: Threshold,
) {
  require are_near_zero_extremes(ends, values, threshold), not other.conflicts_with(threshold)

  spec added = ordinary(other.values, other.zero_threshold)
  claim added.size == other.count - other.zero_count and every value in added { value.is_finite() }
  claim count_near_zero(values + added, threshold) == count_near_zero(values, threshold)
  claim are_near_zero_extremes(ends, values + added, threshold)
  claim every sign: Sign {
    magnitudes_of(ordinary(values + added, threshold), sign)
      == magnitudes_of(ordinary(values, threshold), sign) + magnitudes_of(added, sign)
  }

  ordinary_count(other.values, other.zero_threshold)
  prove every value in added { not is_near_zero(value, threshold) }
  ordinary_of_both(values, added, threshold)
}
