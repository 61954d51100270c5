// Why a total can work out its next scale beforehand.

part of loghist

proof fn narrower_never_fits_less(wide: Extent?, narrow: Extent?, capacity: Int) {
  require includes(wide, narrow)

  claim every scale: Scale {
    if extent_fits(wide, capacity, scale) { extent_fits(narrow, capacity, scale) }
  } by {
    if extent_fits(wide, capacity, scale) { narrower_fits(wide, narrow, capacity, scale) }
  }
}

proof fn all_fit_at_the_coarsest(extent: Extent?) {
  claim extent_fits(extent, 2, buckets.coarsest_scale)

  if extent is some(ends) {
    // At that scale, each end is in bucket -1 or 0.
    buckets.bucket_is_in_range(ends.smallest, buckets.coarsest_scale)
    buckets.bucket_is_in_range(ends.largest, buckets.coarsest_scale)
  }
}
