// How a value's rank among the magnitudes of its sign gives its rank among all the values.

part of loghist

spec fn count_under(magnitudes: [Magnitude], limit: Int) -> Int {
  magnitudes.count(magnitude => magnitude < limit)
}

proof fn counts_by_sign(values: [F64], threshold: Threshold) {
  require every value in values { value.is_finite() }

  spec negatives = magnitudes_of(ordinary(values, threshold), :negative).size
  spec zeros = count_near_zero(values, threshold)
  claim values.count(value => value < -threshold) == negatives
  claim values.count(value => value <= threshold) == negatives + zeros
  claim values.size
    == negatives + zeros + magnitudes_of(ordinary(values, threshold), :positive).size

  if values.size > 0 {
    counts_by_sign(values[..values.size - 1], threshold)
    last_value(values, threshold)
  }
}

proof fn counts_around(
  values: [F64],
  pivot: F64,
  sign: Sign,
  magnitude: Magnitude,
  threshold: Threshold,
) {
  require every value in values { value.is_finite() }
  require magnitude_of(pivot, sign) == magnitude, not is_near_zero(pivot, threshold)

  spec nearer = count_under(magnitudes_of(ordinary(values, threshold), sign), magnitude)
  spec no_farther = count_under(magnitudes_of(ordinary(values, threshold), sign), magnitude + 1)
  spec negatives = magnitudes_of(ordinary(values, threshold), :negative).size
  spec not_positive = negatives + count_near_zero(values, threshold)
  claim values.count(value => value < pivot)
    == if sign is :negative { negatives - no_farther } else { not_positive + nearer }
  claim values.count(value => value <= pivot)
    == if sign is :negative { negatives - nearer } else { not_positive + no_farther }

  if values.size > 0 {
    counts_around(values[..values.size - 1], pivot, sign, magnitude, threshold)
    last_value(values, threshold)
  }
}

proof fn extent_is_ordinary(values: [F64], sign: Sign, extent: Extent, threshold: Threshold) {
  require count_under(magnitudes_of(ordinary(values, threshold), sign), extent.smallest + 1) >= 1

  spec bounds = bounds_of(sign, extent)
  claim not is_near_zero(bounds.lower, threshold) and not is_near_zero(bounds.upper, threshold)
}

proof fn counts_around_part(side: Side, scale: Scale, index: Int, part: Extent) {
  require side.covers_its_magnitudes(), side.has_part(part, index, scale)

  spec magnitudes = side.magnitudes
  claim count_under(magnitudes, part.smallest) == count_before(magnitudes, scale, index)
  claim count_under(magnitudes, part.largest + 1) == count_before(magnitudes, scale, index + 1)

  buckets.all_are_in_order_around(part.smallest, scale)
}

proof fn is_rounded_up(quotient: Int, dividend: Int, divisor: Int) {
  require divisor >= 1, (quotient - 1) * divisor < dividend <= quotient * divisor

  claim quotient == dividend.ceil_div(divisor)
}
