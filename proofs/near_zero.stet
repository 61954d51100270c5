// How a threshold divides a list into its near-zero values and its ordinary ones.

part of loghist

proof fn ordinary_count(values: [F64], threshold: Threshold) {
  claim ordinary(values, threshold).size == values.size - count_near_zero(values, threshold)

  if values.size > 0 { ordinary_count(values[..values.size - 1], threshold) }
}

proof fn ordinary_of_both(first: [F64], second: [F64], threshold: Threshold) {
  claim identical(
    ordinary(first + second, threshold),
    ordinary(first, threshold) + ordinary(second, threshold),
  )
  claim every sign: Sign {
    magnitudes_of(ordinary(first + second, threshold), sign)
      == magnitudes_of(ordinary(first, threshold), sign)
        + magnitudes_of(ordinary(second, threshold), sign)
  } by {
    magnitudes_of_both(ordinary(first, threshold), ordinary(second, threshold), sign)
  }
}

proof fn ordinary_drops_just_the_near_zero(far: [F64], near: [F64], threshold: Threshold) {
  require every value in far { not is_near_zero(value, threshold) }
  require every value in near { is_near_zero(value, threshold) }

  claim identical(ordinary(far + near, threshold), far)
  claim count_near_zero(far + near, threshold) == near.size
}

// The step of each induction on a histogram's values.
proof fn last_value(values: [F64], threshold: Threshold) {
  require values.size > 0

  spec last = values[values.size - 1]
  claim every sign: Sign {
    magnitudes_of(ordinary(values, threshold), sign)
      == magnitudes_of(ordinary(values[..values.size - 1], threshold), sign)
        + if magnitude_of(last, sign) is some(magnitude) and not is_near_zero(last, threshold) {
          [magnitude]
        } else {
          []
        }
  }
}

proof fn ordinary_is_beyond(value: F64, sign: Sign, threshold: Threshold) {
  claim if magnitude_of(value, sign) is some(magnitude) {
    is_near_zero(value, threshold) == (magnitude < first_ordinary(threshold))
  }
}

proof fn all_are_beyond(values: [F64], sign: Sign, threshold: Threshold) {
  claim every magnitude in magnitudes_of(ordinary(values, threshold), sign) {
    magnitude >= first_ordinary(threshold)
  }

  if values.last() is some(last) { all_are_beyond(values[..values.size - 1], sign, threshold) }
}

proof fn count_between(values: [F64], own: Threshold, other: Threshold) {
  require every value in values { value.is_finite() }

  claim values.count(value => not is_near_zero(value, own) and is_near_zero(value, other))
    == count_under(magnitudes_of(ordinary(values, own), :positive), first_ordinary(other))
      + count_under(magnitudes_of(ordinary(values, own), :negative), first_ordinary(other))

  if values.last() is some(last) {
    count_between(values[..values.size - 1], own, other)
    last_value(values, own)
    ordinary_is_beyond(last, :positive, other)
    ordinary_is_beyond(last, :negative, other)
  }
}

proof fn extents_show_a_conflict(histogram: Histogram, threshold: Threshold) {
  claim histogram.sides.reach_into(threshold) == histogram.conflicts_with(threshold)

  count_between(histogram.values, histogram.zero_threshold, threshold)

  // A side has a value within the threshold exactly when its smallest one is.
  extent_shows_the_least(histogram.sides.of(:positive), threshold)
  extent_shows_the_least(histogram.sides.of(:negative), threshold)  // The same goes for this side.
}

proof fn extent_shows_the_least(side: Side, threshold: Threshold) {
  require side.covers_its_magnitudes(), side.has_its_extremes()

  claim side.reaches_into(threshold)
    == (count_under(side.magnitudes, first_ordinary(threshold)) > 0)
}

proof fn thresholds_agree(values: [F64], first: Threshold, second: Threshold) {
  require every value in values { is_near_zero(value, first) == is_near_zero(value, second) }

  claim identical(ordinary(values, first), ordinary(values, second))
  claim count_near_zero(values, first) == count_near_zero(values, second)
}

proof fn counts_around_near_zero(values: [F64], ends: Bounds, threshold: Threshold) {
  require are_near_zero_extremes(ends, values, threshold)

  spec below = values.count(value => value < -threshold)
  spec not_above = values.count(value => value <= threshold)
  claim values.count(value => value < ends.lower) == below
  claim values.count(value => value <= ends.lower) > below
  claim values.count(value => value < ends.upper) < not_above
  claim values.count(value => value <= ends.upper) == not_above
}

proof fn extremes_are_possible(histogram: Histogram) {
  claim could_be_extremes(histogram.near_zero, histogram.zero_count, histogram.zero_threshold)

  counts_by_sign(histogram.values, histogram.zero_threshold)
  if histogram.near_zero is some(ends) {
    counts_around_near_zero(histogram.values, ends, histogram.zero_threshold)
  }
}

proof fn same_extremes(a: [F64], a_ends: Bounds?, b: [F64], b_ends: Bounds?, threshold: Threshold) {
  require are_near_zero_extremes(a_ends, a, threshold), are_near_zero_extremes(b_ends, b, threshold)
  require is_permutation(a, b)

  claim a_ends == b_ends
}

proof fn only_zeros_are_left_out(values: [F64], threshold: Threshold) {
  require threshold == 0.0

  claim every sign: Sign {
    magnitudes_of(ordinary(values, threshold), sign) == magnitudes_of(values, sign)
  }

  if values.size > 0 {
    only_zeros_are_left_out(values[..values.size - 1], threshold)
  }
}

// A merge leaves each ordinary value ordinary, so it neither hides a conflict nor makes one.
proof fn conflicts_carry_over(a: Histogram, b: Histogram, total: Histogram, threshold: Threshold) {
  require identical(total.values, a.values + b.values)
  require total.zero_threshold == max(a.zero_threshold, b.zero_threshold)
  require not a.conflicts_with(b.zero_threshold), not b.conflicts_with(a.zero_threshold)

  claim total.conflicts_with(threshold)
    == (a.conflicts_with(threshold) or b.conflicts_with(threshold))
}

proof fn conflicts_with_the_larger(
  histogram: Histogram,
  first: Threshold,
  second: Threshold,
  larger: Threshold,
) {
  require larger == max(first, second)

  claim histogram.conflicts_with(larger)
    == (histogram.conflicts_with(first) or histogram.conflicts_with(second))
}
