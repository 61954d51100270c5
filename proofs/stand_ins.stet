// A stand-in is a made-up value that takes the place of one that isn't known. When a histogram is
// added to another, that one gets stand-ins for its near-zero values, and then its ordinary ones.
// This is why the result is just as if it had recorded the real values.

part of loghist

spec fn near_zero_stand_ins(extremes: Bounds?, count: Int) -> [F64] {
  ends = extremes else return []
  repeated(ends.upper, count - 1) + [ends.lower]
}

proof fn stand_ins_are_near_zero(extremes: Bounds?, count: Int, threshold: Threshold) {
  require could_be_extremes(extremes, count, threshold)

  spec values = near_zero_stand_ins(extremes, count)
  claim values.size == count and every value in values { is_near_zero(value, threshold) }
  claim are_near_zero_extremes(extremes, values, threshold)
}

// A value's magnitude, if it's ordinary and has this sign.
spec fn ordinary_magnitude(value: F64, sign: Sign, threshold: Threshold) -> Magnitude? {
  if is_near_zero(value, threshold) { none } else { magnitude_of(value, sign) }
}

// Whether a value is ordinary and has this sign, and is in this bucket if one is given.
spec fn goes_to(value: F64, sign: Sign, index: Int?, scale: Scale, threshold: Threshold) -> Bool {
  ordinary_magnitude(value, sign, threshold) is some(magnitude)
    and if index is some(i) { bucket_of(magnitude, scale) == i }
}

spec fn count_going_to(
  values: [F64],
  sign: Sign,
  index: Int?,
  scale: Scale,
  threshold: Threshold,
) -> Int {
  values.count(value => goes_to(value, sign, index, scale, threshold))
}

// Whether the two lists give the same counts and the same extremes.
spec fn stand_for(stand_ins: [F64], values: [F64], scale: Scale, threshold: Threshold) -> Bool {
  stand_ins.size == values.size
    and (every value in values { value.is_finite() })
    and (every value in stand_ins { values.has(value) })
    and (every value in values { is_flanked(value, stand_ins, scale, threshold) })
    and every sign: Sign {
      every index: Int? {
        count_going_to(stand_ins, sign, index, scale, threshold)
          == count_going_to(values, sign, index, scale, threshold)
      }
    }
}

spec fn is_flanked(value: F64, by: [F64], scale: Scale, threshold: Threshold) -> Bool {
  any low in by {
    any high in by {
      low <= value <= high and share_a_counter(low, high, scale, threshold)
    }
  }
}

proof fn near_zero_is_unchanged(histogram: Histogram, values: [F64]) {
  require stand_for(histogram.values, values, histogram.scale, histogram.zero_threshold)

  claim are_near_zero_extremes(histogram.near_zero, values, histogram.zero_threshold)
}

proof fn side_is_unchanged(histogram: Histogram, values: [F64], sign: Sign) {
  require stand_for(histogram.values, values, histogram.scale, histogram.zero_threshold)

  spec side = histogram.sides.of(sign)
  spec real = magnitudes_of(ordinary(values, histogram.zero_threshold), sign)
  claim real.size == side.magnitudes.size
  claim every index: Index {
    count_in(real, histogram.scale, index) == count_in(side.magnitudes, histogram.scale, index)
  } by {
    counted_by_value(values, sign, index, histogram.scale, histogram.zero_threshold)
    counted_by_value(histogram.values, sign, index, histogram.scale, histogram.zero_threshold)
  }

  claim every magnitude in real { covers(side.extent, magnitude) }
  claim every magnitude in side.magnitudes { real.has(magnitude) }

  counted_by_value(values, sign, 0, histogram.scale, histogram.zero_threshold)
  counted_by_value(histogram.values, sign, 0, histogram.scale, histogram.zero_threshold)
  found_by_value(values, sign, histogram.zero_threshold)
  found_by_value(histogram.values, sign, histogram.zero_threshold)
}

proof fn counted_by_value(
  values: [F64],
  sign: Sign,
  index: Int,
  scale: Scale,
  threshold: Threshold,
) {
  spec magnitudes = magnitudes_of(ordinary(values, threshold), sign)
  claim magnitudes.size == count_going_to(values, sign, none, scale, threshold)
  claim count_in(magnitudes, scale, index) == count_going_to(values, sign, index, scale, threshold)

  if values.size > 0 {
    counted_by_value(values[..values.size - 1], sign, index, scale, threshold)
    last_value(values, threshold)
  }
}

proof fn found_by_value(values: [F64], sign: Sign, threshold: Threshold) {
  spec magnitudes = magnitudes_of(ordinary(values, threshold), sign)
  claim every magnitude in magnitudes {
    any value in values { ordinary_magnitude(value, sign, threshold) == magnitude }
  }

  claim every value in values {
    if ordinary_magnitude(value, sign, threshold) is some(magnitude) { magnitudes.has(magnitude) }
  }

  if values.size > 0 { found_by_value(values[..values.size - 1], sign, threshold) }
}

proof fn stand_ins_stand_for_the_real_values(
  own: [F64],
  other: Histogram,
  scale: Scale,
  threshold: Threshold,
) {
  require every value in own { value.is_finite() }
  require near_zero_is_known(other.near_zero, other.zero_count, scale, threshold)

  spec stand_ins = near_zero_stand_ins(other.near_zero, other.zero_count)
  spec all = own + stand_ins + ordinary(other.values, other.zero_threshold)
  claim stand_for(all, own + other.values, scale, threshold)

  extremes_are_possible(other)
  prove every value in all { (own + other.values).has(value) }
  prove every value in own + other.values { is_flanked(value, all, scale, threshold) } by {
    flanked_by_stand_ins(value, own, other, scale, threshold)
  }

  prove every sign: Sign {
    every index: Int? {
      count_going_to(all, sign, index, scale, threshold)
        == count_going_to(own + other.values, sign, index, scale, threshold)
    }
  } by {
    stand_ins_go_to_the_same_places(other, sign, index, scale, threshold)
    count_is_near_zero_plus_ordinary(
      other.values, other.zero_threshold, sign, index, scale, threshold,
    )
  }
}

proof fn flanked_by_stand_ins(
  value: F64,
  own: [F64],
  other: Histogram,
  scale: Scale,
  threshold: Threshold,
) {
  require value.is_finite(), own.has(value) or other.values.has(value)
  require near_zero_is_known(other.near_zero, other.zero_count, scale, threshold)

  spec stand_ins = near_zero_stand_ins(other.near_zero, other.zero_count)
  spec all = own + stand_ins + ordinary(other.values, other.zero_threshold)
  claim is_flanked(value, all, scale, threshold)

  extremes_are_possible(other)
  stand_ins_are_near_zero(other.near_zero, other.zero_count, other.zero_threshold)
  if not own.has(value) and other.near_zero is some(ends) and ends.lower < value < ends.upper {
    if other.zero_count <= 2 {
      two_are_the_extremes(other.values, ends, other.zero_threshold)
    }

    // So there are more than two, and then the extremes share a counter.
    flanked_by(value, ends.lower, ends.upper, all, scale, threshold)
  } else {
    flanked_by(value, value, value, all, scale, threshold)
  }
}

proof fn flanked_by(
  value: F64,
  low: F64,
  high: F64,
  all: [F64],
  scale: Scale,
  threshold: Threshold,
) {
  require all.has(low), all.has(high), low <= value <= high
  require share_a_counter(low, high, scale, threshold)

  claim is_flanked(value, all, scale, threshold)
}

spec fn near_zero_going_to(
  values: [F64],
  theirs: Threshold,
  sign: Sign,
  index: Int?,
  scale: Scale,
  threshold: Threshold,
) -> Int {
  values.count(
    value => is_near_zero(value, theirs) and goes_to(value, sign, index, scale, threshold)
  )
}

proof fn count_is_near_zero_plus_ordinary(
  values: [F64],
  theirs: Threshold,
  sign: Sign,
  index: Int?,
  scale: Scale,
  threshold: Threshold,
) {
  claim count_going_to(values, sign, index, scale, threshold)
    == near_zero_going_to(values, theirs, sign, index, scale, threshold)
      + count_going_to(ordinary(values, theirs), sign, index, scale, threshold)

  if values.size > 0 {
    count_is_near_zero_plus_ordinary(
      values[..values.size - 1],
      theirs,
      sign,
      index,
      scale,
      threshold,
    )
  }
}

proof fn stand_ins_go_to_the_same_places(
  other: Histogram,
  sign: Sign,
  index: Int?,
  scale: Scale,
  threshold: Threshold,
) {
  require near_zero_is_known(other.near_zero, other.zero_count, scale, threshold)

  spec stand_ins = near_zero_stand_ins(other.near_zero, other.zero_count)
  claim count_going_to(stand_ins, sign, index, scale, threshold)
    == near_zero_going_to(other.values, other.zero_threshold, sign, index, scale, threshold)

  extremes_are_possible(other)
  if other.near_zero is some(ends) {
    lowest = goes_to(ends.lower, sign, index, scale, threshold)
    highest = goes_to(ends.upper, sign, index, scale, threshold)
    prove count_going_to(stand_ins, sign, index, scale, threshold)
      == (if highest { other.zero_count - 1 } else { 0 }) + Int(lowest)
    if share_a_counter(ends.lower, ends.upper, scale, threshold) {
      values_between_go_with_the_extremes(ends, sign, index, scale, threshold)
    } else {
      two_are_the_extremes(other.values, ends, other.zero_threshold)
      extremes_go_apart(other.values, ends, other.zero_threshold, sign, index, scale, threshold)
    }
  }
}

spec fn count_equal(values: [F64], wanted: F64) -> Int { values.count(value => value == wanted) }

proof fn two_are_the_extremes(values: [F64], ends: Bounds, threshold: Threshold) {
  require are_near_zero_extremes(ends, values, threshold), ends.lower < ends.upper
  require count_near_zero(values, threshold) <= 2

  claim count_equal(values, ends.lower) == 1 and count_equal(values, ends.upper) == 1
  claim every value in values { not (ends.lower < value < ends.upper) }
}

proof fn extremes_go_apart(
  values: [F64],
  ends: Bounds,
  theirs: Threshold,
  sign: Sign,
  index: Int?,
  scale: Scale,
  threshold: Threshold,
) {
  require -theirs <= ends.lower < ends.upper <= theirs
  require every value in values {
    if is_near_zero(value, theirs) { value == ends.lower or value == ends.upper }
  }

  spec lowest = goes_to(ends.lower, sign, index, scale, threshold)
  spec highest = goes_to(ends.upper, sign, index, scale, threshold)
  claim near_zero_going_to(values, theirs, sign, index, scale, threshold)
    == (if lowest { count_equal(values, ends.lower) } else { 0 })
      + (if highest { count_equal(values, ends.upper) } else { 0 })

  if values.size > 0 {
    extremes_go_apart(values[..values.size - 1], ends, theirs, sign, index, scale, threshold)
  }
}

proof fn values_between_go_with_the_extremes(
  ends: Bounds,
  sign: Sign,
  index: Int?,
  scale: Scale,
  threshold: Threshold,
) {
  require share_a_counter(ends.lower, ends.upper, scale, threshold)

  claim every value: F64 {
    if ends.has(value) {
      goes_to(value, sign, index, scale, threshold)
        == goes_to(ends.lower, sign, index, scale, threshold)
    }
  }

  if magnitude_of(ends.lower, sign) is some(magnitude) {
    buckets.all_are_in_order_around(magnitude, scale)
  }

  if magnitude_of(ends.upper, sign) is some(magnitude) {
    buckets.all_are_in_order_around(magnitude, scale)
  }
}
