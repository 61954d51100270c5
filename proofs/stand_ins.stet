// A stand-in is a made-up value that takes the place of one that isn't known. When a histogram is
// added to another, that one gets stand-ins for its near-zero values, and then its ordinary ones.
// This is why the result is just as if it had recorded the real values.

part of loghist

spec fn near_zero_stand_ins(extremes: Bounds?, count: Int) -> [F64] {
  ends = extremes else return []
  repeated(ends.upper, count - 1) + [ends.lower]
}

proof fn stand_ins_are_near_zero(extremes: Bounds?, count: Int, threshold: Threshold) {
  require could_be_extremes(extremes, count, threshold)

  spec values = near_zero_stand_ins(extremes, count)
  claim values.size == count and every value in values { is_near_zero(value, threshold) }
  claim are_near_zero_extremes(extremes, values, threshold)
}

// Whether the two lists give the same counts and the same extremes.
spec fn stand_for(stand_ins: [F64], values: [F64], grid: Grid) -> Bool {
  stand_ins.size == values.size
    and (every value in values { value.is_finite() })
    and (every value in stand_ins { values.has(value) })
    and (every value in values { is_flanked(value, stand_ins, grid) })
    and every place: Place {
      if identical(place.grid, grid) { place.count(stand_ins) == place.count(values) }
    }
}

// Whether a value is between two of the list's that share a counter, so it can't be a new extreme.
spec fn is_flanked(value: F64, by: [F64], grid: Grid) -> Bool {
  any low in by {
    any high in by { low <= value <= high and grid.puts_together(low, high) }
  }
}

// The values that a histogram has once `other` is added to its own, before the stand-ins are
// replaced.
spec fn with_stand_ins(own: [F64], other: Histogram) -> [F64] {
  own
    + near_zero_stand_ins(other.near_zero, other.zero_count)
    + ordinary(other.values, other.zero_threshold)
}

proof fn stand_ins_stand_for_the_real_values(own: [F64], other: Histogram, grid: Grid) {
  require every value in own { value.is_finite() }
  require other.shows_near_zero_places(grid.scale, grid.threshold)

  spec all = with_stand_ins(own, other)
  claim stand_for(all, own + other.values, grid)

  ordinary_count(other.values, other.zero_threshold)
  prove every value in all { (own + other.values).has(value) }
  prove every value in own + other.values { is_flanked(value, all, grid) } by {
    stand_ins_flank_each_value(value, own, other, grid)
  }

  prove every place: Place {
    if identical(place.grid, grid) { place.count(all) == place.count(own + other.values) }
  } by {
    if identical(place.grid, grid) { stand_ins_go_to_the_same_places(place, other) }
    count_is_near_zero_plus_ordinary(place, other.values, other.zero_threshold)
  }
}

proof fn stand_ins_flank_each_value(value: F64, own: [F64], other: Histogram, grid: Grid) {
  require value.is_finite(), own.has(value) or other.values.has(value)
  require other.shows_near_zero_places(grid.scale, grid.threshold)

  spec all = with_stand_ins(own, other)
  claim is_flanked(value, all, grid)

  extremes_are_possible(other)
  stand_ins_are_near_zero(other.near_zero, other.zero_count, other.zero_threshold)
  if not own.has(value) and other.near_zero is some(ends) and ends.lower < value < ends.upper {
    if other.zero_count <= 2 {
      two_are_the_extremes(other.values, ends, other.zero_threshold)
    }

    // So there are more than two, and then the extremes share a counter.
    ends_flank(value, ends, all, grid)
  } else {
    ends_flank(value, Bounds.only(value), all, grid)
  }
}

proof fn ends_flank(value: F64, ends: Bounds, all: [F64], grid: Grid) {
  require all.has(ends.lower), all.has(ends.upper), ends.has(value)
  require grid.puts_together(ends.lower, ends.upper)

  claim is_flanked(value, all, grid)
}

proof fn stand_ins_go_to_the_same_places(place: Place, other: Histogram) {
  require other.shows_near_zero_places(place.grid.scale, place.grid.threshold)

  spec stand_ins = near_zero_stand_ins(other.near_zero, other.zero_count)
  claim place.count(stand_ins) == place.count_within(other.values, other.zero_threshold)

  extremes_are_possible(other)
  if other.near_zero is some(ends) {
    prove place.count(stand_ins)
      == (if place.has(ends.upper) { other.zero_count - 1 } else { 0 }) + Int(place.has(ends.lower))
    if place.grid.puts_together(ends.lower, ends.upper) {
      values_between_go_with_the_extremes(place, ends)
    } else {
      two_are_the_extremes(other.values, ends, other.zero_threshold)
      extremes_are_counted_apart(place, other.values, ends, other.zero_threshold)
    }
  }
}

spec fn count_equal(values: [F64], wanted: F64) -> Int { values.count(value => value == wanted) }

proof fn two_are_the_extremes(values: [F64], ends: Bounds, threshold: Threshold) {
  require are_near_zero_extremes(ends, values, threshold), ends.lower < ends.upper
  require count_near_zero(values, threshold) <= 2

  claim count_equal(values, ends.lower) == 1 and count_equal(values, ends.upper) == 1
  claim every value in values { not (ends.lower < value < ends.upper) }
}

proof fn extremes_are_counted_apart(place: Place, values: [F64], ends: Bounds, theirs: Threshold) {
  require -theirs <= ends.lower < ends.upper <= theirs
  require every value in values {
    if is_near_zero(value, theirs) { value == ends.lower or value == ends.upper }
  }

  claim place.count_within(values, theirs)
    == (if place.has(ends.lower) { count_equal(values, ends.lower) } else { 0 })
      + (if place.has(ends.upper) { count_equal(values, ends.upper) } else { 0 })

  if values.size > 0 {
    extremes_are_counted_apart(place, values[..values.size - 1], ends, theirs)
  }
}

proof fn real_values_keep_the_extremes(histogram: Histogram, values: [F64]) {
  require stand_for(histogram.values, values, histogram.grid())

  claim are_near_zero_extremes(histogram.near_zero, values, histogram.zero_threshold)
}

proof fn real_values_keep_the_side(histogram: Histogram, values: [F64], sign: Sign) {
  require stand_for(histogram.values, values, histogram.grid())

  spec side = histogram.sides.of(sign)
  spec real = magnitudes_of(ordinary(values, histogram.zero_threshold), sign)
  spec whole_side = Place { grid: histogram.grid(), sign, index: none }
  claim real.size == side.magnitudes.size
  claim every index: Index {
    count_in(real, histogram.scale, index) == count_in(side.magnitudes, histogram.scale, index)
  } by {
    place_counts_its_magnitudes(Place { ..whole_side, index }, values)
    place_counts_its_magnitudes(Place { ..whole_side, index }, histogram.values)
  }

  claim every magnitude in real { covers(side.extent, magnitude) }
  claim every magnitude in side.magnitudes { real.has(magnitude) }

  place_counts_its_magnitudes(whole_side, values)
  place_counts_its_magnitudes(whole_side, histogram.values)
  magnitudes_are_the_ordinary_values(values, sign, histogram.zero_threshold)
  magnitudes_are_the_ordinary_values(histogram.values, sign, histogram.zero_threshold)
  prove every value in values {
    if ordinary_magnitude(value, sign, histogram.zero_threshold) is some(magnitude) {
      covers(side.extent, magnitude)
    }
  } by {
    flanked_value_is_in_the_extent(histogram, value, sign)
  }
}

proof fn flanked_value_is_in_the_extent(histogram: Histogram, value: F64, sign: Sign) {
  require is_flanked(value, histogram.values, histogram.grid())

  claim if ordinary_magnitude(value, sign, histogram.zero_threshold) is some(magnitude) {
    covers(histogram.sides.of(sign).extent, magnitude)
  }

  magnitudes_are_the_ordinary_values(histogram.values, sign, histogram.zero_threshold)
  prove every known in histogram.values {
    if ordinary_magnitude(known, sign, histogram.zero_threshold) is some(magnitude) {
      covers(histogram.sides.of(sign).extent, magnitude)
    }
  }
}
