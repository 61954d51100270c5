// Counts a list's values by where they belong, with no need for them to be in any order.

part of loghist

// All that decides which counter a value belongs to.
spec data Grid { scale: Scale, threshold: Threshold }

spec fn Histogram.grid(self) -> Grid { Grid { scale: @scale, threshold: @zero_threshold } }

spec fn Grid.puts_together(self, a: F64, b: F64) -> Bool {
  share_a_counter(a, b, @scale, @threshold)
}

// One bucket of one sign's ordinary values, or all of that sign's buckets if there's no index.
spec data Place { grid: Grid, sign: Sign, index: Int? }

spec fn Place.has(self, value: F64) -> Bool {
  ordinary_magnitude(value, @sign, @grid.threshold) is some(magnitude)
    and if @index is some(index) { bucket_of(magnitude, @grid.scale) == index }
}

// A value's magnitude, if it's ordinary and has this sign.
spec fn ordinary_magnitude(value: F64, sign: Sign, threshold: Threshold) -> Magnitude? {
  if is_near_zero(value, threshold) { none } else { magnitude_of(value, sign) }
}

spec fn Place.count(self, values: [F64]) -> Int { values.count(value => @has(value)) }

// Counts just the values that are near zero under another histogram's threshold.
spec fn Place.count_within(self, values: [F64], theirs: Threshold) -> Int {
  values.count(value => is_near_zero(value, theirs) and @has(value))
}

proof fn place_counts_its_magnitudes(place: Place, values: [F64]) {
  spec magnitudes = magnitudes_of(ordinary(values, place.grid.threshold), place.sign)
  claim place.count(values)
    == if place.index is some(index) {
      count_in(magnitudes, place.grid.scale, index)
    } else {
      magnitudes.size
    }

  if values.size > 0 {
    place_counts_its_magnitudes(place, values[..values.size - 1])
  }
}

proof fn magnitudes_are_the_ordinary_values(values: [F64], sign: Sign, threshold: Threshold) {
  spec magnitudes = magnitudes_of(ordinary(values, threshold), sign)
  claim every magnitude in magnitudes {
    any value in values { ordinary_magnitude(value, sign, threshold) == magnitude }
  }

  claim every value in values {
    if ordinary_magnitude(value, sign, threshold) is some(magnitude) { magnitudes.has(magnitude) }
  }

  if values.size > 0 {
    magnitudes_are_the_ordinary_values(values[..values.size - 1], sign, threshold)
  }
}

proof fn count_is_near_zero_plus_ordinary(place: Place, values: [F64], theirs: Threshold) {
  claim place.count(values)
    == place.count_within(values, theirs) + place.count(ordinary(values, theirs))

  if values.size > 0 {
    count_is_near_zero_plus_ordinary(place, values[..values.size - 1], theirs)
  }
}

proof fn values_between_go_with_the_extremes(place: Place, ends: Bounds) {
  require place.grid.puts_together(ends.lower, ends.upper)

  claim every value: F64 {
    if ends.has(value) { place.has(value) == place.has(ends.lower) }
  }

  if magnitude_of(ends.lower, place.sign) is some(magnitude) {
    buckets.all_are_in_order_around(magnitude, place.grid.scale)
  }

  if magnitude_of(ends.upper, place.sign) is some(magnitude) {
    buckets.all_are_in_order_around(magnitude, place.grid.scale)
  }
}
