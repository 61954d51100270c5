// Why a total can work out its next scale beforehand, and place a coarser side's counts exactly.

part of loghist

proof fn narrower_never_fits_less(wide: Extent?, narrow: Extent?, capacity: Int) {
  require includes(wide, narrow)

  claim every scale: Scale {
    if extent_fits(wide, capacity, scale) { extent_fits(narrow, capacity, scale) }
  } by {
    if extent_fits(wide, capacity, scale) { narrower_fits(wide, narrow, capacity, scale) }
  }
}

proof fn all_fit_at_the_coarsest(extent: Extent?) {
  claim extent_fits(extent, 2, buckets.coarsest_scale)

  if extent is some(ends) {
    // At that scale, each end is in bucket -1 or 0.
    buckets.bucket_is_in_range(ends.smallest, buckets.coarsest_scale)
    buckets.bucket_is_in_range(ends.largest, buckets.coarsest_scale)
  }
}

spec fn Sides.show_each_place(self, own_scale: Scale, scale: Scale) -> Bool {
  @of(:positive).shows_each_place(own_scale, scale)
    and @of(:negative).shows_each_place(own_scale, scale)
}

// Whether the counters and the extremes say which bucket each magnitude has at `scale`.
spec fn Side.shows_each_place(self, own_scale: Scale, scale: Scale) -> Bool {
  scale <= own_scale
    or every index in @counters.first..@counters.end { @shows_places_in(index, own_scale, scale) }
}

spec fn Side.shows_places_in(self, index: Int, own_scale: Scale, scale: Scale) -> Bool {
  @counters.get(index) <= @extremes_in(index) or any part: Extent {
    @has_part(part, index, own_scale)
      and bucket_of(part.largest, scale) <= bucket_of(part.smallest, scale)
  }
}

// How many of the magnitudes are in both of these buckets.
spec fn count_in_both(magnitudes: [Magnitude], from: Scale, index: Int, to: Scale, i: Int) -> Int {
  magnitudes.count(magnitude => {
    bucket_of(magnitude, from) == index and bucket_of(magnitude, to) == i
  })
}

proof fn one_more_is_split(magnitudes: [Magnitude], from: Scale, to: Scale, end: Int) {
  claim every i: Index {
    moved(magnitudes, from, to, end + 1, i)
      == moved(magnitudes, from, to, end, i) + count_in_both(magnitudes, from, end, to, i)
  }

  claim if count_in(magnitudes, from, end) == 0 {
    every i: Index { count_in_both(magnitudes, from, end, to, i) == 0 }
  }
}

proof fn bucket_is_placed(side: Side, from: Scale, to: Scale, index: Index, part: Extent) {
  require side.is_at(from), side.has_its_extremes(), side.counters.get(index) > 0
  require side.has_part(part, index, from), side.shows_places_in(index, from, to)

  spec at_the_top = Int(index == side.counters.end - 1)
  claim every i: Index {
    count_in_both(side.magnitudes, from, index, to, i)
      == (if i == bucket_of(part.smallest, to) { side.counters.get(index) - at_the_top } else { 0 })
        + (if i == bucket_of(part.largest, to) { at_the_top } else { 0 })
  }

  buckets.all_are_in_order_around(part.smallest, to)
  buckets.all_are_in_order_around(part.largest, to)
  if side.counters.get(index) <= side.extremes_in(index) and part.smallest < part.largest {
    only_the_extremes(side, from, index, part)
  } else {
    prove bucket_of(part.smallest, to) == bucket_of(part.largest, to)
  }
}

proof fn only_the_extremes(side: Side, scale: Scale, index: Index, part: Extent) {
  require side.is_at(scale), side.has_its_extremes(), side.has_part(part, index, scale)
  require 0 < side.counters.get(index) <= side.extremes_in(index), part.smallest < part.largest

  spec at_the_top = Int(index == side.counters.end - 1)
  claim side.magnitudes.count_of(part.largest) == at_the_top
  claim side.magnitudes.count_of(part.smallest) == side.counters.get(index) - at_the_top
  claim every magnitude in side.magnitudes {
    if bucket_of(magnitude, scale) == index {
      magnitude == part.smallest or magnitude == part.largest
    }
  }
}

proof fn adding_ordinary_values(
  values: [F64],
  ends: Bounds?,
  other: Histogram,
  threshold: Threshold,
) {
  require are_near_zero_extremes(ends, values, threshold), not other.conflicts_with(threshold)

  spec added = ordinary(other.values, other.zero_threshold)
  claim added.size == other.count - other.zero_count and every value in added { value.is_finite() }
  claim count_near_zero(values + added, threshold) == count_near_zero(values, threshold)
  claim are_near_zero_extremes(ends, values + added, threshold)
  claim every sign: Sign {
    magnitudes_of(ordinary(values + added, threshold), sign)
      == magnitudes_of(ordinary(values, threshold), sign) + magnitudes_of(added, sign)
  }

  ordinary_count(other.values, other.zero_threshold)
  prove every value in added { not is_near_zero(value, threshold) }
  ordinary_of_both(values, added, threshold)
}
