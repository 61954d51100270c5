// Why adding one histogram to another puts each value in the right counter. The values go from the
// scale `from` to the scale `to`, and either may be the finer.

part of loghist

// How many of the magnitudes in the buckets before `end`, at `from`, belong to bucket `index` at
// `to`.
spec fn moved(magnitudes: [Magnitude], from: Scale, to: Scale, end: Int, index: Int) -> Int {
  magnitudes.count(magnitude => {
    bucket_of(magnitude, from) < end and bucket_of(magnitude, to) == index
  })
}

// How many of the magnitudes are in both of these buckets.
spec fn count_in_both(magnitudes: [Magnitude], from: Scale, index: Int, to: Scale, i: Int) -> Int {
  magnitudes.count(magnitude => {
    bucket_of(magnitude, from) == index and bucket_of(magnitude, to) == i
  })
}

proof fn none_or_all_are_moved(magnitudes: [Magnitude], from: Scale, to: Scale, end: Int) {
  claim if count_before(magnitudes, from, end) == 0 {
    every index: Index { moved(magnitudes, from, to, end, index) == 0 }
  }

  claim if count_before(magnitudes, from, end) == magnitudes.size {
    every index: Index {
      moved(magnitudes, from, to, end, index) == count_in(magnitudes, to, index)
    }
  }
}

proof fn one_more_is_moved(magnitudes: [Magnitude], from: Scale, to: Scale, end: Int) {
  claim every i: Index {
    moved(magnitudes, from, to, end + 1, i)
      == moved(magnitudes, from, to, end, i) + count_in_both(magnitudes, from, end, to, i)
  }
}

proof fn finer_bucket_stays_whole(magnitudes: [Magnitude], from: Scale, to: Scale, index: Int) {
  require to <= from

  claim every i: Index {
    count_in_both(magnitudes, from, index, to, i)
      == if i == index >> (from - to) { count_in(magnitudes, from, index) } else { 0 }
  }

  buckets.all_in_coarser_buckets(from, to)
}

proof fn lands_in_the_run(extent: Extent?, to: Scale, source: Side, from: Scale, index: Int) {
  require source.spans_its_extent(from), to <= from, includes(extent, source.extent)
  require source.counters.first <= index < source.counters.end

  claim extent is some(ends)
    and bucket_of(ends.smallest, to) <= index >> (from - to) <= bucket_of(ends.largest, to)

  buckets.all_in_coarser_buckets(from, to)
  if extent is some(ends) {
    buckets.all_are_in_order_around(ends.smallest, from)
    buckets.all_are_in_order_around(ends.largest, from)
  }
}

proof fn bucket_is_placed(side: Side, from: Scale, to: Scale, index: Index, part: Extent) {
  require side.is_at(from), side.has_its_extremes(), side.counters.get(index) > 0
  require side.has_part(part, index, from), side.shows_places_in(index, from, to)

  spec at_the_top = Int(index == side.counters.end - 1)
  claim every i: Index {
    count_in_both(side.magnitudes, from, index, to, i)
      == (if i == bucket_of(part.smallest, to) { side.counters.get(index) - at_the_top } else { 0 })
        + (if i == bucket_of(part.largest, to) { at_the_top } else { 0 })
  }

  buckets.all_are_in_order_around(part.smallest, to)
  buckets.all_are_in_order_around(part.largest, to)
  if side.counters.get(index) <= side.extremes_in(index) and part.smallest < part.largest {
    only_the_extremes(side, from, index, part)
  } else {
    prove bucket_of(part.smallest, to) == bucket_of(part.largest, to)
  }
}

proof fn only_the_extremes(side: Side, scale: Scale, index: Index, part: Extent) {
  require side.is_at(scale), side.has_its_extremes(), side.has_part(part, index, scale)
  require 0 < side.counters.get(index) <= side.extremes_in(index), part.smallest < part.largest

  spec at_the_top = Int(index == side.counters.end - 1)
  claim side.magnitudes.count_of(part.largest) == at_the_top
  claim side.magnitudes.count_of(part.smallest) == side.counters.get(index) - at_the_top
  claim every magnitude in side.magnitudes {
    if bucket_of(magnitude, scale) == index {
      magnitude == part.smallest or magnitude == part.largest
    }
  }
}

proof fn adding_near_zero_values(
  values: [F64],
  ends: Bounds?,
  added: [F64],
  added_ends: Bounds,
  threshold: Threshold,
) {
  require are_near_zero_extremes(ends, values, threshold)
  require are_near_zero_extremes(added_ends, added, threshold)
  require every value in added { is_near_zero(value, threshold) }

  claim count_near_zero(values + added, threshold)
    == count_near_zero(values, threshold) + added.size
  claim are_near_zero_extremes(spanning(ends, added_ends), values + added, threshold)
  claim identical(ordinary(values + added, threshold), ordinary(values, threshold))
}

proof fn adding_ordinary_values(
  values: [F64],
  ends: Bounds?,
  other: Histogram,
  threshold: Threshold,
) {
  require are_near_zero_extremes(ends, values, threshold), not other.conflicts_with(threshold)

  spec added = ordinary(other.values, other.zero_threshold)
  claim added.size == other.count - other.zero_count and every value in added { value.is_finite() }
  claim count_near_zero(values + added, threshold) == count_near_zero(values, threshold)
  claim are_near_zero_extremes(ends, values + added, threshold)
  claim every sign: Sign {
    magnitudes_of(ordinary(values + added, threshold), sign)
      == magnitudes_of(ordinary(values, threshold), sign) + magnitudes_of(added, sign)
  }

  ordinary_count(other.values, other.zero_threshold)
  ordinary_of_both(values, added, threshold)
}

proof fn stricter_total_is_no_finer(total: Histogram, other: Histogram, scale: Scale) {
  spec extents = total.extents_with(other)
  claim if total.capacity <= other.capacity
      and total.max_scale <= other.max_scale
      and is_finest(scale, extents, total.capacity, total.max_scale) {
    scale <= other.scale
  }

  if extents.fit(total.capacity, scale) {
    narrower_fits(extents.positive, other.sides.of(:positive).extent, total.capacity, scale)
    narrower_fits(extents.negative, other.sides.of(:negative).extent, total.capacity, scale)
  }
}

// This is why a merge is never too coarse.
proof fn stricter_total_can_place(total: Histogram, other: Histogram) {
  require total.capacity <= other.capacity, total.max_scale <= other.max_scale
  require total.zero_threshold >= other.zero_threshold

  claim total.can_place(other)

  prove every scale: Scale {
    if is_finest(scale, total.extents_with(other), total.capacity, total.max_scale) {
      scale <= other.scale
    }
  } by {
    stricter_total_is_no_finer(total, other, scale)
  }
}
