// Why each change to a side's counters keeps them true to its magnitudes.

part of loghist

proof fn counts_of_halves(magnitudes: [Magnitude], scale: Scale, index: Int) {
  require scale > buckets.coarsest_scale

  claim count_in(magnitudes, scale - 1, index)
    == count_in(magnitudes, scale, 2 * index) + count_in(magnitudes, scale, 2 * index + 1)
}

// A bucket outside the counters' run has no values.
proof fn counter_is_true(side: Side, scale: Scale, index: Int) {
  require side.is_at(scale)

  claim count_in(side.magnitudes, scale, index)
    == if side.counters.first <= index < side.counters.end { side.counters.get(index) } else { 0 }

  all_are_in_the_run(side, scale)
}

proof fn counted_bucket_has_a_float(side: Side, scale: Scale, index: Index) {
  require side.is_at(scale), side.counters.get(index) > 0

  claim any magnitude: Magnitude { bucket_of(magnitude, scale) == index }
}

proof fn all_are_in_the_run(side: Side, scale: Scale) {
  require side.is_at(scale)

  claim every magnitude in side.magnitudes {
    side.counters.first <= bucket_of(magnitude, scale) < side.counters.end
  }

  if side.extent is some(ends) {
    buckets.all_are_in_order_around(ends.smallest, scale)
    buckets.all_are_in_order_around(ends.largest, scale)
  }
}

proof fn halving_lowers_the_scale(side: Side, halved: Counters, scale: Scale) {
  require side.is_at(scale), scale > buckets.coarsest_scale, halved.is_half_of(side.counters)

  claim Side { ..side, counters: halved }.is_at(scale - 1)

  buckets.all_in_coarser_buckets(scale, scale - 1)
  prove every index: Index {
    halved.get(index) == count_in(side.magnitudes, scale - 1, index)
  } by {
    counts_of_halves(side.magnitudes, scale, index)
    counter_is_true(side, scale, 2 * index)
    counter_is_true(side, scale, 2 * index + 1)
  }
}

// Halving the resolution enough to reach a bucket is the same as choosing a scale that fits.
proof fn reaching_is_fitting(side: Side, magnitude: Magnitude, scale: Scale) {
  require side.spans_its_extent(scale)

  spec capacity = side.counters.capacity()
  spec wider = buckets.extended(side.extent, magnitude)
  spec index = bucket_of(magnitude, scale)
  claim every other: Scale {
    if other <= scale {
      side.counters.could_reach(index, scale - other) == extent_fits(wider, capacity, other)
    }
  } by {
    buckets.all_are_in_order_around(magnitude, scale)
    if other <= scale { buckets.all_in_coarser_buckets(scale, other) }
  }

  claim every other: Scale {
    if extent_fits(wider, capacity, other) { extent_fits(side.extent, capacity, other) }
  } by {
    buckets.all_are_in_order_around(magnitude, other)
  }
}

proof fn coarsest_scale_fits(side: Side, magnitude: Magnitude, scale: Scale) {
  require side.spans_its_extent(scale)

  claim -(1 << 31) < bucket_of(magnitude, scale) < 1 << 31
  claim side.counters.could_reach(bucket_of(magnitude, scale), scale - buckets.coarsest_scale)

  wider = buckets.extended(side.extent, magnitude)
  reaching_is_fitting(side, magnitude, scale)
  buckets.bucket_is_in_range(magnitude, scale)
  buckets.bucket_is_in_range(wider.smallest, buckets.coarsest_scale)
  buckets.bucket_is_in_range(wider.largest, buckets.coarsest_scale)
}

proof fn adding_to_a_bucket(
  before: Side,
  after: Side,
  scale: Scale,
  index: Int,
  added: [Magnitude],
) {
  require before.is_at(scale), after.spans_its_extent(scale), after.extent == before.extent
  require after.magnitudes == before.magnitudes + added
  require after.counters.sum() <= Int.max_value()
  require after.counters.sum() == before.counters.sum() + added.size
  require every magnitude in added {
    covers(before.extent, magnitude) and bucket_of(magnitude, scale) == index
  }

  require every i: Index {
    after.counters.get(i) == before.counters.get(i) + if i == index { added.size } else { 0 }
  }

  claim after.is_at(scale)
}

proof fn running_totals(side: Side, scale: Scale, index: Int) {
  require side.is_at(scale)
  decreases index - side.counters.first

  claim side.counters.sum_before(index) == count_before(side.magnitudes, scale, index)
  claim if index <= side.counters.first { count_before(side.magnitudes, scale, index) == 0 }
  claim if index >= side.counters.end {
    count_before(side.magnitudes, scale, index) == side.magnitudes.size
  }

  all_are_in_the_run(side, scale)
  if index > side.counters.first {
    running_totals(side, scale, index - 1)
    counter_is_true(side, scale, index - 1)
  }
}

proof fn narrower_fits(wide: Extent?, narrow: Extent?, capacity: Int, scale: Scale) {
  require extent_fits(wide, capacity, scale)
  require includes(wide, narrow)

  claim extent_fits(narrow, capacity, scale)

  if narrow is some(ends) {
    buckets.all_are_in_order_around(ends.smallest, scale)
    buckets.all_are_in_order_around(ends.largest, scale)
  }
}

proof fn extremes_decide_the_fit(side: Side, capacity: Int, scale: Scale) {
  require side.covers_its_magnitudes(), side.has_its_extremes()

  claim magnitudes_fit(side.magnitudes, capacity, scale)
    == extent_fits(side.extent, capacity, scale)

  if side.extent is some(ends) {
    buckets.all_are_in_order_around(ends.smallest, scale)
    buckets.all_are_in_order_around(ends.largest, scale)
  }
}

proof fn same_extent(a: Side, b: Side) {
  require a.covers_its_magnitudes(), a.has_its_extremes()
  require b.covers_its_magnitudes(), b.has_its_extremes()
  require is_permutation(a.magnitudes, b.magnitudes)

  claim a.extent == b.extent
}

proof fn same_side(a: Side, b: Side, scale: Scale) {
  require a.is_at(scale), b.is_at(scale), is_permutation(a.magnitudes, b.magnitudes)
  require a.extent == b.extent, a.counters.capacity() == b.counters.capacity()

  claim a.is_same_as(b)
}
