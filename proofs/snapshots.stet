// Why a snapshot is accepted exactly when some values could have led to it. For one that's
// accepted, the proof makes up such values, which are called stand-ins.

part of loghist

spec fn all_stand_ins(sides: Sides, near_zero: Bounds?, zero_count: Int) -> [F64] {
  opaque

  floats_of(sides.of(:positive).magnitudes, :positive)
    + floats_of(sides.of(:negative).magnitudes, :negative)
    + near_zero_stand_ins(near_zero, zero_count)
}

proof fn floats_are_ordinary(magnitudes: [Magnitude], sign: Sign, threshold: Threshold) {
  require every magnitude in magnitudes { magnitude >= first_ordinary(threshold) }

  claim every value in floats_of(magnitudes, sign) { not is_near_zero(value, threshold) }

  if magnitudes.size > 0 {
    floats_are_ordinary(magnitudes[..magnitudes.size - 1], sign, threshold)
  }
}

proof fn stand_ins_match_the_counters(
  sides: Sides,
  near_zero: Bounds?,
  zero_count: Int,
  threshold: Threshold,
) {
  require could_be_extremes(near_zero, zero_count, threshold), not sides.reach_into(threshold)
  require sides.of(:positive).covers_its_magnitudes(), sides.of(:negative).covers_its_magnitudes()

  spec values = all_stand_ins(sides, near_zero, zero_count)
  claim values.size
    == sides.of(:positive).magnitudes.size + sides.of(:negative).magnitudes.size + zero_count
  claim count_near_zero(values, threshold) == zero_count
  claim are_near_zero_extremes(near_zero, values, threshold)
  claim every value in values { value.is_finite() }
  claim every sign: Sign {
    magnitudes_of(ordinary(values, threshold), sign) == sides.of(sign).magnitudes
  }

  positives = floats_of(sides.of(:positive).magnitudes, :positive)
  negatives = floats_of(sides.of(:negative).magnitudes, :negative)
  zeros = near_zero_stand_ins(near_zero, zero_count)
  floats_are_ordinary(sides.of(:positive).magnitudes, :positive, threshold)
  floats_are_ordinary(sides.of(:negative).magnitudes, :negative, threshold)
  stand_ins_are_near_zero(near_zero, zero_count, threshold)
  unfold all_stand_ins(sides, near_zero, zero_count)
  ordinary_drops_just_the_near_zero(positives + negatives, zeros, threshold)
  magnitudes_of_both(positives, negatives, :positive)
  magnitudes_of_both(positives, negatives, :negative)
}

// Stand-ins for one bucket of a run. They include each of the run's extremes that's in it, if the
// count allows.
spec fn stand_ins_in(ends: Extent, scale: Scale, index: Int, count: Int) -> [Magnitude] {
  if count <= 0 { return [] }

  last = last_up_to(ends.largest, scale, index)
  repeated(last, count - 1)
    + [if bucket_of(ends.smallest, scale) == index { ends.smallest } else { last }]
}

// The largest magnitude, up to a limit, that isn't beyond a bucket.
spec fn last_up_to(limit: Magnitude, scale: Scale, index: Int) -> Magnitude {
  decreases limit

  claim result <= limit and (result == 1 or bucket_of(result, scale) <= index)
  claim every magnitude: Magnitude {
    if result < magnitude <= limit { bucket_of(magnitude, scale) > index }
  }

  if limit == 1 or bucket_of(limit, scale) <= index {
    limit
  } else {
    last_up_to(limit - 1, scale, index)
  }
}

proof fn stand_ins_are_in_their_bucket(ends: Extent, scale: Scale, index: Int, count: Int) {
  require bucket_of(ends.smallest, scale) <= index <= bucket_of(ends.largest, scale)
  require ends.smallest >= 1 << 52
    or any magnitude: Magnitude { bucket_of(magnitude, scale) == index }

  claim every magnitude in stand_ins_in(ends, scale, index, count) {
    covers(ends, magnitude) and bucket_of(magnitude, scale) == index
  }

  last = last_up_to(ends.largest, scale, index)
  buckets.all_are_in_order_around(last, scale)
  buckets.all_are_in_order_around(ends.largest, scale)
  if 1 << 52 <= last < ends.largest { buckets.next_float_skips_no_bucket(last, scale) }
}

spec fn Side.could_send(self, run: Run, scale: Scale) -> Bool {
  @is_at(scale) and @has_its_extremes() and @has_run(run)
}

// All that `fill` asks of a run.
spec fn Run.is_sound(self, extent: Extent?, scale: Scale, total: Int) -> Bool {
  extent is some(ends)
    and @first_index == bucket_of(ends.smallest, scale)
    and @first_index + @counts.size == bucket_of(ends.largest, scale) + 1
    and @counts.sum() == total
    and @counts.size > 0
    and @counts[0] > 0
    and @counts[@counts.size - 1] > 0
    and (ends.smallest == ends.largest or total >= 2)
    and every offset, count in @counts {
      count == 0
        or any magnitude: Magnitude { bucket_of(magnitude, scale) == @first_index + offset }
    }
}

proof fn what_is_sent_is_sound(side: Side, run: Run, scale: Scale) {
  require side.could_send(run, scale)

  claim run.is_sound(side.extent, scale, side.magnitudes.size)

  running_totals(side, scale, side.counters.end)
  run_has_the_same_sums(side, run, run.counts.size)
  prove every offset, count in run.counts {
    count == 0
      or any magnitude: Magnitude { bucket_of(magnitude, scale) == run.first_index + offset }
  } by {
    counted_bucket_has_a_float(side, scale, run.first_index + offset)
  }
}

proof fn run_has_the_same_sums(side: Side, run: Run, size: Int) {
  require side.has_run(run), 0 <= size <= run.counts.size

  claim run.counts[..size].sum() == side.counters.sum_before(run.first_index + size)

  if size > 0 { run_has_the_same_sums(side, run, size - 1) }
}

proof fn same_run(a: Side, b: Side, scale: Scale, other_scale: Scale, run: Run?) {
  require a.is_at(scale), b.is_at(other_scale), a.has_run(run)

  claim if a.counters.capacity() == b.counters.capacity() { b.has_run(run) == a.is_same_as(b) }
  claim if b.has_run(run) { a.magnitudes.size == b.magnitudes.size }

  running_totals(a, scale, a.counters.end)
  running_totals(b, other_scale, b.counters.end)
}

proof fn counts_add_up() {
  claim every histogram: Histogram {
    spec negatives = histogram.sides.of(:negative).magnitudes.size
    spec positives = histogram.sides.of(:positive).magnitudes.size
    histogram.count == negatives + histogram.zero_count + positives
  } by {
    counts_by_sign(histogram.values, histogram.zero_threshold)
  }
}
