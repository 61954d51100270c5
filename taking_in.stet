// Adds one histogram to another in place, under the settings of the one that's added to.

part of loghist

// Adds the values of `other`, as if they had been recorded here, so no setting changes. It fails if
// the count would overflow, or else if this histogram's threshold would make an ordinary value of
// `other` near zero, or else if `other` is too coarse to say which counter each value belongs to.
//
// It never allocates, but Stet copies `other` before the call if it might be this histogram, as in
// `all[i].take_in(all[j])`. `all.edit_two(i, j, (total, other) => total.take_in(other))` doesn't.
pub fn Histogram.take_in(edit self, other: Histogram) fails Error {
  spec overflows = old @count + other.count > Int.max_value()
  claim (fails :count_overflow) == overflows
  claim (fails :threshold_conflict) == (not overflows and other.conflicts_with(old @zero_threshold))
  claim if fails {
    (fails :count_overflow) or (fails :threshold_conflict) or (fails :too_coarse)
  }

  claim if fails :too_coarse { other.is_coarser_than(old self) }
  claim if fails { identical(self, old self) } else { @count == old @count + other.count }
  claim if succeeds { identical(@values, old @values + other.values) }
  claim if other.count == 0 { succeeds and self == old self }
  claim @capacity == old @capacity and @max_scale == old @max_scale
  claim identical(@zero_threshold, old @zero_threshold)
  claim never allocates
  claim never panics except [exact_log]
  claim terminates

  if @count.checked_add(other.count) is none { fail :count_overflow }

  proof extents_show_a_conflict(other, @zero_threshold)
  if other.sides.reach_into(@zero_threshold) { fail :threshold_conflict }

  scale = @scale_with(other)
  proof counts_by_sign(other.values, other.zero_threshold)
  if not other.can_be_placed(scale, @zero_threshold) { fail :too_coarse }

  @take_in_near_zero(other)
  @take_in_ordinary(other, proof_only(scale))
  proof stand_ins_will_do(old @values, other, scale, @zero_threshold)
  @replace_stand_ins(proof_only(old @values + other.values))
  proof if other.count == 0 { same_values_make_equal_histograms(self, old self) }
}

// Whether this histogram may know less about its values than `total` needs to.
pub spec fn Histogram.is_coarser_than(self, total: Histogram) -> Bool {
  has_a_lesser_setting = @capacity < total.capacity or @max_scale < total.max_scale
  (has_a_lesser_setting and @scale < total.scale and @count > @zero_count) or any value in @values {
    is_near_zero(value, @zero_threshold) and not is_near_zero(value, total.zero_threshold)
  }
}

// Any near-zero values between the extremes share their counter, so the highest stands in for them.
fn Histogram.take_in_near_zero(edit self, other: Histogram) {
  proved require @count + other.zero_count <= Int.max_value()
  claim @count == old @count + other.zero_count
  claim identical(@values, old @values + examples_near_zero(other.near_zero, other.zero_count))
  claim every sign: Sign {
    @sides.of(sign).extent
      == with_ends((old self).sides.of(sign).extent, sign, other.near_zero, @zero_threshold)
  }

  claim @capacity == old @capacity and @max_scale == old @max_scale
  claim identical(@zero_threshold, old @zero_threshold)
  claim never panics except [exact_log]

  proof extremes_are_possible(other)
  ends = other.near_zero else return
  @add_value(ends.upper, times: other.zero_count - 1)
  @add_value(ends.lower, times: 1)
}

fn Histogram.take_in_ordinary(edit self, other: Histogram, scale: ProofOnly<Scale>) {
  proved require @count + other.count - other.zero_count <= Int.max_value()
  proved require not other.conflicts_with(@zero_threshold)
  proved require is_finest(
    scale,
    @sides.extents().joined_with(other.sides.extents()),
    @capacity,
    @max_scale,
  )
  proved require other.sides.show_each_place(other.scale, scale)
  claim identical(@values, old @values + ordinary(other.values, other.zero_threshold))
  claim @scale == scale and @capacity == old @capacity and @max_scale == old @max_scale
  claim identical(@zero_threshold, old @zero_threshold)
  claim never panics except [exact_log]

  proof counts_by_sign(@values, @zero_threshold)
  proof counts_by_sign(other.values, other.zero_threshold)
  @scale = @sides.widen_to(@scale, other.sides.extents())
  prove @scale == scale
  @sides.of(:positive).add_all(@scale, other.sides.of(:positive), other.scale)
  @sides.of(:negative).add_all(@scale, other.sides.of(:negative), other.scale)
  @count += other.count - other.zero_count
  proof adding_ordinary_values(@values, @near_zero, other, @zero_threshold)
  @values = proof_only(@values + ordinary(other.values, other.zero_threshold))
}

// Returns the scale that taking in `other` would lead to. Halving can't be undone, so a refusal has
// to be decided before any counter changes.
fn Histogram.scale_with(self, other: Histogram) -> Scale {
  claim is_finest(result, @extents_with(other), @capacity, @max_scale) and result <= @scale
  claim if other.capacity >= @capacity and other.max_scale >= @max_scale { result <= other.scale }
  claim never panics except [exact_log]

  extents = @extents_with(other)
  var scale = @scale
  proof narrower_never_fits_less(extents.positive, @sides.of(:positive).extent, @capacity)
  proof narrower_never_fits_less(extents.negative, @sides.of(:negative).extent, @capacity)
  proof all_fit_at_the_coarsest(extents.positive)
  proof all_fit_at_the_coarsest(extents.negative)
  while max(span(extents.positive, scale), span(extents.negative, scale)) > @capacity {
    invariant scale <= @scale and every finer: Scale {
      if scale < finer <= @max_scale { not extents.fit(@capacity, finer) }
    }

    scale -= 1
  }

  proof narrower_fits(extents.positive, other.sides.of(:positive).extent, @capacity, scale)
  proof narrower_fits(extents.negative, other.sides.of(:negative).extent, @capacity, scale)
  scale
}

fn Histogram.extents_with(self, other: Histogram) -> Extents {
  Extents { positive: @extent_with(other, :positive), negative: @extent_with(other, :negative) }
}

// The near-zero values of `other` may be ordinary here, so their extremes count too.
fn Histogram.extent_with(self, other: Histogram, sign: Sign) -> Extent? {
  halfway = with_ends(@sides.of(sign).extent, sign, other.near_zero, @zero_threshold)
  ends = other.sides.of(sign).extent else return halfway
  buckets.extended(buckets.extended(halfway, ends.smallest), ends.largest)
}

// Whether it's known which counter each value would have at this scale and threshold.
fn Histogram.can_be_placed(self, scale: Scale, threshold: Threshold) -> Bool {
  claim result
    == (near_zero_is_known(@near_zero, @zero_count, scale, threshold)
      and @sides.show_each_place(@scale, scale))
  claim never panics except [exact_log]

  // Two near-zero values are known exactly, and any more are somewhere between them.
  if @zero_count > 2
      and @near_zero is some(ends)
      and not ends.are_in_one_counter(scale, threshold) {
    return false
  }

  @sides.of(:positive).can_be_placed(@scale, scale)
    and @sides.of(:negative).can_be_placed(@scale, scale)
}

fn Bounds.are_in_one_counter(self, scale: Scale, threshold: Threshold) -> Bool {
  proved require @lower.is_finite(), @upper.is_finite(), @lower <= @upper
  claim result == share_a_counter(@lower, @upper, scale, threshold)
  claim never panics except [exact_log]

  if @lower > threshold {
    return bucket_index(@lower, scale) == bucket_index(@upper, scale)
  }

  if @upper < -threshold {
    return bucket_index(-@lower, scale) == bucket_index(-@upper, scale)
  }

  -threshold <= @lower and @upper <= threshold
}

// A bucket that's wider than those at `scale` can still be placed if it has nothing but the side's
// extremes, which are known exactly, or if those confine its values to one of the finer buckets.
fn Side.can_be_placed(self, own_scale: Scale, scale: Scale) -> Bool {
  proved require @is_at(own_scale)
  claim result == @shows_each_place(own_scale, scale)
  claim never panics except [exact_log]

  if scale <= own_scale { return true }

  for index in @counters.first..@counters.end {
    if @counters.get(index) > @extremes_in(index) and span(@part_in(index, own_scale), scale) > 1 {
      return false
    }
  }

  true
}
