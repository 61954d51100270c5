// Decides whether a total can take in another histogram under its own settings. adding.stet then
// does the adding.

part of loghist

// Adds the values of `other`, as if they had been recorded here, so no setting changes. It fails if
// the count would overflow, or else if this histogram's threshold would make an ordinary value of
// `other` near zero, or else if `other` is too coarse to say which counter each value belongs to.
//
// It never allocates, but Stet copies `other` before the call if it might be this histogram, as in
// `all[i].take_in(all[j])`. `all.edit_two(i, j, (total, other) => total.take_in(other))` doesn't.
pub fn Histogram.take_in(edit self, other: Histogram) fails Error {
  spec overflows = old @count + other.count > Int.max_value()
  claim (fails :count_overflow) == overflows
  claim (fails :threshold_conflict) == (not overflows and other.conflicts_with(old @zero_threshold))
  claim if fails {
    (fails :count_overflow) or (fails :threshold_conflict) or (fails :too_coarse)
  }

  claim if fails :too_coarse { other.is_coarser_than(old self) }
  claim if fails { identical(self, old self) } else { @count == old @count + other.count }
  claim if succeeds { identical(@values, old @values + other.values) }
  claim if other.count == 0 { succeeds and self == old self }
  claim @capacity == old @capacity and @max_scale == old @max_scale
  claim identical(@zero_threshold, old @zero_threshold)
  claim never allocates
  claim never panics except [exact_log]
  claim terminates

  if @count.checked_add(other.count) is none { fail :count_overflow }

  proof extents_show_a_conflict(other, @zero_threshold)
  if other.sides.reach_into(@zero_threshold) { fail :threshold_conflict }

  proof counts_by_sign(other.values, other.zero_threshold)
  if not other.can_be_placed(@scale_with(other), @zero_threshold) { fail :too_coarse }

  @add_all(other)
  proof if other.count == 0 { same_values_make_equal_histograms(self, old self) }
}

// Whether this histogram may know less about its values than `total` needs to.
pub spec fn Histogram.is_coarser_than(self, total: Histogram) -> Bool {
  has_a_lesser_setting = @capacity < total.capacity or @max_scale < total.max_scale
  (has_a_lesser_setting and @scale < total.scale and @count > @zero_count) or any value in @values {
    is_near_zero(value, @zero_threshold) and not is_near_zero(value, total.zero_threshold)
  }
}

// Returns the scale that taking in `other` would lead to. Halving can't be undone, so a refusal has
// to be decided before any counter changes.
fn Histogram.scale_with(self, other: Histogram) -> Scale {
  claim is_finest(result, @extents_with(other), @capacity, @max_scale) and result <= @scale
  claim if other.capacity >= @capacity and other.max_scale >= @max_scale { result <= other.scale }
  claim never panics except [exact_log]

  extents = @extents_with(other)
  var scale = @scale
  proof narrower_never_fits_less(extents.positive, @sides.of(:positive).extent, @capacity)
  proof narrower_never_fits_less(extents.negative, @sides.of(:negative).extent, @capacity)
  proof all_fit_at_the_coarsest(extents.positive)
  proof all_fit_at_the_coarsest(extents.negative)
  while max(span(extents.positive, scale), span(extents.negative, scale)) > @capacity {
    // No scale that has been passed over would fit.
    invariant scale <= @scale and every finer: Scale {
      if scale < finer <= @max_scale { not extents.fit(@capacity, finer) }
    }

    scale -= 1
  }

  proof stricter_total_is_no_finer(self, other, scale)
  scale
}

// Whether it's known which counter each value would have at this scale and threshold.
fn Histogram.can_be_placed(self, scale: Scale, threshold: Threshold) -> Bool {
  claim result == @shows_each_place(scale, threshold)
  claim never panics except [exact_log]

  // Two near-zero values are known exactly, and any more are somewhere between them.
  if @zero_count > 2
      and @near_zero is some(ends)
      and not ends.are_in_one_counter(scale, threshold) {
    return false
  }

  @sides.of(:positive).can_be_placed(@scale, scale)
    and @sides.of(:negative).can_be_placed(@scale, scale)
}

fn Bounds.are_in_one_counter(self, scale: Scale, threshold: Threshold) -> Bool {
  proved require @lower.is_finite(), @upper.is_finite(), @lower <= @upper
  claim result == share_a_counter(@lower, @upper, scale, threshold)
  claim never panics except [exact_log]

  if @lower > threshold {
    return bucket_index(@lower, scale) == bucket_index(@upper, scale)
  }

  if @upper < -threshold {
    return bucket_index(-@lower, scale) == bucket_index(-@upper, scale)
  }

  -threshold <= @lower and @upper <= threshold
}

// A bucket that's wider than those at `scale` can still be placed if it has nothing but the side's
// extremes, which are known exactly, or if those confine its values to one of the finer buckets.
fn Side.can_be_placed(self, own_scale: Scale, scale: Scale) -> Bool {
  proved require @is_at(own_scale)
  claim result == @shows_each_place(own_scale, scale)
  claim never panics except [exact_log]

  if scale <= own_scale { return true }

  for index in @counters.first..@counters.end {
    if @counters.get(index) > @extremes_in(index) and span(@part_in(index, own_scale), scale) > 1 {
      return false
    }
  }

  true
}
