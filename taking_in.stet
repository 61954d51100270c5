// Adds one histogram to another in place, under the settings of the one that's added to.

part of loghist

// Adds the values of `other`, as if they had been recorded here, so no setting changes. It fails if
// the count would overflow, or else if this histogram's threshold would make an ordinary value of
// `other` near zero, or else if `other` is too coarse to say which counter each value belongs to.
pub fn Histogram.take_in(edit self, other: Histogram) fails Error {
  claim @capacity == old @capacity and @max_scale == old @max_scale
  claim identical(@zero_threshold, old @zero_threshold)
  claim if fails { identical(self, old self) } else { @count == old @count + other.count }
  claim never allocates

  if @count.checked_add(other.count) is none { fail :count_overflow }
  if other.sides.reach_into(@zero_threshold) { fail :threshold_conflict }
  if not other.can_be_placed(@scale_with(other), @zero_threshold) { fail :too_coarse }

  // Any near-zero values between the extremes share their counter, so the lowest stands in for
  // them.
  if other.near_zero is some(ends) {
    @record(ends.lower, times: other.zero_count - 1)
    @record(ends.upper)
  }

  @scale = @sides.widen_to_both_ends(@scale, :positive, other.sides.of(:positive).extent)
  @scale = @sides.widen_to_both_ends(@scale, :negative, other.sides.of(:negative).extent)
  @sides.of(:positive).take_in(@scale, other.sides.of(:positive), other.scale)
  @sides.of(:negative).take_in(@scale, other.sides.of(:negative), other.scale)
  @count += other.count - other.zero_count
}

// Returns the scale that taking in `other` would lead to. Halving can't be undone, so a refusal has
// to be decided before any counter changes.
fn Histogram.scale_with(self, other: Histogram) -> Scale {
  positive = @extent_with(other, :positive)
  negative = @extent_with(other, :negative)
  var scale = @scale
  while max(span(positive, scale), span(negative, scale)) > @capacity { scale -= 1 }
  scale
}

// The near-zero values of `other` may be ordinary here, so their extremes count too.
fn Histogram.extent_with(self, other: Histogram, sign: Sign) -> Extent? {
  var extent = @sides.of(sign).extent
  if other.near_zero is some(ends) {
    extent = with_value(extent, sign, ends.lower, @zero_threshold)
    extent = with_value(extent, sign, ends.upper, @zero_threshold)
  }

  joined(extent, other.sides.of(sign).extent)
}

// Returns what one sign's extent becomes when a value is recorded.
fn with_value(extent: Extent?, sign: Sign, value: F64, threshold: Threshold) -> Extent? {
  if value.abs() <= threshold { return extent }

  buckets.extended(extent, magnitude_of(value, sign) else return extent)
}

// How many counters an extent takes up.
fn span(extent: Extent?, scale: Scale) -> Int {
  ends = extent else return 0
  buckets.index_of(ends.largest, scale) - buckets.index_of(ends.smallest, scale) + 1
}

// Whether it's known which counter each value would have at this scale and threshold.
fn Histogram.can_be_placed(self, scale: Scale, threshold: Threshold) -> Bool {
  // Two near-zero values are known exactly, and any more are somewhere between them.
  if @zero_count > 2
      and @near_zero is some(ends)
      and not ends.are_in_one_counter(scale, threshold) {
    return false
  }

  @sides.of(:positive).can_be_placed(@scale, scale)
    and @sides.of(:negative).can_be_placed(@scale, scale)
}

fn Bounds.are_in_one_counter(self, scale: Scale, threshold: Threshold) -> Bool {
  if @lower > threshold {
    return bucket_index(@lower, scale) == bucket_index(@upper, scale)
  }

  if @upper < -threshold {
    return bucket_index(-@lower, scale) == bucket_index(-@upper, scale)
  }

  -threshold <= @lower and @upper <= threshold
}

// A bucket that's wider than those at `scale` can still be placed if it has nothing but the side's
// extremes, which are known exactly, or if those confine its values to one of the finer buckets.
fn Side.can_be_placed(self, own_scale: Scale, scale: Scale) -> Bool {
  if scale <= own_scale { return true }

  for index in @counters.first..@counters.end {
    extremes = Int(index == @counters.first) + Int(index == @counters.end - 1)
    if @counters.get(index) > extremes and span(@part_in(index, own_scale), scale) > 1 {
      return false
    }
  }

  true
}

// Returns the part of the side's extent that's in a bucket which has values.
fn Side.part_in(self, index: Int, scale: Scale) -> Extent {
  seen = @extent else panic("a side that has a count has an extent")
  bucket = filled_extent(index, scale)
  Extent {
    smallest: max(bucket.smallest, seen.smallest),
    largest: min(bucket.largest, seen.largest),
  }
}

// Adds the counts of a side that can be placed at this scale, and that this one was widened to.
fn Side.take_in(edit self, scale: Scale, source: Side, source_scale: Scale) {
  if scale <= source_scale { return @add_all(scale, source, source_scale) }

  from = source.counters
  for index in from.first..from.end {
    count = from.get(index)
    if count > 0 {
      // Apart from the side's largest value, a bucket's values all go where its least one would.
      part = source.part_in(index, source_scale)
      at_the_top = Int(index == from.end - 1)
      @counters.add(buckets.index_of(part.smallest, scale), count - at_the_top)
      @counters.add(buckets.index_of(part.largest, scale), at_the_top)
    }
  }
}
