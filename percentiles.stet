// Bounds on the values at given positions in sorted order.

part of loghist

pub type Percent = F64 where 0.0 <= it <= 100.0

// Returns bounds on the smallest recorded value that at least `percent` of the values don't exceed,
// or none if the histogram is empty. For 0 and 100, both bounds are the exact minimum or maximum.
pub fn Histogram.percentile(self, percent: Percent) -> Bounds? {
  spec rank = exact_rank(percent, @count)
  claim (result is not none) == (@count > 0)
  claim if result is some(bounds) { @encloses_rank(bounds, rank) and @is_narrow(bounds, rank) }
  claim never panics except [exact_log, wrong_digits]
  claim terminates

  @value_at_rank(nearest_rank(percent, @count))
}

// Returns bounds on the value at this rank, where 1 is the lowest and `count` is the highest.
// Returns none for a rank outside that range.
pub fn Histogram.value_at_rank(self, rank: Int) -> Bounds? {
  claim (result is not none) == (1 <= rank <= @count)
  claim if result is some(bounds) { @encloses_rank(bounds, rank) and @is_narrow(bounds, rank) }
  claim never panics except [exact_log]
  claim terminates

  if rank < 1 or rank > @count { return none }

  proof counts_by_sign(@values, @zero_threshold)
  negatives = @sides.of(:negative).counters.total()
  if rank <= negatives { return @nth_from_zero(:negative, negatives - rank + 1) }
  if rank - negatives <= @zero_count { return @nth_near_zero(rank - negatives) }
  @nth_from_zero(:positive, rank - negatives - @zero_count)
}

// Whether the value at this rank is within the bounds: too few values are below them for it to be
// one of those, and enough are at or below their upper end.
pub spec fn Histogram.encloses_rank(self, bounds: Bounds, rank: Int) -> Bool {
  @values.count(value => value < bounds.lower)
    < rank
    <= @values.count(value => value <= bounds.upper)
}

// Whether the bounds lie within one bucket and between the extremes of their group, and are exact
// if the rank is one of those extremes'. The groups are the near-zero values, and the ordinary ones
// of each sign.
pub spec fn Histogram.is_narrow(self, bounds: Bounds, rank: Int) -> Bool {
  negatives = @values.count(value => value < -@zero_threshold)
  not_positive = @values.count(value => value <= @zero_threshold)
  (first, last) = if rank <= negatives {
    (1, negatives)
  } else if rank <= not_positive {
    (negatives + 1, not_positive)
  } else {
    (not_positive + 1, @count)
  }

  share_a_counter(bounds.lower, bounds.upper, @scale, @zero_threshold)
    and @values.count(value => value <= bounds.lower) >= first
    and @values.count(value => value < bounds.upper) < last
    and if rank == first or rank == last { bounds.lower == bounds.upper }
}

fn Histogram.nth_near_zero(self, rank: Int) -> Bounds {
  proved require 1 <= rank <= @zero_count

  spec overall = @sides.of(:negative).magnitudes.size + rank
  claim @encloses_rank(result, overall) and @is_narrow(result, overall)
  claim never panics

  seen = @near_zero else panic("a zero bucket that has a count has extremes")
  proof counts_by_sign(@values, @zero_threshold)
  proof counts_around_near_zero(@values, seen, @zero_threshold)
  if rank == 1 { return Bounds.only(seen.lower) }
  if rank == @zero_count { return Bounds.only(seen.upper) }
  seen
}

fn Histogram.nth_from_zero(self, sign: Sign, rank: Int) -> Bounds {
  proved require 1 <= rank <= @sides.of(sign).magnitudes.size

  spec negatives = @sides.of(:negative).magnitudes.size
  spec before = if sign is :negative { 0 } else { negatives + @zero_count }
  claim @encloses_rank(result, if sign is :negative { negatives - rank + 1 } else { before + rank })
  claim @values.count(value => value <= result.lower) > before
  claim @values.count(value => value < result.upper) < before + @sides.of(sign).magnitudes.size
  claim share_a_counter(result.lower, result.upper, @scale, @zero_threshold)
  claim if rank == 1 or rank == @sides.of(sign).magnitudes.size { result.lower == result.upper }
  claim never panics except [exact_log]

  extent = @sides.of(sign).nth_smallest(@scale, rank)
  proof extent_is_ordinary(@values, sign, extent, @zero_threshold)
  bounds = bounds_of(sign, extent)
  proof if sign is :negative {
    counts_around(@values, bounds.lower, :negative, extent.largest, @zero_threshold)
    counts_around(@values, bounds.upper, :negative, extent.smallest, @zero_threshold)
  } else {
    counts_around(@values, bounds.lower, :positive, extent.smallest, @zero_threshold)
    counts_around(@values, bounds.upper, :positive, extent.largest, @zero_threshold)
  }

  bounds
}

fn Side.nth_smallest(self, scale: Scale, rank: Int) -> Extent {
  proved require @is_at(scale), @has_its_extremes(), 1 <= rank <= @magnitudes.size
  claim count_under(@magnitudes, result.smallest)
    < rank
    <= count_under(@magnitudes, result.largest + 1)
  claim count_under(@magnitudes, result.smallest + 1) >= 1
  claim count_under(@magnitudes, result.largest) < @magnitudes.size
  claim bucket_of(result.smallest, scale) == bucket_of(result.largest, scale)
  claim if rank == 1 or rank == @magnitudes.size { result.smallest == result.largest }
  claim never panics except [exact_log]

  seen = @extent else panic("a side that has a count has an extent")
  if rank == 1 { return Extent.only(seen.smallest) }
  if rank == @counters.total() { return Extent.only(seen.largest) }

  proof running_totals(self, scale, @counters.end)
  index = @counters.index_at_rank(rank)
  proof running_totals(self, scale, index)
  proof running_totals(self, scale, index + 1)
  part = @part_in(index, scale)
  proof counts_around_part(self, scale, index, part)
  part
}

// Returns percent / 100 * count, rounded up, and at least 1. It uses the decimal that the
// percentage prints as. The float nearest to 99.9 is a little above it, and would give rank 1,000
// of 1,000.
fn nearest_rank(percent: Percent, count: Count) -> Int {
  claim result == exact_rank(percent, count) and result <= max(count, 1)
  claim never panics except [wrong_digits]

  (digits, exponent) = percent.decimal_digits() else wrong_digits()
  var rank = i128(digits) * count
  for place in exponent..2 {
    invariant rank >= 0
      and (rank - 1) * pow10(place - exponent) < digits * count <= rank * pow10(place - exponent)

    rank = (rank + 9) / 10
  }

  proof is_rounded_up(rank, digits * count, pow10(max(2 - exponent, 0)))
  if rank > count { wrong_digits() }
  max(Int(rank), 1)
}

// std doesn't claim that a float's digits have its value.
fn wrong_digits() -> never { panic("a percentage's digits are a number from 0 to 100") }

// The percentage is digits * 10^exponent. It's at most 100, so the exponent is at most 2.
pub spec fn exact_rank(percent: Percent, count: Int) -> Int {
  (digits, exponent) = percent.decimal_digits() else (0, 0)
  max((digits * count).ceil_div(pow10(max(2 - exponent, 0))), 1)
}
