// Bounds on the values at given positions in sorted order.

part of loghist

pub type Percent = F64 where 0.0 <= it <= 100.0

// Returns bounds on the smallest recorded value that at least `percent` of the values don't exceed,
// or none if the histogram is empty. For 0 and 100, both bounds are the exact minimum or maximum.
pub fn Histogram.percentile(self, percent: Percent) -> Bounds? {
  @value_at_rank(nearest_rank(percent, @count))
}

// Returns bounds on the value at this rank, where 1 is the lowest and `count` is the highest.
// Returns none for a rank outside that range.
pub fn Histogram.value_at_rank(self, rank: Int) -> Bounds? {
  if rank < 1 or rank > @count { return none }

  negatives = @sides.of(:negative).counters.total()
  if rank <= negatives { return @nth_from_zero(:negative, negatives - rank + 1) }
  if rank - negatives <= @zero_count { return zero_bounds }
  @nth_from_zero(:positive, rank - negatives - @zero_count)
}

fn Histogram.nth_from_zero(self, sign: Sign, rank: Int) -> Bounds {
  side = @sides.of(sign)
  seen = side.extent else panic("a side that has a count has an extent")
  if rank == 1 { return bounds_of(sign, Extent.only(seen.smallest)) }
  if rank == side.counters.total() { return bounds_of(sign, Extent.only(seen.largest)) }

  bucket = @filled_extent(side.counters.index_at_rank(rank))
  smallest = max(bucket.smallest, seen.smallest)
  largest = min(bucket.largest, seen.largest)
  bounds_of(sign, Extent { smallest, largest })
}

// Returns percent / 100 * count, rounded up, and at least 1. It uses the decimal that the
// percentage prints as. The float nearest to 99.9 is a little above it, and would give rank 1,000
// of 1,000.
fn nearest_rank(percent: Percent, count: Count) -> Int {
  (digits, exponent) = percent.decimal_digits() else panic("a percentage is finite")
  var rank = i128(digits) * count
  for _ in exponent..2 { rank = (rank + 9) / 10 }
  max(Int(rank), 1)
}
