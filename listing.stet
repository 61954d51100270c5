// Lists a histogram's buckets, with their bounds and counts.

part of loghist

pub data Bucket { bounds: Bounds, count: Count }

// Returns the buckets that have values, from the lowest to the highest. The near-zero values have
// their own, and no other bucket reaches into it.
pub fn Histogram.buckets(self) -> List<Bucket> {
  claim every bucket in result { @has_bucket(bucket) }
  claim every i in 1..result.size { result[i - 1].bounds.upper < result[i].bounds.lower }
  claim result.sum(bucket => bucket.count) == @count
  claim never panics except [exact_log]
  claim terminates

  proof counts_by_sign(@values, @zero_threshold)
  var all = @buckets_of(:negative)
  all.reverse()
  if @zero_count > 0 {
    all.push(Bucket { bounds: zero_bucket(@zero_threshold), count: @zero_count })
  }

  all + @buckets_of(:positive)
}

// Whether the bounds are those of one whole bucket, and the count is of the values within them.
pub spec fn Histogram.has_bucket(self, bucket: Bucket) -> Bool {
  opaque

  bucket.count > 0
    and bucket.count == @values.count(value => bucket.bounds.has(value))
    and every value: F64 {
      bucket.bounds.has(value)
        == share_a_counter(bucket.bounds.lower, value, @scale, @zero_threshold)
    }
}

// Lists one sign's buckets, going away from zero.
fn Histogram.buckets_of(self, sign: Sign) -> List<Bucket> {
  claim every bucket in result { @has_bucket(bucket) }
  claim go_away_from_zero(result, sign, @zero_threshold)
  claim result.sum(bucket => bucket.count) == @sides.of(sign).magnitudes.size
  claim never panics except [exact_log]

  side = @sides.of(sign)
  var filled = List<Bucket>()
  for index in side.counters.first..side.counters.end {
    invariant if filled.last() is some(last) { ends_before(last.bounds, sign, @scale, index) }
    invariant filled.sum(bucket => bucket.count) == side.counters.sum_before(index)

    count = side.counters.get(index)
    if count > 0 {
      proof counted_bucket_has_a_float(side, @scale, index)
      extent = filled_extent(index, @scale)
      proof counter_is_a_bucket(self, sign, index, extent)
      proof buckets.all_are_in_order_around(extent.smallest, @scale)
      filled.push(Bucket { bounds: bounds_of(sign, ordinary_part(extent, @zero_threshold)), count })
    }
  }

  proof running_totals(side, @scale, side.counters.end)
  filled
}
