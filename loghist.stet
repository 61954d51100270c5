// Histograms with geometrically spaced buckets, whose edges are exact.
//
// At a given scale, each doubling is divided into 2^scale buckets, and bucket i has the values for
// which 2^(i / 2^scale) < value <= 2^((i + 1) / 2^scale). No rounding affects which bucket a value
// is in, so every machine agrees.

pub module

part laws, near_zero, percentiles, sides, snapshots, taking_in, values
part proofs/listing, proofs/near_zero, proofs/ranks, proofs/sides, proofs/snapshots
part proofs/stand_ins, proofs/taking_in, proofs/values

import bytes { Bytes }
import json { Json }
import ./core/buckets { Extent, Magnitude, bucket_of, covers }
import ./core/counters { Counters, Index }
import ./core/squaring { exact_log }

// A resolution, from -11 to 20. Each step down combines pairs of neighboring buckets.
pub type Scale = buckets.Scale

// How many counters a histogram has for each sign. It's at least 2.
pub type Capacity = counters.Capacity

pub type Count = counters.Count

// All the floats from `lower` to `upper`, including both.
pub data Bounds { lower: F64, upper: F64 }

fn Bounds.only(value: F64) -> Bounds { Bounds { lower: value, upper: value } }

pub spec fn Bounds.has(self, value: F64) -> Bool { @lower <= value <= @upper }

// Returns the bucket that a value belongs to, or none unless it's positive and finite.
pub fn bucket_index(value: F64, scale: Scale) -> Int? {
  claim (result is not none) == (value > 0.0 and value.is_finite())
  claim if result is some(index) { is_in_bucket(value, index, scale) }
  claim never panics except [exact_log]
  claim terminates

  magnitude = try buckets.to_magnitude(value)
  index = buckets.index_of(magnitude, scale)
  proof buckets.bucket_is_between_edges(magnitude, scale, index + 1)
  index
}

// Whether 2^(index / 2^scale) < value <= 2^((index + 1) / 2^scale), with no rounding.
pub spec fn is_in_bucket(value: F64, index: Int, scale: Scale) -> Bool {
  buckets.to_magnitude(value) is some(magnitude)
    and buckets.is_above_edge(magnitude, index, scale)
    and not buckets.is_above_edge(magnitude, index + 1, scale)
}

// Returns the smallest and the largest float in a bucket, or none if no float belongs to it.
pub fn bucket_bounds(index: Int, scale: Scale) -> Bounds? {
  claim every value: F64 {
    (result is some(bounds) and bounds.has(value)) == is_in_bucket(value, index, scale)
  }

  claim if result is some(bounds) { bounds.lower <= bounds.upper }
  claim never panics except [exact_log]
  claim terminates

  proof all_buckets_are_between_edges(index, scale)
  bounds_of(:positive, try buckets.extent_of(index, scale))
}

// Why values were refused. A call that fails changes nothing.
pub type Error = not_finite | count_overflow | threshold_conflict | too_coarse

Error is Shown {
  fn text(self) -> LogLine {
    match self {
      :not_finite => "a histogram can't record NaN or an infinity"
      :count_overflow => "a histogram can't hold more than 2^63 - 1 values"
      :threshold_conflict => "one histogram has an ordinary value within the other's zero threshold"
      :too_coarse => "a histogram is too coarse to place its values in the total's buckets"
    }
  }
}

// Counts values at the finest scale, up to `max_scale`, at which those of each sign span no more
// than `capacity` buckets. A negative value goes by the bucket of its absolute value. Values that
// are within `zero_threshold` of zero share one counter, `zero_count`, and don't affect the scale.
pub type Histogram {
  pub readonly capacity: Capacity,
  pub readonly max_scale: Scale,
  pub readonly zero_threshold: Threshold,
  pub readonly scale: Scale,
  pub readonly count: Count = 0,
  pub readonly zero_count: Count = 0,
  near_zero: Bounds? = none,  // The lowest and the highest of the near-zero values.
  sides: Sides,

  // All the values that have been recorded. Only claims can read this, and no build stores it.
  pub readonly values: ProofOnly<List<F64>> = proof_only([]),
}
  claim @count == @values.size and every value in @values { value.is_finite() }
  claim @zero_count == @values.count(value => is_near_zero(value, @zero_threshold))
  claim are_near_zero_extremes(@near_zero, @values, @zero_threshold)

  // Each counter has exactly the values that belong to its bucket.
  claim @sides.are_at(@scale, @capacity) and @sides.hold(ordinary(@values, @zero_threshold))

  // No finer scale that's permitted would fit.
  claim @scale <= @max_scale and every finer: Scale {
    if @scale < finer <= @max_scale { not @sides.fit(finer) }
  }

// Two histograms with the same settings and values are equal, however they were put together.
pub Histogram is Equal {
  fn equals(self, other: Histogram) -> Bool {
    @capacity == other.capacity
      and @max_scale == other.max_scale
      and @zero_threshold == other.zero_threshold
      and @scale == other.scale
      and @count == other.count
      and @zero_count == other.zero_count
      and @near_zero == other.near_zero
      and @sides == other.sides
  }
}

// Returns an empty histogram. It allocates 16 * capacity bytes, and never needs more.
pub fn Histogram.new(
  capacity: Capacity = 160,
  max_scale: Scale = 20,
  zero_threshold: Threshold = 0.0,
) -> Histogram {
  claim result.values.is_empty() and result.capacity == capacity and result.max_scale == max_scale
  claim result.zero_threshold == zero_threshold and result.scale == max_scale

  Histogram {
    capacity,
    max_scale,
    zero_threshold: without_negative_zero(zero_threshold),
    scale: max_scale,
    sides: Sides(capacity),
  }
}

// Counts a value, after lowering the scale if that's needed to fit it.
pub inline fn Histogram.record(edit self, value: F64, times: Count = 1) fails Error {
  claim fails == (not value.is_finite() or old @count + times > Int.max_value())
  claim (fails :not_finite) == (not value.is_finite())
  claim if fails { identical(self, old self) } else { @count == old @count + times }
  claim if succeeds { identical(@values, old @values + repeated(value, times)) }
  claim @capacity == old @capacity and @max_scale == old @max_scale
  claim identical(@zero_threshold, old @zero_threshold)

  // A near-zero value costs no resolution, and changes no bucket's counter.
  claim if is_near_zero(value, @zero_threshold) {
    @scale == old @scale and identical(@sides, old @sides)
  }

  claim if succeeds and times > 0 {
    every sign: Sign {
      @sides.of(sign).extent
        == with_value((old self).sides.of(sign).extent, sign, value, @zero_threshold)
    }
  } else {
    identical(@sides, old @sides)
  }

  claim never allocates
  claim never panics except [exact_log]
  claim terminates

  bits = Int.wrap(value.bits())
  sign: Sign = if bits < 0 { :negative } else { :positive }
  magnitude = bits & Int.max_value()
  if magnitude > buckets.max_magnitude { fail :not_finite }
  if times == 0 { return }

  @count = @count.checked_add(times) else fail :count_overflow
  proof counts_by_sign(@values, @zero_threshold)
  proof recording(@values, value, times, @zero_threshold)
  proof recording_keeps_the_extremes(@values, @near_zero, value, times, @zero_threshold)
  @values = proof_only(@values + repeated(value, times))
  if value.abs() <= @zero_threshold {
    @zero_count += times
    @near_zero = spanning(@near_zero, Bounds.only(without_negative_zero(value)))
    return
  }

  if not covers(@sides.of(sign).extent, magnitude) {
    @scale = @sides.widen(@scale, sign, magnitude)
  }

  @sides.of(sign).add(@scale, magnitude, times)
}

// Returns the histogram that recording the values of both would have made. If their settings
// differ, it has the smaller `capacity`, the lower `max_scale` and the larger `zero_threshold`. It
// fails if that threshold would make an ordinary value near zero, since a bucket's count doesn't
// say which of its values are within the threshold.
pub fn Histogram.merged(self, other: Histogram) -> Histogram fails Error {
  spec overflows = @count + other.count > Int.max_value()
  claim succeeds == @can_merge_with(other)
  claim if fails {
    if overflows { fails :count_overflow } else { fails :threshold_conflict }
  }

  claim if succeeds { result.count == @count + other.count }
  claim if succeeds {
    identical(result.values, @values + other.values)
      and result.capacity == min(@capacity, other.capacity)
      and result.max_scale == min(@max_scale, other.max_scale)
      and result.zero_threshold == max(@zero_threshold, other.zero_threshold)
  }

  claim never panics except [exact_log]
  claim terminates

  if @count.checked_add(other.count) is none { fail :count_overflow }

  proof extents_show_a_conflict(self, other.zero_threshold)
  proof extents_show_a_conflict(other, @zero_threshold)
  if @sides.reach_into(other.zero_threshold) or other.sides.reach_into(@zero_threshold) {
    fail :threshold_conflict
  }

  var total = Histogram(
    min(@capacity, other.capacity),
    min(@max_scale, other.max_scale),
    max(@zero_threshold, other.zero_threshold),
  )
  total.add_all(self)
  total.add_all(other)
  total
}

pub spec fn Histogram.can_merge_with(self, other: Histogram) -> Bool {
  @count + other.count <= Int.max_value()
    and not @conflicts_with(other.zero_threshold)
    and not other.conflicts_with(@zero_threshold)
}

// Whether this threshold would make one of the ordinary values near zero.
pub spec fn Histogram.conflicts_with(self, threshold: Threshold) -> Bool {
  any value in @values {
    not is_near_zero(value, @zero_threshold) and is_near_zero(value, threshold)
  }
}

fn Histogram.add_all(edit self, source: Histogram) {
  require @capacity <= source.capacity, @max_scale <= source.max_scale

  proved require @count + source.count <= Int.max_value()
  proved require @zero_threshold >= source.zero_threshold
  proved require not source.conflicts_with(@zero_threshold)
  claim never panics except [exact_log]
  claim identical(@values, old @values + source.values)
  claim @capacity == old @capacity and @max_scale == old @max_scale
  claim identical(@zero_threshold, old @zero_threshold)

  proof counts_by_sign(@values, @zero_threshold)
  proof counts_by_sign(source.values, source.zero_threshold)

  // Either side may be what lowered the source's scale, so both are widened before either is added.
  @scale = @sides.widen_to_both_ends(@scale, :positive, source.sides.of(:positive).extent)
  @scale = @sides.widen_to_both_ends(@scale, :negative, source.sides.of(:negative).extent)
  proof what_covers_is_no_finer(@sides, @scale, source.sides)
  @sides.of(:positive).add_all(@scale, source.sides.of(:positive), source.scale)
  @sides.of(:negative).add_all(@scale, source.sides.of(:negative), source.scale)
  @count += source.count
  @zero_count += source.zero_count
  if source.near_zero is some(ends) { @near_zero = spanning(@near_zero, ends) }
  proof thresholds_agree(source.values, source.zero_threshold, @zero_threshold)
  proof ordinary_of_both(@values, source.values, @zero_threshold)
  proof extremes_of_both(@values, old @near_zero, source.values, source.near_zero, @zero_threshold)
  @values = proof_only(@values + source.values)
}

pub data Bucket { bounds: Bounds, count: Count }

// Returns the buckets that have values, from the lowest to the highest. The near-zero values have
// their own, and no other bucket reaches into it.
pub fn Histogram.buckets(self) -> List<Bucket> {
  claim every bucket in result { @has_bucket(bucket) }
  claim every i in 1..result.size { result[i - 1].bounds.upper < result[i].bounds.lower }
  claim result.sum(bucket => bucket.count) == @count
  claim never panics except [exact_log]
  claim terminates

  proof counts_by_sign(@values, @zero_threshold)
  var all = @buckets_of(:negative)
  all.reverse()
  if @zero_count > 0 {
    all.push(Bucket { bounds: zero_bucket(@zero_threshold), count: @zero_count })
  }

  all + @buckets_of(:positive)
}

// Whether the bounds are those of one whole bucket, and the count is of the values within them.
pub spec fn Histogram.has_bucket(self, bucket: Bucket) -> Bool {
  opaque

  bucket.count > 0
    and bucket.count == @values.count(value => bucket.bounds.has(value))
    and every value: F64 {
      bucket.bounds.has(value)
        == share_a_counter(bucket.bounds.lower, value, @scale, @zero_threshold)
    }
}

// Lists one sign's buckets, going away from zero.
fn Histogram.buckets_of(self, sign: Sign) -> List<Bucket> {
  claim every bucket in result { @has_bucket(bucket) }
  claim go_away_from_zero(result, sign, @zero_threshold)
  claim result.sum(bucket => bucket.count) == @sides.of(sign).magnitudes.size
  claim never panics except [exact_log]

  side = @sides.of(sign)
  var filled = List<Bucket>()
  for index in side.counters.first..side.counters.end {
    invariant if filled.last() is some(last) { ends_before(last.bounds, sign, @scale, index) }
    invariant filled.sum(bucket => bucket.count) == side.counters.sum_before(index)

    count = side.counters.get(index)
    if count > 0 {
      proof counted_bucket_has_a_float(side, @scale, index)
      extent = filled_extent(index, @scale)
      proof counter_is_a_bucket(self, sign, index, extent)
      proof buckets.all_are_in_order_around(extent.smallest, @scale)
      filled.push(Bucket { bounds: bounds_of(sign, ordinary_part(extent, @zero_threshold)), count })
    }
  }

  proof running_totals(side, @scale, side.counters.end)
  filled
}

fn filled_extent(index: Int, scale: Scale) -> Extent {
  proved require any magnitude: Magnitude { bucket_of(magnitude, scale) == index }
  claim is_whole_bucket(result, scale, index)
  claim never panics except [exact_log]

  buckets.extent_of(index, scale) else panic("a bucket that has a count has a float")
}

spec fn is_whole_bucket(extent: Extent, scale: Scale, index: Int) -> Bool {
  every magnitude: Magnitude {
    covers(extent, magnitude) == (bucket_of(magnitude, scale) == index)
  }
}

fn bounds_of(sign: Sign, extent: Extent) -> Bounds {
  smallest = buckets.to_float(extent.smallest)
  largest = buckets.to_float(extent.largest)
  match sign {
    :positive => Bounds { lower: smallest, upper: largest }
    :negative => Bounds { lower: -largest, upper: -smallest }
  }
}
