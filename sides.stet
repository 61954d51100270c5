// The counters of each sign. These functions each do part of a change to a histogram, so they take
// its scale as an argument.

part of loghist

type Sign = positive | negative

// The ordinary values of one sign. The counters run from the smallest one's bucket to the largest
// one's.
type Side {
  counters: Counters,
  extent: Extent? = none,
  magnitudes: ProofOnly<List<Magnitude>> = proof_only([]),
}

Side is Equal {
  fn equals(self, other: Side) -> Bool {
    claim result == @is_same_as(other)

    @counters == other.counters and @extent == other.extent
  }
}

spec fn Side.is_same_as(self, other: Side) -> Bool {
  @counters.is_same_as(other.counters) and @extent == other.extent
}

// Whether each counter has exactly the magnitudes that belong to its bucket at this scale.
spec fn Side.is_at(self, scale: Scale) -> Bool {
  @spans_its_extent(scale)
    and @counters.sum() == @magnitudes.size
    and @magnitudes.size <= Int.max_value()
    and @covers_its_magnitudes()
    and every index: Index { @counters.get(index) == count_in(@magnitudes, scale, index) }
}

spec fn Side.spans_its_extent(self, scale: Scale) -> Bool {
  match @extent {
    none => @counters.first == 0 and @counters.end == 0
    some(ends) => {
      @counters.first == bucket_of(ends.smallest, scale)
        and @counters.end == bucket_of(ends.largest, scale) + 1
        and @counters.first < @counters.end
    }
  }
}

spec fn Side.covers_its_magnitudes(self) -> Bool {
  every magnitude in @magnitudes { covers(@extent, magnitude) }
}

// This is false partway through a change, since a side is widened before its values are added.
spec fn Side.has_its_extremes(self) -> Bool {
  if @extent is some(ends) {
    @magnitudes.has(ends.smallest) and @magnitudes.has(ends.largest)
  }
}

spec fn count_in(magnitudes: [Magnitude], scale: Scale, index: Int) -> Int {
  magnitudes.count(magnitude => bucket_of(magnitude, scale) == index)
}

spec fn count_before(magnitudes: [Magnitude], scale: Scale, index: Int) -> Int {
  magnitudes.count(magnitude => bucket_of(magnitude, scale) < index)
}

type Sides { by_sign: [Side; 2] }
Sides is Equal

fn Sides.new(capacity: Capacity) -> Sides {
  claim every scale: Scale { result.are_at(scale, capacity) }
  claim every side in result.by_sign { side.extent is none and side.magnitudes.is_empty() }

  Sides { by_sign: [Side { counters: Counters(capacity) }, Side { counters: Counters(capacity) }] }
}

fn Sides.of(self, sign: Sign) -> edit Side { @by_sign[Int(sign)] }

fn Sides.extents(self) -> Extents {
  Extents { positive: @of(:positive).extent, negative: @of(:negative).extent }
}

spec fn Sides.capacity(self) -> Int { @of(:positive).counters.capacity() }

spec fn Sides.are_at(self, scale: Scale, capacity: Int) -> Bool {
  @of(:positive).is_at(scale)
    and @of(:positive).counters.capacity() == capacity
    and @of(:negative).is_at(scale)
    and @of(:negative).counters.capacity() == capacity
}

spec fn Sides.hold(self, values: [F64]) -> Bool {
  @of(:positive).magnitudes == magnitudes_of(values, :positive)
    and @of(:positive).has_its_extremes()
    and @of(:negative).magnitudes == magnitudes_of(values, :negative)
    and @of(:negative).has_its_extremes()
}

// Whether either side has a magnitude that this threshold would make near zero.
fn Sides.reach_into(self, threshold: Threshold) -> Bool {
  @of(:positive).reaches_into(threshold) or @of(:negative).reaches_into(threshold)
}

fn Side.reaches_into(self, threshold: Threshold) -> Bool {
  @extent is some(ends) and ends.smallest < first_ordinary(threshold)
}

// Returns the part of the side's extent that's in a bucket which has values.
fn Side.part_in(self, index: Int, scale: Scale) -> Extent {
  proved require @is_at(scale), @counters.get(index) > 0
  claim @has_part(result, index, scale)
  claim never panics except [exact_log]

  seen = @extent else panic("a side that has a count has an extent")
  bucket = filled_extent(index, scale)
  Extent {
    smallest: max(bucket.smallest, seen.smallest),
    largest: min(bucket.largest, seen.largest),
  }
}

// Whether these are just the magnitudes that are both in the side's extent and in this bucket.
spec fn Side.has_part(self, part: Extent, index: Int, scale: Scale) -> Bool {
  every magnitude: Magnitude {
    covers(part, magnitude) == (covers(@extent, magnitude) and bucket_of(magnitude, scale) == index)
  }
}

// Whether `to` is the finest scale for these sides, wherever `from` was the finest before.
spec fn Sides.stay_finest(self, before: Sides, from: Scale, to: Scale) -> Bool {
  every max_scale: Scale {
    if is_finest(from, before.extents(), before.capacity(), max_scale) {
      is_finest(to, @extents(), before.capacity(), max_scale)
    }
  }
}

// Extends a side to this magnitude, and halves the resolution no more often than that takes.
// Returns the new scale.
fn Sides.widen(edit self, scale: Scale, sign: Sign, magnitude: Magnitude) -> Scale {
  proved require @are_at(scale, @capacity())
  claim @are_at(result, (old self).capacity()) and @stay_finest(old self, scale, result)
  claim every each: Sign {
    spec was = (old self).of(each)
    @of(each).magnitudes == was.magnitudes
      and @of(each).extent
        == if each == sign { buckets.extended(was.extent, magnitude) } else { was.extent }
  }

  claim never panics except [exact_log]

  proof coarsest_scale_fits(@of(sign), magnitude, scale)
  halvings = @of(sign).counters.halvings_to_reach(buckets.index_of(magnitude, scale))
  coarser: Scale = scale - halvings
  proof reaching_is_fitting(@of(sign), magnitude, scale)
  if halvings > 0 {
    @of(:positive).coarsen(scale, coarser)
    @of(:negative).coarsen(scale, coarser)
  }

  @of(sign).reach(magnitude, coarser)
  coarser
}

// Extends both sides to these extents, and returns the new scale.
fn Sides.widen_to(edit self, scale: Scale, extents: Extents) -> Scale {
  proved require @are_at(scale, @capacity())
  claim @are_at(result, (old self).capacity()) and @stay_finest(old self, scale, result)
  claim @extents() == (old self).extents().joined_with(extents)
  claim every sign: Sign { @of(sign).magnitudes == (old self).of(sign).magnitudes }
  claim never panics except [exact_log]

  halfway = @widen_to_both_ends(scale, :positive, extents.positive)
  @widen_to_both_ends(halfway, :negative, extents.negative)
}

fn Sides.widen_to_both_ends(edit self, scale: Scale, sign: Sign, extent: Extent?) -> Scale {
  proved require @are_at(scale, @capacity())
  claim @are_at(result, (old self).capacity()) and @stay_finest(old self, scale, result)
  claim every each: Sign {
    spec was = (old self).of(each)
    @of(each).magnitudes == was.magnitudes
      and @of(each).extent == if each == sign { joined(was.extent, extent) } else { was.extent }
  }

  claim never panics except [exact_log]

  ends = extent else return scale
  halfway = @widen(scale, sign, ends.smallest)
  @widen(halfway, sign, ends.largest)
}

fn Side.coarsen(edit self, from: Scale, to: Scale) {
  proved require @is_at(from), to <= from
  claim @is_at(to) and @counters.capacity() == (old self).counters.capacity()
  claim @extent == old @extent and @magnitudes == old @magnitudes
  claim never panics

  for scale in reverse to..from {
    invariant @is_at(scale) and @counters.capacity() == (old self).counters.capacity()

    spec before = self
    @counters.halve()
    proof halving_lowers_the_scale(before, @counters, scale + 1)
  }
}

fn Side.reach(edit self, magnitude: Magnitude, scale: Scale) {
  proved require @is_at(scale)
  proved require extent_fits(buckets.extended(@extent, magnitude), @counters.capacity(), scale)
  claim @is_at(scale) and @counters.capacity() == (old self).counters.capacity()
  claim @extent == buckets.extended(old @extent, magnitude) and @magnitudes == old @magnitudes
  claim never panics except [exact_log]

  proof buckets.bucket_is_in_range(magnitude, scale)
  proof buckets.all_are_in_order_around(magnitude, scale)
  @counters.reach(buckets.index_of(magnitude, scale))
  @extent = buckets.extended(@extent, magnitude)
}

// Counts a magnitude that the side has been widened to.
inline fn Side.add(edit self, scale: Scale, magnitude: Magnitude, times: Count) {
  proved require @is_at(scale), covers(@extent, magnitude)
  proved require @magnitudes.size + times <= Int.max_value()
  claim @is_at(scale) and @counters.capacity() == (old self).counters.capacity()
  claim @extent == old @extent and @magnitudes == old @magnitudes + repeated(magnitude, times)
  claim never panics except [exact_log]

  proof buckets.all_are_in_order_around(magnitude, scale)
  @counters.add(buckets.index_of(magnitude, scale), times)
  @magnitudes = proof_only(@magnitudes + repeated(magnitude, times))

  // The new magnitudes are all in one bucket, so no other counter has to change.
  proof adding_to_a_bucket(
    old self,
    self,
    scale,
    bucket_of(magnitude, scale),
    repeated(magnitude, times),
  )
}
