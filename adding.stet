// Adds one histogram to another in place. Merging and taking in both do this, once they've checked
// that they may.

part of loghist

// Adds the values of `other`, as if they had been recorded here.
fn Histogram.add_all(edit self, other: Histogram) {
  proved require @count + other.count <= Int.max_value()
  proved require not other.conflicts_with(@zero_threshold), @can_place(other)
  claim identical(@values, old @values + other.values) and @has_settings_of(old self)
  claim never panics except [exact_log]

  @add_near_zero(other)
  prove @sides.extents().joined_with(other.sides.extents()) == (old self).extents_with(other)
  @add_ordinary(other)
  prove is_finest(@scale, (old self).extents_with(other), (old self).capacity, (old self).max_scale)

  // The counters are now right, but the list that proofs see has stand-ins for the near-zero
  // values. This puts the real ones there. No build has that list, so it's no work at run time.
  proof stand_ins_stand_for_the_real_values(old @values, other, @grid())
  @replace_stand_ins(proof_only(old @values + other.values))
}

// Adds the near-zero values of `other`. Only their extremes are known, but any values between those
// share their counter, so the highest stands in for them.
fn Histogram.add_near_zero(edit self, other: Histogram) {
  proved require @count + other.zero_count <= Int.max_value()
  claim @count == old @count + other.zero_count
  claim identical(@values, old @values + near_zero_stand_ins(other.near_zero, other.zero_count))
  claim every sign: Sign {
    @sides.of(sign).extent
      == with_ends((old self).sides.of(sign).extent, sign, other.near_zero, @zero_threshold)
  }

  claim @has_settings_of(old self)
  claim never panics except [exact_log]

  proof extremes_are_possible(other)
  ends = other.near_zero else return
  if other.zero_threshold > @zero_threshold {
    // They may be ordinary here, so they have to be recorded.
    @add_value(ends.upper, times: other.zero_count - 1)
    @add_value(ends.lower, times: 1)
    return
  }

  // They're near zero here too, and it's quicker to count them all at once.
  spec stand_ins = near_zero_stand_ins(ends, other.zero_count)
  proof adding_near_zero_values(@values, @near_zero, stand_ins, ends, @zero_threshold)
  @count += other.zero_count
  @zero_count += other.zero_count
  @near_zero = spanning(@near_zero, ends)
  @values = proof_only(@values + stand_ins)
}

fn Histogram.add_ordinary(edit self, other: Histogram) {
  spec extents = (old self).sides.extents().joined_with(other.sides.extents())
  proved require @count + other.count - other.zero_count <= Int.max_value()
  proved require not other.conflicts_with(@zero_threshold)
  proved require every scale: Scale {
    if is_finest(
      scale,
      @sides.extents().joined_with(other.sides.extents()),
      @capacity,
      @max_scale,
    ) {
      other.sides.show_each_place(other.scale, scale)
    }
  }

  claim identical(@values, old @values + ordinary(other.values, other.zero_threshold))
  claim @sides.extents() == extents and @has_settings_of(old self)
  claim never panics except [exact_log]

  proof counts_by_sign(@values, @zero_threshold)
  proof counts_by_sign(other.values, other.zero_threshold)

  // Either side may lower the scale, so both are widened before either is added.
  @scale = @sides.widen_to(@scale, other.sides.extents())
  prove is_finest(@scale, extents, @capacity, @max_scale)
  @sides.of(:positive).add_all(@scale, other.sides.of(:positive), other.scale)
  @sides.of(:negative).add_all(@scale, other.sides.of(:negative), other.scale)
  @count += other.count - other.zero_count
  proof adding_ordinary_values(@values, @near_zero, other, @zero_threshold)
  @values = proof_only(@values + ordinary(other.values, other.zero_threshold))
}

// Gives proofs the real values in place of a list that has stand-ins, but the same counts and
// extremes. It only changes `ProofOnly` fields. It can't be a lemma, since a lemma changes nothing.
fn Histogram.replace_stand_ins(edit self, values: ProofOnly<List<F64>>) {
  proved require stand_for(@values, values, @grid())
  claim identical(@values, values) and @count == old @count
  claim @has_settings_of(old self)
  claim never panics

  proof real_values_keep_the_side(self, values, :positive)
  proof real_values_keep_the_side(self, values, :negative)
  proof real_values_keep_the_extremes(self, values)
  proof counts_by_sign(@values, @zero_threshold)
  proof counts_by_sign(values, @zero_threshold)
  @values = values
  @sides.of(:positive).magnitudes =
    proof_only(magnitudes_of(ordinary(values, @zero_threshold), :positive))
  @sides.of(:negative).magnitudes =
    proof_only(magnitudes_of(ordinary(values, @zero_threshold), :negative))
}

// Adds the counts of a side that can be placed at this scale, and that this one was widened to.
fn Side.add_all(edit self, scale: Scale, source: Side, source_scale: Scale) {
  proved require @can_add(scale, source, source_scale)
  claim @has_added(old self, scale, source)
  claim never panics except [exact_log]

  if source.counters.is_empty() { return }

  // Each call is inlined as its own loop, so `are_wider` isn't tested for every bucket.
  if source_scale < scale {
    @add_buckets(scale, source, source_scale, are_wider: true)
  } else {
    @add_buckets(scale, source, source_scale, are_wider: false)
  }
}

spec fn Side.can_add(self, scale: Scale, source: Side, source_scale: Scale) -> Bool {
  @is_at(scale)
    and source.is_at(source_scale)
    and source.has_its_extremes()
    and source.shows_each_place(source_scale, scale)
    and includes(@extent, source.extent)
    and @magnitudes.size + source.magnitudes.size <= Int.max_value()
}

spec fn Side.has_added(self, before: Side, scale: Scale, source: Side) -> Bool {
  @is_at(scale)
    and @counters.capacity() == before.counters.capacity()
    and @extent == before.extent
    and @magnitudes == before.magnitudes + source.magnitudes
}

inline fn Side.add_buckets(
  edit self,
  scale: Scale,
  source: Side,
  source_scale: Scale,
  are_wider: Bool,
) {
  proved require @can_add(scale, source, source_scale), are_wider == (source_scale < scale)
  claim @has_added(old self, scale, source)
  claim never panics except [exact_log]

  from = source.counters
  proof running_totals(source, source_scale, from.first)
  proof running_totals(source, source_scale, from.end)
  proof none_or_all_are_moved(source.magnitudes, source_scale, scale, from.first)
  proof none_or_all_are_moved(source.magnitudes, source_scale, scale, from.end)
  for index in from.first..from.end {
    invariant @spans_its_extent(scale) and @counters.capacity() == (old self).counters.capacity()
    invariant @counters.sum() == (old self).counters.sum() + from.sum_before(index)
    invariant every i: Index {
      @counters.get(i)
        == (old self).counters.get(i) + moved(source.magnitudes, source_scale, scale, index, i)
    }

    proof running_totals(source, source_scale, index + 1)
    proof running_totals(source, source_scale, index)
    proof one_more_is_moved(source.magnitudes, source_scale, scale, index)
    count = from.get(index)
    if not are_wider {
      // The bucket lies within one of ours.
      proof lands_in_the_run(@extent, scale, source, source_scale, index)
      proof finer_bucket_stays_whole(source.magnitudes, source_scale, scale, index)
      @counters.add(index >> (source_scale - scale), count)
    } else if count > 0 {
      @add_wider_bucket(scale, source, source_scale, index, count)
    }
  }

  @magnitudes = proof_only(@magnitudes + source.magnitudes)
}

// Adds a bucket that's wider than ours. Apart from the source's largest value, its values all go
// where its least one would.
fn Side.add_wider_bucket(
  edit self,
  scale: Scale,
  source: Side,
  source_scale: Scale,
  index: Index,
  count: Count,
) {
  proved require @spans_its_extent(scale), source.is_at(source_scale), source.has_its_extremes()
  proved require includes(@extent, source.extent),
    source.shows_places_in(index, source_scale, scale)
  proved require count == source.counters.get(index), 0 < count <= Int.max_value() - @counters.sum()
  claim @spans_its_extent(scale) and @counters.capacity() == (old self).counters.capacity()
  claim @extent == old @extent and @magnitudes == old @magnitudes
  claim @counters.sum() == (old self).counters.sum() + count
  claim every i: Index {
    @counters.get(i)
      == (old self).counters.get(i)
        + count_in_both(source.magnitudes, source_scale, index, scale, i)
  }

  claim never panics except [exact_log]

  part = source.part_in(index, source_scale)
  has_the_largest = index == source.counters.end - 1
  proof bucket_is_placed(source, source_scale, scale, index, part)
  proof buckets.all_are_in_order_around(part.smallest, scale)
  proof buckets.all_are_in_order_around(part.largest, scale)
  prove @counters.first
    <= bucket_of(part.smallest, scale)
    <= bucket_of(part.largest, scale)
    < @counters.end
  @counters.add(buckets.index_of(part.smallest, scale), count - Int(has_the_largest))
  if has_the_largest { @counters.add(buckets.index_of(part.largest, scale), 1) }
}

// Whether it's known which counter each value of `other` would have here, at the scale that adding
// them leads to.
spec fn Histogram.can_place(self, other: Histogram) -> Bool {
  every scale: Scale {
    if is_finest(scale, @extents_with(other), @capacity, @max_scale) {
      other.shows_each_place(scale, @zero_threshold)
    }
  }
}

fn Histogram.extents_with(self, other: Histogram) -> Extents {
  Extents { positive: @extent_with(other, :positive), negative: @extent_with(other, :negative) }
}

// The near-zero values of `other` may be ordinary here, so their extremes count too.
fn Histogram.extent_with(self, other: Histogram, sign: Sign) -> Extent? {
  halfway = with_ends(@sides.of(sign).extent, sign, other.near_zero, @zero_threshold)
  ends = other.sides.of(sign).extent else return halfway
  buckets.extended(buckets.extended(halfway, ends.smallest), ends.largest)
}

spec fn Histogram.shows_each_place(self, scale: Scale, threshold: Threshold) -> Bool {
  @shows_near_zero_places(scale, threshold) and @sides.show_each_place(@scale, scale)
}

spec fn Histogram.shows_near_zero_places(self, scale: Scale, threshold: Threshold) -> Bool {
  if @zero_count > 2 and @near_zero is some(ends) {
    share_a_counter(ends.lower, ends.upper, scale, threshold)
  }
}

spec fn Sides.show_each_place(self, own_scale: Scale, scale: Scale) -> Bool {
  @of(:positive).shows_each_place(own_scale, scale)
    and @of(:negative).shows_each_place(own_scale, scale)
}

// Whether the counters and the extremes say which bucket each magnitude has at `scale`.
spec fn Side.shows_each_place(self, own_scale: Scale, scale: Scale) -> Bool {
  scale <= own_scale
    or every index in @counters.first..@counters.end { @shows_places_in(index, own_scale, scale) }
}

spec fn Side.shows_places_in(self, index: Int, own_scale: Scale, scale: Scale) -> Bool {
  @counters.get(index) <= @extremes_in(index) or any part: Extent {
    @has_part(part, index, own_scale)
      and bucket_of(part.largest, scale) <= bucket_of(part.smallest, scale)
  }
}

fn Side.extremes_in(self, index: Int) -> Int {
  Int(index == @counters.first) + Int(index == @counters.end - 1)
}
