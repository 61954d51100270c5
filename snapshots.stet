// Histograms as plain data, to send between machines.

part of loghist

// All that a histogram knows. A sign that has no ordinary values has no run.
pub data Snapshot {
  capacity: Capacity,
  max_scale: Scale,
  zero_threshold: Threshold = 0.0,
  scale: Scale,
  zero_count: Count,

  // The lowest and the highest near-zero values. It's none if there aren't any, and also if the
  // threshold is 0, since they can then only be 0.
  near_zero: Bounds? = none,
  positive: Run?,
  negative: Run?,
}

// With a threshold of 0, the JSON has only the fields that collectors without thresholds know.
pub Snapshot is Json { omits_defaults = true }
pub Snapshot is Bytes

// The values of one sign: the extremes of their absolute values, and the count of each bucket from
// the smallest one's, which is `first_index`, to the largest one's.
pub data Run { smallest: F64, largest: F64, first_index: Int, counts: List<Count> }

pub type SnapshotError = capacity_too_large | inconsistent

SnapshotError is Shown {
  fn text(self) -> LogLine {
    match self {
      :capacity_too_large => "the snapshot's capacity is more than max_capacity"
      :inconsistent => "no histogram could have made this snapshot"
    }
  }
}

pub fn Histogram.snapshot(self) -> Snapshot {
  claim result.describes(self)
  claim never panics
  claim terminates

  Snapshot {
    capacity: @capacity,
    max_scale: @max_scale,
    zero_threshold: @zero_threshold,
    scale: @scale,
    zero_count: @zero_count,
    near_zero: if @zero_threshold == 0.0 { none } else { @near_zero },
    positive: @sides.of(:positive).run(),
    negative: @sides.of(:negative).run(),
  }
}

// Whether a snapshot has a histogram's settings, its extremes and all of its counts.
pub spec fn Snapshot.describes(self, histogram: Histogram) -> Bool {
  @capacity == histogram.capacity
    and @max_scale == histogram.max_scale
    and @zero_threshold == histogram.zero_threshold
    and @scale == histogram.scale
    and @zero_count == histogram.zero_count
    and @near_zero == (if @zero_threshold == 0.0 { none } else { histogram.near_zero })
    and histogram.sides.of(:positive).has_run(@positive)
    and histogram.sides.of(:negative).has_run(@negative)
}

spec fn Side.has_run(self, run: Run?) -> Bool {
  some(known) = run else return @extent is none
  known.has_extent(@extent)
    and known.first_index == @counters.first
    and known.counts.size == @counters.end - @counters.first
    and every offset, count in known.counts { count == @counters.get(@counters.first + offset) }
}

spec fn Run.has_extent(self, extent: Extent?) -> Bool {
  extent is some(ends)
    and buckets.to_magnitude(@smallest) == ends.smallest
    and buckets.to_magnitude(@largest) == ends.largest
}

fn Side.run(self) -> Run? {
  claim @has_run(result)

  extent = try @extent
  Run {
    smallest: buckets.to_float(extent.smallest),
    largest: buckets.to_float(extent.largest),
    first_index: @counters.first,
    counts: @counters.counts(),
  }
}

// Rebuilds a histogram, if some values could have led to this snapshot. A short message can name
// any capacity, so `max_capacity` limits how much memory its sender can make this allocate.
pub fn Histogram.from_snapshot(snapshot: Snapshot, max_capacity: Int) -> Histogram
    fails SnapshotError {
  claim if succeeds {
    snapshot.describes(result) and result.capacity <= max_capacity
  }

  claim every sent: Histogram {
    if snapshot.describes(sent) and sent.capacity <= max_capacity { succeeds }
  }

  claim (fails :capacity_too_large) == (snapshot.capacity > max_capacity)
  claim never panics except [exact_log]
  claim terminates

  if snapshot.capacity > max_capacity { fail :capacity_too_large }

  proof counts_add_up()
  near_zero = snapshot.near_zero_extremes()
  extents = Extents {
    positive: extent_of(snapshot.positive),
    negative: extent_of(snapshot.negative),
  }

  var sides = Sides(snapshot.capacity)
  scale = sides.widen_to(snapshot.max_scale, extents)
  prove is_finest(scale, sides.extents(), snapshot.capacity, snapshot.max_scale)
  prove every sent: Histogram {
    if snapshot.describes(sent) {
      sent.scale == scale and not sides.reach_into(snapshot.zero_threshold)
    }
  } by {
    extents_show_a_conflict(sent, snapshot.zero_threshold)
  }

  if scale != snapshot.scale or sides.reach_into(snapshot.zero_threshold) { fail :inconsistent }

  var count: Count = snapshot.zero_count
  if snapshot.positive is some(run) { sides.of(:positive).fill(scale, run, edit count) }
  if snapshot.negative is some(run) { sides.of(:negative).fill(scale, run, edit count) }
  proof stand_ins_match_the_counters(
    sides,
    near_zero,
    snapshot.zero_count,
    without_negative_zero(snapshot.zero_threshold),
  )
  Histogram {
    capacity: snapshot.capacity,
    max_scale: snapshot.max_scale,
    zero_threshold: without_negative_zero(snapshot.zero_threshold),
    scale,
    count,
    zero_count: snapshot.zero_count,
    near_zero,
    sides,
    values: proof_only(all_stand_ins(sides, near_zero, snapshot.zero_count)),
  }
}

fn Snapshot.near_zero_extremes(self) -> Bounds? fails SnapshotError {
  claim if succeeds {
    could_be_extremes(result, @zero_count, @zero_threshold)
      and @near_zero == (if @zero_threshold == 0.0 { none } else { result })
  } else {
    fails :inconsistent
  }

  claim every sent: Histogram {
    if @describes(sent) { succeeds }
  }

  prove every sent: Histogram {
    could_be_extremes(sent.near_zero, sent.zero_count, sent.zero_threshold)
  } by {
    extremes_are_possible(sent)
  }

  if @zero_count == 0 or @zero_threshold == 0.0 {
    if @near_zero is not none { fail :inconsistent }
    return if @zero_count == 0 { none } else { Bounds.only(0.0) }
  }

  Bounds { lower, upper } = @near_zero else fail :inconsistent
  if not (-@zero_threshold <= lower <= upper <= @zero_threshold) { fail :inconsistent }
  if @zero_count == 1 and lower != upper { fail :inconsistent }
  Bounds { lower: without_negative_zero(lower), upper: without_negative_zero(upper) }
}

fn extent_of(run: Run?) -> Extent? fails SnapshotError {
  some(known) = run else return none
  smallest = buckets.to_magnitude(known.smallest) else fail :inconsistent
  largest = buckets.to_magnitude(known.largest) else fail :inconsistent
  if smallest > largest { fail :inconsistent }
  Extent { smallest, largest }
}

// Adds a run's counts to a side that has been widened to its extent, and to a total.
fn Side.fill(edit self, scale: Scale, run: Run, edit total: Count) fails SnapshotError {
  proved require @is_at(scale), @magnitudes.is_empty(), run.has_extent(@extent)
  claim @counters.capacity() == (old self).counters.capacity() and @extent == old @extent
  claim if succeeds {
    @is_at(scale) and @has_its_extremes() and total == old total + @magnitudes.size
  }

  claim if succeeds { @has_run(run) } else { fails :inconsistent }
  claim every sent: Side {
    if sent.could_send(run, scale) and old total + sent.magnitudes.size <= Int.max_value() {
      succeeds and @magnitudes.size == sent.magnitudes.size
    }
  }

  claim never panics except [exact_log]

  prove every sent: Side {
    if sent.could_send(run, scale) { run.is_sound(@extent, scale, sent.magnitudes.size) }
  } by {
    what_is_sent_is_sound(sent, run, scale)
  }

  first = @counters.first
  size = @counters.end - first
  if run.first_index != first or run.counts.size != size or not run.counts_its_extremes() {
    fail :inconsistent
  }

  spec ends = @extent else Extent.only(1)
  for offset, count in run.counts {
    invariant @is_at(scale) and @counters.capacity() == (old self).counters.capacity()
    invariant total == old total + @magnitudes.size
      and @magnitudes.size == run.counts[..offset].sum()
    invariant every i in 0..size {
      @counters.get(first + i) == if i < offset { run.counts[i] } else { 0 }
    }

    invariant if offset > 0 { @magnitudes.has(ends.smallest) }
    invariant if offset == size { @magnitudes.has(ends.largest) }

    index = first + offset
    if count > 0 and run.has_gap_at(index, scale) { fail :inconsistent }

    total = total.checked_add(count) else fail :inconsistent
    spec before = self
    @counters.add(index, count)
    @magnitudes = proof_only(@magnitudes + stand_ins_in(ends, scale, index, count))
    proof if count > 0 { stand_ins_are_in_their_bucket(ends, scale, index, count) }
    proof adding_to_a_bucket(before, self, scale, index, stand_ins_in(ends, scale, index, count))
  }
}

fn Run.counts_its_extremes(self) -> Bool {
  match @counts {
    [] => false
    [only] => only >= if @smallest == @largest { 1 } else { 2 }
    [first, .., last] => first > 0 and last > 0
  }
}

// Whether one of the run's buckets has no floats. Only among subnormal ones can it be that narrow.
fn Run.has_gap_at(self, index: Int, scale: Scale) -> Bool {
  spec has_a_float = any magnitude: Magnitude { bucket_of(magnitude, scale) == index }
  claim if buckets.to_magnitude(@smallest) is some(smallest) {
    result == (smallest < 1 << 52 and not has_a_float)
  }

  claim never panics except [exact_log]

  @smallest < F64.smallest_normal() and buckets.extent_of(index, scale) is none
}
