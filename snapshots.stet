// Histograms as plain data, to send between machines.

part of loghist

// All that a histogram knows. A sign that has no values has no run.
pub data Snapshot {
  capacity: Capacity,
  max_scale: Scale,
  scale: Scale,
  zero_count: Count,
  positive: Run?,
  negative: Run?,
}

pub Snapshot is Json, Bytes

// The values of one sign: the extremes of their absolute values, and the count of each bucket from
// the smallest one's, which is `first_index`, to the largest one's.
pub data Run { smallest: F64, largest: F64, first_index: Int, counts: List<Count> }

pub type SnapshotError = capacity_too_large | inconsistent

SnapshotError is Shown {
  fn text(self) -> LogLine {
    match self {
      :capacity_too_large => "the snapshot's capacity is more than max_capacity"
      :inconsistent => "no histogram could have made this snapshot"
    }
  }
}

pub fn Histogram.snapshot(self) -> Snapshot {
  Snapshot {
    capacity: @capacity,
    max_scale: @max_scale,
    scale: @scale,
    zero_count: @zero_count,
    positive: @side(:positive).run(),
    negative: @side(:negative).run(),
  }
}

fn Side.run(self) -> Run? {
  extent = try @extent
  Run {
    smallest: buckets.to_float(extent.smallest),
    largest: buckets.to_float(extent.largest),
    first_index: @counters.first,
    counts: @counters.counts(),
  }
}

// Rebuilds a histogram, if some values could have led to this snapshot. A short message can name
// any capacity, so `max_capacity` limits how much memory its sender can make this allocate.
pub fn Histogram.from_snapshot(snapshot: Snapshot, max_capacity: Int) -> Histogram
    fails SnapshotError {
  if snapshot.capacity > max_capacity { fail :capacity_too_large }

  var histogram = Histogram(snapshot.capacity, snapshot.max_scale)
  for sign in Sign.all {
    if snapshot.run(sign) is some(run) { histogram.widen_to_both_ends(sign, run.extent()) }
  }

  if histogram.scale != snapshot.scale { fail :inconsistent }

  histogram.zero_count = snapshot.zero_count
  histogram.count = snapshot.zero_count
  for sign in Sign.all {
    if snapshot.run(sign) is some(run) { histogram.fill(sign, run) }
  }

  histogram
}

fn Snapshot.run(self, sign: Sign) -> read Run? {
  match sign {
    :positive => @positive
    :negative => @negative
  }
}

fn Run.extent(self) -> Extent fails SnapshotError {
  smallest = buckets.to_magnitude(@smallest) else fail :inconsistent
  largest = buckets.to_magnitude(@largest) else fail :inconsistent
  if smallest > largest { fail :inconsistent }
  Extent { smallest, largest }
}

// Adds a run's counts to a side that has been widened to its extent.
fn Histogram.fill(edit self, sign: Sign, run: Run) fails SnapshotError {
  first = @side(sign).counters.first
  size = @side(sign).counters.end - first
  if run.first_index != first or run.counts.size != size or not run.counts_its_extremes() {
    fail :inconsistent
  }

  // Only among subnormal floats can a bucket be too narrow to have any.
  may_have_gaps = run.smallest < F64.smallest_normal()
  for offset, count in run.counts {
    index = first + offset
    if may_have_gaps and count > 0 and buckets.extent_of(index, @scale) is none {
      fail :inconsistent
    }

    @count = @count.checked_add(count) else fail :inconsistent
    @side(sign).counters.add(index, count)
  }
}

fn Run.counts_its_extremes(self) -> Bool {
  match @counts {
    [] => false
    [only] => only >= if @smallest == @largest { 1 } else { 2 }
    [first, .., last] => first > 0 and last > 0
  }
}
