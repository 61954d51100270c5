// A fixed number of counters, for a run of consecutive buckets that can grow at either end.

pub type Count = Int where it >= 0

// Two is the least that can hold every float, since the edge at 1 is there at every scale.
pub type Capacity = Size where it >= 2

// A bucket's number. Those of floats are all well within this range.
pub type Index = Int where -(1 << 31) < it < 1 << 31

// The buckets in use are first..end. The slots are a ring, with the anchor's bucket in slot 0, so
// no counter has to move when the run grows.
pub type Counters {
  slots: List<Count>,
  anchor: Index = 0,
  pub readonly first: Index = 0,
  pub readonly end: Int = 0,
}
  claim @slots.size >= 2 and 0 <= @end - @first <= @slots.size and @end <= 1 << 31
  claim @first == @end or @first <= @anchor < @end

  // The slots that aren't in use are zero.
  claim every slot, count in @slots {
    if @first == @end or @end - @anchor <= slot < @slots.size + @first - @anchor { count == 0 }
  }

// The anchor depends on which value came first, so it's left out.
pub Counters is Equal {
  fn equals(self, other: Counters) -> Bool {
    claim result == @is_same_as(other)

    @capacity() == other.capacity() and @first == other.first and @counts() == other.counts()
  }
}

pub spec fn Counters.is_same_as(self, other: Counters) -> Bool {
  @capacity() == other.capacity()
    and @first == other.first
    and @end == other.end
    and every index in @first..@end { @get(index) == other.get(index) }
}

pub fn Counters.new(capacity: Capacity) -> Counters {
  claim result.is_empty() and result.capacity() == capacity
  claim result.first == 0 and result.sum() == 0

  Counters { slots: List.filled(capacity, 0) }
}

pub fn Counters.capacity(self) -> Size { @slots.size }

pub fn Counters.is_empty(self) -> Bool { @first == @end }

pub fn Counters.get(self, index: Int) -> Count {
  if @first <= index < @end { @slots[slot_at(index - @anchor, @slots.size)] } else { 0 }
}

// Returns the counts of the buckets first..end, in order.
pub fn Counters.counts(self) -> List<Count> {
  claim result.size == @end - @first and every i, count in result { count == @get(@first + i) }

  List.filled_by(@end - @first, i => @get(@first + i))
}

pub fn Counters.total(self) -> Count {
  claim result == @sum()

  @slots.sum()
}

pub spec fn Counters.sum(self) -> Int { @slots.sum() }

pub spec fn Counters.sum_before(self, index: Int) -> Int {
  decreases index - @first

  if index <= @first {
    0
  } else {
    @sum_before(index - 1) + if index <= @end { @get(index - 1) } else { 0 }
  }
}

// Returns the first bucket at which the running total reaches `rank`.
pub fn Counters.index_at_rank(self, rank: Int) -> Int {
  claim @first <= result < @end
  claim if rank > 0 { @sum_before(result) < rank <= @sum_before(result + 1) }

  var running_total = 0
  for index in @first..@end {
    invariant running_total == @sum_before(index) and (rank <= 0 or running_total < rank)

    proof sums_grow(self, index + 1, @end)
    running_total += @get(index)
    if running_total >= rank { return index }
  }

  panic("the rank is at most the total")
}

proof fn sums_grow(counters: Counters, from: Int, to: Int) {
  require from <= to
  decreases to - from

  claim counters.sum_before(from) <= counters.sum_before(to)

  if from < to { sums_grow(counters, from, to - 1) }
}

pub inline fn Counters.add(edit self, index: Int, count: Count) {
  proved require @first <= index < @end
  claim every i: Index {
    @get(i) == (old self).get(i) + if i == index { count } else { 0 }
  }

  claim @sum() == (old self).sum() + count and @capacity() == (old self).capacity()

  @slots[slot_at(index - @anchor, @slots.size)] += count
}

// Returns how often the resolution has to be halved before the run can reach this bucket.
pub fn Counters.halvings_to_reach(self, index: Index) -> Int {
  claim 0 <= result <= 31 and @could_reach(index, result)
  claim every fewer in 0..result { not @could_reach(index, fewer) }

  if @is_empty() { return 0 }

  lowest = min(@first, index)
  highest = max(@end - 1, index)
  var halvings = 0
  while (highest >> halvings) - (lowest >> halvings) >= @slots.size { halvings += 1 }
  halvings
}

pub spec fn Counters.could_reach(self, index: Int, halvings: Int) -> Bool {
  require 0 <= halvings <= 31

  @is_empty() or (max(@end - 1, index) >> halvings) - (min(@first, index) >> halvings) < @capacity()
}

// Extends the run to include this bucket.
pub fn Counters.reach(edit self, index: Index) {
  require @is_empty() or max(@end, index + 1) - min(@first, index) <= @capacity()

  claim @first == if (old self).is_empty() { index } else { min(old @first, index) }
  claim @end == if (old self).is_empty() { index + 1 } else { max(old @end, index + 1) }
  claim every i: Index { @get(i) == (old self).get(i) }
  claim @sum() == (old self).sum() and @capacity() == (old self).capacity()

  if @is_empty() { (@anchor, @first, @end) = (index, index, index) }
  @first = min(@first, index)
  @end = max(@end, index + 1)
}

// Halves the resolution, so that buckets 2i and 2i + 1 become bucket i.
pub fn Counters.halve(edit self) {
  claim @is_half_of(old self)

  if @is_empty() { return }

  // Each count moves toward the anchor. So working outward from there, it lands in a slot whose
  // own count has already been moved.
  for index in @anchor + 1..@end {
    invariant is_partly_halved(@slots, old self, @anchor, index)
    invariant @slots.sum() == (old self).sum()

    move_to_half(edit @slots, @anchor, index)
  }

  for index in reverse @first..@anchor {
    invariant is_partly_halved(@slots, old self, index, @end)
    invariant @slots.sum() == (old self).sum()

    move_to_half(edit @slots, @anchor, index)
  }

  (@anchor, @first, @end) = (@anchor >> 1, @first >> 1, (@end + 1) >> 1)
}

pub spec fn Counters.is_half_of(self, before: Counters) -> Bool {
  (every i: Index { @get(i) == before.get(2 * i) + before.get(2 * i + 1) })
    and @capacity() == before.capacity()
    and @sum() == before.sum()
    and @is_empty() == before.is_empty()
    and if @is_empty() {
      @first == before.first
    } else {
      @first == before.first >> 1 and @end - 1 == (before.end - 1) >> 1
    }
}

// Whether the buckets from..to have been moved to their halves, and the rest are as they were.
spec fn is_partly_halved(slots: [Count], before: Counters, from: Int, to: Int) -> Bool {
  slots.size == before.slots.size and every slot, count in slots {
    if slot < to - before.anchor {
      count == moved_to(before, from, to, (before.anchor >> 1) + slot)
    } else if slot - slots.size >= from - before.anchor {
      count == moved_to(before, from, to, (before.anchor >> 1) + slot - slots.size)
    } else {
      count == before.slots[slot]
    }
  }
}

spec fn moved_to(before: Counters, from: Int, to: Int, half: Int) -> Int {
  count_within(before, from, to, 2 * half) + count_within(before, from, to, 2 * half + 1)
}

spec fn count_within(counters: Counters, from: Int, to: Int, index: Int) -> Int {
  if max(from, counters.first) <= index < min(to, counters.end) { counters.get(index) } else { 0 }
}

fn move_to_half(edit slots: [Count], anchor: Index, index: Int) {
  count = replace(edit slots[slot_at(index - anchor, slots.size)], 0)
  slots[slot_at((index >> 1) - (anchor >> 1), slots.size)] += count
}

// A negative offset from the anchor counts back from the end. Its sign is unpredictable, so this
// uses a mask in place of a branch.
inline fn slot_at(offset: Int, capacity: Size) -> Int {
  claim result == if offset < 0 { capacity + offset } else { offset }

  offset + (capacity & (offset >> 63))
}
