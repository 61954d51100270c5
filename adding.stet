// Adds one histogram to another in place. Merging and taking in both do this, once they've checked
// that they may.

part of loghist

import hint

// Adds the counts of a side that can be placed at this scale, and that this one was widened to.
fn Side.add_all(edit self, scale: Scale, source: Side, source_scale: Scale) {
  proved require @is_at(scale), source.is_at(source_scale), source.has_its_extremes()
  proved require includes(@extent, source.extent), source.shows_each_place(source_scale, scale)
  proved require @magnitudes.size + source.magnitudes.size <= Int.max_value()
  claim @is_at(scale) and @counters.capacity() == (old self).counters.capacity()
  claim @extent == old @extent and @magnitudes == old @magnitudes + source.magnitudes
  claim never panics except [exact_log]

  from = source.counters
  proof running_totals(source, source_scale, from.first)
  proof running_totals(source, source_scale, from.end)
  proof none_or_all_are_moved(source.magnitudes, source_scale, scale, from.first)
  proof none_or_all_are_moved(source.magnitudes, source_scale, scale, from.end)
  for index in from.first..from.end {
    invariant @spans_its_extent(scale) and @counters.capacity() == (old self).counters.capacity()
    invariant @counters.sum() == (old self).counters.sum() + from.sum_before(index)
    invariant every i: Index {
      @counters.get(i)
        == (old self).counters.get(i) + moved(source.magnitudes, source_scale, scale, index, i)
    }

    proof running_totals(source, source_scale, index + 1)
    proof running_totals(source, source_scale, index)
    proof one_more_is_moved(source.magnitudes, source_scale, scale, index)
    count = from.get(index)
    if scale <= source_scale {
      // The bucket lies within one of ours.
      proof lands_in_the_run(@extent, scale, source, source_scale, index)
      proof finer_bucket_stays_whole(source.magnitudes, source_scale, scale, index)
      @counters.add(index >> (source_scale - scale), count)
    } else if count > 0 {
      @add_wider_bucket(scale, source, source_scale, index)
    }
  }

  @magnitudes = proof_only(@magnitudes + source.magnitudes)
}

// Adds a bucket that's wider than ours. Apart from the source's largest value, its values all go
// where its least one would.
fn Side.add_wider_bucket(edit self, scale: Scale, source: Side, source_scale: Scale, index: Index) {
  proved require @spans_its_extent(scale), source.is_at(source_scale), source.has_its_extremes()
  proved require includes(@extent, source.extent),
    source.shows_places_in(index, source_scale, scale)
  proved require 0 < source.counters.get(index) <= Int.max_value() - @counters.sum()
  claim @spans_its_extent(scale) and @counters.capacity() == (old self).counters.capacity()
  claim @extent == old @extent and @magnitudes == old @magnitudes
  claim @counters.sum() == (old self).counters.sum() + source.counters.get(index)
  claim every i: Index {
    @counters.get(i)
      == (old self).counters.get(i)
        + count_in_both(source.magnitudes, source_scale, index, scale, i)
  }

  claim never panics except [exact_log]

  // While this stays out of `add_all`'s loop, the compiler can make that loop's test just once.
  hint.no_inline()

  part = source.part_in(index, source_scale)
  at_the_top = Int(index == source.counters.end - 1)
  proof bucket_is_placed(source, source_scale, scale, index, part)
  proof buckets.all_are_in_order_around(part.smallest, scale)
  proof buckets.all_are_in_order_around(part.largest, scale)
  prove @counters.first
    <= bucket_of(part.smallest, scale)
    <= bucket_of(part.largest, scale)
    < @counters.end
  @counters.add(buckets.index_of(part.smallest, scale), source.counters.get(index) - at_the_top)
  @counters.add(buckets.index_of(part.largest, scale), at_the_top)
}

spec fn Sides.show_each_place(self, own_scale: Scale, scale: Scale) -> Bool {
  @of(:positive).shows_each_place(own_scale, scale)
    and @of(:negative).shows_each_place(own_scale, scale)
}

// Whether the counters and the extremes say which bucket each magnitude has at `scale`.
spec fn Side.shows_each_place(self, own_scale: Scale, scale: Scale) -> Bool {
  scale <= own_scale
    or every index in @counters.first..@counters.end { @shows_places_in(index, own_scale, scale) }
}

spec fn Side.shows_places_in(self, index: Int, own_scale: Scale, scale: Scale) -> Bool {
  @counters.get(index) <= @extremes_in(index) or any part: Extent {
    @has_part(part, index, own_scale)
      and bucket_of(part.largest, scale) <= bucket_of(part.smallest, scale)
  }
}

fn Side.extremes_in(self, index: Int) -> Int {
  Int(index == @counters.first) + Int(index == @counters.end - 1)
}
