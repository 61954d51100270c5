// Makes a new histogram from two others, under the stricter of each of their settings.

part of loghist

// Returns the histogram that recording the values of both would have made. If their settings
// differ, it has the smaller `capacity`, the lower `max_scale` and the larger `zero_threshold`. It
// fails if that threshold would make an ordinary value near zero, since a bucket's count doesn't
// say which of its values are within the threshold.
pub fn Histogram.merged(self, other: Histogram) -> Histogram fails Error {
  spec overflows = @count + other.count > Int.max_value()
  claim succeeds == @can_merge_with(other)
  claim if fails {
    if overflows { fails :count_overflow } else { fails :threshold_conflict }
  }

  claim if succeeds { result.count == @count + other.count }
  claim if succeeds {
    identical(result.values, @values + other.values)
      and result.capacity == min(@capacity, other.capacity)
      and result.max_scale == min(@max_scale, other.max_scale)
      and result.zero_threshold == max(@zero_threshold, other.zero_threshold)
  }

  claim never panics except [exact_log]
  claim terminates

  if @count.checked_add(other.count) is none { fail :count_overflow }

  proof extents_show_a_conflict(self, other.zero_threshold)
  proof extents_show_a_conflict(other, @zero_threshold)
  if @sides.reach_into(other.zero_threshold) or other.sides.reach_into(@zero_threshold) {
    fail :threshold_conflict
  }

  var total = Histogram(
    min(@capacity, other.capacity),
    min(@max_scale, other.max_scale),
    max(@zero_threshold, other.zero_threshold),
  )
  proof stricter_total_can_place(total, self)
  total.add_all(self)
  proof stricter_total_can_place(total, other)  // Adding the first one changed no setting.
  total.add_all(other)
  total
}

pub spec fn Histogram.can_merge_with(self, other: Histogram) -> Bool {
  @count + other.count <= Int.max_value()
    and not @conflicts_with(other.zero_threshold)
    and not other.conflicts_with(@zero_threshold)
}
