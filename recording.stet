// Counts one value in a histogram.

part of loghist

// Counts a value, after lowering the scale if that's needed to fit it.
pub inline fn Histogram.record(edit self, value: F64, times: Count = 1) fails Error {
  claim fails == (not value.is_finite() or old @count + times > Int.max_value())
  claim (fails :not_finite) == (not value.is_finite())
  claim if fails { identical(self, old self) } else { @count == old @count + times }
  claim if succeeds { identical(@values, old @values + repeated(value, times)) }
  claim @capacity == old @capacity and @max_scale == old @max_scale
  claim identical(@zero_threshold, old @zero_threshold)

  // A near-zero value costs no resolution, and changes no bucket's counter.
  claim if is_near_zero(value, @zero_threshold) {
    @scale == old @scale and identical(@sides, old @sides)
  }

  claim if succeeds and times > 0 {
    every sign: Sign {
      @sides.of(sign).extent
        == with_value((old self).sides.of(sign).extent, sign, value, @zero_threshold)
    }
  } else {
    identical(@sides, old @sides)
  }

  claim never allocates
  claim never panics except [exact_log]
  claim terminates

  if absolute_bits(value) > buckets.max_magnitude { fail :not_finite }
  if @count.checked_add(times) is none { fail :count_overflow }

  @add_value(value, times)
}

// Records a value that can't be refused.
inline fn Histogram.add_value(edit self, value: F64, times: Count) {
  proved require value.is_finite(), @count + times <= Int.max_value()
  claim identical(@values, old @values + repeated(value, times)) and @has_settings_of(old self)
  claim every sign: Sign {
    spec was = (old self).sides.of(sign).extent
    @sides.of(sign).extent
      == if times > 0 { with_value(was, sign, value, @zero_threshold) } else { was }
  }

  claim never panics except [exact_log]

  if times == 0 { return }

  @count += times
  proof counts_by_sign(@values, @zero_threshold)
  proof recording_adds_to_one_group(@values, value, times, @zero_threshold)
  proof recording_keeps_the_extremes(@values, @near_zero, value, times, @zero_threshold)
  @values = proof_only(@values + repeated(value, times))
  if value.abs() <= @zero_threshold {
    @zero_count += times
    @near_zero = spanning(@near_zero, Bounds.only(without_negative_zero(value)))
    return
  }

  sign: Sign = if Int.wrap(value.bits()) < 0 { :negative } else { :positive }
  magnitude = absolute_bits(value)
  if not covers(@sides.of(sign).extent, magnitude) {
    @scale = @sides.widen(@scale, sign, magnitude)
  }

  @sides.of(sign).add(@scale, magnitude, times)
}

inline fn absolute_bits(value: F64) -> Int { Int.wrap(value.bits()) & Int.max_value() }
