// The values that are too small to matter, which are counted together in the zero bucket.

part of loghist

// A value is near zero if its absolute value is at most this, and ordinary otherwise.
pub type Threshold = F64 where 0.0 <= it <= F64.max_value()

pub spec fn is_near_zero(value: F64, threshold: Threshold) -> Bool {
  -threshold <= value <= threshold
}

pub spec fn ordinary(values: [F64], threshold: Threshold) -> [F64] {
  values.filter(value => not is_near_zero(value, threshold))
}

spec fn count_near_zero(values: [F64], threshold: Threshold) -> Int {
  values.count(value => is_near_zero(value, threshold))
}

// Whether two values are both near zero, or are both ordinary and in the same bucket.
pub spec fn share_a_counter(a: F64, b: F64, scale: Scale, threshold: Threshold) -> Bool {
  if is_near_zero(a, threshold) { return is_near_zero(b, threshold) }

  not is_near_zero(b, threshold) and share_a_bucket(a, b, scale)
}

// Whether these are the lowest and the highest of the near-zero values, or none if there aren't
// any.
spec fn are_near_zero_extremes(extremes: Bounds?, values: [F64], threshold: Threshold) -> Bool {
  some(ends) = extremes else return every value in values { not is_near_zero(value, threshold) }
  -threshold <= ends.lower <= ends.upper <= threshold
    and values.has(ends.lower)
    and values.has(ends.upper)
    and every value in values {
      if is_near_zero(value, threshold) { ends.has(value) }
    }
}

// Whether this many near-zero values could have these extremes.
spec fn could_be_extremes(extremes: Bounds?, count: Int, threshold: Threshold) -> Bool {
  some(ends) = extremes else return count == 0
  -threshold <= ends.lower <= ends.upper <= threshold
    and count >= if ends.lower == ends.upper { 1 } else { 2 }
}

// Returns the least bounds that include both of these.
fn spanning(first: Bounds?, second: Bounds) -> Bounds {
  known = first else return second
  Bounds { lower: min(known.lower, second.lower), upper: max(known.upper, second.upper) }
}

// A histogram keeps only one of the two zeros, so that no answer depends on which came first.
fn without_negative_zero(value: F64) -> F64 {
  if value == 0.0 { 0.0 } else { value }
}

fn zero_bucket(threshold: Threshold) -> Bounds {
  Bounds { lower: without_negative_zero(-threshold), upper: threshold }
}

// Returns the first magnitude beyond the threshold. It's past the last float if there's none.
fn first_ordinary(threshold: Threshold) -> Int { (buckets.to_magnitude(threshold) else 0) + 1 }

// Returns the part of a bucket that's beyond the threshold.
fn ordinary_part(bucket: Extent, threshold: Threshold) -> Extent {
  proved require bucket.largest >= first_ordinary(threshold)

  Extent { ..bucket, smallest: max(bucket.smallest, first_ordinary(threshold)) }
}

// Whether this threshold would make one of the ordinary values near zero.
pub spec fn Histogram.conflicts_with(self, threshold: Threshold) -> Bool {
  any value in @values {
    not is_near_zero(value, @zero_threshold) and is_near_zero(value, threshold)
  }
}
