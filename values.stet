// The words in which claims describe a histogram's values.

part of loghist

// A list with this many copies of an item.
pub spec fn repeated<T: Exact>(item: T, times: Int) -> [T] {
  claim result.size == max(times, 0) and every each in result { identical(each, item) }

  if times <= 0 { [] } else { repeated(item, times - 1) + [item] }
}

// A value's magnitude, if it's finite and has this sign.
spec fn magnitude_of(value: F64, sign: Sign) -> Magnitude? {
  buckets.to_magnitude(if sign is :positive { value } else { -value })
}

// Whether two values are both zero, or have the same sign and the same bucket.
pub spec fn share_a_bucket(a: F64, b: F64, scale: Scale) -> Bool {
  if a == 0.0 { return b == 0.0 }

  sign: Sign = if a < 0.0 { :negative } else { :positive }
  magnitude_of(a, sign) is some(first)
    and magnitude_of(b, sign) is some(second)
    and bucket_of(first, scale) == bucket_of(second, scale)
}

// The magnitudes of the values that have this sign.
spec fn magnitudes_of(values: [F64], sign: Sign) -> [Magnitude] {
  last = values.last() else return []
  before = magnitudes_of(values[..values.size - 1], sign)
  if magnitude_of(last, sign) is some(magnitude) { before + [magnitude] } else { before }
}
