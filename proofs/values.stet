// How lists of values give the magnitudes of each sign.

part of loghist

proof fn magnitudes_of_both(first: [F64], second: [F64], sign: Sign) {
  claim magnitudes_of(first + second, sign)
    == magnitudes_of(first, sign) + magnitudes_of(second, sign)

  if second.size > 0 { magnitudes_of_both(first, second[..second.size - 1], sign) }
}

proof fn magnitudes_of_repeated(value: F64, times: Int, sign: Sign) {
  claim magnitudes_of(repeated(value, times), sign)
    == if magnitude_of(value, sign) is some(magnitude) { repeated(magnitude, times) } else { [] }

  if times > 0 { magnitudes_of_repeated(value, times - 1, sign) }
}

proof fn recording_adds_to_one_group(values: [F64], value: F64, times: Int, threshold: Threshold) {
  require times >= 0

  spec added = repeated(value, times)
  claim count_near_zero(added, threshold) == if is_near_zero(value, threshold) { times } else { 0 }
  claim every sign: Sign {
    magnitudes_of(ordinary(values + added, threshold), sign)
      == magnitudes_of(ordinary(values, threshold), sign)
        + if magnitude_of(value, sign) is some(magnitude) and not is_near_zero(value, threshold) {
          repeated(magnitude, times)
        } else {
          []
        }
  } by {
    prove identical(
      ordinary(added, threshold),
      if is_near_zero(value, threshold) { [] } else { added },
    )
    ordinary_of_both(values, added, threshold)
    magnitudes_of_repeated(value, times, sign)
  }
}

proof fn recording_keeps_the_extremes(
  values: [F64],
  ends: Bounds?,
  value: F64,
  times: Int,
  threshold: Threshold,
) {
  require are_near_zero_extremes(ends, values, threshold), times > 0

  spec only = Bounds.only(without_negative_zero(value))
  spec wider = if is_near_zero(value, threshold) { some(spanning(ends, only)) } else { ends }
  claim are_near_zero_extremes(wider, values + repeated(value, times), threshold)
}

// The floats of one sign that have these magnitudes.
spec fn floats_of(magnitudes: [Magnitude], sign: Sign) -> [F64] {
  claim result.size == magnitudes.size
    and every value in result { value.is_finite() and value != 0.0 }
  claim every each: Sign {
    magnitudes_of(result, each) == if each == sign { magnitudes } else { [] }
  }

  last = magnitudes.last() else return []
  floats_of(magnitudes[..magnitudes.size - 1], sign) + [float_of(last, sign)]
}

spec fn float_of(magnitude: Magnitude, sign: Sign) -> F64 {
  if sign is :positive { buckets.to_float(magnitude) } else { -buckets.to_float(magnitude) }
}

proof fn permuted_magnitudes(a: [F64], b: [F64], sign: Sign) {
  require is_permutation(a, b)

  claim is_permutation(magnitudes_of(a, sign), magnitudes_of(b, sign))

  prove every magnitude: Magnitude {
    magnitudes_of(a, sign).count_of(magnitude) == magnitudes_of(b, sign).count_of(magnitude)
  } by {
    count_of_magnitude(a, sign, magnitude)
  }
}

proof fn count_of_magnitude(values: [F64], sign: Sign, magnitude: Magnitude) {
  claim magnitudes_of(values, sign).count_of(magnitude)
    == values.count(value => magnitude_of(value, sign) == magnitude)
}
