import loghist { Bounds, Bucket, Histogram, Threshold }
import ./samples { SmallCapacity, exactly, recorded, threshold_among }

fn bucket(lower: F64, upper: F64, count: Int) -> Bucket {
  Bucket { bounds: Bounds { lower, upper }, count }
}

test "a threshold is any finite float that isn't negative, and isn't rounded" {
  threshold = each(0.0, 5e-324, 0.001, 3.0, F64.max_value())
  expect Histogram(zero_threshold: threshold).zero_threshold == threshold
  expect Threshold.of(each(-5e-324, -1.0, F64.infinity(), F64.nan())) is none
}

test "the default threshold is 0, and -0.0 means 0" {
  expect Histogram().zero_threshold == 0.0
  histogram = recorded([-0.0], zero_threshold: -0.0)
  bounds = histogram.buckets()[0].bounds
  expect [histogram.zero_threshold, bounds.lower, bounds.upper].all(zero => zero.bits() == 0)
}

test "a near-zero extreme is never -0.0" {
  histogram = recorded(each([-0.0, 0.0], [0.0, -0.0]), zero_threshold: each(0.0, 1.0))
  bounds = histogram.value_at_rank(each(1, 2)) else panic("the rank is in range")
  expect bounds.lower.bits() == 0 and bounds.upper.bits() == 0
}

test "a stray tiny value costs no resolution" {
  values = [1e-13, 10.0, 20.0, 40.0]
  histogram = recorded(values, zero_threshold: 0.001)
  expect histogram.scale == 6 and histogram.count == 4 and histogram.zero_count == 1
  expect histogram.percentile(0.0) == exactly(1e-13) and histogram.percentile(50.0) == exactly(10.0)
  expect histogram.percentile(75.0)
    == Bounds { lower: 19.869724993175748, upper: 20.086092112395054 }
  expect recorded(values).scale == 1
}

test "a bucket that the threshold cuts is listed with only its floats beyond it" {
  values = [-3.5, -3.0, 0.5, 3.0, 3.0000000000000004, 4.0, 5.0]
  histogram = recorded(values, max_scale: 0, zero_threshold: 3.0)
  expect histogram.buckets() == [
    bucket(-4.0, -3.0000000000000004, 1),
    bucket(-3.0, 3.0, 3),
    bucket(3.0000000000000004, 4.0, 2),
    bucket(4.000000000000001, 8.0, 1),
  ]

  ranks = [
    exactly(-3.5),
    exactly(-3.0),
    Bounds { lower: -3.0, upper: 3.0 },
    exactly(3.0),
    exactly(3.0000000000000004),
    Bounds { lower: 3.0000000000000004, upper: 4.0 },
    exactly(5.0),
  ]

  for at, expected in ranks { expect histogram.value_at_rank(at + 1) == expected }
}

test "every value may be near zero" {
  var histogram = recorded([-0.25, 0.125, 0.5, 0.75], zero_threshold: 1.0)
  histogram.record(0.9, times: 0)
  expect histogram.scale == 20 and histogram.buckets() == [bucket(-1.0, 1.0, 4)]
  expect histogram.percentile(0.0) == exactly(-0.25)
    and histogram.percentile(100.0) == exactly(0.75)
  expect histogram.percentile(50.0) == Bounds { lower: -0.25, upper: 0.75 }
}

test "the largest threshold doesn't let in an infinity or too many values" {
  huge = F64.max_value()
  var histogram = Histogram(zero_threshold: huge)
  histogram.record(-huge, times: Int.max_value())
  before = histogram
  expect histogram.record(each(F64.nan(), F64.infinity(), -F64.infinity())) fails :not_finite
  expect histogram.record(huge) fails :count_overflow
  expect histogram == before and histogram.buckets() == [bucket(-huge, huge, Int.max_value())]
}

test "the other buckets are those of the ordinary values alone" (
  seed: u64,
  capacity: SmallCapacity,
  pick: u64,
) {
  values = samples.values(seed)
  threshold = threshold_among(values, pick)
  histogram = recorded(values, capacity, zero_threshold: threshold)
  ordinary = recorded(values.filter(value => value.abs() > threshold), capacity)
  zeros = values.size - ordinary.count
  expect histogram.scale == ordinary.scale
  expect histogram.count == values.size and histogram.zero_count == zeros

  beyond = threshold.nextafter(F64.infinity())
  var expected = ordinary.buckets().map(whole => {
    Bounds { lower, upper } = whole.bounds
    if lower > 0.0 {
      bucket(max(lower, beyond), upper, whole.count)
    } else {
      bucket(lower, min(upper, -beyond), whole.count)
    }
  })

  if zeros > 0 { expected.push(bucket(-threshold, threshold, zeros)) }
  expect histogram.buckets() == expected.sorted_by(listed => listed.bounds.lower)
}
