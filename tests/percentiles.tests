import loghist { Bounds, Count, Histogram, Percent }
import ./samples { SmallCapacity, exactly, recorded, threshold_among }

test "a rank's bounds have its value, and lie in one bucket" (seed: u64, capacity: SmallCapacity) {
  values = samples.values(seed)
  histogram = recorded(values, capacity)
  sorted = values.sorted_by(value => value)
  buckets = histogram.buckets().map(bucket => bucket.bounds)
  for at, value in sorted {
    found = histogram.value_at_rank(at + 1) else panic("the rank is in range")
    expect sorted[0] <= found.lower <= value <= found.upper <= sorted[sorted.size - 1]
    expect buckets.any(bucket => bucket.lower <= found.lower and found.upper <= bucket.upper)
  }

  expect histogram.value_at_rank(0) is none and histogram.value_at_rank(values.size + 1) is none
}

test "the true percentile is within its bounds" (seed: u64, capacity: SmallCapacity) {
  values = if seed % 16 == 0 { List<F64>() } else { samples.values(seed) }
  histogram = recorded(values, capacity)
  sorted = values.sorted_by(value => value)
  for percent in 0..=100 by 5 {
    truth = sorted.first_where(value => {
      100 * values.count(other => other <= value) >= percent * values.size
    })

    found = histogram.percentile(F64(percent))
    match truth {
      some(value) => expect found is some(bounds) and bounds.lower <= value <= bounds.upper
      none => expect found is none
    }
  }
}

test "the minimum and the maximum are exact" {
  histogram = recorded([-7.3, -7.2, 0.0, 41.4, 41.5], capacity: 2, max_scale: 0)
  expect histogram.percentile(each(0.0, 5e-324)) == exactly(-7.3)
  expect histogram.percentile(50.0) == exactly(0.0)
  expect histogram.percentile(100.0) == exactly(41.5)
}

test "each sign's extremes are exact, and no others need be" {
  sign = each(1.0, -1.0)
  histogram = recorded([2.5, 3.0, 3.5].map(value => sign * value), capacity: 2, max_scale: 0)
  (lower, upper) = if sign > 0.0 { (2.5, 3.5) } else { (-3.5, -2.5) }
  expect histogram.percentile(0.0) == exactly(lower)
  expect histogram.percentile(50.0) == Bounds { lower, upper }
  expect histogram.percentile(100.0) == exactly(upper)
}

test "a rank's bounds are its bucket's, narrowed to its group's values" (
  seed: u64,
  capacity: SmallCapacity,
  pick: u64,
) {
  values = samples.values(seed)
  threshold = each(0.0, threshold_among(values, pick))
  histogram = recorded(values, capacity, zero_threshold: threshold)
  sorted = values.sorted_by(value => value)
  groups = sorted.map(value => if value.abs() <= threshold { 0.0 } else { value.sign() })
  buckets = histogram.buckets().map(listed => listed.bounds)
  for at, value in sorted {
    first = groups.find(groups[at]) else panic("it's there")
    last = groups.find_last_where(group => group == groups[at]) else panic("it's there")
    listed = buckets.first_where(bounds => value <= bounds.upper) else panic("it has a bucket")
    found = histogram.value_at_rank(at + 1) else panic("the rank is in range")
    expect found.lower <= value <= found.upper
    expect found
      == if at == first or at == last {
        exactly(value)
      } else {
        Bounds { lower: max(listed.lower, sorted[first]), upper: min(listed.upper, sorted[last]) }
      }
  }

  expect histogram.percentile(0.0) == sorted.first().map(value => exactly(value))
  expect histogram.percentile(100.0) == sorted.last().map(value => exactly(value))
}

test "a percentage means the decimal that was written" {
  for tenths in 1..1000 {
    var histogram = Histogram(2)
    histogram.record(-1.0, times: tenths - 1)
    histogram.record(0.0)
    histogram.record(1.0, times: 1000 - tenths)
    expect histogram.percentile(F64(tenths) / 10.0) == exactly(0.0)
  }
}

test "a rank is exact for the largest count" {
  var histogram = Histogram()
  histogram.record(1.0, times: (1 << 62) - 1)
  histogram.record(2.0)
  histogram.record(4.0, times: (1 << 62) - 1)
  expect histogram.percentile(50.0)?.upper == 2.0
  expect histogram.percentile(99.99999999999999)?.upper == 4.0
}

// A percentage's digits come from std, so only a check at run time keeps its rank within `count`.
test "any percentage of a histogram that has values has bounds" (percent: Percent, count: Count) {
  var histogram = Histogram(2)
  histogram.record(1.0, times: count)
  expect histogram.percentile(percent) == if count == 0 { none } else { exactly(1.0) }
}

test "a percentage with twelve decimal places gives its exact rank" (pick: u64, count: Count) {
  if count == 0 { return }

  whole = 100_000_000_000_000
  parts = Int(pick % u64(whole + 1))
  rank = max(Int((i128(parts) * count + whole - 1) / whole), 1)
  var histogram = Histogram(2)
  histogram.record(-1.0, times: rank - 1)
  histogram.record(0.0)
  histogram.record(1.0, times: count - rank)
  expect histogram.percentile(F64(parts) / 1e12) == exactly(0.0)
}
