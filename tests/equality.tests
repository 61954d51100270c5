// The other tests rely on `==` to notice any difference between two histograms.
import loghist { Histogram }
import ./samples { SmallCapacity, recorded }

test "histograms that differ only in a count between their ends aren't equal" {
  expect recorded([1.0, 2.0, 4.0]) != recorded([1.0, 3.0, 4.0])
}

test "histograms that differ only in an extreme, a sign or the zeros aren't equal" {
  sign = each(1.0, -1.0)
  values = [2.5, 3.5].map(value => sign * value)
  other = each([2.6, 3.5], [2.5, 3.6], [-2.5, -3.5], [2.5, 3.5, 0.0]).map(value => sign * value)
  expect recorded(values, max_scale: 0) != recorded(other, max_scale: 0)
}

test "histograms that differ only in a setting aren't equal" {
  values = [1.0, 1e9]
  expect recorded(values, capacity: 100) != recorded(values, capacity: 101)
  expect recorded(values, max_scale: 10) != recorded(values, max_scale: 11)
}

test "the threshold and the near-zero extremes count toward equality" {
  expect recorded([0.25], zero_threshold: 1.0) != recorded([0.5], zero_threshold: 1.0)
  other = recorded(each([0.125, 0.5], [0.25, 0.75]), zero_threshold: 1.0)
  expect recorded([0.25, 0.5], zero_threshold: 1.0) != other
  expect Histogram(zero_threshold: 1.0) != Histogram(zero_threshold: 2.0)
  expect Histogram(zero_threshold: 0.0) == Histogram(zero_threshold: -0.0)
}

test "histograms are equal exactly when their snapshots are" (seed: u64, capacity: SmallCapacity) {
  values = samples.values(seed)
  histogram = recorded(values, capacity)
  for at, value in values {
    var nudged = copy values
    nudged[at] = value.nextafter(0.0)
    other = recorded(nudged, capacity)
    expect (histogram == other) == (histogram.snapshot() == other.snapshot())
  }
}
