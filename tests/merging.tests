import loghist { Histogram, Scale }
import random
import ./samples { SmallCapacity, recorded }

test "any order of merges matches one histogram" (seed: u64, capacity: SmallCapacity, order: u64) {
  var values = samples.values(seed), rng = random.new(order)
  expected = recorded(values, capacity)

  rng.shuffle(edit values)
  var machines = List.filled(5, Histogram(capacity))
  for value in values { machines[rng.below(5)].record(value) }
  while machines.size > 1 {
    left = machines.swap_remove(rng.below(machines.size))
    right = machines.swap_remove(rng.below(machines.size))
    machines.push(left.merged(right))
  }

  expect machines[0] == expected
  expect machines[0].buckets() == expected.buckets()
}

data Settings { capacity: SmallCapacity, max_scale: Scale }

test "a merge takes the lesser of each setting" (seed: u64, a: Settings, b: Settings) {
  values = samples.values(seed)
  left = recorded(values[..values.size / 2], a.capacity, a.max_scale)
  right = recorded(values[values.size / 2..], b.capacity, b.max_scale)
  expected = recorded(values, min(a.capacity, b.capacity), min(a.max_scale, b.max_scale))
  expect left.merged(right) == expected and right.merged(left) == expected
}

test "a merged histogram goes on recording" (seed: u64, capacity: SmallCapacity) {
  values = samples.values(seed)
  early = values[..values.size / 2]
  var histogram = recorded(early, capacity).merged(recorded(early, capacity))
  for value in values[early.size..] { histogram.record(value, times: 2) }
  expect histogram == recorded(values + values, capacity)
}

test "the negative side can set the scale for both" {
  histogram = recorded([1.5, -1.0, -1e9])
  expect Histogram().merged(histogram) == histogram
}

test "histograms that differ only in a count between their ends aren't equal" {
  expect recorded([1.0, 2.0, 4.0]) != recorded([1.0, 3.0, 4.0])
}

// The tests of merges and snapshots rely on `==` to notice any difference.
test "histograms that differ only in an extreme, a sign or the zeros aren't equal" {
  sign = each(1.0, -1.0)
  values = [2.5, 3.5].map(value => sign * value)
  other = each([2.6, 3.5], [2.5, 3.6], [-2.5, -3.5], [2.5, 3.5, 0.0]).map(value => sign * value)
  expect recorded(values, max_scale: 0) != recorded(other, max_scale: 0)
}

test "histograms that differ only in a setting aren't equal" {
  values = [1.0, 1e9]
  expect recorded(values, capacity: 100) != recorded(values, capacity: 101)
  expect recorded(values, max_scale: 10) != recorded(values, max_scale: 11)
}

test "histograms are equal exactly when their snapshots are" (seed: u64, capacity: SmallCapacity) {
  values = samples.values(seed)
  histogram = recorded(values, capacity)
  for at, value in values {
    var nudged = copy values
    nudged[at] = value.nextafter(0.0)
    other = recorded(nudged, capacity)
    expect (histogram == other) == (histogram.snapshot() == other.snapshot())
  }
}

test "a merge is refused only if the count would overflow" {
  var large = Histogram()
  large.record(1.0, times: Int.max_value() - 1)
  expect large.merged(recorded([1.0])).count == Int.max_value()
  expect large.merged(recorded([0.0, 2.0])) fails :count_overflow
}
