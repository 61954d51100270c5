import loghist { Bounds, Bucket, Error, Histogram, Scale }
import ../core/plain
import ./samples { SmallCapacity, recorded }

fn fits(values: [F64], capacity: Int, scale: Int) -> Bool {
  [-1.0, 1.0].all(sign => {
    indexes =
      values.filter(value => value * sign > 0.0).map(value => plain.bucket(value.abs(), scale))
    indexes.all(high => indexes.all(low => high - low < capacity))
  })
}

// Returns a key that two values share exactly when they belong to the same bucket.
fn place(value: F64, scale: Int) -> (Bool, Int)? {
  if value == 0.0 { none } else { (value < 0.0, plain.bucket(value.abs(), scale)) }
}

test "the scale is the finest that fits" (seed: u64, capacity: SmallCapacity, ceiling: Scale) {
  values = samples.values(seed)
  for max_scale in [ceiling, 20] {
    scale = recorded(values, capacity, max_scale).scale
    expect scale <= max_scale and fits(values, capacity, scale)
    for finer in scale + 1..=max_scale { expect not fits(values, capacity, finer) }
  }
}

test "each bucket counts the values that belong to it" (seed: u64, capacity: SmallCapacity) {
  values = samples.values(seed)
  histogram = recorded(values, capacity)
  places = values.sorted_by(value => value).map(value => place(value, histogram.scale))

  var counted = List<(Bool, Int)?>()
  for bucket in histogram.buckets() {
    key = place(bucket.bounds.lower, histogram.scale)
    expect bucket.count > 0 and not counted.has(key)
    expect place(bucket.bounds.upper, histogram.scale) == key
    counted.grow_by(bucket.count, key)
  }

  expect counted == places
  expect histogram.count == values.size
}

test "one float past the last edge halves the resolution" {
  var histogram = recorded([1.01, 2.0], capacity: 4)
  expect histogram.scale == 2
  histogram.record(2.0000000000000004)
  expect histogram.scale == 1
}

test "two counters for each sign hold every float" {
  huge = F64.max_value()
  histogram = recorded([5e-324, huge, -0.0, 0.0, -5e-324, -huge], capacity: 2)
  expect histogram.scale == -11
  expect histogram.buckets() == [
    Bucket { bounds: Bounds { lower: -huge, upper: -1.0000000000000002 }, count: 1 },
    Bucket { bounds: Bounds { lower: -1.0, upper: -5e-324 }, count: 1 },
    Bucket { bounds: Bounds { lower: 0.0, upper: 0.0 }, count: 2 },
    Bucket { bounds: Bounds { lower: 5e-324, upper: 1.0 }, count: 1 },
    Bucket { bounds: Bounds { lower: 1.0000000000000002, upper: huge }, count: 1 },
  ]
}

test "a refused value changes nothing" {
  var histogram = Histogram()
  histogram.record(3.0, times: Int.max_value())
  before = histogram
  expect histogram.record(each(F64.nan(), F64.infinity(), -F64.infinity())) fails :not_finite
  expect histogram.record(each(1e9, 3.0, 0.0)) fails :count_overflow
  expect histogram == before and histogram.count == Int.max_value()
}

expect "{Error.not_finite}" == "a histogram can't record NaN or an infinity"

test "a value that's recorded no times costs no resolution" {
  var histogram = recorded([3.0])
  histogram.record(1e9, times: 0)
  expect histogram.scale == 20 and histogram.count == 1
}

test "recording no times can't overflow, but the value still has to be finite" {
  var histogram = Histogram()
  histogram.record(3.0, times: Int.max_value())
  before = histogram
  expect histogram.record(5.0, times: 0) succeeds
  not_finite = each(F64.nan(), F64.infinity(), -F64.infinity())
  expect histogram.record(not_finite, times: 0) fails :not_finite
  expect histogram == before
}
